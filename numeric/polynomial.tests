// The polynomial whose slope is 0 at these places, and is negative after the last of them.
fn turning_at(places: [F64]) -> Polynomial {
  var slope = zero, p = zero
  slope[0] = -1.0
  for place in places {
    for power in reverse 1..term_count { slope[power] = slope[power - 1] - place * slope[power] }
    slope[0] *= -place
  }

  for power in 1..term_count { p[power] = slope[power - 1] / F64(power) }
  p
}

fn has_tops_at(p: Polynomial, expected: [F64], tolerance: F64) -> Bool {
  found = tops(p, 1e-15)
  found.size == expected.size and every i, x in found { x.is_near(expected[i], tolerance) }
}

test "every top is found, and no bottom" {
  expect has_tops_at(turning_at([-0.9, -0.2, 0.1, 0.5, 0.7]), [-0.9, 0.1, 0.7], 1e-13)
  expect has_tops_at(turning_at([-3.0, 0.5, 2.0]), [], 0.0)
}

test "two tops are told apart, though they're very close" {
  expect has_tops_at(turning_at([0.3, 0.3001, 0.3002]), [0.3, 0.3002], 1e-8)
}

test "a flat top is found, and a shoulder isn't" {
  expect has_tops_at(turning_at([0.25, 0.25, 0.25]), [0.25], 1e-5)
  expect has_tops_at(turning_at([0.25, 0.25]), [], 0.0)
}

test "an end is a top only if it's level" {
  expect has_tops_at(turning_at([1.0 + F64.epsilon()]), [1.0], 0.0)
  expect has_tops_at(turning_at([1.001]), [], 0.0)
  expect has_tops_at(zero, [-1.0, 1.0], 0.0)
}
