import harmonics { Expansion }
import math { pi }
import vectors { vec3 }
import ./helpers { LowBand, are_near, pattern, probes, random_expansion }

test "bands 0 to 2 are the textbook's polynomials" (seed: Int) {
  for direction in probes(seed) {
    (x, y, z) = (direction.x, direction.y, direction.z)
    textbook = [
      0.28209479177387814,
      0.4886025119029199 * y,
      0.4886025119029199 * z,
      0.4886025119029199 * x,
      1.0925484305920792 * x * y,
      1.0925484305920792 * y * z,
      0.31539156525252005 * (3.0 * z * z - 1.0),
      1.0925484305920792 * x * z,
      0.5462742152960396 * (x * x - y * y),
    ]

    var values = List<F64>()
    for band in 0..=2 {
      for order in -band..=band { values.push(pattern(band, order).value_at(direction)) }
    }

    expect are_near(values, textbook, 1e-14)
  }
}

// The expected values are from mpmath, working to 60 digits.
test "higher patterns match a reference" {
  (band, order, expected) = each(
    (3, -3, -0.10137586025973857),
    (3, 2, -0.13795507215113914),
    (7, 0, -0.2897944421896307),
    (10, -5, 0.28995676512893398),
    (40, 17, -0.12414710987555779),
    (150, -149, -0.025818246293140759),
    (150, 1, 0.031374884290450366),
  )

  expect pattern(band, order).value_at(vec3(2.0, -3.0, 1.0)).is_near(expected, 1e-13)
}

test "a pattern whose recurrence starts too small for an F64 still has its value" {
  value = pattern(2200, 800).value_at(vec3(2.0, 0.0, 5.0))
  expect value.is_near(-0.26098488640147195, 1e-11)
}

test "a band's patterns have the same sum of squares everywhere" (band: LowBand, seed: Int) {
  for direction in probes(seed) {
    var total = 0.0
    for order in -band..=band { total += pattern(band, order).value_at(direction).powi(2) }
    expect total.is_near(F64(2 * band + 1) / (4.0 * pi), 1e-13)
  }
}

test "a sum's value is the sum of the values" (a: LowBand, b: LowBand, seed: u32) {
  f = random_expansion(a, seed)
  g = random_expansion(b, Int(seed) + 1)
  for at in probes(seed) {
    expect f.plus(g).value_at(at).is_near(f.value_at(at) + g.value_at(at), 1e-13)
  }
}

test "a direction's length doesn't matter" {
  f = random_expansion(4, 1)
  direction = vec3(2.0, -3.0, 1.0)
  length = each(5e-324, 1e-200, 7.0, 5e307)
  expect f.value_at(direction * length).is_near(f.value_at(direction), 1e-14)
}

test "a direction that's a hair from a pole has the pole's value" {
  f = random_expansion(6, 1)
  hair = each(5e-324, 1e-160, 1e-20)
  expect f.value_at(vec3(hair, hair, 1.0)).is_near(f.value_at(vec3(0.0, 0.0, 1.0)), 1e-14)
}

test "the closest direction to a pole has a value in high bands too" {
  expect pattern(2200, 2200).value_at(vec3(5e-324, 5e-324, 1.0)) == 0.0
}

test "a vector that points nowhere is refused" {
  f = Expansion.constant(1.0)
  expect f.value_at(vec3(0.0, 0.0, 0.0)) fails :zero_direction
  expect f.value_at(vec3(1.0, each(F64.nan(), F64.infinity()), 0.0)) fails :not_finite
}
