// Tries rules 8 and 9 on generated functions, against a plain climb that only calls `value_at`.
import harmonics { Direction, Expansion }
import math { tau }
import extra/space { Quat }
import ./helpers { is_along, point, power, random_directions, random_expansion }

type Band = Int where 1 <= it <= 5
type Faintness = Int where 0 <= it <= 4

fn circle(middle: Direction, radius: F64, count: Size) -> List<Direction> {
  east = middle.unit_perpendicular() else panic("a direction isn't 0")
  List.filled_by(count, i => {
    bearing = tau * F64(i) / F64(count)
    outward = east * bearing.cos() + middle.cross(east) * bearing.sin()
    middle * radius.cos() + outward * radius.sin()
  })
}

// There's none if it's still going after a long time, as it may be on a ridge.
fn climb(f: Expansion, start: Direction) -> Direction? {
  var at = start, step = 0.1
  for round in 0..300 {
    next = try circle(at, step, 7 + round % 3).max_by(direction => f.value_at(direction))
    if f.value_at(next) > f.value_at(at) { at = next / next.length() } else { step /= 2.0 }
    if step < 1e-7 { return at }
  }

  none
}

test "every climb ends at a listed peak, and each of those is higher than all around" (
  band: Band,
  seed: Int,
) {
  f = random_expansion(band, seed)
  peaks = f.peaks()
  expect peaks[0].value.is_near(f.highest().value, 1e-12)
  for i, peak in peaks {
    expect f.value_at(peak.direction).is_near(peak.value, 1e-12)
    expect circle(peak.direction, 1e-5, 40).all(direction => f.value_at(direction) < peak.value)
    for earlier in peaks[..i] {
      expect earlier.value >= peak.value and not is_along(earlier.direction, peak.direction, 1e-5)
    }
  }

  for start in random_directions(12, seed) {
    end = climb(f, start) else continue
    expect peaks.any(peak => is_along(peak.direction, end, 1e-4))
  }
}

// All but the first are close to having level ridges or shoulders.
type Shape = rough | rings | creases | shoulders

fn shaped(shape: Shape, seed: Int) -> Expansion {
  match shape {
    :rough => random_expansion(5, seed)
    :rings => point(random_directions(1, seed)[0], 4)
    :creases => power(random_expansion(2, seed), 2).scaled(-1.0)
    :shoulders => power(random_expansion(1, seed), 3)
  }
}

test "turning a function only turns its peaks, and keeps its extremes" (
  shape: Shape,
  faintness: Faintness,
  seed: u32,
) {
  f = shaped(shape, seed).plus(random_expansion(2, Int(seed) + 1).scaled(F64(0.1).powi(faintness)))
  angles = random_directions(1, Int(seed) + 2)[0] * 3.0
  turn = Quat.from_euler(:zyx, angles.x, angles.y, angles.z)
  turned = f.rotated(turn)
  expect turned.highest().value.is_near(f.highest().value, 1e-11)
  expect turned.lowest().value.is_near(f.lowest().value, 1e-11)

  (before, after) = (f.peaks(), turned.peaks())
  expect before.size == after.size and before.size > 0
  for i, peak in before {
    expect after[i].value.is_near(peak.value, 1e-11)

    // On a ridge that's nearly level, a direction has only about half of a value's digits.
    expect is_along(after[i].direction, turn.rotate(peak.direction), 1e-4)
  }
}
