// Tries rules 8 and 9 on generated functions, against a plain climb that only calls `value_at`.
import harmonics { Direction, Expansion }
import math { tau }
import vectors { vec3 }
import extra/space { Quat }
import ./helpers {
  awkward_rotation, cardioid, is_along, point, power, raised, random_directions, random_expansion,
  random_rotation, slope,
}

const up = vec3(0.0, 0.0, 1.0)

type Band = Int where 1 <= it <= 5
type Faintness = Int where 0 <= it <= 4

fn circle(middle: Direction, radius: F64, count: Size) -> List<Direction> {
  east = middle.unit_perpendicular() else panic("a direction isn't 0")
  List.filled_by(count, i => {
    bearing = tau * F64(i) / F64(count)
    outward = east * bearing.cos() + middle.cross(east) * bearing.sin()
    middle * radius.cos() + outward * radius.sin()
  })
}

// There's none if it's still going after a long time, as it may be on a ridge.
fn climb(f: Expansion, start: Direction) -> Direction? {
  var at = start, step = 0.1
  for round in 0..300 {
    next = try circle(at, step, 7 + round % 3).max_by(direction => f.value_at(direction))
    if f.value_at(next) > f.value_at(at) { at = next / next.length() } else { step /= 2.0 }
    if step < 1e-7 { return at }
  }

  none
}

test "every climb ends at a listed peak, and each of those is higher than all around" (
  band: Band,
  seed: Int,
) {
  f = random_expansion(band, seed)
  peaks = f.peaks()
  expect peaks[0].value.is_near(f.highest().value, 1e-12)
  for i, peak in peaks {
    expect f.value_at(peak.direction).is_near(peak.value, 1e-12)
    expect circle(peak.direction, 1e-5, 40).all(direction => f.value_at(direction) < peak.value)
    for earlier in peaks[..i] {
      expect earlier.value >= peak.value and not is_along(earlier.direction, peak.direction, 1e-5)
    }
  }

  for start in random_directions(12, seed) {
    end = climb(f, start) else continue
    expect peaks.any(peak => is_along(peak.direction, end, 1e-4))
  }
}

// All but the first are close to having level ridges or shoulders.
type Shape = rough | rings | creases | shoulders

fn shaped(shape: Shape, seed: Int) -> Expansion {
  match shape {
    :rough => random_expansion(5, seed)
    :rings => point(random_directions(1, seed)[0], 4)
    :creases => power(random_expansion(2, seed), 2).scaled(-1.0)
    :shoulders => power(random_expansion(1, seed), 3)
  }
}

test "turning a function only turns its peaks, and keeps its extremes" (
  shape: Shape,
  faintness: Faintness,
  seed: u32,
) {
  f = shaped(shape, seed).plus(random_expansion(2, Int(seed) + 1).scaled(F64(0.1).powi(faintness)))
  turn = random_rotation(seed)
  turned = f.rotated(turn)
  expect turned.highest().value.is_near(f.highest().value, 1e-11)
  expect turned.lowest().value.is_near(f.lowest().value, 1e-11)

  (before, after) = (f.peaks(), turned.peaks())
  expect before.size == after.size and before.size > 0
  for i, peak in before {
    expect after[i].value.is_near(peak.value, 1e-11)

    // On a ridge that's nearly level, a direction has only about half of a value's digits.
    expect is_along(after[i].direction, turn.rotate(peak.direction), 1e-4)
  }
}

type Neighbor = shoulder | ridge | three_way_saddle | top

// It's at a height of 0 where x is `distance`, and is lower than that nearer to the z axis.
fn neighbor_at(neighbor: Neighbor, distance: F64) -> Expansion {
  (x, y) = (raised(slope(vec3(1.0, 0.0, 0.0)), -distance), slope(vec3(0.0, 1.0, 0.0)))
  match neighbor {
    :shoulder => power(x, 3)
    :ridge => power(x, 2).scaled(-1.0)
    :three_way_saddle => x.times(power(x, 2).minus(power(y, 2).scaled(3.0)))
    :top => power(x, 2).plus(power(y, 2)).scaled(-1.0)
  }
}

type Hundredths = Int where 2 <= it <= 30
type Flatness = Int where 1 <= it <= 2
type Focus = Int where 4 <= it <= 12

// The first cardioid makes a top of height 0 on the z axis, and the second keeps the gap small.
fn top_beside(neighbor: Neighbor, distance: F64, flatness: Flatness, focus: Focus) -> Expansion {
  product =
    neighbor_at(neighbor, distance).times(cardioid(flatness, -up)).times(cardioid(focus, up))
  Expansion.from_weights(product.weights)
}

// Whether the top on the z axis is listed after the turn, and is alone within that radius.
fn lists_turned_top(f: Expansion, turn: Quat<F64>, radius: F64) -> Bool {
  top = turn.rotate(up)
  listed = f.rotated(turn).peaks().filter(peak => is_along(peak.direction, top, radius))
  listed is [peak] and is_along(peak.direction, top, 1e-3)
}

test "a clear peak is listed beside anything of its own height, however it's turned" (
  neighbor: Neighbor,
  hundredths: Hundredths,
  flatness: Flatness,
  focus: Focus,
  seed: u32,
) {
  set_time_limit(120s)
  distance = F64(hundredths) / 100.0
  f = top_beside(neighbor, distance, flatness, focus)
  tolerance = 1e-9 * (f.highest().value - f.lowest().value)
  if circle(up, distance / 2.0, 60).any(at => f.value_at(at) > -10.0 * tolerance) { return }
  expect lists_turned_top(f, random_rotation(seed), distance / 2.0)
}

test "a flat top is listed beside a three-way saddle" {
  expect lists_turned_top(top_beside(:three_way_saddle, 0.21, 2, 8), awkward_rotation(), 0.105)
}
