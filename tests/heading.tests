import harmonics { Direction, Expansion }
import vectors { vec3 }
import ./helpers {
  LowBand, is_along, point, probes, random_directions, random_expansion, turned_about,
}

const z_up = vec3(0.0, 0.0, 1.0)

fn talker() -> Expansion { point(vec3(3.0, 4.0, 12.0), 2) }

fn is_unit_and_level(heading: Direction, up: Direction) -> Bool {
  heading.length().is_near(1.0, 1e-15) and heading.dot(up).abs() <= 1e-15 * up.length()
}

test "a talker's heading doesn't depend on the length of up" {
  up = z_up * each(1.0, 1e300, 1e-300, F64.max_value(), 5e-324)
  expect is_along(talker().heading(up), vec3(0.6, 0.8, 0.0), 1e-15)
}

test "a game can have y up, or down" {
  up = vec3(0.0, each(5.0, -1.0), 0.0)
  expect is_along(talker().heading(up), vec3(0.242536, 0.0, 0.970143), 1e-6)
}

test "a mount can be tilted" {
  heading = point(vec3(1.0, 0.0, 0.0), 2).heading(vec3(1.0, 2.0, 2.0))
  expect is_along(heading, vec3(0.942809, -0.235702, -0.235702), 1e-6)
}

test "two talkers share a heading, which their negative reverses" {
  both = point(vec3(1.0, 0.0, 0.0), 4).plus(point(vec3(0.0, 3.0, 4.0), 4).scaled(0.5))
  expect is_along(both.heading(z_up), vec3(0.957826, 0.287348, 0.0), 1e-6)
  expect is_along(both.scaled(-1.0).heading(z_up), vec3(-0.957826, -0.287348, 0.0), 1e-6)
}

test "a high sun has a heading" {
  sun = Expansion.from_lobe(:gaussian(20.0), vec3(-0.03, 0.04, 1.0), 8).kept
  expect is_along(sun.heading(z_up), vec3(-0.6, 0.8, 0.0), 1e-15)
}

test "a balanced function has no heading" {
  opposed = point(vec3(1.0, 2.0, 2.0), 4).plus(point(vec3(-1.0, -2.0, -2.0), 4))
  expect each(Expansion.constant(3.0), opposed).heading(z_up) is none
}

test "the share is of the whole lean, and not just its level part" {
  f = Expansion.from_weights([10.0, 0.04, 0.12, 0.03])
  expect is_along(f.heading(z_up, 0.01), vec3(0.6, 0.8, 0.0), 1e-15)
  expect f.heading(z_up, min_share: 0.02) is none
}

test "the share is the dominant direction's unless it's given" {
  [over, under] = [1.01e-9, 0.99e-9].map(x => Expansion.from_weights([1.0, 0.0, 0.0, x])) else {
    panic("there are two")
  }

  expect over.dominant_direction() is not none and under.dominant_direction() is none
  expect over.heading(z_up) == vec3(1.0, 0.0, 0.0) and over.heading(z_up, 1.0) is none
  expect under.heading(z_up) is none and under.heading(z_up, 0.0) == vec3(1.0, 0.0, 0.0)
}

test "a bad up is refused, whatever the function" {
  f = each(talker(), Expansion.constant(3.0))
  expect f.heading(vec3(0.0, 0.0, 0.0)) fails :zero_direction
  expect f.heading(vec3(0.0, each(0.0 / 0.0, F64.infinity()), 1.0)) fails :not_finite
}

test "a function has the same heading however faint or bright it is" {
  expect is_along(talker().scaled(each(1e-300, 1e150)).heading(z_up), vec3(0.6, 0.8, 0.0), 1e-15)
}

test "a heading is the dominant direction without its part along up" (band: LowBand, seed: Int) {
  f = random_expansion(band, seed)
  for up in probes(seed) {
    heading = f.heading(up)
    expect f.heading(-up) == heading
    if f.dominant_direction() is some(lean) {
      level = lean - up * lean.dot(up)
      expect is_along(heading, level, 1e-14 / level.length())
    } else {
      expect heading is none
    }
  }
}

test "a function that leans straight up or down has no heading, however it's turned" (seed: Int) {
  axis = random_directions(1, seed)[0]
  for up in probes(seed) {
    for size in [1.0, -1.0, 1e150, 1e-300, 1e-318] {
      overhead = point(up, 2).scaled(size)
      expect overhead.dominant_direction() is not none and overhead.heading(up, 0.0) is none

      turned_up = turned_about(up, axis, 1.0)
      expect overhead.rotated_about(axis, 1.0).heading(turned_up, 0.0) is none
    }
  }
}

// The lean's own rounding is a larger share of its level part as it nears the vertical.
test "a steep lean's heading is level, and turns with the function and up" (seed: Int) {
  [up, other, axis] = random_directions(3, seed) else panic("there are three")
  toward = up.cross(other).normalize() else panic("random directions differ")
  [turned_up, turned_toward] = [up, toward].map(v => turned_about(v, axis, 2.0)) else {
    panic("there are two")
  }

  for power in 0..=10 {
    tilt = F64(0.1).powi(power)
    f = point(up + toward * tilt, 2)
    for (g, vertical, expected) in [
      (f, up, toward),
      (f.rotated_about(axis, 2.0), turned_up, turned_toward),
    ] {
      expect g.heading(vertical) is some(heading) and is_unit_and_level(heading, vertical)
      expect is_along(g.heading(vertical), expected, 1e-14 / tilt)
    }
  }
}

test "any heading is level and has length 1, whatever the numbers" (
  weights: [F64; 4],
  up: Direction,
) {
  f = Expansion.from_weights(weights) catch _ { return }
  if not up.is_finite() or up == vec3(0.0, 0.0, 0.0) { return }
  expect f.heading(-up, 0.0) == f.heading(up, 0.0)
  if f.heading(up, 0.0) is some(heading) {
    expect is_unit_and_level(heading, up / up.max_abs_component())
  }
}
