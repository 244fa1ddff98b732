import harmonics { Direction, Expansion, Lobe }
import vectors { vec3 }
import ./helpers { gaussian, is_along, pattern, probes, random_directions }

fn spotlight(axis: Direction) -> Expansion { gaussian(10.0, axis, 6) }

test "a lobe leans along its axis" (seed: Int) {
  for lobe in [Lobe.point, :cone(2.0), :cosine(1.0), :cardioid(0.5), :gaussian(0.01)] {
    for axis in probes(seed) {
      expect is_along(Expansion.from_lobe(lobe, axis, 3).kept.dominant_direction(), axis, 1e-12)
    }
  }
}

test "a function leans the same way however faint or bright it is" {
  axis = vec3(1.0, -2.0, 0.5)
  expect is_along(spotlight(axis).scaled(each(1e-300, 1e150)).dominant_direction(), axis, 1e-12)
}

test "a function leans away from a dark spot" {
  axis = vec3(1.0, -2.0, 0.5)
  f = Expansion.constant(288.0).minus(spotlight(axis))
  expect is_along(f.dominant_direction(), -axis, 1e-12)
}

test "two lights pull in proportion to their strengths" {
  both = spotlight(vec3(1.0, 0.0, 0.0)).scaled(3.0).plus(spotlight(vec3(0.0, 1.0, 0.0)))
  expect is_along(both.dominant_direction(), vec3(3.0, 1.0, 0.0), 1e-12)
}

test "zero, a constant and a higher pattern lean nowhere" {
  f = each(pattern(2, 0).scaled(0.0), Expansion.constant(5.0), pattern(2, 1), pattern(3, 0))
  expect f.dominant_direction() is none
  expect f.dominant_direction(0.0) is none
}

test "rounding doesn't give balanced lights a direction" (seed: Int) {
  axis = random_directions(1, seed)[0]
  beam = spotlight(axis)
  across = axis.unit_perpendicular() else panic("the axis has a length of 1")
  third = 2.0943951023931953
  star = beam.plus(beam.rotated_about(across, third)).plus(beam.rotated_about(across, -third))
  expect beam.plus(spotlight(-axis)).rotated_about(across, 1.0).dominant_direction() is none
  expect star.dominant_direction() is none
  expect star.times(star).dominant_direction() is none
}

test "a caller can ask for a clearer lean" {
  f = Expansion.from_weights([4.0, 0.0, 3.0, 0.0])
  expect f.dominant_direction(0.59) == vec3(0.0, 0.0, 1.0)
  expect f.dominant_direction(0.61) is none
}

test "with no share asked for, the slightest real lean is given" {
  slight = each(1e-20, 1e-160, 1e-300)
  f = Expansion.from_weights([1.0, 3.0 * slight, 4.0 * slight, 0.0])
  expect f.dominant_direction() is none
  expect f.dominant_direction(0.0) is some(lean) and (lean - vec3(0.0, 0.6, 0.8)).length() < 1e-15
}
