import harmonics { Direction, Expansion }
import math { tau }
import vectors { vec3 }
import ./helpers {
  LowBand, fitted_constant, is_along, point, raised, random_directions, random_expansion, ridge,
  slope, two_talkers,
}

const axis = vec3(1.0, 2.0, 3.0)
const up = vec3(0.0, 0.0, 1.0)

test "a slope is highest at one end and lowest at the other, at any size" {
  (size, uphill) = (each(1.0, 1e100, 1e-200, 1e153, 1e-305), vec3(1.0, 2.0, 2.0))
  f = raised(slope(uphill), 2.0).scaled(size)
  (high, low) = (f.highest(), f.lowest())
  expect (high.value / size).is_near(5.0, 1e-13) and is_along(high.direction, uphill, 1e-10)
  expect (low.value / size).is_near(-1.0, 1e-13) and is_along(low.direction, -uphill, 1e-10)
}

test "an extreme is found at a pole, and where the squares of the search meet" {
  toward = vec3(each(-1.0, 0.0, 1.0), each(-1.0, 0.0, 1.0), each(-1.0, 0.0, 1.0))
  if toward.length() == 0.0 { return }
  f = point(toward, 2).plus(slope(toward))
  expect is_along(f.highest().direction, toward, 1e-7)
}

test "two talkers are lowest between them, and still lean between them" {
  low = two_talkers().lowest()
  expect low.value.is_near(-0.543269, 5e-7)
  expect [0.69592, -0.69592].any(z => is_along(low.direction, vec3(0.50779, 0.50779, z), 1e-5))
  expect two_talkers().lowest() == low
  expect is_along(two_talkers().dominant_direction(), vec3(1.0, 0.8, 0.0), 1e-14)
}

test "the higher of two lights is found, though it's only higher by a few billionths" {
  other = vec3(-3.0, 1.0, 0.5)
  (first, second) = each((axis, other), (other, axis))
  f = point(first, 5).scaled(1.0 + 3e-9).plus(point(second, 5))
  expect is_along(f.highest().direction, first, 0.1)
}

test "a faint slope on a large constant has a direction" {
  expect is_along(raised(slope(axis).scaled(1e-10), 288.0).highest().direction, axis, 1e-10)
}

test "a constant has its value and no direction" {
  f = Expansion.constant(each(0.0, -3.0)).plus(point(axis, each(0, 3)).scaled(0.0))
  for extreme in [f.highest(), f.lowest()] {
    expect extreme.value == f.mean() and extreme.direction is none
  }
}

test "a function that's constant but for rounding has its value and no direction" {
  (f, value) = each(
    (fitted_constant(), 15.0),
    (Expansion.from_weights(fitted_constant().weights), 15.0),
    (two_talkers().minus(two_talkers().rotated_about(axis, tau)), 0.0),
  )

  expect f.band_energy(2) > 0.0
  for extreme in [f.highest(), f.lowest()] {
    expect extreme.value.is_near(value, 1e-13) and extreme.direction is none
  }
}

test "an extreme has its value, and no direction beats it" (band: LowBand, seed: Int) {
  f = random_expansion(band, seed)
  (high, low) = (f.highest(), f.lowest())
  var tried = random_directions(500, seed)
  for extreme in [high, low] {
    expect (extreme.direction is none) == (band == 0)
    at = extreme.direction else up
    expect f.value_at(at).is_near(extreme.value, 1e-12)
    tried += random_directions(8, seed).map(nudge => at + nudge * 1e-5)
  }

  for direction in tried {
    expect low.value - 1e-12 <= f.value_at(direction) <= high.value + 1e-12
  }
}

test "a point is lowest anywhere on a ring" {
  toward = each(up, axis)
  low = point(toward, 4).lowest()
  expect low.value.is_near(-0.301816, 5e-7)
  expect low.direction is some(at) and (at.dot(toward) / toward.length()).is_near(0.50779, 5e-6)
}

test "a level top is highest anywhere along it" {
  f = raised(ridge(up, 0.0, 2), 1.0)
  (high, low) = (f.highest(), f.lowest())
  expect high.value.is_near(1.0, 1e-14) and high.direction is some(at) and at.z.abs() < 1e-7
  expect low.value.is_near(0.0, 1e-14)
    and [up, -up].any(pole => is_along(low.direction, pole, 1e-7))
}

// The second term is a hill, whose top is on the ridge, so that's where their sum is highest.
test "the top of a ridge is found, however nearly level and however flat it is" {
  (exponent, tilt) = (each(2, 4, 6), each(0.0, 1e-10, 1e-8, 1e-5, 0.1))
  f = ridge(up, 0.6, exponent).plus(slope(vec3(0.8, 0.0, 0.6)).scaled(tilt))
  expect f.rotated_about(axis, 1.0).highest().value.is_near(tilt, 1e-10)
}

test "a square is lowest, at 0, wherever its root changes sign" (band: LowBand, seed: Int) {
  root = random_expansion(band / 2 + 1, seed).filtered(l => if l == 0 { 0.0 } else { 1.0 })
  expect root.times(root).lowest().value.is_near(0.0, 1e-10)
}

test "a wide plain doesn't hide a slight hollow" {
  hollow = Expansion.from_lobe(:cardioid(12.0), -axis, 12).kept.scaled(each(0.0, 1e-8))
  f = Expansion.from_lobe(:cardioid(12.0), axis, 12).kept.minus(hollow)
  expect f.lowest().value.is_near(-hollow.value_at(-axis), 1e-11)
}
