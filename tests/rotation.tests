import harmonics { Expansion }
import math { pi }
import vectors { vec3 }
import extra/space { Quat }
import ./helpers { LowBand, are_near, pattern, probes, random_expansion, random_rotation }

fn moves_values(f: Expansion, rotation: Quat<F64>, tolerance: F64) -> Bool {
  turned = f.rotated(rotation)
  probes(1).all(at => turned.value_at(rotation.rotate(at)).is_near(f.value_at(at), tolerance))
}

test "a quarter turn about z takes x to y" {
  turned = pattern(1, 1).rotated_about(vec3(0.0, 0.0, 9.0), pi / 2.0)
  expect are_near(turned.weights, pattern(1, -1).weights, 1e-15)
}

test "each value moves with its direction" (highest_band: LowBand, seed: Int) {
  expect moves_values(random_expansion(highest_band, seed), random_rotation(seed), 1e-13)
}

test "values move with their directions in high bands" {
  expect moves_values(random_expansion(120, 1), random_rotation(each(1, 2)), 1e-10)
}

// These are where Euler angles are ambiguous, or nearly.
test "a rotation that barely tilts the z axis, or nearly flips it, is as accurate" {
  tilt = each(0.0, 1e-300, 1e-16, 1e-15, 1e-14, 1e-12, 1e-9, 1e-7, 1e-4)
  rotation = Quat.from_euler(:zyz, 0.7, each(tilt, pi - tilt), -2.1)
  expect moves_values(random_expansion(6, 1), rotation, 1e-13)
}

test "each band keeps its energy" (highest_band: LowBand, seed: Int) {
  f = random_expansion(highest_band, seed)
  turned = f.rotated(random_rotation(seed))
  for band in 0..=highest_band {
    expect (turned.band_energy(band) / f.band_energy(band)).is_near(1.0, 1e-14)
  }
}

test "nothing leaks out of a band, however strong it is" (band: LowBand, seed: Int) {
  f = pattern(band, -band).scaled(1e150).plus(pattern(8, 3).scaled(1e-150))
  turned = f.rotated(random_rotation(seed))
  for other in 0..8 {
    if other != band { expect turned.band(other).all(weight => weight == 0.0) }
  }

  expect (turned.band_energy(8) / 1e-300).is_near(1.0, 1e-14)
}

test "two rotations in turn are their product" (highest_band: LowBand, seed: u32) {
  f = random_expansion(highest_band, seed)
  (first, second) = (random_rotation(seed), random_rotation(Int(seed) + 1))
  at_once = f.rotated(second.times(first))
  expect are_near(f.rotated(first).rotated(second).weights, at_once.weights, 1e-13)
}

test "a thousand small turns come full circle" {
  f = random_expansion(4, 1)
  var turned = f
  for _ in 0..1000 {
    turned = turned.rotated_about(vec3(1.0, 2.0, 3.0), 2.0 * pi / 1000.0)
  }

  expect are_near(turned.weights, f.weights, 1e-11)
}

test "a quaternion's length doesn't matter" {
  f = random_expansion(3, 1)
  k = each(-1.0, 1e-300, 1e300)
  scaled = f.rotated(Quat { parts: [k, 2.0 * k, -k, 3.0 * k] })
  expect are_near(scaled.weights, f.rotated(Quat { parts: [1.0, 2.0, -1.0, 3.0] }).weights, 1e-14)
}

test "any finite angle is a rotation" {
  f = random_expansion(3, 1)
  expect f.rotated_about(vec3(1.0, 2.0, 3.0), 1e300).energy().is_near(f.energy(), 1e-13)
}

test "what isn't a rotation is refused" {
  f = random_expansion(1, 1)
  expect f.rotated(Quat { parts: [0.0; 4] }) fails :zero_rotation
  expect f.rotated(Quat { parts: [0.0, F64.nan(), 0.0, 1.0] }) fails :not_finite
  expect f.rotated_about(vec3(0.0, 0.0, 0.0), 1.0) fails :zero_direction
  expect f.rotated_about(vec3(1.0, 0.0, 0.0), F64.infinity()) fails :not_finite
}
