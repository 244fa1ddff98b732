import harmonics { Direction, Expansion, Sample }
import math { pi }
import random
import vectors { vec3 }
import extra/space { Quat }
import ./spiral { golden_spiral }

// Generated bands stay low, so that the tests are quick. The scripts in test/ try high ones.
pub type LowBand = Int where 0 <= it <= 7

// A function with about the same weight on every pattern, so that no band's errors can hide.
pub fn random_expansion(highest_band: Int, seed: Int) -> Expansion {
  var rng = random.new(seed)
  Expansion.from_weights(List.filled_by((highest_band + 1).pow(2), _ => rng.normal()))
}

// The function that is just one pattern.
pub fn pattern(band: Int, order: Int) -> Expansion {
  var weights = List.filled((band + 1).pow(2), 0.0)
  weights[band * band + band + order] = 1.0
  Expansion.from_weights(weights)
}

// Unit vectors that are spread at random.
pub fn random_directions(count: Size, seed: Int) -> List<Direction> {
  var rng = random.stream(seed, 1)
  List.filled_by(count, _ => {
    direction = vec3(rng.normal(), rng.normal(), rng.normal())
    direction / direction.length()
  })
}

pub fn random_rotation(seed: Int) -> Quat<F64> {
  var rng = random.stream(seed, 2)
  parts = [rng.normal(), rng.normal(), rng.normal(), rng.normal()]
  Quat { parts }.normalize() else panic("four random numbers aren't all 0")
}

// Two generated tests first failed with this turn, so plain tests keep those inputs.
pub fn awkward_rotation() -> Quat<F64> {
  Quat.from_euler(:zyx, -0.3740660407805688, 2.9559101987704226, 0.350242050501863)
}

// Turns a vector by Rodrigues' formula, which the package doesn't use.
pub fn turned_about(v: Direction, axis: Direction, angle: F64) -> Direction {
  pole = axis / axis.length()
  v * angle.cos() + pole.cross(v) * angle.sin() + pole * (pole.dot(v) * (1.0 - angle.cos()))
}

// Both poles, a point on the equator and a few others.
pub fn probes(seed: Int) -> List<Direction> {
  random_directions(4, seed) + [vec3(0.0, 0.0, 1.0), vec3(0.0, 0.0, -1.0), vec3(-1.0, 0.0, 0.0)]
}

pub fn are_near(a: [F64], b: [F64], tolerance: F64) -> Bool {
  a.size == b.size and every i in 0..a.size { a[i].is_near(b[i], tolerance) }
}

// The function whose value is the dot product of a unit direction with `v`.
pub fn slope(v: Direction) -> Expansion {
  Expansion.from_weights([0.0, v.y, v.z, v.x]).scaled((4.0 * pi / 3.0).sqrt())
}

pub fn raised(f: Expansion, amount: F64) -> Expansion { f.plus(Expansion.constant(amount)) }

pub fn point(toward: Direction, limit: Int) -> Expansion {
  Expansion.from_lobe(:point, toward, limit).kept
}

pub fn cardioid(exponent: Int, toward: Direction) -> Expansion {
  Expansion.from_lobe(:cardioid(F64(exponent)), toward, exponent).kept
}

pub fn gaussian(sharpness: F64, toward: Direction, limit: Int) -> Expansion {
  Expansion.from_lobe(:gaussian(sharpness), toward, limit).kept
}

// A wide light, in few bands.
pub fn lamp(toward: Direction) -> Expansion { gaussian(3.0, toward, 4) }

pub fn two_talkers() -> Expansion {
  point(vec3(1.0, 0.0, 0.0), 4).plus(point(vec3(0.0, 1.0, 0.0), 4).scaled(0.8))
}

// A fit to 200 samples on a spiral, which are all 15.
pub fn fitted_constant() -> Expansion {
  samples = golden_spiral(200).map(direction => Sample { direction, value: 15.0 })
  harmonics.fit(samples, 6).expansion
}

// Whether there's a direction, which has a length of 1 and is along `expected`.
pub fn is_along(found: Direction?, expected: Direction, tolerance: F64) -> Bool {
  found is some(direction)
    and direction.length().is_near(1.0, 1e-15)
    and (direction - expected / expected.length()).length() < tolerance
}

pub fn power(f: Expansion, exponent: Int) -> Expansion {
  var product = f
  for _ in 1..exponent { product = product.times(f) }
  product
}

// A level ridge of height 0, where a unit direction's part along `axis` is `level`. It falls away
// as that power of the distance, which has to be even.
pub fn ridge(axis: Direction, level: F64, exponent: Int) -> Expansion {
  power(raised(slope(axis / axis.length()), -level), exponent).scaled(-1.0)
}
