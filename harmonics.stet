// Smooth functions on a sphere, held as weights on the real spherical harmonics.
//
// The patterns are orthonormal and have no Condon-Shortley sign, so band 1 is y, z and x, each
// times sqrt(3 / 4pi). The weight for band l and order m is at index l * l + l + m.

pub module

must not panic

part fitting, extremes, curing

import math { pi }
import vectors { Vec3 }
import extra/space { Quat }
import ./lobe as lobes
import ./numeric/energy {
  amplitude_of, are_finite, are_moderate, are_within, energy_of, integral_of, mean_of, root_area,
  safe_size, typical_value,
}
import ./numeric/gains { scale_bands }
import ./numeric/grid
import ./numeric/layout { band_in, lean_of, weight_count }
import ./numeric/least_blur
import ./numeric/least_squares { LeastSquares }
import ./numeric/level
import ./numeric/noise { FitRounding, Noise, Noisy }
import ./numeric/patterns { each_pattern }
import ./numeric/peaks as summits
import ./numeric/product
import ./numeric/rotation { Turns, rotate_band, rotate_bands }
import ./numeric/search
import ./numeric/terrain { Terrain, tolerance_share }
import ./problem

pub type Band = layout.Band
pub type Lobe = lobes.Lobe
pub type Problem = problem.Problem

// Only where it points matters, so it can have any length but 0.
pub type Direction = Vec3<F64>

// A function that gives a number for every direction.
pub type Expansion {
  pub readonly highest_band: Band,
  pub readonly weights: List<F64>,
  total_energy: F64,
  noise: Noise,  // The estimate of each weight's rounding error.
} where weights.size == weight_count(highest_band), noise.errors.size == weights.size
  // No NaN or infinity ever gets in. A call that would overflow fails with `:too_large`.
  claim are_finite(@weights)
  claim @total_energy.is_finite() and @total_energy >= 0.0

  // The stored energy is never stale. `truncated` says when the sum can overflow all the same.
  claim @total_energy == energy_of(@weights) or not energy_of(@weights).is_finite()

// Two functions with the same weights are equal, however they were made.
pub Expansion is Equal {
  fn equals(self, other: Expansion) -> Bool { @weights == other.weights }
}

// What's left of a function after the bands above a limit were dropped. `lost_energy` is the
// integral of the squared difference between `kept` and the whole function.
pub data Truncated { kept: Expansion, lost_energy: F64 }

// Subtracting still gives several digits of a loss that's this share of the whole energy.
const faint_share = 1e-6

// Every result that could overflow is made here. `noise` is its error before it was rounded.
fn checked(highest_band: Band, take weights: List<F64>, take noise: Noise) -> Expansion
    fails Problem {
  require weights.size == weight_count(highest_band), noise.errors.size == weights.size

  claim if energy_of(old weights).is_finite() { succeeds } else { fails :too_large }
  claim if are_moderate(old weights) { succeeds }
  claim if succeeds {
    result.highest_band == highest_band and identical(result.weights, old weights)
  }

  total_energy = energy_of(weights)
  if not total_energy.is_finite() { fail :too_large }
  noise.add_rounding(highest_band, weights)
  Expansion { highest_band, weights, total_energy, noise }
}

fn check_finite(number: F64) fails Problem {
  if not number.is_finite() { fail :not_finite }
}

spec fn is_direction(v: Direction) -> Bool {
  v.x.is_finite()
    and v.y.is_finite()
    and v.z.is_finite()
    and (v.x != 0.0 or v.y != 0.0 or v.z != 0.0)
}

spec fn is_rotation(rotation: Quat<F64>) -> Bool {
  are_finite(rotation.parts) and any part in rotation.parts { part != 0.0 }
}

fn unit(direction: Direction) -> Direction fails Problem {
  claim succeeds == is_direction(direction)
  claim if succeeds { level.is_unit(result) }

  if not direction.is_finite() { fail :not_finite }
  largest = direction.max_abs_component()
  if largest == 0.0 { fail :zero_direction }

  // Dividing first keeps the squares in the length from overflowing or vanishing.
  moderate = direction / largest
  proof level.dividing_by_largest(direction)
  proof level.normalizing_moderate(moderate)
  moderate / moderate.length()
}

fn unit_rotation(rotation: Quat<F64>) -> Quat<F64> fails Problem {
  claim succeeds == is_rotation(rotation)

  // It never lets a NaN into the angles.
  claim if succeeds { are_finite(result.parts) }

  (x, y, z, w) = (rotation.parts[0], rotation.parts[1], rotation.parts[2], rotation.parts[3])
  for part in rotation.parts { check_finite(part) }
  largest = max(max(x.abs(), y.abs()), max(z.abs(), w.abs()))
  if largest == 0.0 { fail :zero_rotation }

  // As in `unit`, dividing first keeps the length in range.
  (a, b, c, d) = (x / largest, y / largest, z / largest, w / largest)
  prove a.abs() <= 1.0 and b.abs() <= 1.0 and c.abs() <= 1.0 and d.abs() <= 1.0
  prove largest / largest == 1.0 and -largest / largest == -1.0
  prove x.abs() == largest or y.abs() == largest or z.abs() == largest or w.abs() == largest
  prove if x.abs() == largest { a.abs() == 1.0 }
  prove if y.abs() == largest { b.abs() == 1.0 }
  prove if z.abs() == largest { c.abs() == 1.0 }
  prove if w.abs() == largest { d.abs() == 1.0 }
  length = (a * a + b * b + c * c + d * d).sqrt()
  prove 0.9 <= length <= 2.1
  Quat { parts: [a / length, b / length, c / length, d / length] }
}

// Takes whole bands, so 1, 4, 9, 16 or any other square number of weights.
pub fn Expansion.from_weights(weights: [F64]) -> Expansion fails Problem {
  claim if succeeds { identical(result.weights[..], weights) }

  spec is_whole = any band: Band { weights.size == (band + 1) * (band + 1) }

  claim succeeds == (is_whole and energy_of(weights).is_finite())
  claim if is_whole and are_moderate(weights) { succeeds }

  highest_band = layout.highest_band_of(weights.size) else fail :incomplete_band(weights.size)
  for weight in weights { check_finite(weight) }
  checked(highest_band, copy weights, Noise.zero(highest_band))
}

// The function that has the same value in every direction.
pub fn Expansion.constant(value: F64) -> Expansion fails Problem {
  claim if value.abs() <= safe_size { succeeds }

  check_finite(value)
  checked(0, [value * root_area], Noise.zero(0))
}

// A lobe around an axis, up to a band. Most lobes go on forever, so this says how much was left
// out. For `:point` that's infinite.
pub fn Expansion.from_lobe(lobe: Lobe, axis: Direction, limit: Band) -> Truncated fails Problem {
  claim if succeeds { result.kept.highest_band == limit }

  // The loss is never negative. That a Gaussian's isn't a NaN rests on `expm1`, and is only tested.
  claim if succeeds {
    result.lost_energy >= 0.0 or (lobe is :gaussian(_) and result.lost_energy.is_nan())
  }

  claim if not is_direction(axis) or not lobe.is_valid() { fails }
  claim succeeds == (point_along(axis, limit) returns point and point.convolved(lobe) succeeds)

  kept = point_along(axis, limit).convolved(lobe)
  Truncated { kept, lost_energy: shortfall(kept, lobe.energy(), () => lobe.faint_tail(limit)) }
}

fn point_along(axis: Direction, limit: Band) -> Expansion fails Problem {
  claim if succeeds { result.highest_band == limit }
  claim succeeds
    == (is_direction(axis) and energy_of(pattern_values(unit(axis), limit)).is_finite())

  checked(limit, pattern_values(unit(axis), limit), Noise.zero(limit))
}

fn pattern_values(direction: Direction, highest_band: Band) -> List<F64> {
  claim result.size == weight_count(highest_band)

  var values = List.filled(weight_count(highest_band), 0.0)
  each_pattern(direction, highest_band, (i, value) => { values[i] = value })
  values
}

// The energy that a part lacks. Subtracting is quickest, but rounding would swamp a faint loss, so
// that's added up instead.
fn shortfall(part: Expansion, whole_energy: F64, add_up: pure fn() -> F64) -> F64 {
  claim whole_energy.is_nan() or result >= 0.0
  claim if whole_energy.is_finite() { result.is_finite() }

  difference = max(whole_energy - part.energy(), 0.0)
  if not (difference < whole_energy * faint_share) { return difference }

  // A sum of squares is always in this range, but a proof can't follow how it was made.
  sum = add_up()
  if 0.0 <= sum <= whole_energy { sum } else { difference }
}

// The weights of one band, from order -band to order band.
pub fn Expansion.band(self, band: Band) -> [F64] {
  require band <= @highest_band

  claim identical(result, @weights[band * band..][..2 * band + 1])

  band_in(@weights, band)
}

pub fn Expansion.value_at(self, direction: Direction) -> F64 fails Problem {
  claim succeeds == is_direction(direction)

  patterns.value_at(@highest_band, @weights, unit(direction))
}

// The integral of the function's square.
pub fn Expansion.energy(self) -> F64 { @total_energy }

fn Expansion.amplitude(self) -> F64 { amplitude_of(@weights, @total_energy) }

// What numeric/noise.stet needs to pass the noise on, or to say what it explains.
inline fn Expansion.noisy(self) -> Noisy {
  claim result.highest_band == @highest_band

  Noisy { highest_band: @highest_band, weights: @weights, energy: @total_energy, noise: @noise }
}

// The energy of some of the weights. They may be added up in another order than the whole was, and
// that mustn't round them above it, or to infinity.
fn Expansion.energy_of_part(self, part: [F64]) -> F64 { min(energy_of(part), @total_energy) }

// One band's share of `energy`, which is 0 for a band above the highest.
pub fn Expansion.band_energy(self, band: Band) -> F64 {
  claim 0.0 <= result <= @energy()

  if band <= @highest_band { @energy_of_part(@band(band)) } else { 0.0 }
}

// The integral over the whole sphere, whose area is 4pi.
pub fn Expansion.integral(self) -> F64 { integral_of(@weights) }

pub fn Expansion.mean(self) -> F64 { mean_of(@weights) }

// The integral of the two functions' product, such as the sound that a microphone picks up. It's
// much quicker than making that product.
pub fn Expansion.dot(self, other: Expansion) -> F64 {
  common = min(@weights.size, other.weights.size)  // Above this, one of the two is all zeros.
  math.dot(@weights[..common], other.weights[..common])
}

// The unit vector that the function leans toward, which is the mean of all directions, weighted by
// their values. There's none if the function is balanced, as a constant and two opposite lights
// are.
//
// It counts as balanced unless band 1's amplitude is over `min_share` of the whole function's, so
// raise that to rule out the noise in your measurements. Whatever the share, there's also none if
// band 1 could be rounding error from the calls that made the function.
pub fn Expansion.dominant_direction(self, min_share: F64 = 1e-9) -> Direction? {
  require 0.0 <= min_share <= 1.0

  claim if @highest_band == 0 or every weight in @band(1) { weight == 0.0 } { result is none }
  claim if result is some(direction) { level.is_unit(direction) }

  lean = lean_of(@weights)
  if @noisy().could_be_rounding(lean) { return none }
  if lean.x.hypot(lean.y).hypot(lean.z) <= min_share * @amplitude() { return none }

  proof level.dividing_by_largest(lean)
  proof level.normalizing_moderate(lean / lean.max_abs_component())

  // Dividing first keeps a faint lean's squares from vanishing.
  (lean / lean.max_abs_component()).normalize()
}

// The dominant direction as seen from above, which is a unit vector at right angles to `up`.
// There's none if there's no dominant direction for that `min_share`, or if it's straight up or
// down but for rounding.
pub fn Expansion.heading(self, up: Direction, min_share: F64 = 1e-9) -> Direction? fails Problem {
  require 0.0 <= min_share <= 1.0

  claim succeeds == is_direction(up)
  claim if succeeds and @dominant_direction(min_share) is none { result is none }

  // It has length 1, and is at right angles to up.
  claim if succeeds and result is some(heading) {
    (heading.dot(heading) - 1.0).abs() <= 1e-14
      and heading.dot(up / up.max_abs_component()).abs() <= 1e-13
  }

  vertical = unit(up)
  dominant = try @dominant_direction(min_share)
  ahead = try level.flattened(dominant, vertical)

  // The level part of band 1 has to beat all of that band's noise, since the level part of the
  // noise is likelier to cancel by luck.
  level_lean = ahead * lean_of(@weights).dot(ahead)
  if @noisy().could_be_rounding(level_lean) { return none }

  proof level.dividing_by_largest(up)
  proof level.level_at_any_length(ahead, up / up.max_abs_component())
  ahead
}

spec fn Expansion.is_safe(self) -> Bool { are_within(@weights, safe_size) }

spec fn Expansion.weight_or_0(self, i: Int) -> F64 { @weights.get(i) else 0.0 }

pub fn Expansion.plus(self, other: Expansion) -> Expansion fails Problem {
  claim if succeeds {
    result.highest_band == max(@highest_band, other.highest_band)
      and every i, sum in result.weights { sum == @weight_or_0(i) + other.weight_or_0(i) }
  }

  claim if @is_safe() and other.is_safe() { succeeds }

  @plus_multiple(other, 1.0)
}

pub fn Expansion.minus(self, other: Expansion) -> Expansion fails Problem {
  claim if succeeds {
    result.highest_band == max(@highest_band, other.highest_band)
      and every i, difference in result.weights {
        difference == @weight_or_0(i) - other.weight_or_0(i)
      }
  }

  claim if @is_safe() and other.is_safe() { succeeds }

  @plus_multiple(other, -1.0)
}

fn Expansion.plus_multiple(self, other: Expansion, factor: F64) -> Expansion fails Problem {
  require factor == 1.0 or factor == -1.0

  claim if succeeds {
    result.highest_band == max(@highest_band, other.highest_band)
      and every i, sum in result.weights { sum == @weight_or_0(i) + factor * other.weight_or_0(i) }
  }

  claim if @is_safe() and other.is_safe() { succeeds }

  highest_band = max(@highest_band, other.highest_band)
  var weights = copy @weights
  weights.grow_to(weight_count(highest_band), 0.0)
  for i, weight in other.weights {
    invariant every j in 0..i {
      weights[j] == @weight_or_0(j) + factor * other.weight_or_0(j)
    }

    invariant every j in i..weights.size { identical(weights[j], @weight_or_0(j)) }

    weights[i] += factor * weight
  }

  checked(highest_band, weights, Noise.of_sum(@noisy(), other.noisy(), factor))
}

// Scaling a product to an integral, a mean or an energy of 1 is taken as normalizing it. That
// removes any error in its scale, so do it in each round of a tracker.
pub fn Expansion.scaled(self, factor: F64) -> Expansion fails Problem {
  claim if succeeds { result.highest_band == @highest_band }
  claim if succeeds {
    every i, weight in @weights { result.weights[i] == weight * factor }
  }

  claim if not factor.is_finite() { fails :not_finite }
  claim if @is_safe() and factor.abs() <= safe_size { succeeds }

  check_finite(factor)
  weights = @weights.map(weight => weight * factor)
  checked(@highest_band, weights, Noise.of_scaled(@noisy(), factor))
}

// The full product, which is exact apart from rounding.
pub fn Expansion.times(self, other: Expansion) -> Expansion fails Problem {
  claim if succeeds { result.highest_band == @highest_band + other.highest_band }

  // It's only refused if the weights that it works out don't have a finite energy.
  claim succeeds
    == energy_of(product.multiply(@highest_band, @weights, other.highest_band, other.weights))
      .is_finite()

  weights = product.multiply(@highest_band, @weights, other.highest_band, other.weights)
  noise = Noise.of_product(@noisy(), other.noisy(), weights)
  checked(@highest_band + other.highest_band, weights, noise)
}

// The product, without its bands above `limit`. It takes as long as `times`, since those bands have
// to be worked out to say how much was lost.
pub fn Expansion.times_up_to(self, other: Expansion, limit: Band) -> Truncated fails Problem {
  claim if succeeds {
    result.kept.highest_band == min(@highest_band + other.highest_band, limit)
  }

  claim if succeeds { identical(result, @times(other).truncated(limit)) }
  claim succeeds == (@times(other) succeeds)

  @times(other).truncated(limit)
}

// Turns the function as if it were painted on a ball, so that what was in direction d is then in
// direction `rotation.rotate(d)`. The quaternion doesn't have to be normalized.
pub fn Expansion.rotated(self, rotation: Quat<F64>) -> Expansion fails Problem {
  claim if succeeds { result.highest_band == @highest_band }

  // Each band of the result is worked out from that band alone.
  claim if succeeds {
    every band in 0..=@highest_band {
      identical(
        result.band(band),
        rotate_band(band, @band(band), Turns.of(unit_rotation(rotation)))[..],
      )
    }
  }

  claim succeeds
    == (is_rotation(rotation)
      and energy_of(rotate_bands(@highest_band, @weights, Turns.of(unit_rotation(rotation))))
        .is_finite())

  turns = Turns.of(unit_rotation(rotation))
  weights = rotate_bands(@highest_band, @weights, turns)
  checked(@highest_band, weights, Noise.of_rotated(@noisy(), turns))
}

// Turns the function by an angle in radians, counterclockwise as seen from the tip of the axis.
pub fn Expansion.rotated_about(self, axis: Direction, angle: F64) -> Expansion fails Problem {
  claim if succeeds { result.highest_band == @highest_band }

  claim succeeds
    == (is_direction(axis) and angle.is_finite() and @rotated(turn_about(axis, angle)) succeeds)
  claim if succeeds { identical(result, @rotated(turn_about(axis, angle))) }

  @rotated(turn_about(axis, angle))
}

fn turn_about(axis: Direction, angle: F64) -> Quat<F64> fails Problem {
  claim succeeds == (is_direction(axis) and angle.is_finite())

  check_finite(angle)
  along = unit(axis) * (angle / 2.0).sin_full_range()
  Quat { parts: [along.x, along.y, along.z, (angle / 2.0).cos_full_range()] }
}

// Replaces each value with the mean of those around it, weighted by the lobe.
pub fn Expansion.blurred(self, lobe: Lobe) -> Expansion fails Problem {
  claim if succeeds { result.highest_band == @highest_band }

  // A blur keeps the total exactly.
  claim if succeeds { result.weights[0] == @weights[0] }
  claim if succeeds { result.integral() == @integral() }

  // That a lobe's gains are from -1 to 1, apart from rounding, is only tested.
  claim (fails :bad_lobe) == not lobe.is_valid()
  claim if lobe.is_valid() and @is_safe() and are_within(lobe.gains(@highest_band), safe_size) {
    succeeds
  }

  if not lobe.is_valid() { fail :bad_lobe }
  gains = lobe.gains(@highest_band)

  // Without this step, `stet add` takes much longer over the claims here and in `convolved`.
  proof multiplying_by_1(@weights[0], gains[0])
  @with_gains(gains, are_rough: lobe is :cone(_))
}

proof fn multiplying_by_1(weight: F64, gain: F64) {
  require weight.is_finite(), gain == 1.0

  claim weight * gain == weight
}

// Replaces each value with the integral of the function times the lobe, aimed that way. With
// `:cosine(1.0)` that's the light on a surface that faces that way, and with a cone it's the
// integral over that part of the sphere.
pub fn Expansion.convolved(self, lobe: Lobe) -> Expansion fails Problem {
  claim if succeeds { result.highest_band == @highest_band }
  claim if succeeds {
    lobe.integral().is_finite() and result.weights[0] == @weights[0] * lobe.integral()
  }

  claim succeeds == (@blurred(lobe) returns blur and blur.scaled(lobe.integral()) succeeds)

  means = @blurred(lobe)

  // This step is also here for the speed of `stet add`.
  proof multiplying_equals(means.weights[0], @weights[0], lobe.integral())
  means.scaled(lobe.integral())
}

proof fn multiplying_equals(a: F64, b: F64, factor: F64) {
  require a == b, a.is_finite()

  claim if factor.is_finite() { a * factor == b * factor }
}

// Multiplies each band by a gain of your own.
pub fn Expansion.filtered(self, gain_of: fn(Band) -> F64) -> Expansion fails Problem {
  claim if succeeds { result.highest_band == @highest_band }
  claim if @is_safe() and every band in 0..=@highest_band { gain_of(band).abs() <= safe_size } {
    succeeds
  }

  gains = List.filled_by(@highest_band + 1, band => gain_of(band))
  for gain in gains { check_finite(gain) }
  @with_gains(gains, are_rough: false)
}

// `are_rough` only matters to the noise.
fn Expansion.with_gains(self, gains: [F64], are_rough: Bool) -> Expansion fails Problem {
  require gains.size == @highest_band + 1

  claim if succeeds {
    result.highest_band == @highest_band and result.weights[0] == @weights[0] * gains[0]
  }

  claim never fails :bad_lobe
  claim if @is_safe() and are_within(gains, safe_size) { succeeds }

  weights = scale_bands(@highest_band, @weights, gains)
  checked(@highest_band, weights, Noise.of_filtered(@noisy(), gains, are_rough))
}

// Drops the bands above `limit`, if there are any.
pub fn Expansion.truncated(self, limit: Band) -> Truncated {
  claim result.kept.highest_band == min(@highest_band, limit)

  // Each weight is either kept as it was, or counted as lost.
  claim identical(result.kept.weights[..], @weights[..result.kept.weights.size])
  claim identical(result.lost_energy, @energy_of_part(@weights[result.kept.weights.size..]))
  claim 0.0 <= result.lost_energy <= @energy()

  highest_band = min(@highest_band, limit)
  count = weight_count(highest_band)
  low = @weights[..count]

  // At the very top of the range, adding up fewer squares in another order can round to infinity.
  low_energy = energy_of(low)
  total_energy = if low_energy.is_finite() { low_energy } else { @total_energy }
  noise = Noise.of_truncated(@noisy(), highest_band)
  Truncated {
    kept: Expansion { highest_band, weights: copy low, total_energy, noise },
    lost_energy: @energy_of_part(@weights[count..]),
  }
}
