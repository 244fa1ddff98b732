// Estimates how much of a function is rounding error. The weights alone can't say, since what's
// left when two large functions cancel looks just like a faint one.
//
// So each weight has a made-up error beside it, and together those are called noise. Each call does
// to the noise what it does to the weights, and adds far more than it really rounded by. The
// made-up error then grows, cancels and moves between bands as the real one does.
//
// A plain bound on the error won't do. It would grow without end in a loop as harmless as
// `mean + 0.1 * (sample - mean)`, and the function would soon pass for noise.
//
// All of the estimate is here: where noise starts, how each call passes it on, what normalizing
// does to it, and what it can explain.

import math
import vectors { Vec3 }
import ./energy { amplitude_of, integral_of, mean_of, root_area, typical_value }
import ./gains { scale_bands }
import ./layout { Band, band_in, band_start, lean_of, weight_count }
import ./product { multiply }
import ./rotation { Turns, rotate_bands }

// There's a made-up error for each weight.
pub type Noise { pub readonly errors: List<F64>, status: Status = :ordinary }

// Whether scaling the function to 1 counts as normalizing it, and whether that has been done.
// Turning, filtering, truncating and any other scaling keep the status.
type Status = ordinary | normalizable | normalized

// A function beside its noise. `energy` is that of the weights.
pub data Noisy { highest_band: Band, weights: [F64], energy: F64, noise: read Noise }
  where weights.size == weight_count(highest_band), noise.errors.size == weights.size

fn Noisy.amplitude(self) -> F64 { amplitude_of(@weights, @energy) }

// ---- Where noise starts ----

// The share of band 1 that each step is taken to get wrong. It's some 10,000 roundings, which
// leaves room for real errors that pile up, and for made-up ones that cancel by luck.
const lean_share = 1e-12

// The same for a product and for the other bands, where luck needs more room. A lean only passes
// for real if three made-up errors cancel, but just one may decide what a product moves into it.
const other_share = 1e-10

pub fn Noise.zero(highest_band: Band) -> Noise {
  claim result.errors.size == weight_count(highest_band)

  Noise { errors: List.filled(weight_count(highest_band), 0.0) }
}

// Adds the rounding of a step that works on each band by itself. Every new function gets this.
pub fn Noise.add_rounding(edit self, highest_band: Band, weights: [F64]) {
  require weights.size == weight_count(highest_band), @errors.size == weights.size

  claim @errors.size == weights.size

  seed = seed_of(weights)
  for band in 0..=highest_band {
    part = band_in(weights, band)
    total = total_size(part)
    size = if band == 1 {
      share_of(total, lean_share)
    } else {
      share_of(total, other_share / F64(part.size))
    }

    add_made_up(edit band_in(edit @errors, band), part, size, seed +% u64(band_start(band)))
  }
}

// Adds an error of about this size to every weight.
fn Noise.add_to_all(edit self, weights: [F64], size: F64) {
  require @errors.size == weights.size

  claim @errors.size == weights.size

  add_made_up(edit @errors, weights, size, stirred(seed_of(weights)))
}

// The share of its data that a fit is taken to get wrong, before bunched samples magnify that. It's
// some 1,000 roundings, which leaves room for luck.
const fit_share = 1e-13

// That room is only left while it comes to under this share of the data.
const max_room_share = 1e-6

// `amplitude` is that of the whole map, whose dropped detail rounds these weights too.
pub fn Noise.of_map(highest_band: Band, weights: [F64], amplitude: F64) -> Noise {
  require weights.size == weight_count(highest_band)

  claim result.errors.size == weights.size

  var noise = Noise.zero(highest_band)
  noise.add_to_all(weights, fit_share * amplitude)
  noise
}

// A fit's noise leaves room for luck where it can, and always covers the real rounding.
pub fn Noise.of_fit(found: Noisy, rounding: FitRounding) -> Noise {
  claim result.errors.size == found.weights.size

  magnified = rounding.magnified_size() + rounding.magnified_misfit()
  with_room = min(fit_share * magnified, max_room_share * (rounding.size + rounding.misfit))
  var noise = copy found.noise
  noise.add_to_all(found.weights, max(rounding.real_share() * magnified, with_room) * root_area)
  noise
}

// What the rounding of a fit to scattered samples depends on. `size` is the fit's root mean square,
// and `misfit` is that of its errors at the samples. `visibility` falls from about 1 toward 0 as
// the samples get more bunched.
pub data FitRounding { sample_count: Size, visibility: F64, size: F64, misfit: F64 }

// The share of its data that a fit can really get wrong. That piles up with the samples, and is
// worst if they repeat. It stayed under half of this, in trials of up to 2 million.
fn FitRounding.real_share(self) -> F64 { F64.epsilon() * (10.0 + F64(@sample_count).sqrt() / 3.0) }

// Least squares magnifies the rounding of its answer once, and that of its misfit twice.
fn FitRounding.magnified_size(self) -> F64 { @size / @visibility }
fn FitRounding.magnified_misfit(self) -> F64 { @misfit / (@visibility * @visibility) }

// About how much the misfit's real rounding adds to `Noisy.least_fall`.
pub fn FitRounding.hidden_fall(self) -> F64 { @real_share() * @magnified_misfit() * root_area }

// ---- How each call passes it on ----

// The noise of a + factor * b.
pub fn Noise.of_sum(a: Noisy, b: Noisy, factor: F64) -> Noise {
  claim result.errors.size == weight_count(max(a.highest_band, b.highest_band))

  var errors = copy a.noise.errors
  errors.grow_to(weight_count(max(a.highest_band, b.highest_band)), 0.0)
  for i, error in b.noise.errors { errors[i] += factor * error }
  Noise { errors, status: status_of_sum(a, b, factor) }
}

pub fn Noise.of_scaled(f: Noisy, factor: F64) -> Noise {
  claim result.errors.size == f.weights.size

  var errors = f.noise.errors.map(error => error * factor)
  share = f.scale_error_removed_by(factor) else return Noise { errors, status: f.noise.status }
  for i, weight in f.weights { errors[i] -= share * (weight * factor) }
  Noise { errors, status: :normalized }
}

// Real errors in a function's scale stay under this until it has been squared some 35 times.
const max_doubled_share = 1e-5

// The noise of `product`, which is a times b. It's how far that moves if they're moved by theirs.
pub fn Noise.of_product(a: Noisy, b: Noisy, product: [F64]) -> Noise {
  require Band.of(a.highest_band + b.highest_band) is not none
  require product.size == weight_count(a.highest_band + b.highest_band)

  claim result.errors.size == product.size

  // Squaring doubles an error in a function's scale. A caller who normalizes each square removes
  // the real one, but not the made-up one. So once both are large, only the larger is passed on.
  (a_share, b_share) = (a.scale_error(), b.scale_error())
  is_doubling = min(a_share.abs(), b_share.abs()) > max_doubled_share
  is_a_larger = a_share.abs() > b_share.abs()
  moved_a = a.moved(without_share: if is_doubling and not is_a_larger { a_share } else { 0.0 })
  moved_b = b.moved(without_share: if is_doubling and is_a_larger { b_share } else { 0.0 })

  var errors = multiply(a.highest_band, moved_a, b.highest_band, moved_b)
  for i, weight in product { errors[i] -= weight }
  var noise = Noise { errors, status: status_of_product(a, b) }
  noise.add_to_all(product, share_of(a.amplitude() * b.amplitude(), other_share))
  noise
}

// How much of the noise is just a multiple of the function itself.
fn Noisy.scale_error(self) -> F64 {
  amplitude = @amplitude()
  if amplitude == 0.0 { return 0.0 }

  // Dividing first keeps a faint function's squares from vanishing.
  var total = 0.0
  for i, weight in @weights { total += weight / amplitude * @noise.errors[i] }
  total / amplitude
}

fn Noisy.moved(self, without_share: F64) -> List<F64> {
  claim result.size == @weights.size

  List.filled_by(@weights.size, i => @weights[i] + (@noise.errors[i] - without_share * @weights[i]))
}

pub fn Noise.of_rotated(f: Noisy, turns: Turns) -> Noise {
  claim result.errors.size == f.weights.size

  Noise { errors: rotate_bands(f.highest_band, f.noise.errors, turns), status: f.noise.status }
}

// A gain is rough if it's only accurate to the rounding of 1, as a cone's is where it changes sign.
pub fn Noise.of_filtered(f: Noisy, gains: [F64], are_rough: Bool) -> Noise {
  require gains.size == f.highest_band + 1

  claim result.errors.size == f.weights.size

  errors = scale_bands(f.highest_band, f.noise.errors, gains)
  var noise = Noise { errors, status: f.noise.status }
  if are_rough { noise.add_rounding(f.highest_band, f.weights) }
  noise
}

pub fn Noise.of_truncated(f: Noisy, highest_band: Band) -> Noise {
  require highest_band <= f.highest_band

  claim result.errors.size == weight_count(highest_band)

  Noise { errors: copy f.noise.errors[..weight_count(highest_band)], status: f.noise.status }
}

// ---- Normalizing ----
//
// A factor that scales a function to 1 was read from that function. So it shares the error in the
// function's scale, and takes that away. The noise has to follow, or it would outgrow a tracker.
// But what's left after cancelling may really be nothing at all, and scaling that to 1 mustn't make
// it look real. So only what comes from a product of trusted integrals is normalizable.

fn status_of_product(a: Noisy, b: Noisy) -> Status {
  if a.has_trusted_integral() and b.has_trusted_integral() { :normalizable } else { :ordinary }
}

// A function can still be normalized after another is added, unless their integrals could cancel.
fn status_of_sum(a: Noisy, b: Noisy, factor: F64) -> Status {
  is_normalizable = (a.can_be_normalized() or b.can_be_normalized())
    and a.has_trusted_integral()
    and b.has_trusted_integral()
    and (a.weights[0] > 0.0) == (factor * b.weights[0] > 0.0)
  if is_normalizable { :normalizable } else { :ordinary }
}

// A filter may have taken the integral away.
fn Noisy.can_be_normalized(self) -> Bool { @noise.status != :ordinary and @weights[0] != 0.0 }

// Whether the integral is more than rounding. If it was made from such integrals, it's taken to be
// so even when its noise is larger, as a tracker's is while it swings.
fn Noisy.has_trusted_integral(self) -> Bool {
  @can_be_normalized() or @weights[0].abs() > @noise.errors[0].abs()
}

// The share of the function that this factor takes out of its noise. There's none unless it
// normalizes the function, to an integral, a mean or an energy of 1.
fn Noisy.scale_error_removed_by(self, factor: F64) -> F64? {
  if not @can_be_normalized() { return none }
  if scales_to_1(integral_of(@weights), factor) or scales_to_1(mean_of(@weights), factor) {
    return @noise.errors[0] / @weights[0]
  }

  if not scales_to_1(@amplitude(), factor) { return none }

  // An energy doesn't fix the sign, so rounding mustn't have been able to flip that.
  share = @scale_error()
  if likely_share * share.abs() < 1.0 { share } else { none }
}

// This allows some 50 roundings for however the caller worked the factor out.
fn scales_to_1(size: F64, factor: F64) -> Bool { (size * factor - 1.0).abs() <= 1e-14 }

// ---- What noise can explain ----

// A real error is likely to be under this share of a product's noise, or of a new function's.
const likely_share = 1e-3

// However exact the weights are, values that differ by this share of their size are taken to be the
// same. It's some 50 roundings.
const value_rounding = 1e-14

// A normalized function's noise is never trimmed below this share of its amplitude.
const min_trimmed_share = 1e-2

// A discount on large noise. Noise that's over `threshold` only counts for its likely share, or for
// the threshold if that's more.
type Trim { threshold: F64 }

// How large a lean or a fall has to be to count, given noise of this size.
fn Trim.doubt(self, size: F64) -> F64 {
  if size > @threshold { max(@threshold, likely_share * size) } else { size }
}

// Only a normalized function's noise is trimmed. A tracker needs that, since a swing magnifies its
// noise, which then takes dozens of rounds longer to die away than the real error does. And it can
// afford that, since a product's noise has the most room for luck.
fn Noisy.trim(self) -> Trim {
  is_trimmed = @noise.status == :normalized
  Trim { threshold: if is_trimmed { min_trimmed_share * @amplitude() } else { F64.infinity() } }
}

// `lean` is band 1, or a part of it. An estimate that has overflowed to a NaN explains anything.
pub fn Noisy.could_be_rounding(self, lean: Vec3<F64>) -> Bool {
  claim if lean.x == 0.0 and lean.y == 0.0 and lean.z == 0.0 { result }

  not (size_of(lean) > @trim().doubt(size_of(lean_of(@noise.errors))))
}

// Whether the function is constant but for rounding.
pub fn Noisy.could_be_constant(self) -> Bool {
  @is_noise_above_band_0() or typical_value(@weights[1..]) < @least_variation()
}

fn Noisy.is_noise_above_band_0(self) -> Bool {
  trim = @trim()
  for band in 1..=@highest_band {
    doubt = trim.doubt(total_size(band_in(@noise.errors, band)))
    if total_size(band_in(@weights, band)) > doubt { return false }
  }

  true
}

// How far the ground has to fall round a peak. An error in the mean moves no peak. Each other
// weight's noise is far more than the whole real error, so it would only hide peaks to add them up.
pub fn Noisy.least_fall(self) -> F64 {
  var largest = 0.0
  for error in @noise.errors[1..] { largest = max(largest, error.abs()) }
  max(@trim().doubt(largest / 2.0), @least_variation())
}

// Any less than this could be the rounding of the mean, even with no noise.
fn Noisy.least_variation(self) -> F64 { value_rounding * mean_of(@weights).abs() }

// How wrong a function's values may really be. This leaves far less room for luck than the noise
// does, and for a new function it's some 1,000 roundings.
pub fn Noisy.likely_error(self) -> F64 {
  from_noise = likely_share * @trim().doubt(typical_value(@noise.errors))
  max(from_noise, value_rounding * @amplitude() / root_area)
}

// ---- Making up errors ----

// Unlike a length, these have no squares to vanish.
inline fn total_size(numbers: [F64]) -> F64 { math.sum_of(numbers, number => number.abs()) }
inline fn size_of(v: Vec3<F64>) -> F64 { v.x.abs() + v.y.abs() + v.z.abs() }

// Below the normal floats, rounding no longer shrinks with the number.
inline fn share_of(size: F64, share: F64) -> F64 {
  if size == 0.0 { 0.0 } else { share * size.max_ignoring_nan(F64.smallest_normal()) }
}

// The errors look random, but depend only on the arguments.
simd fn add_made_up(edit errors: [F64], weights: [F64], size: F64, seed: u64) {
  require errors.size == weights.size

  for i in 0..errors.size {
    hash = stirred((seed +% u64(i)) ^ weights[i].bits().rotate_left(23)) +% errors[i].bits()
    errors[i] += size * from_top_bits(stirred(hash))
  }
}

// Two functions that differ anywhere in band 1 get other errors in all of it.
inline fn seed_of(weights: [F64]) -> u64 {
  var hash: u64 = 1
  for weight in weights.first_items(4) { hash = stirred(hash +% weight.bits()) }
  hash
}

inline fn stirred(hash: u64) -> u64 { (hash ^ (hash >> 32)) *% 0x9e37_79b9_7f4a_7c15 }

// A number from 1 to 2, of either sign.
inline fn from_top_bits(hash: u64) -> F64 {
  F64.from_bits((hash & (u64(1) << 63)) | F64(1).bits() | ((hash <<% 1) >> 12))
}
