// Estimates how much of a function is rounding error. The weights alone can't say, since what's
// left when two large functions cancel looks just like a faint one.
//
// So each weight has a made-up error beside it, and a list of those is called noise. Each call does
// to the noise what it does to the weights, and adds far more than it really rounded by. The
// made-up error then grows, cancels and moves between bands as the real one does.
//
// A plain bound on the error won't do. It would grow without end in a loop as harmless as
// `mean + 0.1 * (sample - mean)`, and the function would soon pass for noise.

import math
import vectors { Vec3 }
import ./energy { typical_value }
import ./layout { Band, band_in, band_start, weight_count }
import ./product { multiply }

// The share of band 1 that each step is taken to get wrong. It's some 10,000 roundings, which
// leaves room for real errors that pile up, and for made-up ones that cancel by luck.
const lean_share = 1e-12

// The same for a product and for the other bands, where luck needs more room. A lean only passes
// for real if three made-up errors cancel, but just one may decide what a product moves into it.
const other_share = 1e-10

// See `of_product`. Real errors stay under this until a function has been squared some 35 times.
const max_doubled_share = 1e-5

// A real error is likely to be under this share of a product's noise, or of a new function's.
const likely_share = 1e-3

// Noise is never trimmed below this share of a function's amplitude.
const min_trimmed_share = 1e-2

// How a function was made, if it has since only been turned, filtered, truncated or scaled.
//
// A `:product` is of functions whose integrals were more than rounding, and may have had another
// added to it. It's taken to have an integral too, even when its noise is larger, as a tracker's is
// while it swings. So it can be `:normalized`. What's left after cancelling can't, since that may
// really be nothing at all.
pub type Origin = product | normalized | other

pub fn zero(highest_band: Band) -> List<F64> {
  claim result.size == weight_count(highest_band)

  List.filled(weight_count(highest_band), 0.0)
}

// Adds the rounding of a step that works on each band by itself.
pub fn add_rounding(edit noise: [F64], highest_band: Band, weights: [F64]) {
  require weights.size == weight_count(highest_band), noise.size == weights.size

  seed = seed_of(weights)
  for band in 0..=highest_band {
    part = band_in(weights, band)
    total = math.sum_of(part, weight => weight.abs())
    size = if band == 1 {
      share_of(total, lean_share)
    } else {
      share_of(total, other_share / F64(part.size))
    }

    add_made_up(edit band_in(edit noise, band), part, size, seed +% u64(band_start(band)))
  }
}

// Adds an error of about this size to every weight.
pub fn add_to_all(edit noise: [F64], weights: [F64], size: F64) {
  require noise.size == weights.size

  add_made_up(edit noise, weights, size, stirred(seed_of(weights)))
}

// The noise of `product`, which is a times b. It's how far that moves if they're moved by theirs.
pub fn of_product(a: Operand, b: Operand, product: [F64]) -> List<F64> {
  require Band.of(a.highest_band + b.highest_band) is not none
  require product.size == weight_count(a.highest_band + b.highest_band)

  claim result.size == product.size

  // Squaring doubles an error in a function's scale. A caller who normalizes each square removes
  // the real one, but not the made-up one. So once both are large, only the larger is passed on.
  (a_share, b_share) = (a.scale_error(), b.scale_error())
  is_doubling = min(a_share.abs(), b_share.abs()) > max_doubled_share
  is_a_larger = a_share.abs() > b_share.abs()
  moved_a = a.moved(without_share: if is_doubling and not is_a_larger { a_share } else { 0.0 })
  moved_b = b.moved(without_share: if is_doubling and is_a_larger { b_share } else { 0.0 })

  var noise = multiply(a.highest_band, moved_a, b.highest_band, moved_b)
  for i, weight in product { noise[i] -= weight }
  add_to_all(edit noise, product, share_of(a.amplitude * b.amplitude, other_share))
  noise
}

pub data Operand { highest_band: Band, weights: [F64], noise: [F64], amplitude: F64 }
  where weights.size == weight_count(highest_band), noise.size == weights.size

// How much of the noise is just a multiple of the function itself.
pub fn Operand.scale_error(self) -> F64 {
  if @amplitude == 0.0 { return 0.0 }

  // Dividing first keeps a faint function's squares from vanishing.
  var total = 0.0
  for i, weight in @weights { total += weight / @amplitude * @noise[i] }
  total / @amplitude
}

pub fn could_flip_sign(scale_error: F64) -> Bool { not (likely_share * scale_error.abs() < 1.0) }

fn Operand.moved(self, without_share: F64) -> List<F64> {
  claim result.size == @weights.size

  List.filled_by(@weights.size, i => @weights[i] + (@noise[i] - without_share * @weights[i]))
}

// A tracker's swing magnifies its noise, which then takes dozens of rounds longer to die away than
// the real error does. But a product's noise has the most room for luck. So once it's normalized,
// whatever is a fair share of the function only has to beat the likely share of that noise.
pub type Trim { least: F64 }

pub const no_trim = Trim { least: F64.infinity() }

pub fn Trim.for_amplitude(amplitude: F64) -> Trim { Trim { least: min_trimmed_share * amplitude } }

// How large a lean or a fall has to be to count, given noise of this size.
pub fn Trim.doubt(self, size: F64) -> F64 {
  if size > @least { max(@least, likely_share * size) } else { size }
}

// An estimate that has overflowed to a NaN explains anything.
pub fn could_explain(noise: Vec3<F64>, lean: Vec3<F64>, trim: Trim) -> Bool {
  claim if lean.x == 0.0 and lean.y == 0.0 and lean.z == 0.0 { result }

  not (size_of(lean) > trim.doubt(size_of(noise)))
}

// How wrong a function's values may really be. This leaves far less room for luck than the noise
// does, and for a new function it's some 1,000 roundings.
pub fn likely_error(noise: [F64], trim: Trim) -> F64 {
  likely_share * trim.doubt(typical_value(noise))
}

// How far the ground has to fall round a peak. An error in the mean moves no peak. Each other
// weight's noise is far more than the whole real error, so it would only hide peaks to add them up.
pub fn least_fall(noise: [F64], trim: Trim) -> F64 {
  require noise.size > 0

  var largest = 0.0
  for error in noise[1..] { largest = max(largest, error.abs()) }
  trim.doubt(largest / 2.0)
}

// Whether every band but the constant one could be noise.
pub fn could_explain_variation(
  noise: [F64],
  highest_band: Band,
  weights: [F64],
  trim: Trim,
) -> Bool {
  require weights.size == weight_count(highest_band), noise.size == weights.size

  for band in 1..=highest_band {
    size = math.sum_of(band_in(weights, band), weight => weight.abs())
    if size > trim.doubt(math.sum_of(band_in(noise, band), error => error.abs())) { return false }
  }

  true
}

// Unlike a length, this has no squares to vanish.
inline fn size_of(v: Vec3<F64>) -> F64 { v.x.abs() + v.y.abs() + v.z.abs() }

// Below the normal floats, rounding no longer shrinks with the number.
inline fn share_of(size: F64, share: F64) -> F64 {
  if size == 0.0 { 0.0 } else { share * size.max_ignoring_nan(F64.smallest_normal()) }
}

// The errors look random, but depend only on the arguments.
simd fn add_made_up(edit noise: [F64], weights: [F64], size: F64, seed: u64) {
  require noise.size == weights.size

  for i in 0..noise.size {
    hash = stirred((seed +% u64(i)) ^ weights[i].bits().rotate_left(23)) +% noise[i].bits()
    noise[i] += size * from_top_bits(stirred(hash))
  }
}

// Two functions that differ anywhere in band 1 get other errors in all of it.
inline fn seed_of(weights: [F64]) -> u64 {
  var hash: u64 = 1
  for weight in weights.first_items(4) { hash = stirred(hash +% weight.bits()) }
  hash
}

inline fn stirred(hash: u64) -> u64 { (hash ^ (hash >> 32)) *% 0x9e37_79b9_7f4a_7c15 }

// A number from 1 to 2, of either sign.
inline fn from_top_bits(hash: u64) -> F64 {
  F64.from_bits((hash & (u64(1) << 63)) | F64(1).bits() | ((hash <<% 1) >> 12))
}
