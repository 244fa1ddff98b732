// Estimates how much of a function is rounding error. The weights alone can't say, since what's
// left when two large functions cancel looks just like a faint one.
//
// A plain bound on the error won't do. It would grow without end in a loop as harmless as
// `mean + 0.1 * (sample - mean)`, and the function would soon pass for noise.

import vectors { Vec3, vec3 }
import extra/space { Quat }

pub data Noise {
  // Stands for the error in band 1. Each step adds one that's made up, which later steps add, scale
  // and turn as they do the real one, so the two grow and cancel together.
  lean: Vec3<F64>,

  // The amplitude of the error in all the bands, which only a product can move into band 1.
  whole: F64,
}

pub const no_noise = Noise { lean: vec3(0.0, 0.0, 0.0), whole: 0.0 }

// The share of band 1 that each step is taken to get wrong. It's some 10,000 roundings, which
// leaves room for real errors that pile up, and for made-up ones that cancel by luck.
const lean_share = 1e-12

// `whole` is a bound, so it's held between these shares of the function, until one step shrinks the
// function below it. Since it starts a million times too high, a real error is still under the
// upper share when that happens.
const min_whole_share = 1e-10
const max_whole_share = 1e-5

// An error that may be in any band of these weights.
pub fn Noise.in_any_band(amplitude: F64, weights: [F64]) -> Noise {
  Noise { lean: made_up(weights) * amplitude, whole: amplitude }
}

// Adds the rounding of a result that has this band 1 and this amplitude.
pub inline fn Noise.rounded(self, lean: Vec3<F64>, amplitude: F64) -> Noise {
  error = made_up([lean.x, lean.y, lean.z, @lean.x]) * share_of(size_of(lean), lean_share)
  ceiling = if @whole < amplitude {
    amplitude * max_whole_share
  } else {
    amplitude / max_whole_share + size_of(@lean)
  }

  whole = max(@whole.min_ignoring_nan(ceiling), share_of(amplitude, min_whole_share))
  Noise { lean: @lean + error, whole }
}

pub fn Noise.plus(self, other: Noise) -> Noise {
  Noise { lean: @lean + other.lean, whole: @whole + other.whole }
}

pub fn Noise.scaled(self, factor: F64) -> Noise { @filtered(factor, factor.abs()) }

pub fn Noise.filtered(self, lean_gain: F64, largest_gain: F64) -> Noise {
  Noise { lean: @lean * lean_gain, whole: @whole * largest_gain }
}

pub fn Noise.rotated(self, rotation: Quat<F64>) -> Noise {
  Noise { ..self, lean: rotation.rotate(@lean) }
}

// An estimate that has overflowed to a NaN explains anything.
pub fn Noise.could_explain(self, lean: Vec3<F64>) -> Bool { not (size_of(lean) > size_of(@lean)) }

// Unlike a length, this has no squares to vanish.
inline fn size_of(v: Vec3<F64>) -> F64 { v.x.abs() + v.y.abs() + v.z.abs() }

// Below the normal floats, rounding no longer shrinks with the number.
inline fn share_of(size: F64, share: F64) -> F64 {
  if size == 0.0 { 0.0 } else { share * size.max_ignoring_nan(F64.smallest_normal()) }
}

// A vector that looks random, but depends only on these numbers.
inline fn made_up(numbers: [F64]) -> Vec3<F64> {
  var hash: u64 = 1
  for number in numbers { hash = hash.rotate_left(23) +% number.bits() }
  hash = stirred(stirred(hash))
  vec3(from_top_bits(hash), from_top_bits(hash <<% 21), from_top_bits(hash <<% 42))
}

inline fn stirred(hash: u64) -> u64 { (hash ^ (hash >> 32)) *% 0x9e37_79b9_7f4a_7c15 }

// A number from 1 to 2, of either sign.
inline fn from_top_bits(hash: u64) -> F64 {
  F64.from_bits((hash & (u64(1) << 63)) | F64(1).bits() | ((hash <<% 1) >> 12))
}
