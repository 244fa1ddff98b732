// Reads a function's energy, and its other overall sizes, from its weights.

import math

const lanes = 32

// The square root of the sphere's area. A function's amplitude is this times its root mean square,
// and its first weight is this times its mean.
pub const root_area = (4.0 * math.pi).sqrt()

// Any two numbers this size can be added or multiplied, and are proved not to overflow an energy.
pub const safe_size = 1e9

pub spec fn are_finite(numbers: [F64]) -> Bool {
  every number in numbers { number.is_finite() }
}

pub spec fn are_within(numbers: [F64], limit: F64) -> Bool {
  every number in numbers { number.abs() <= limit }
}

// Proofs about rounding stop at 1e60, so this is well short of where an energy really overflows.
pub spec fn are_moderate(numbers: [F64]) -> Bool { are_within(numbers, 1e20) }

// The sum of the squares. It's as quick as `math.dot`, but a proof can follow it, and so can tell
// from a finite sum that every weight is finite.
pub inline fn energy_of(weights: [F64]) -> F64 {
  claim if result.is_finite() { are_finite(weights) }
  claim if are_finite(weights) { result >= 0.0 }
  claim if are_moderate(weights) { result.is_finite() }

  blocks = weights.size / lanes
  var total = if blocks > 0 { energy_of_blocks(weights, blocks) } else { 0.0 }
  for i in blocks * lanes..weights.size {
    invariant if total.is_finite() { are_finite(weights[..i]) }
    invariant if are_finite(weights) { total >= 0.0 }
    invariant if are_moderate(weights) { 0.0 <= total <= 1e59 }

    total += weights[i] * weights[i]
  }

  total
}

// The square root of `energy`, which is that of the weights, even if their squares have vanished.
pub inline fn amplitude_of(weights: [F64], energy: F64) -> F64 {
  if energy > 1e-280 { energy.sqrt() } else { faint_amplitude(weights) }
}

// The root mean square, over the sphere, of the function that has these weights.
pub fn typical_value(weights: [F64]) -> F64 {
  amplitude_of(weights, energy_of(weights)) / root_area
}

pub inline fn integral_of(weights: [F64]) -> F64 {
  require weights.size > 0

  weights[0] * root_area
}

pub inline fn mean_of(weights: [F64]) -> F64 {
  require weights.size > 0

  weights[0] / root_area
}

fn faint_amplitude(weights: [F64]) -> F64 {
  boost = 1e200
  math.sum_of(weights, weight => (weight * boost).powi(2)).sqrt() / boost
}

// Keeps a running sum in each lane of a vector.
simd fn energy_of_blocks(weights: [F64], blocks: Size) -> F64 {
  require blocks * lanes <= weights.size

  claim if result.is_finite() { are_finite(weights[..blocks * lanes]) }
  claim if are_finite(weights) { result >= 0.0 }
  claim if are_moderate(weights) { 0.0 <= result <= 1e59 }

  var sums = [0.0; lanes]
  for block in 0..blocks {
    invariant sums_reflect(weights, block * lanes, sums)

    row = weights[block * lanes..][..lanes]
    for lane in 0..lanes {
      invariant sums_reflect(weights, block * lanes + lane, sums)

      sums[lane] += row[lane] * row[lane]
    }
  }

  var total = 0.0
  for i in 0..8 {
    invariant every lane in 0..lanes {
      if total.is_finite() and lane % 8 < i { sums[lane].is_finite() }
    }

    invariant if are_finite(weights) { total >= 0.0 }
    invariant if are_moderate(weights) { 0.0 <= total <= F64(i) * 1e58 }

    total += (sums[i] + sums[i + 8]) + (sums[i + 16] + sums[i + 24])
  }

  total
}

// A large sum stays under its bound since a moderate square is then too small to round it up.
spec fn sums_reflect(weights: [F64], done: Int, sums: [F64; lanes]) -> Bool {
  require 0 <= done <= weights.size

  (every i in 0..done { weights[i].is_finite() or not sums[i % lanes].is_finite() })
    and (not are_finite(weights) or every sum in sums { sum >= 0.0 })
    and (not are_moderate(weights) or every sum in sums { 0.0 <= sum <= 1e57 })
}
