import harmonics { Expansion }
import random

// Generated bands stay low, so that the tests are quick. High ones are tried by hand.
pub type LowBand = Int where 0 <= it <= 7

// A function with about the same weight on every pattern, so that no band's errors can hide.
pub fn random_expansion(highest_band: Int, seed: Int) -> Expansion {
  var rng = random.new(seed)
  Expansion.from_weights(List.filled_by((highest_band + 1).pow(2), _ => rng.normal()))
}

pub fn are_near(a: [F64], b: [F64], tolerance: F64) -> Bool {
  a.size == b.size and every i in 0..a.size { a[i].is_near(b[i], tolerance) }
}
