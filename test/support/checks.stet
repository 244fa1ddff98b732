// What the scripts share.
import harmonics { Expansion }
import random
import vectors { vec3 }

pub const directions = [vec3(1.0, 2.0, 3.0), vec3(2.0, 0.0, 5.0), vec3(-0.1, 0.05, -1.0)]

pub fn check(what: Str, error: F64, tolerance: F64) {
  Console.print("{what}: off by {error}")
  if not (error.abs() <= tolerance) { panic("that's over the tolerance") }
}

// A function whose typical value is 1, with about the same weight on every pattern.
pub fn rough_function(highest_band: Int, seed: Int) -> Expansion {
  var rng = random.new(seed)
  f = Expansion.from_weights(List.filled_by((highest_band + 1).pow(2), _ => rng.normal()))
  f.scaled(3.5 / f.energy().sqrt())
}
