import harmonics { Direction, Expansion }
import random
import vectors { vec3 }

// Generated bands stay low, so that the tests are quick. High ones are tried by hand.
pub type LowBand = Int where 0 <= it <= 7

// A function with about the same weight on every pattern, so that no band's errors can hide.
pub fn random_expansion(highest_band: Int, seed: Int) -> Expansion {
  var rng = random.new(seed)
  Expansion.from_weights(List.filled_by((highest_band + 1).pow(2), _ => rng.normal()))
}

// The function that is just one pattern.
pub fn pattern(band: Int, order: Int) -> Expansion {
  var weights = List.filled((band + 1).pow(2), 0.0)
  weights[band * band + band + order] = 1.0
  Expansion.from_weights(weights)
}

// Unit vectors that are spread at random.
pub fn random_directions(count: Size, seed: Int) -> List<Direction> {
  var rng = random.stream(seed, 1)
  List.filled_by(count, _ => {
    direction = vec3(rng.normal(), rng.normal(), rng.normal())
    direction / direction.length()
  })
}

// Both poles, a point on the equator and a few others.
pub fn probes(seed: Int) -> List<Direction> {
  random_directions(4, seed) + [vec3(0.0, 0.0, 1.0), vec3(0.0, 0.0, -1.0), vec3(-1.0, 0.0, 0.0)]
}

pub fn are_near(a: [F64], b: [F64], tolerance: F64) -> Bool {
  a.size == b.size and every i in 0..a.size { a[i].is_near(b[i], tolerance) }
}
