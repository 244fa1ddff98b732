// The samples that the tests of `fit` share.
import harmonics { Direction, Expansion, Sample }
import math { pi }
import random
import vectors { vec3 }
import ./helpers { random_directions }
import ./spiral { golden_spiral }

pub type FitBand = Int where 1 <= it <= 3

pub fn sampled(f: Expansion, directions: [Direction]) -> List<Sample> {
  directions.map(direction => Sample { direction, value: f.value_at(direction) })
}

pub fn random_samples(count: Size, seed: Int) -> List<Sample> {
  var rng = random.new(seed)
  random_directions(count, seed).map(direction => Sample { direction, value: rng.normal() })
}

pub fn rounded(number: F64, places: Int) -> F64 {
  (number * F64(10).powi(places)).round() / F64(10).powi(places)
}

// A sun, as seen in the half of the sphere that's above the horizon.
pub fn sky() -> List<Sample> {
  golden_spiral(1000, lowest_z: 0.0).map(direction => {
    brightness = (20.0 * (direction.dot(vec3(0.6, 0.0, 0.8)) - 1.0)).exp()
    Sample { direction, value: rounded(brightness, 2) }
  })
}

// Even samples round the equator, which are highest along x.
pub fn ring_of(count: Size, sharpness: F64) -> List<Sample> {
  List.filled_by(count, i => {
    t = 2.0 * pi * F64(i) / F64(count)
    Sample { direction: vec3(t.cos(), t.sin(), 0.0), value: (sharpness * (t.cos() - 1.0)).exp() }
  })
}

pub type Spread = patch | ring | two_rings | half

pub fn squeezed(spread: Spread, direction: Direction, width: F64) -> Direction {
  match spread {
    :patch => direction * width.sqrt() + vec3(0.6, 0.0, 0.8)
    :ring => Direction { ..direction, z: direction.z * width }
    :two_rings =>
      vec3(direction.x, direction.y, direction.x.hypot(direction.y).copysign(direction.z))
    :half => Direction { ..direction, z: direction.z.abs() }
  }
}
