// Where each weight goes in a flat list. Band l has 2l + 1 patterns, whose orders run from -l to l,
// and the bands follow each other from 0 up.

import vectors { Vec3 }

// The top of this range is where the number of weights would no longer fit in a list's size.
pub type Band = Int where 0 <= it < 1 << 28

// The number of weights in bands 0 to `highest_band`.
pub fn weight_count(highest_band: Band) -> Size { (highest_band + 1) * (highest_band + 1) }

pub fn band_start(band: Band) -> Size { band * band }

// The weights of one band, from order -band to order band.
pub inline fn band_in(weights: [F64], band: Band) -> edit [F64] {
  require weight_count(band) <= weights.size

  weights[band_start(band)..weight_count(band)]
}

// Band 1, as a vector.
pub fn lean_of(weights: [F64]) -> Vec3<F64> {
  [_, y, z, x, ..] = weights else return Vec3 { x: 0.0, y: 0.0, z: 0.0 }
  Vec3 { x, y, z }
}

pub fn index_of(band: Band, order: Int) -> Size {
  require -band <= order <= band

  band_start(band) + band + order
}

// Returns none if that many weights don't make up whole bands.
pub fn highest_band_of(count: Size) -> Band? {
  claim if result is some(band) { weight_count(band) == count }
  claim every band: Band {
    if (band + 1) * (band + 1) == count { result == band }
  }

  band = try Band.of(count.isqrt() - 1)
  if weight_count(band) == count { band } else { none }
}
