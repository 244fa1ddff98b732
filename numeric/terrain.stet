// A function without its mean, and scaled so that its largest weight is 1. A search then works the
// same way however large or faint the function is, and however much of it is constant.

import vectors { Vec3 }
import ./energy { typical_value }
import ./gains { scale_bands }
import ./layout { Band, band_in, weight_count }
import ./patterns

// Heights count as the same if they differ by this share of the gap from the lowest to the highest.
pub const tolerance_share = 1e-9

// A height of 1 stands for `scale` above the function's mean, or below it if `scale` is negative.
pub data Terrain { highest_band: Band, weights: List<F64>, scale: F64 }
  where weights.size == weight_count(highest_band)

// There's none for a constant.
pub fn Terrain.of(highest_band: Band, weights: [F64]) -> Terrain? {
  require weights.size == weight_count(highest_band)

  claim (result is none) == every weight in weights[1..] { weight == 0.0 }

  if weights[1..].all(weight => weight == 0.0) { return none }
  var scale = 0.0
  for weight in weights[1..] { scale = max(scale, weight.abs()) }

  var scaled = weights.map(weight => weight / scale)
  scaled[0] = 0.0

  // Bands that are too faint to change any height would only slow a search down.
  var last = highest_band
  while last > 1 and band_in(scaled, last).all(weight => weight.abs() < 1e-20) { last -= 1 }

  scaled.truncate(weight_count(last))
  Terrain { highest_band: last, weights: scaled, scale }
}

pub fn Terrain.upside_down(self) -> Terrain {
  Terrain { highest_band: @highest_band, weights: @weights.map(weight => -weight), scale: -@scale }
}

// It's at most half of the gap between the highest and the lowest.
pub fn Terrain.typical_height(self) -> F64 { typical_value(@weights) }

pub fn Terrain.height_at(self, direction: Vec3<F64>) -> F64 {
  patterns.value_at(@highest_band, @weights, direction)
}

// Multiplies each band by a gain. The result has a scale of its own, which is relative to this
// one's.
pub fn Terrain.filtered(self, gains: [F64]) -> Terrain? {
  require gains.size == @highest_band + 1

  Terrain.of(@highest_band, scale_bands(@highest_band, @weights, gains))
}
