// Multiplies each band by a number of its own, which is all that a blur or a filter does.

import ./energy { are_moderate, are_within, safe_size }
import ./layout { Band, band_in, weight_count }

// There's a gain for each band, from 0 up.
pub inline fn scale_bands(highest_band: Band, weights: [F64], gains: [F64]) -> List<F64> {
  require weights.size == weight_count(highest_band), gains.size == highest_band + 1

  claim result.size == weights.size and identical(result[0], weights[0] * gains[0])
  claim if are_within(weights, safe_size) and are_within(gains, safe_size) { are_moderate(result) }

  // For a few bands, this is quicker than scaling a copy.
  var scaled = List.filled(weights.size, 0.0)
  for band, gain in gains {
    invariant if band > 0 { identical(scaled[0], weights[0] * gains[0]) }

    // Each weight is still 0, or is the product of two safe numbers.
    invariant if are_within(weights, safe_size) and are_within(gains, safe_size) {
      are_moderate(scaled)
    }

    edit part = band_in(edit scaled, band)
    for i, weight in band_in(weights, band) { part[i] = weight * gain }
  }

  scaled
}
