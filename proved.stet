// This file is only here for its proofs, which are about more than one call.
import extra/space { Quat }
import ./harmonics { Band, Expansion }

// If two functions agree in one band, they still do after the same rotation, whatever their other
// bands hold.
pub fn rotate_both(
  f: Expansion,
  g: Expansion,
  band: Band,
  rotation: Quat<F64>,
) -> (Expansion, Expansion) {
  require band <= f.highest_band, band <= g.highest_band

  claim if succeeds and identical(f.band(band), g.band(band)) {
    identical(result.0.band(band), result.1.band(band))
  }

  (f.rotated(rotation), g.rotated(rotation))
}
