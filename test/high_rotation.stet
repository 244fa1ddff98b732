// Checks a rotation in high bands. It takes as long as all of high_bands.stet, so it runs beside
// it.
import extra/space { Quat }
import ./support/checks { check, directions, rough_function }

// Band 2200 is past where a plain Legendre recurrence underflows.
fn main() {
  f = rough_function(2200, 1)
  rotation = Quat.from_euler(:zyx, 0.4, 1.1, -2.0)
  turned = f.rotated(rotation)
  var worst = 0.0
  for band in 0..=f.highest_band {
    worst = max(worst, (turned.band_energy(band) / f.band_energy(band) - 1.0).abs())
  }

  check("a rotated band's energy", worst, 1e-13)
  for at in directions {
    check("a rotated value", turned.value_at(rotation.rotate(at)) - f.value_at(at), 1e-10)
  }
}
