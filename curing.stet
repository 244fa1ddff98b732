// Blurs away the ringing that takes a function below a floor.

part of harmonics

// `expansion` is the original after `blurred(:gaussian(sharpness))`, or is the original itself if
// there's no sharpness. `difference_energy` is the integral of their squared difference.
pub data Cure { expansion: Expansion, sharpness: F64?, difference_energy: F64 }

// Applies the least Gaussian blur that leaves the function nowhere below `floor`, within the
// tolerance of `lowest`. The sharpness is within a thousandth of the greatest that would do.
//
// A blur keeps the mean, so this fails with `:mean_below_floor` if that's too low.
pub fn Expansion.cured(self, floor: F64 = 0.0) -> Cure fails Problem {
  spec is_too_low = floor - @mean() > @noisy().likely_error()

  claim if not floor.is_finite() { fails :not_finite }
  claim if floor.is_finite() and is_too_low {
    (fails :mean_below_floor(mean)) and identical(mean, @mean())
  }

  // Anything else is only refused if the blur or its difference is.
  claim if floor.is_finite() and not is_too_low and fails {
    @sharpness_to_reach(floor) is some(sharpness)
      and not (@blurred(:gaussian(sharpness)) returns blur and blur.minus(self) succeeds)
  }

  claim if succeeds {
    if result.sharpness is some(sharpness) {
      identical(result.expansion, @blurred(:gaussian(sharpness)))
        and identical(result.difference_energy, result.expansion.minus(self).energy())
    } else {
      identical(result.expansion, self) and result.difference_energy == 0.0
    }
  }

  // Whatever the search says, a cure never costs any of the total or any band.
  claim if succeeds {
    result.expansion.integral() == @integral() and result.expansion.highest_band == @highest_band
  }

  check_finite(floor)
  if floor - @mean() > @noisy().likely_error() { fail :mean_below_floor(@mean()) }

  sharpness = @sharpness_to_reach(floor)
    else return Cure { expansion: self, sharpness: none, difference_energy: 0.0 }

  expansion = @blurred(:gaussian(sharpness))
  Cure { expansion, sharpness, difference_energy: expansion.minus(self).energy() }
}

// There's none if the function needs no blur.
fn Expansion.sharpness_to_reach(self, floor: F64) -> F64? {
  terrain = try @terrain()
  clearance = @mean() - floor
  bottom = search.highest(terrain.upside_down())
  dip = terrain.scale * bottom.height - clearance
  rounding = @noisy().likely_error()
  if not (dip > rounding) { return none }

  top = search.highest(terrain)
  if dip <= tolerance_share * terrain.scale * (top.height + bottom.height) { return none }
  if clearance <= rounding { return 0.0 }

  // The rounding may be far less than its estimate, so a blur that's needed doesn't allow for it.
  least_blur.sharpness(terrain, clearance / terrain.scale, [bottom.direction, top.direction])
}
