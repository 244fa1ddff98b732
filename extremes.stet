// Finds where a function is high or low.

part of harmonics

// `direction` has a length of 1. There's none if the function is constant but for rounding.
pub data Extreme { value: F64, direction: Direction? }

pub data Peak { value: F64, direction: Direction }

// The highest value, and a direction that has it. No other is higher by more than a billionth of
// the gap between the highest and the lowest, or by more than rounding.
pub fn Expansion.highest(self) -> Extreme {
  claim if @is_constant() {
    identical(result.value, @mean()) and result.direction is none
  }

  @extreme_of(@terrain())
}

// The lowest value, and a direction that has it, as for `highest`.
pub fn Expansion.lowest(self) -> Extreme {
  claim if @is_constant() {
    identical(result.value, @mean()) and result.direction is none
  }

  @extreme_of(@terrain().map(terrain => terrain.upside_down()))
}

// The directions where the function is higher than all around, highest first. A level ridge isn't a
// peak, and nor is a bump that could be rounding. README.md says how slight a peak can be.
pub fn Expansion.peaks(self, at_least: F64? = none) -> List<Peak> fails Problem {
  claim if at_least is some(least) and not least.is_finite() { fails :not_finite } else { succeeds }
  claim if succeeds and at_least is some(least) {
    every peak in result { peak.value >= least }
  }

  claim if succeeds and @is_constant() { result.is_empty() }

  if at_least is some(least) { check_finite(least) }
  terrain = @terrain() else return []
  if @noisy().could_be_constant() { return [] }

  found = summits.of(terrain, @noisy().least_fall() / terrain.scale).map(top => {
    Peak { value: @mean() + terrain.scale * top.height, direction: top.direction }
  })

  if at_least is some(least) { found.filter(peak => peak.value >= least) } else { found }
}

spec fn Expansion.is_constant(self) -> Bool {
  every weight in @weights[1..] { weight == 0.0 }
}

fn Expansion.terrain(self) -> Terrain? { Terrain.of(@highest_band, @weights) }

// Even what looks like noise is searched, so the value never depends on the estimate of rounding.
fn Expansion.extreme_of(self, sought: Terrain?) -> Extreme {
  terrain = sought else return Extreme { value: @mean(), direction: none }
  top = search.highest(terrain)
  Extreme {
    value: @mean() + terrain.scale * top.height,
    direction: if @noisy().could_be_constant() { none } else { top.direction },
  }
}
