// Makes a function from measurements.

part of harmonics

pub data Sample { direction: Direction, value: F64 }

// `rms_error` is the root mean square of the differences between `expansion` and the samples.
pub data Fit { expansion: Expansion, rms_error: F64 }

spec fn are_good(samples: [Sample]) -> Bool {
  every sample in samples { is_direction(sample.direction) and sample.value.is_finite() }
}

// Finds the function up to `highest_band` that's closest to the samples, by least squares. They can
// be anywhere and in any order, but the call fails with `:underdetermined` if they're too few or
// too bunched to fix every weight. With no smoothing, that includes a fit whose root mean square is
// over ten times its largest sample. One that's accepted can still be far off in a large gap.
//
// `smoothing` times the mean square of the function's slope, per radian, is added to the mean
// square error. That fills gaps as evenly as it can, so even one sample is enough. 1e-4 is a gentle
// amount.
pub fn fit(samples: [Sample], highest_band: Band, smoothing: F64 = 0.0) -> Fit fails Problem {
  claim if succeeds { result.expansion.highest_band == highest_band }

  // Whether enough samples are too bunched is for the solver to say, which is only tested.
  spec is_good = smoothing.is_finite() and smoothing >= 0.0 and are_good(samples)
  spec needed = if smoothing > 0.0 { 1 } else { (highest_band + 1) * (highest_band + 1) }

  claim if not is_good or samples.size < needed { fails }
  claim if is_good { succeeds or fails :underdetermined or fails :too_large }

  // Without smoothing, its root mean square is never over ten times the largest sample.
  claim if succeeds and smoothing == 0.0 {
    any sample in samples {
      typical_value(result.expansion.weights) <= 10.0 * sample.value.abs()
    }
  }

  check_smoothing(smoothing)
  check_count(samples.size, highest_band, smoothing)
  (found, visibility) = solve(samples, highest_band, smoothing)
  if smoothing == 0.0 { check_swing(found, samples) }

  misfit = rms_error(found, samples)
  rounding = FitRounding {
    sample_count: samples.size,
    visibility,
    size: typical_value(found.weights),
    misfit,
  }

  check_rounding(rounding, found, samples)
  noise = Noise.of_fit(found.noisy(), rounding)
  Fit { expansion: Expansion { ..found, noise }, rms_error: misfit }
}

fn check_smoothing(smoothing: F64) fails Problem {
  check_finite(smoothing)
  if smoothing < 0.0 { fail :negative_smoothing }
}

// Refuses too few samples. Without smoothing, it takes one for each weight.
fn check_count(sample_count: Size, highest_band: Band, smoothing: F64) fails Problem {
  needed = if smoothing > 0.0 { 1 } else { weight_count(highest_band) }
  if sample_count < needed { fail :underdetermined }
}

// If a function of typical size 1 could be smaller than this at the samples, any amount of it could
// be added to the answer, and half of an F64's digits wouldn't show it.
const min_visibility = 1e-8

// Returns the closest function, and the samples' visibility, which is the least that a function of
// typical size 1 can be at them. It refuses samples that are too bunched to fix every weight.
fn solve(samples: [Sample], highest_band: Band, smoothing: F64) -> (Expansion, F64) fails Problem {
  claim if succeeds { result.0.highest_band == highest_band }
  claim if are_good(samples) {
    succeeds or fails :underdetermined or fails :too_large
  } else {
    fails
  }

  // This is how large a pattern is over that many samples, if they're evenly spread.
  even_response = (F64(samples.size) / (4.0 * pi)).sqrt()
  var equations = LeastSquares(slope_penalties(highest_band, even_response * smoothing.sqrt()))
  var factors = List.filled(weight_count(highest_band), 0.0)
  for sample in samples {
    check_finite(sample.value)
    each_pattern(unit(sample.direction), highest_band, (i, value) => { factors[i] = value })
    equations.add(factors, sample.value)
  }

  (weights, response) = equations.solve(even_response * min_visibility) else fail :underdetermined
  (checked(highest_band, weights, Noise.zero(highest_band)), response / even_response)
}

// The integral of a pattern's squared slope is l(l + 1), where l is its band.
fn slope_penalties(highest_band: Band, scale: F64) -> List<F64> {
  claim result.size == weight_count(highest_band)

  var penalties = List<F64>()
  for band in 0..=highest_band {
    penalties.grow_to(weight_count(band), scale * F64(band * (band + 1)).sqrt())
  }

  penalties
}

const max_swing = 10.0

// Refuses a fit whose root mean square is over `max_swing` times every sample.
fn check_swing(found: Expansion, samples: [Sample]) fails Problem {
  size = typical_value(found.weights)
  if not samples.any(sample => size <= max_swing * sample.value.abs()) { fail :underdetermined }
}

// A peak is plain if it falls by this share of the fit's spread, or by that share of the samples'
// range. The second matters where a fit swings far beyond its samples.
const plain_spread_share = 1e-2
const plain_range_share = 0.1

// Refuses a fit whose rounding could hide a plain peak.
fn check_rounding(rounding: FitRounding, found: Expansion, samples: [Sample]) fails Problem {
  spread = rounding.misfit + typical_value(found.weights[1..])
  plain_fall = min(plain_spread_share * spread, plain_range_share * range_of(samples))

  // Samples that all agree have no spread, and no peak to hide.
  if rounding.hidden_fall() > max(plain_fall, tolerance_share * rounding.size) {
    fail :underdetermined
  }
}

fn range_of(samples: [Sample]) -> F64 {
  var low = F64.infinity(), high = -F64.infinity()
  for sample in samples {
    (low, high) = (min(low, sample.value), max(high, sample.value))
  }

  high - low
}

fn rms_error(expansion: Expansion, samples: [Sample]) -> F64 fails Problem {
  root_count = F64(samples.size).sqrt()
  var error = 0.0
  for sample in samples {
    error = error.hypot((expansion.value_at(sample.direction) - sample.value) / root_count)
  }

  error
}

// Fits a latitude-longitude map, such as a panorama or a planet's temperatures, far more quickly
// than `fit` could. The rows run from +z down to -z, each goes from +x around through +y, and each
// value is for the middle of its cell. There must be more than 2 * limit rows, and columns too.
//
// The lost energy is that of the detail in the map that didn't fit.
pub fn fit_map(values: [F64], columns: Size, limit: Band) -> Truncated fails Problem {
  claim if succeeds { result.kept.highest_band == limit }
  claim if succeeds { result.lost_energy >= 0.0 and result.lost_energy.is_finite() }

  // A good map is only refused if what's worked out from it overflows.
  spec is_good = columns > 2 * limit
    and values.size % columns == 0
    and values.size > 2 * limit * columns
    and are_finite(values)

  claim if is_good {
    succeeds
      == (grid.project(values, columns, limit) is (weights, energy)
        and energy.is_finite()
        and energy_of(weights).is_finite())
  } else {
    fails
  }

  if columns == 0 or values.size % columns != 0 { fail :incomplete_row }
  if min(values.size / columns, columns) <= 2 * limit { fail :map_too_coarse(2 * limit + 1) }
  for value in values { check_finite(value) }

  (weights, energy) = grid.project(values, columns, limit)
  if not energy.is_finite() { fail :too_large }
  noise = Noise.of_map(limit, weights, amplitude_of(values, energy))
  kept = checked(limit, weights, noise)
  lost_energy = shortfall(kept, energy, () => grid.misfit(values, columns, limit, kept.weights))
  Truncated { kept, lost_energy }
}
