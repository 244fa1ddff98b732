// Makes a function from measurements.

part of harmonics

pub data Sample { direction: Direction, value: F64 }

// `rms_error` is the root mean square of the differences between `expansion` and the samples.
pub data Fit { expansion: Expansion, rms_error: F64 }

// A fit is refused if a function of typical size 1 could be smaller than this at the samples. Any
// amount of it could then be added to the answer, and half of an F64's digits wouldn't show it.
const min_visibility = 1e-8

// It's also refused if rounding could hide a peak that falls by this share of its spread, or by
// that share of the samples' range. The second matters where a fit swings far beyond its samples.
const max_spread_share = 1e-2
const max_range_share = 0.1

// Without smoothing, it's refused if its root mean square is over this many times every sample.
const max_swing = 10.0

// The share of its data that a fit is taken to get wrong, before bunched samples magnify that. It's
// some 1,000 roundings.
const fit_rounding = 1e-13

// That much room for luck is only left while it comes to under this share of the data.
const max_roomy_share = 1e-6

// Finds the function up to `highest_band` that's closest to the samples, by least squares. They can
// be anywhere and in any order, but the call fails with `:underdetermined` if they're too few or
// too bunched to fix every weight. With no smoothing, that includes a fit whose root mean square is
// over ten times its largest sample. One that's accepted can still be far off in a large gap.
//
// `smoothing` times the mean square of the function's slope, per radian, is added to the mean
// square error. That fills gaps as evenly as it can, so even one sample is enough. 1e-4 is a gentle
// amount.
pub fn fit(samples: [Sample], highest_band: Band, smoothing: F64 = 0.0) -> Fit fails Problem {
  claim if succeeds { result.expansion.highest_band == highest_band }

  // Whether enough samples are too bunched is for the solver to say, which is only tested.
  spec is_good = smoothing.is_finite()
    and smoothing >= 0.0
    and every sample in samples { is_direction(sample.direction) and sample.value.is_finite() }
  spec needed = if smoothing > 0.0 { 1 } else { (highest_band + 1) * (highest_band + 1) }

  claim if not is_good or samples.size < needed { fails }
  claim if is_good { succeeds or fails :underdetermined or fails :too_large }

  // Without smoothing, its root mean square is never over ten times the largest sample.
  claim if succeeds and smoothing == 0.0 {
    any sample in samples {
      typical_value(result.expansion.weights) <= 10.0 * sample.value.abs()
    }
  }

  check_finite(smoothing)
  if smoothing < 0.0 { fail :negative_smoothing }
  count = weight_count(highest_band)
  if samples.size < if smoothing > 0.0 { 1 } else { count } { fail :underdetermined }

  // This is how large a pattern is over that many samples, if they're evenly spread.
  even_response = (F64(samples.size) / (4.0 * pi)).sqrt()
  var equations = LeastSquares(slope_penalties(highest_band, even_response * smoothing.sqrt()))
  var factors = List.filled(count, 0.0)
  for sample in samples {
    check_finite(sample.value)
    each_pattern(unit(sample.direction), highest_band, (i, value) => { factors[i] = value })
    equations.add(factors, sample.value)
  }

  (weights, response) = equations.solve(even_response * min_visibility) else fail :underdetermined
  found = checked(highest_band, weights, Noise.zero(highest_band))
  size = typical_value(found.weights)
  if smoothing == 0.0 and not samples.any(sample => size <= max_swing * sample.value.abs()) {
    fail :underdetermined
  }

  misfit = rms_error(found, samples)
  error = fit_error(found, samples, misfit, response / even_response) else fail :underdetermined
  var noise = copy found.noise
  noise.add_to_all(found.weights, error)
  Fit { expansion: Expansion { ..found, noise }, rms_error: misfit }
}

// How much noise each weight of a fit gets. There's none if that could hide a plain answer.
fn fit_error(found: Expansion, samples: [Sample], misfit: F64, visibility: F64) -> F64? {
  // Least squares magnifies the rounding of its answer once, and that of its misfit twice.
  size = typical_value(found.weights)
  (once, twice) = (size / visibility, misfit / (visibility * visibility))

  // The real error piles up with the samples, and is worst if they repeat. It stayed under half of
  // this, in trials of up to 2 million.
  rounding = F64.epsilon() * (10.0 + F64(samples.size).sqrt() / 3.0)

  // This is about what the misfit adds to `Noisy.least_fall`.
  doubt = rounding * twice * root_area
  spread = misfit + typical_value(found.weights[1..])
  limit = min(max_spread_share * spread, max_range_share * range_of(samples))

  // Samples that all agree have no spread, and no peak to hide.
  if doubt > max(limit, tolerance_share * size) { return none }

  roomy = min(fit_rounding * (once + twice), max_roomy_share * (size + misfit))
  max(rounding * (once + twice), roomy) * root_area
}

fn range_of(samples: [Sample]) -> F64 {
  var low = F64.infinity(), high = -F64.infinity()
  for sample in samples {
    (low, high) = (min(low, sample.value), max(high, sample.value))
  }

  high - low
}

// The integral of a pattern's squared slope is l(l + 1), where l is its band.
fn slope_penalties(highest_band: Band, scale: F64) -> List<F64> {
  claim result.size == weight_count(highest_band)

  var penalties = List<F64>()
  for band in 0..=highest_band {
    penalties.grow_to(weight_count(band), scale * F64(band * (band + 1)).sqrt())
  }

  penalties
}

fn rms_error(expansion: Expansion, samples: [Sample]) -> F64 fails Problem {
  root_count = F64(samples.size).sqrt()
  var error = 0.0
  for sample in samples {
    error = error.hypot((expansion.value_at(sample.direction) - sample.value) / root_count)
  }

  error
}

// Fits a latitude-longitude map, such as a panorama or a planet's temperatures, far more quickly
// than `fit` could. The rows run from +z down to -z, each goes from +x around through +y, and each
// value is for the middle of its cell. There must be more than 2 * limit rows, and columns too.
//
// The lost energy is that of the detail in the map that didn't fit.
pub fn fit_map(values: [F64], columns: Size, limit: Band) -> Truncated fails Problem {
  claim if succeeds { result.kept.highest_band == limit }
  claim if succeeds { result.lost_energy >= 0.0 and result.lost_energy.is_finite() }

  // A good map is only refused if what's worked out from it overflows.
  spec is_good = columns > 2 * limit
    and values.size % columns == 0
    and values.size > 2 * limit * columns
    and are_finite(values)

  claim if is_good {
    succeeds
      == (grid.project(values, columns, limit) is (weights, energy)
        and energy.is_finite()
        and energy_of(weights).is_finite())
  } else {
    fails
  }

  if columns == 0 or values.size % columns != 0 { fail :incomplete_row }
  if min(values.size / columns, columns) <= 2 * limit { fail :map_too_coarse(2 * limit + 1) }
  for value in values { check_finite(value) }

  (weights, energy) = grid.project(values, columns, limit)
  if not energy.is_finite() { fail :too_large }
  var noise = Noise.zero(limit)
  noise.add_to_all(weights, fit_rounding * amplitude_of(values, energy))
  kept = checked(limit, weights, noise)
  lost_energy = shortfall(kept, energy, () => grid.misfit(values, columns, limit, kept.weights))
  Truncated { kept, lost_energy }
}
