import harmonics { Expansion }
import math { pi }
import ./helpers { LowBand, random_expansion }

test "weights are grouped in bands of 1, 3 and 5" {
  f = Expansion.from_weights([1.0, 2.0, 3.0, 4.0, 0.0, 0.0, 5.0, 0.0, -1.0])
  expect f.highest_band == 2
  expect f.band(0) == [1.0] and f.band(1) == [2.0, 3.0, 4.0]
  expect f.band(2) == [0.0, 0.0, 5.0, 0.0, -1.0]
  expect [0, 1, 2, 3].map(band => f.band_energy(band)) == [1.0, 29.0, 26.0, 0.0]
  expect f.energy() == 56.0
}

test "weights that end partway through a band are refused" {
  count = each(0, 2, 3, 5, 8, 10)
  expect Expansion.from_weights(List.filled(count, 1.0)) fails :incomplete_band(n) and n == count
}

test "a NaN or an infinity is refused" {
  bad = each(F64.nan(), F64.infinity(), -F64.infinity())
  expect Expansion.from_weights([1.0, 2.0, bad, 4.0]) fails :not_finite
  expect Expansion.constant(bad) fails :not_finite
  expect Expansion.constant(1.0).scaled(bad) fails :not_finite
}

test "a result that would overflow is refused" {
  huge = Expansion.from_weights([1e154])
  expect Expansion.from_weights([1e155]) fails :too_large
  expect Expansion.constant(F64.max_value()) fails :too_large
  expect huge.plus(huge) fails :too_large
  expect huge.scaled(1e300) fails :too_large
}

test "a constant integrates to its value times the sphere's area" {
  f = Expansion.constant(3.0)
  expect f.mean().is_near(3.0, 1e-15)
  expect f.integral().is_near(12.0 * pi, 1e-14)
  expect f.energy().is_near(36.0 * pi, 1e-13)
}

test "functions with different bands combine in either order" {
  coarse = Expansion.from_weights([10.0])
  fine = Expansion.from_weights([1.0, 2.0, 3.0, 4.0])
  expect coarse.plus(fine).weights == [11.0, 2.0, 3.0, 4.0]
  expect fine.plus(coarse) == coarse.plus(fine)
  expect coarse.minus(fine).weights == [9.0, -2.0, -3.0, -4.0]
  expect fine.minus(coarse) == coarse.minus(fine).scaled(-1.0)
  expect coarse.dot(fine) == 10.0 and fine.dot(coarse) == 10.0
}

test "truncating reports what it dropped" (highest_band: LowBand, limit: LowBand, seed: Int) {
  f = random_expansion(highest_band, seed)
  cut = f.truncated(limit)
  expect cut.kept.highest_band == min(highest_band, limit)
  expect cut.lost_energy.is_near(f.minus(cut.kept).energy(), 1e-12)
  expect (cut.lost_energy == 0.0) == (limit >= highest_band)
}

test "a tiny loss isn't hidden by a large function" {
  expect Expansion.from_weights([1e100, 0.0, 0.5, 0.0]).truncated(0).lost_energy == 0.25
}

// One after another, each small square rounds the total up by a whole step, which overflows. In a
// long list they're added to each other first, and fit.
test "a part of the largest function doesn't have an infinite energy" {
  var weights = List.filled(81, 0.0)
  weights[0] = 1.3407807929942594e154
  for i in [1, 2, 9, 10] { weights[i] = 1.01e146 }
  f = Expansion.from_weights(weights)
  expect f.truncated(3).kept.energy() == f.energy()
}
