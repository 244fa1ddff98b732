import harmonics { Expansion, Lobe }
import math { pi }
import vectors { vec3 }
import ./helpers { LowBand, are_near, pattern, probes, random_expansion }

const up = vec3(0.0, 0.0, 1.0)

const ordinary_lobes: List<Lobe> = [
  :cone(0.3),
  :cone(2.0),
  :cone(pi),
  :cosine(0.0),
  :cosine(1.0),
  :cosine(4.5),
  :cardioid(0.0),
  :cardioid(1.0),
  :cardioid(2.5),
  :gaussian(0.0),
  :gaussian(3.0),
  :gaussian(60.0),
]

const extreme_lobes: List<Lobe> = [
  :point,
  :cone(0.0),
  :cone(1e-8),
  :cosine(5e-324),
  :cosine(1.7e308),
  :cardioid(5e-324),
  :cardioid(1.7e308),
  :gaussian(5e-324),
  :gaussian(1.7e308),
]

// A plain model of a lobe: the angle at which it ends, and its value inside that.
fn reach(lobe: Lobe) -> F64 {
  match lobe {
    :cone(angle) => angle
    :cosine(_) => pi / 2.0
    :point | :cardioid(_) | :gaussian(_) => pi
  }
}

fn height(lobe: Lobe, angle: F64) -> F64 {
  match lobe {
    :point => panic("a point has no height")
    :cone(_) => 1.0
    :cosine(power) => angle.cos().pow(power)
    :cardioid(power) => ((1.0 + angle.cos()) / 2.0).pow(power)
    :gaussian(sharpness) => (sharpness * (angle.cos() - 1.0)).exp()
  }
}

// Integrates a function of the angle from the z axis over the lobe's reach, by Simpson's rule.
fn integrate<E>(lobe: Lobe, f: fn(F64) -> F64 fails E) -> F64 fails E {
  steps = 2000
  var total = 0.0
  for i in 0..=steps {
    angle = reach(lobe) * (F64(i) / F64(steps))
    share = if i == 0 or i == steps { 1.0 } else { F64(2 + 2 * (i % 2)) }
    total += share * f(angle) * angle.sin()
  }

  total * 2.0 * pi * reach(lobe) / F64(3 * steps)
}

test "a lobe's weights are its integrals with the patterns" {
  lobe = each(ordinary_lobes)
  f = Expansion.from_lobe(lobe, up, 5).kept
  for band in 0..=5 {
    wave = pattern(band, 0)
    weight = integrate(lobe, a => height(lobe, a) * wave.value_at(vec3(a.sin(), 0.0, a.cos())))
    expect are_near(f.band(band), wave.scaled(weight).band(band), 1e-9)
  }
}

test "a lobe's lost energy is its squared distance from what was kept" {
  lobe = each(ordinary_lobes)
  cut = Expansion.from_lobe(lobe, up, each(0, 4))
  kept_at = cut.kept
  lobe_alone = integrate(lobe, a => height(lobe, a).powi(2))
  both = integrate(lobe, a => height(lobe, a) * kept_at.value_at(vec3(a.sin(), 0.0, a.cos())))
  expect cut.lost_energy.is_near(lobe_alone - 2.0 * both + cut.kept.energy(), 1e-8)
}

test "a whole power of a cardioid needs only that many bands" (power: LowBand, seed: Int) {
  axis = probes(seed)[0]
  cut = Expansion.from_lobe(:cardioid(F64(power)), axis * 3.0, power)
  expect 0.0 <= cut.lost_energy < 1e-14
  for at in probes(seed) {
    expect cut.kept.value_at(at).is_near(((1.0 + at.dot(axis)) / 2.0).powi(power), 1e-14)
  }
}

test "a point picks out a value, and has no end of energy" (band: LowBand, seed: Int) {
  f = random_expansion(band, seed)
  for at in probes(seed) {
    cut = Expansion.from_lobe(:point, at, band)
    expect f.dot(cut.kept).is_near(f.value_at(at), 1e-13)
    expect cut.lost_energy == F64.infinity()
  }
}

// The expected values are from mpmath's besseli. Two pairs lie either side of where the recurrence
// changes its direction.
test "a Gaussian blur's gains match a reference" {
  (sharpness, band, gain) = each(
    (0.001, 3, 9.5238084656085752e-12),
    (2.5, 1, 0.61356730981260846),
    (50.0, 7, 0.5685808916672),
    (50.5, 7, 0.5717883716603563),
    (10001.0, 100, 0.60352337775409208),
    (10002.0, 100, 0.60355384959016053),
    (3.0, 100, 1.1776488760910261e-142),
    (1000000.0, 40, 0.9991803356985718),
  )

  wave = pattern(band, 1)
  expect (wave.blurred(:gaussian(sharpness)).dot(wave) / gain).is_near(1.0, 1e-12)
}

test "a blur keeps the total, and never strengthens a band" {
  f = random_expansion(40, 1)
  blurred = f.blurred(each(ordinary_lobes + extreme_lobes))
  expect blurred.integral() == f.integral()
  for band in 0..=40 { expect blurred.band_energy(band) <= f.band_energy(band) }
}

test "a lobe of any width loses no less than nothing" {
  expect Expansion.from_lobe(each(extreme_lobes), up, 10).lost_energy >= 0.0
}

test "convolving aims the lobe in each direction" {
  lobe = each(ordinary_lobes)
  f = random_expansion(5, 1)
  for at in probes(1) {
    expect f.convolved(lobe)
      .value_at(at)
      .is_near(f.dot(Expansion.from_lobe(lobe, at, 5).kept), 1e-12)
  }
}

test "an even sky puts pi times its brightness on a surface" {
  expect Expansion.constant(2.0).convolved(:cosine(1.0)).value_at(up).is_near(2.0 * pi, 1e-14)
}

test "a filter scales each band by its own gain" {
  f = Expansion.from_weights([1.0, 2.0, 3.0, 4.0])
  expect f.filtered(band => F64(3 - 5 * band)).weights == [3.0, -4.0, -6.0, -8.0]
  expect f.filtered(band => 1.0 / F64(band)) fails :not_finite
  expect f.filtered(_ => 1e200) fails :too_large
}

test "a lobe that has no shape is refused" {
  n = each(-0.1, F64.nan(), F64.infinity())
  lobe = each(Lobe.cone(n), Lobe.cone(3.2), Lobe.cosine(n), Lobe.cardioid(n), Lobe.gaussian(n))
  expect Expansion.from_lobe(lobe, up, 2) fails :bad_lobe
  expect Expansion.constant(1.0).blurred(lobe) fails :bad_lobe
  expect Expansion.constant(1.0).convolved(lobe) fails :bad_lobe
}

// The expected values are from exact fractions, the series for a Bessel function, and the hole's
// area.
test "a lobe's faint loss isn't hidden by the rest of it" {
  (lobe, limit, lost) = each(
    (Lobe.gaussian(1.0), 10, 4.07796674e-22),
    (Lobe.cardioid(2.5), 60, 9.79827382e-21),
    (Lobe.cardioid(1e-9), 4, 5.02654819e-19),
    (Lobe.cosine(1.0), 100, 6.37583341e-7),
    (Lobe.cosine(4.5), 100, 4.9867778e-18),
    (Lobe.cone(pi - 1e-8), 4, pi * 1e-16),
    (Lobe.cone(pi), 4, 0.0),
    (Lobe.cardioid(3.0), 3, 0.0),
  )

  expect Expansion.from_lobe(lobe, vec3(1.0, 2.0, 3.0), limit).lost_energy
    .is_near(lost, 1e-4 * lost)
}

type Tenths = Int where 0 <= it <= 200

test "raising a lobe's limit takes just the new bands' energy off its loss" (
  tenths: Tenths,
  low: LowBand,
  extra: LowBand,
  seed: Int,
) {
  n = F64(tenths) / 10.0
  (limit, axis) = (4 * low, probes(seed)[0])
  for lobe in [Lobe.cone(pi * (1.0 - (-n).exp())), :cosine(n), :cardioid(n), :gaussian(n)] {
    lost = Expansion.from_lobe(lobe, axis, limit).lost_energy
    finer = Expansion.from_lobe(lobe, axis, limit + extra)
    regained = finer.kept.truncated(limit).lost_energy
    expect lost.is_near(regained + finer.lost_energy, 1e-3 * lost)
  }
}
