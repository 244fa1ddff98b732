// What a fit finds, and which samples it refuses. fitting_rounding.tests has what rounding may do.
import harmonics { Expansion, Sample, fit }
import math { pi }
import vectors { vec3 }
import ./helpers { LowBand, are_near, is_along, pattern, random_directions, random_expansion }
import ./samples { FitBand, Spread, random_samples, rounded, sampled, sky, squeezed }

// ---- The closest function ----

test "a fit finds the function that was sampled" (highest_band: LowBand, seed: Int) {
  f = random_expansion(highest_band, seed)
  found = fit(sampled(f, random_directions(2 * f.weights.size + 5, seed)), highest_band)
  expect are_near(found.expansion.weights, f.weights, 1e-11)
  expect found.rms_error < 1e-13
}

test "samples of one half of the sphere determine a coarse function" {
  f = random_expansion(4, 1)
  upper = random_directions(400, 1).filter(direction => direction.z > 0.0)
  expect are_near(fit(sampled(f, upper), 4).expansion.weights, f.weights, 1e-11)
}

test "samples that disagree give their mean, and their spread as the error" {
  at = vec3(0.0, 1.0, 0.0)
  found = fit([Sample { direction: at, value: 1.0 }, Sample { direction: at, value: 5.0 }], 0)
  expect found.expansion.mean().is_near(3.0, 1e-14)
  expect found.rms_error.is_near(2.0, 1e-14)
}

// The counts lie either side of the solver's batches.
test "no change to a weight would improve a fit" {
  samples = random_samples(each(20, 63, 64, 65, 128, 200), 1)
  smoothing = each(0.0, 0.01)
  f = fit(samples, 3, smoothing).expansion
  for band in 0..=3 {
    for order in -band..=band {
      wave = pattern(band, order)
      var pull = 0.0
      for sample in samples {
        pull += (sample.value - f.value_at(sample.direction)) * wave.value_at(sample.direction)
      }

      resistance = smoothing * F64(band * (band + 1)) * f.dot(wave) / (4.0 * pi)
      expect (pull / F64(samples.size)).is_near(resistance, 1e-14)
    }
  }
}

test "samples with tiny patterns don't upset the rest" {
  f = random_expansion(6, 1)
  hair = each(1e-27, 1e-53, 1e-80, 1e-160)
  directions = List.filled(64, vec3(hair, hair, 1.0)) + random_directions(128, 1)
  expect are_near(fit(sampled(f, directions), 6).expansion.weights, f.weights, 1e-12)
}

test "noisy samples of a light still lean toward it" {
  light = Expansion.from_lobe(:cardioid(2.0), vec3(0.0, 0.0, 1.0), 2).kept
  samples = random_samples(300, 1).map(sample => {
    Sample { ..sample, value: light.value_at(sample.direction) + 0.05 * sample.value }
  })

  found = fit(samples, 4, each(0.0, 1e-4, 100.0)).expansion
  expect found.dominant_direction() is some(lean) and lean.z > 0.98
}

test "with smoothing, one sample gives a constant" {
  found = fit([Sample { direction: vec3(1.0, 2.0, 3.0), value: 7.0 }], 3, each(1e-6, 1.0, 1e308))
  expect found.expansion.minus(Expansion.constant(7.0)).energy() < 1e-20
}

// ---- Bad, too few or too bunched samples ----

test "a bad sample or setting is refused" {
  good = random_samples(9, 1)
  up = vec3(0.0, 0.0, 1.0)
  expect fit(good + [Sample { direction: up, value: F64.nan() }], 1) fails :not_finite
  expect fit(good + [Sample { direction: up, value: 1e308 }], 1) fails :too_large
  expect fit(good + [Sample { direction: up * 0.0, value: 1.0 }], 1) fails :zero_direction
  expect fit(good, 1, -1.0) fails :negative_smoothing
  expect fit(good, 1, F64.nan()) fails :not_finite
}

test "too few samples are refused" {
  expect fit(random_samples(8, 1), 2) fails :underdetermined
  expect fit(random_samples(8, 1), 100_000) fails :underdetermined
  expect fit([], 0, each(0.0, 1.0)) fails :underdetermined
}

test "many samples that can't tell two functions apart are refused" {
  around = List.filled_by(300, i => F64(i))
  (directions, highest_band) = each(
    (around.map(_ => vec3(1.0, 2.0, 3.0)), 1),  // One direction.
    (around.map(a => vec3(a.cos(), a.sin(), 0.0)), 1),  // The equator.
    (around.map(a => vec3(a.cos() + 1.0, a.sin(), 1.0 - a.cos())), 6),  // Another closed curve.
    (around.map(a => vec3(a.cos(), a.sin(), a.floor_mod(2.0))), 2),  // Two rings.
    (random_directions(300, 1).map(d => d * 0.01 + vec3(1.0, 1.0, 1.0)), 3),  // A small patch.
    (random_directions(1200, 1).filter(d => d.z > 0.0), 14),  // A half, in fine detail.
  )

  expect fit(sampled(pattern(1, 1), directions), highest_band) fails :underdetermined
}

// ---- Fits that swing far beyond their samples ----

fn root_mean_square(f: Expansion) -> F64 { (f.energy() / (4.0 * pi)).sqrt() }

// Only the last of these is off the equator.
fn almost_level(height: F64, value: F64) -> List<Sample> {
  level = [vec3(1.0, 0.0, 0.0), vec3(0.0, 1.0, 0.0), vec3(-1.0, 0.0, 0.0)]
  level.map(direction => Sample { direction, value: 0.0 })
    + [Sample { direction: vec3(0.0, -1.0, height), value }]
}

test "a fit is refused from ten times its largest sample, at any size" {
  value = each(1.0, -1.0, 1e-200, -1e150)
  f = fit(almost_level(0.06, value), 1).expansion.scaled(1.0 / value)
  expect root_mean_square(f).is_near(9.639809, 5e-7) and f.highest().value.is_near(16.696640, 5e-7)
  expect fit(almost_level(0.05, value), 1) fails :underdetermined

  smoothed = fit(almost_level(0.05, value), 1, 1e-300).expansion.scaled(1.0 / value)
  expect root_mean_square(smoothed).is_near(11.561430, 5e-7)
}

type Narrowness = Int where 1 <= it <= 3

// Smoothing this slight changes no weight, and only lifts the rule.
test "a fit is refused for its size just when it's over ten times its largest sample" (
  spread: Spread,
  narrowness: Narrowness,
  highest_band: FitBand,
  seed: Int,
) {
  samples = random_samples(20, seed).map(sample => {
    Sample { ..sample, direction: squeezed(spread, sample.direction, F64(0.2).powi(narrowness)) }
  })

  smoothed = fit(samples, highest_band, 1e-300).expansion catch :underdetermined {
    expect fit(samples, highest_band) fails :underdetermined
    return
  }

  if samples.any(sample => root_mean_square(smoothed) <= 10.0 * sample.value.abs()) {
    expect fit(samples, highest_band).expansion == smoothed
  } else {
    expect fit(samples, highest_band) fails :underdetermined
  }
}

test "as many samples as weights are enough, unless the fit then swings too far" {
  expect fit(sampled(random_expansion(3, 1), random_directions(16, 1)), 3).rms_error < 1e-12

  through_all = fit(random_samples(16, 1), 3, 1e-300)
  expect through_all.rms_error < 1e-12
  expect random_samples(16, 1)
    .all(sample => root_mean_square(through_all.expansion) > 10.0 * sample.value.abs())
  expect fit(random_samples(16, 1), 3) fails :underdetermined
}

test "a tilted ring of sensors is refused, until it's smoothed" {
  ring = List.filled_by(12, i => {
    t = 0.1 + F64(i) * pi / 6.0
    d = vec3(2.0, 1.0, -2.0) / 3.0 * t.cos() + vec3(-2.0, 2.0, -1.0) / 3.0 * t.sin()
    direction = vec3(rounded(d.x, 6), rounded(d.y, 6), rounded(d.z, 6))
    Sample { direction, value: rounded(1.0 + t.cos(), 2) }
  })

  expect fit(ring, 1) fails :underdetermined
  lean = fit(ring, 1, 1e-4).expansion.dominant_direction()
  expect is_along(lean, vec3(0.666174, 0.333830, -0.666910), 1e-6)
}

test "the sky above the horizon is refused in fine detail, until it's smoothed" {
  for band in [8, 11] { expect fit(sky(), band) fails :underdetermined }
  expect fit(sky(), 11, 1e-6).expansion.peaks() is [sun, ..]
    and sun.value.is_near(0.989174, 5e-7)
    and is_along(sun.direction, vec3(0.600914, 0.000086, 0.799314), 1e-6)
}
