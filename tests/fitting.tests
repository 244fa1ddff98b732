import harmonics { Direction, Expansion, Sample, fit }
import math { pi }
import random
import vectors { vec3 }
import extra/space { Quat }
import ./helpers {
  LowBand, are_near, awkward_rotation, is_along, pattern, random_directions, random_expansion,
  random_rotation,
}
import ./spiral { golden_spiral }

fn sampled(f: Expansion, directions: [Direction]) -> List<Sample> {
  directions.map(direction => Sample { direction, value: f.value_at(direction) })
}

fn random_samples(count: Size, seed: Int) -> List<Sample> {
  var rng = random.new(seed)
  random_directions(count, seed).map(direction => Sample { direction, value: rng.normal() })
}

test "a fit finds the function that was sampled" (highest_band: LowBand, seed: Int) {
  f = random_expansion(highest_band, seed)
  found = fit(sampled(f, random_directions(2 * f.weights.size + 5, seed)), highest_band)
  expect are_near(found.expansion.weights, f.weights, 1e-11)
  expect found.rms_error < 1e-13
}

test "as many samples as weights are enough, unless the fit then swings too far" {
  expect fit(sampled(random_expansion(3, 1), random_directions(16, 1)), 3).rms_error < 1e-12

  through_all = fit(random_samples(16, 1), 3, 1e-300)
  expect through_all.rms_error < 1e-12
  expect random_samples(16, 1)
    .all(sample => root_mean_square(through_all.expansion) > 10.0 * sample.value.abs())
  expect fit(random_samples(16, 1), 3) fails :underdetermined
}

test "samples of one half of the sphere determine a coarse function" {
  f = random_expansion(4, 1)
  upper = random_directions(400, 1).filter(direction => direction.z > 0.0)
  expect are_near(fit(sampled(f, upper), 4).expansion.weights, f.weights, 1e-11)
}

test "samples that disagree give their mean, and their spread as the error" {
  at = vec3(0.0, 1.0, 0.0)
  found = fit([Sample { direction: at, value: 1.0 }, Sample { direction: at, value: 5.0 }], 0)
  expect found.expansion.mean().is_near(3.0, 1e-14)
  expect found.rms_error.is_near(2.0, 1e-14)
}

// The counts lie either side of the solver's batches.
test "no change to a weight would improve a fit" {
  samples = random_samples(each(20, 63, 64, 65, 128, 200), 1)
  smoothing = each(0.0, 0.01)
  f = fit(samples, 3, smoothing).expansion
  for band in 0..=3 {
    for order in -band..=band {
      wave = pattern(band, order)
      var pull = 0.0
      for sample in samples {
        pull += (sample.value - f.value_at(sample.direction)) * wave.value_at(sample.direction)
      }

      resistance = smoothing * F64(band * (band + 1)) * f.dot(wave) / (4.0 * pi)
      expect (pull / F64(samples.size)).is_near(resistance, 1e-14)
    }
  }
}

test "too few samples are refused" {
  expect fit(random_samples(8, 1), 2) fails :underdetermined
  expect fit(random_samples(8, 1), 100_000) fails :underdetermined
  expect fit([], 0, each(0.0, 1.0)) fails :underdetermined
}

test "many samples that can't tell two functions apart are refused" {
  around = List.filled_by(300, i => F64(i))
  (directions, highest_band) = each(
    (around.map(_ => vec3(1.0, 2.0, 3.0)), 1),  // One direction.
    (around.map(a => vec3(a.cos(), a.sin(), 0.0)), 1),  // The equator.
    (around.map(a => vec3(a.cos() + 1.0, a.sin(), 1.0 - a.cos())), 6),  // Another closed curve.
    (around.map(a => vec3(a.cos(), a.sin(), a.floor_mod(2.0))), 2),  // Two rings.
    (random_directions(300, 1).map(d => d * 0.01 + vec3(1.0, 1.0, 1.0)), 3),  // A small patch.
    (random_directions(1200, 1).filter(d => d.z > 0.0), 14),  // A half, in fine detail.
  )

  expect fit(sampled(pattern(1, 1), directions), highest_band) fails :underdetermined
}

test "with smoothing, one sample gives a constant" {
  found = fit([Sample { direction: vec3(1.0, 2.0, 3.0), value: 7.0 }], 3, each(1e-6, 1.0, 1e308))
  expect found.expansion.minus(Expansion.constant(7.0)).energy() < 1e-20
}

test "samples with tiny patterns don't upset the rest" {
  f = random_expansion(6, 1)
  hair = each(1e-27, 1e-53, 1e-80, 1e-160)
  directions = List.filled(64, vec3(hair, hair, 1.0)) + random_directions(128, 1)
  expect are_near(fit(sampled(f, directions), 6).expansion.weights, f.weights, 1e-12)
}

test "samples that are the same on opposite sides lean nowhere" (seed: Int) {
  half = random_samples(20, seed)
  opposite = half.map(sample => Sample { ..sample, direction: -sample.direction })
  expect fit(half + opposite, each(1, 3), each(0.0, 1e-4)).expansion.dominant_direction(0.0) is none
}

// The narrower the patch, the more a fit magnifies its rounding.
test "a patch of an even sky leans nowhere, and a patch of a tilted one leans its way" {
  width = each(0.1, 1e-2, 1e-3, 3e-4)
  patch = random_directions(50, 1).map(d => d * width + vec3(0.6, 0.0, 0.8))
  even = Expansion.constant(1.0)
  expect fit(sampled(even, patch), 1).expansion.dominant_direction(0.0) is none

  tilted = fit(sampled(even.plus(pattern(1, -1)), patch), 1).expansion
  expect tilted.dominant_direction() is some(lean) and lean.y.is_near(1.0, 1e-12)
}

test "samples that cancel each other lean nowhere, until they're too bunched to fit" {
  width = each(1.0, 1e-2, 3e-3, 1e-3)
  bunch = random_samples(50, 1)
    .map(sample => Sample { ..sample, direction: sample.direction * width + vec3(0.6, 0.0, 0.8) })
  negated = bunch.map(sample => Sample { ..sample, value: -sample.value })
  if width > 1e-3 {
    expect fit(bunch + negated, 1).expansion.dominant_direction(0.0) is none
  } else {
    expect fit(bunch + negated, 1) fails :underdetermined
  }
}

test "noisy samples of a light still lean toward it" {
  light = Expansion.from_lobe(:cardioid(2.0), vec3(0.0, 0.0, 1.0), 2).kept
  samples = random_samples(300, 1).map(sample => {
    Sample { ..sample, value: light.value_at(sample.direction) + 0.05 * sample.value }
  })

  found = fit(samples, 4, each(0.0, 1e-4, 100.0)).expansion
  expect found.dominant_direction() is some(lean) and lean.z > 0.98
}

test "a bad sample or setting is refused" {
  good = random_samples(9, 1)
  up = vec3(0.0, 0.0, 1.0)
  expect fit(good + [Sample { direction: up, value: F64.nan() }], 1) fails :not_finite
  expect fit(good + [Sample { direction: up, value: 1e308 }], 1) fails :too_large
  expect fit(good + [Sample { direction: up * 0.0, value: 1.0 }], 1) fails :zero_direction
  expect fit(good, 1, -1.0) fails :negative_smoothing
  expect fit(good, 1, F64.nan()) fails :not_finite
}

// Nothing on a great circle says which of its two sides is higher.
test "a fit doesn't make up a slope across a ring of noisy samples" {
  ring = random_samples(12, 1).map(sample => {
    (x, y) = ((sample.direction.x * 100.0).round(), (sample.direction.y * 100.0).round())
    Sample { direction: vec3(x, y, -x - y), value: sample.value }
  })

  pole = vec3(1.0, 1.0, 1.0)
  for smoothing in [1e-4, 1e-12] {
    f = fit(ring, 1, smoothing).expansion
    expect f.value_at(pole).is_near(f.value_at(-pole), 1e-3)
  }

  expect fit(ring, 1, 2e-16) fails :underdetermined
}

test "a fit doesn't make up a far side from a patch of samples that disagree" {
  patch = random_directions(50, 1).map(d => d * 3e-4 + vec3(0.6, 0.0, 0.8))
  (low, high) = (sampled(Expansion.constant(1.0), patch), sampled(Expansion.constant(5.0), patch))
  expect fit(low + high, 1) fails :underdetermined
}

fn rounded(number: F64, places: Int) -> F64 {
  (number * F64(10).powi(places)).round() / F64(10).powi(places)
}

fn root_mean_square(f: Expansion) -> F64 { (f.energy() / (4.0 * pi)).sqrt() }

test "a tilted ring of sensors is refused, until it's smoothed" {
  ring = List.filled_by(12, i => {
    t = 0.1 + F64(i) * pi / 6.0
    d = vec3(2.0, 1.0, -2.0) / 3.0 * t.cos() + vec3(-2.0, 2.0, -1.0) / 3.0 * t.sin()
    direction = vec3(rounded(d.x, 6), rounded(d.y, 6), rounded(d.z, 6))
    Sample { direction, value: rounded(1.0 + t.cos(), 2) }
  })

  expect fit(ring, 1) fails :underdetermined
  lean = fit(ring, 1, 1e-4).expansion.dominant_direction()
  expect is_along(lean, vec3(0.666174, 0.333830, -0.666910), 1e-6)
}

fn sky() -> List<Sample> {
  golden_spiral(1000, lowest_z: 0.0).map(direction => {
    brightness = (20.0 * (direction.dot(vec3(0.6, 0.0, 0.8)) - 1.0)).exp()
    Sample { direction, value: rounded(brightness, 2) }
  })
}

test "the sky above the horizon is refused in fine detail, until it's smoothed" {
  for band in [8, 11] { expect fit(sky(), band) fails :underdetermined }
  expect fit(sky(), 11, 1e-6).expansion.peaks() is [sun, ..]
    and sun.value.is_near(0.989174, 5e-7)
    and is_along(sun.direction, vec3(0.600914, 0.000086, 0.799314), 1e-6)
}

// Only the last of these is off the equator.
fn almost_level(height: F64, value: F64) -> List<Sample> {
  level = [vec3(1.0, 0.0, 0.0), vec3(0.0, 1.0, 0.0), vec3(-1.0, 0.0, 0.0)]
  level.map(direction => Sample { direction, value: 0.0 })
    + [Sample { direction: vec3(0.0, -1.0, height), value }]
}

test "a fit is refused from ten times its largest sample, at any size" {
  value = each(1.0, -1.0, 1e-200, -1e150)
  f = fit(almost_level(0.06, value), 1).expansion.scaled(1.0 / value)
  expect root_mean_square(f).is_near(9.639809, 5e-7) and f.highest().value.is_near(16.696640, 5e-7)
  expect fit(almost_level(0.05, value), 1) fails :underdetermined

  smoothed = fit(almost_level(0.05, value), 1, 1e-300).expansion.scaled(1.0 / value)
  expect root_mean_square(smoothed).is_near(11.561430, 5e-7)
}

// Even samples round the equator, which are highest along x.
fn ring_of(count: Size, sharpness: F64) -> List<Sample> {
  List.filled_by(count, i => {
    t = 2.0 * pi * F64(i) / F64(count)
    Sample { direction: vec3(t.cos(), t.sin(), 0.0), value: (sharpness * (t.cos() - 1.0)).exp() }
  })
}

test "a very slightly smoothed slope has its heading and its peak, or is refused" {
  smoothing = each(1e-10, 1e-12, 1e-13)
  f = fit(ring_of(36, 4.0), 1, smoothing).expansion catch :underdetermined {
    expect smoothing < 1e-10
    return
  }

  ahead = vec3(1.0, 0.0, 0.0)
  expect is_along(f.heading(vec3(0.0, 0.0, 1.0)), ahead, 5e-7)
  expect f.peaks() is [peak]
    and peak.value.is_near(0.564504, 5e-7)
    and is_along(peak.direction, ahead, 5e-7)
}

type Spread = patch | ring | two_rings | half
type Digits = Int where 0 <= it <= 17
type FitBand = Int where 1 <= it <= 3

fn squeezed(spread: Spread, direction: Direction, width: F64) -> Direction {
  match spread {
    :patch => direction * width.sqrt() + vec3(0.6, 0.0, 0.8)
    :ring => Direction { ..direction, z: direction.z * width }
    :two_rings =>
      vec3(direction.x, direction.y, direction.x.hypot(direction.y).copysign(direction.z))
    :half => Direction { ..direction, z: direction.z.abs() }
  }
}

// Turning the samples and reversing their order changes nothing but the rounding.
test "a fit that's accepted is decided by its samples, and not by rounding" (
  spread: Spread,
  narrowness: Digits,
  slightness: Digits?,
  highest_band: FitBand,
  is_measured_twice: Bool,
  seed: Int,
) {
  smoothing = slightness.map(digits => F64(0.1).powi(digits)) else 0.0
  var samples = random_samples(40, seed).map(sample => {
    Sample { ..sample, direction: squeezed(spread, sample.direction, F64(0.1).powi(narrowness)) }
  })

  if is_measured_twice {
    samples += samples.map(sample => Sample { ..sample, value: -sample.value })
  }

  tilt = Quat.from_euler(:zyx, 0.4, 1.1, -2.0)
  tilted =
    samples.reversed().map(sample => Sample { ..sample, direction: tilt.rotate(sample.direction) })
  (found, again) = (
    fit(samples, highest_band, smoothing),
    fit(tilted, highest_band, smoothing),
  ) catch :underdetermined {
    expect smoothing < 1e-11
    return
  }

  size = found.expansion.energy().sqrt() + found.rms_error * (4.0 * pi).sqrt()
  expect found.expansion.rotated(tilt).minus(again.expansion).energy().sqrt() < 0.01 * size
}

// Smoothing this slight changes no weight, and only lifts the rule.
test "a fit is refused for its size just when it's over ten times its largest sample" (
  spread: Spread,
  narrowness: FitBand,
  highest_band: FitBand,
  seed: Int,
) {
  samples = random_samples(20, seed).map(sample => {
    Sample { ..sample, direction: squeezed(spread, sample.direction, F64(0.2).powi(narrowness)) }
  })

  smoothed = fit(samples, highest_band, 1e-300).expansion catch :underdetermined {
    expect fit(samples, highest_band) fails :underdetermined
    return
  }

  if samples.any(sample => root_mean_square(smoothed) <= 10.0 * sample.value.abs()) {
    expect fit(samples, highest_band).expansion == smoothed
  } else {
    expect fit(samples, highest_band) fails :underdetermined
  }
}

type Quarters = Int where 32 <= it <= 68
type Sharpness = Int where 1 <= it <= 20
type RingCount = Int where 12 <= it <= 100
type Offset = Int where 0 <= it <= 300

test "any ring that's accepted has its heading and its main peak, however slight the smoothing" (
  slightness: Quarters,
  sharpness: Sharpness,
  count: RingCount,
  offset: Offset,
  highest_band: FitBand,
  seed: Int,
) {
  ring = ring_of(count, F64(sharpness))
    .map(sample => Sample { ..sample, value: sample.value + F64(offset) })
  smoothing = F64(0.1).pow(F64(slightness) / 4.0)
  expect_lean_and_peak(ring, random_rotation(seed), highest_band, smoothing)
}

test "a turned ring of 12 that's accepted has its heading and its main peak" {
  expect_lean_and_peak(ring_of(12, 1.0), awkward_rotation(), 1, F64(0.1).pow(13.5))
}

// Tilts a ring whose first sample is its highest, and fits that.
fn expect_lean_and_peak(ring: [Sample], tilt: Quat<F64>, highest_band: FitBand, smoothing: F64) {
  tilted = ring.map(sample => Sample { ..sample, direction: tilt.rotate(sample.direction) })
  f = fit(tilted, highest_band, smoothing).expansion catch :underdetermined {
    expect smoothing < 1e-11
    return
  }

  ahead = tilted[0].direction
  expect is_along(f.heading(tilt.rotate(vec3(0.0, 0.0, 1.0))), ahead, 1e-3)
  expect f.peaks() is [peak, ..] and is_along(peak.direction, ahead, 1e-2)
}

// These swing to hundreds of times the sun's height below the horizon.
test "any sky that's accepted lists its sun, however slight the smoothing" {
  (band, smoothing) = (each(8, 11, 12), each(1e-14, 1e-17, 1e-300))
  f = fit(sky(), band, smoothing).expansion catch :underdetermined {
    expect band == 12 and smoothing < 1e-14
    return
  }

  expect f.peaks().any(peak => is_along(peak.direction, vec3(0.6, 0.0, 0.8), 0.02))
}

type Doublings = Int where 0 <= it <= 10

// Repeats make the most rounding, since they all round the same way.
test "samples that cancel have no direction or peak, however often they're repeated" (
  spread: Spread,
  slightness: Quarters,
  count: FitBand,
  repeats: Doublings,
  highest_band: FitBand,
  seed: Int,
) {
  var samples = List<Sample>()
  for sample in random_samples(count, seed) {
    direction = squeezed(spread, sample.direction, 1e-12)
    samples += List.filled(1 << repeats, Sample { ..sample, direction })
    samples += List.filled(1 << repeats, Sample {
      direction: direction * 3.0,
      value: -sample.value,
    })
  }

  smoothing = F64(0.1).pow(F64(slightness) / 4.0)
  f = fit(samples, highest_band, smoothing).expansion catch :underdetermined {
    expect smoothing < 1e-10
    return
  }

  expect f.dominant_direction(0.0) is none
    and f.highest().direction is none
    and f.peaks().is_empty()
}

test "samples that agree are fitted, however slight the smoothing" {
  samples = ring_of(36, each(0.0, 1e-15))
  f = fit(samples, 2, each(1e-8, 1e-15)).expansion
  expect f.mean().is_near(1.0, 1e-7) and f.peaks().is_empty()
}

// Every function that's the same all round the axis has level ridges, and its peaks on that axis.
test "rounding makes no peak on the ridges of a bunched fit" (
  slightness: Quarters,
  repeats: FitBand,
  highest_band: FitBand,
  seed: Int,
) {
  set_time_limit(120s)
  tilt = random_rotation(seed)
  var samples = List<Sample>()
  for (z, value) in [(-0.5, 0.0), (-0.4, 0.5), (-0.4, 1.5), (0.5, 0.0)] {
    for sample in ring_of(12, 0.0) {
      direction = tilt.rotate(Direction { ..sample.direction, z })
      samples += List.filled(repeats.pow(3), Sample { direction, value })
    }
  }

  smoothing = F64(0.1).pow(F64(slightness) / 4.0)
  f = fit(samples, highest_band + 2, smoothing).expansion catch :underdetermined { return }
  pole = tilt.rotate(vec3(0.0, 0.0, 1.0))
  expect f.peaks().all(peak => peak.direction.dot(pole).abs() > 0.999)
}
