// Bunched samples magnify a fit's rounding. That must neither make up an answer nor hide one.
import harmonics { Direction, Expansion, Sample, fit }
import math { pi }
import vectors { vec3 }
import extra/space { Quat }
import ./helpers { awkward_rotation, is_along, pattern, random_directions, random_rotation }
import ./samples { FitBand, Spread, random_samples, ring_of, sampled, sky, squeezed }

// A smoothing of 1e-8 to 1e-17, in quarters of a digit.
type Quarters = Int where 32 <= it <= 68

fn smoothing_of(slightness: Quarters) -> F64 { F64(0.1).pow(F64(slightness) / 4.0) }

// ---- A fit that rounding would decide is refused ----

// Nothing on a great circle says which of its two sides is higher.
test "a fit doesn't make up a slope across a ring of noisy samples" {
  ring = random_samples(12, 1).map(sample => {
    (x, y) = ((sample.direction.x * 100.0).round(), (sample.direction.y * 100.0).round())
    Sample { direction: vec3(x, y, -x - y), value: sample.value }
  })

  pole = vec3(1.0, 1.0, 1.0)
  for smoothing in [1e-4, 1e-12] {
    f = fit(ring, 1, smoothing).expansion
    expect f.value_at(pole).is_near(f.value_at(-pole), 1e-3)
  }

  expect fit(ring, 1, 2e-16) fails :underdetermined
}

test "a fit doesn't make up a far side from a patch of samples that disagree" {
  patch = random_directions(50, 1).map(d => d * 3e-4 + vec3(0.6, 0.0, 0.8))
  (low, high) = (sampled(Expansion.constant(1.0), patch), sampled(Expansion.constant(5.0), patch))
  expect fit(low + high, 1) fails :underdetermined
}

type Digits = Int where 0 <= it <= 17

// Turning the samples and reversing their order changes nothing but the rounding.
test "a fit that's accepted is decided by its samples, and not by rounding" (
  spread: Spread,
  narrowness: Digits,
  slightness: Digits?,
  highest_band: FitBand,
  is_measured_twice: Bool,
  seed: Int,
) {
  smoothing = slightness.map(digits => F64(0.1).powi(digits)) else 0.0
  var samples = random_samples(40, seed).map(sample => {
    Sample { ..sample, direction: squeezed(spread, sample.direction, F64(0.1).powi(narrowness)) }
  })

  if is_measured_twice {
    samples += samples.map(sample => Sample { ..sample, value: -sample.value })
  }

  tilt = Quat.from_euler(:zyx, 0.4, 1.1, -2.0)
  tilted =
    samples.reversed().map(sample => Sample { ..sample, direction: tilt.rotate(sample.direction) })
  (found, again) = (
    fit(samples, highest_band, smoothing),
    fit(tilted, highest_band, smoothing),
  ) catch :underdetermined {
    expect smoothing < 1e-11
    return
  }

  size = found.expansion.energy().sqrt() + found.rms_error * (4.0 * pi).sqrt()
  expect found.expansion.rotated(tilt).minus(again.expansion).energy().sqrt() < 0.01 * size
}

test "samples that agree are fitted, however slight the smoothing" {
  samples = ring_of(36, each(0.0, 1e-15))
  f = fit(samples, 2, each(1e-8, 1e-15)).expansion
  expect f.mean().is_near(1.0, 1e-7) and f.peaks().is_empty()
}

// ---- Rounding gives no direction or peak ----

test "samples that are the same on opposite sides lean nowhere" (seed: Int) {
  half = random_samples(20, seed)
  opposite = half.map(sample => Sample { ..sample, direction: -sample.direction })
  expect fit(half + opposite, each(1, 3), each(0.0, 1e-4)).expansion.dominant_direction(0.0) is none
}

// The narrower the patch, the more a fit magnifies its rounding.
test "a patch of an even sky leans nowhere, and a patch of a tilted one leans its way" {
  width = each(0.1, 1e-2, 1e-3, 3e-4)
  patch = random_directions(50, 1).map(d => d * width + vec3(0.6, 0.0, 0.8))
  even = Expansion.constant(1.0)
  expect fit(sampled(even, patch), 1).expansion.dominant_direction(0.0) is none

  tilted = fit(sampled(even.plus(pattern(1, -1)), patch), 1).expansion
  expect tilted.dominant_direction() is some(lean) and lean.y.is_near(1.0, 1e-12)
}

test "samples that cancel each other lean nowhere, until they're too bunched to fit" {
  width = each(1.0, 1e-2, 3e-3, 1e-3)
  bunch = random_samples(50, 1)
    .map(sample => Sample { ..sample, direction: sample.direction * width + vec3(0.6, 0.0, 0.8) })
  negated = bunch.map(sample => Sample { ..sample, value: -sample.value })
  if width > 1e-3 {
    expect fit(bunch + negated, 1).expansion.dominant_direction(0.0) is none
  } else {
    expect fit(bunch + negated, 1) fails :underdetermined
  }
}

type SampleCount = Int where 1 <= it <= 3
type Doublings = Int where 0 <= it <= 10

// Repeats make the most rounding, since they all round the same way.
test "samples that cancel have no direction or peak, however often they're repeated" (
  spread: Spread,
  slightness: Quarters,
  count: SampleCount,
  repeats: Doublings,
  highest_band: FitBand,
  seed: Int,
) {
  var samples = List<Sample>()
  for sample in random_samples(count, seed) {
    direction = squeezed(spread, sample.direction, 1e-12)
    samples += List.filled(1 << repeats, Sample { ..sample, direction })
    samples += List.filled(1 << repeats, Sample {
      direction: direction * 3.0,
      value: -sample.value,
    })
  }

  smoothing = smoothing_of(slightness)
  f = fit(samples, highest_band, smoothing).expansion catch :underdetermined {
    expect smoothing < 1e-10
    return
  }

  expect f.dominant_direction(0.0) is none
    and f.highest().direction is none
    and f.peaks().is_empty()
}

type Repeats = Int where 1 <= it <= 3

// Every function that's the same all round the axis has level ridges, and its peaks on that axis.
test "rounding makes no peak on the ridges of a bunched fit" (
  slightness: Quarters,
  repeats: Repeats,
  highest_band: FitBand,
  seed: Int,
) {
  set_time_limit(120s)
  tilt = random_rotation(seed)
  var samples = List<Sample>()
  for (z, value) in [(-0.5, 0.0), (-0.4, 0.5), (-0.4, 1.5), (0.5, 0.0)] {
    for sample in ring_of(12, 0.0) {
      direction = tilt.rotate(Direction { ..sample.direction, z })
      samples += List.filled(repeats.pow(3), Sample { direction, value })
    }
  }

  smoothing = smoothing_of(slightness)
  f = fit(samples, highest_band + 2, smoothing).expansion catch :underdetermined { return }
  pole = tilt.rotate(vec3(0.0, 0.0, 1.0))
  expect f.peaks().all(peak => peak.direction.dot(pole).abs() > 0.999)
}

// ---- Rounding hides no plain direction or peak ----

test "a very slightly smoothed slope has its heading and its peak, or is refused" {
  smoothing = each(1e-10, 1e-12, 1e-13)
  f = fit(ring_of(36, 4.0), 1, smoothing).expansion catch :underdetermined {
    expect smoothing < 1e-10
    return
  }

  ahead = vec3(1.0, 0.0, 0.0)
  expect is_along(f.heading(vec3(0.0, 0.0, 1.0)), ahead, 5e-7)
  expect f.peaks() is [peak]
    and peak.value.is_near(0.564504, 5e-7)
    and is_along(peak.direction, ahead, 5e-7)
}

// Tilts a ring whose first sample is its highest, and fits that.
fn expect_lean_and_peak(ring: [Sample], tilt: Quat<F64>, highest_band: FitBand, smoothing: F64) {
  tilted = ring.map(sample => Sample { ..sample, direction: tilt.rotate(sample.direction) })
  f = fit(tilted, highest_band, smoothing).expansion catch :underdetermined {
    expect smoothing < 1e-11
    return
  }

  ahead = tilted[0].direction
  expect is_along(f.heading(tilt.rotate(vec3(0.0, 0.0, 1.0))), ahead, 1e-3)
  expect f.peaks() is [peak, ..] and is_along(peak.direction, ahead, 1e-2)
}

type Sharpness = Int where 1 <= it <= 20
type RingCount = Int where 12 <= it <= 100
type Offset = Int where 0 <= it <= 300

test "any ring that's accepted has its heading and its main peak, however slight the smoothing" (
  slightness: Quarters,
  sharpness: Sharpness,
  count: RingCount,
  offset: Offset,
  highest_band: FitBand,
  seed: Int,
) {
  ring = ring_of(count, F64(sharpness))
    .map(sample => Sample { ..sample, value: sample.value + F64(offset) })
  smoothing = smoothing_of(slightness)
  expect_lean_and_peak(ring, random_rotation(seed), highest_band, smoothing)
}

test "a turned ring of 12 that's accepted has its heading and its main peak" {
  expect_lean_and_peak(ring_of(12, 1.0), awkward_rotation(), 1, smoothing_of(54))
}

// These swing to hundreds of times the sun's height below the horizon.
test "any sky that's accepted lists its sun, however slight the smoothing" {
  (band, smoothing) = (each(8, 11, 12), each(1e-14, 1e-17, 1e-300))
  f = fit(sky(), band, smoothing).expansion catch :underdetermined {
    expect band == 12 and smoothing < 1e-14
    return
  }

  expect f.peaks().any(peak => is_along(peak.direction, vec3(0.6, 0.0, 0.8), 0.02))
}
