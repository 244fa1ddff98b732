// Gives the package any numbers at all. It has to refuse them, or else keep its rules.
import harmonics { Direction, Expansion, Lobe, Problem, Sample }
import math { pi }
import vectors { vec3 }
import extra/space { Quat }
import ./helpers { LowBand, random_directions, random_expansion }

type Step =
  | add_lobe(Lobe, Direction)
  | scale(F64)
  | square
  | turn(Direction, F64)
  | blur(Lobe)
  | refit(List<Sample>, F64)
  | cure(F64)

fn is_direction(v: Direction) -> Bool { v.is_finite() and v != vec3(0.0, 0.0, 0.0) }

fn after(f: Expansion, step: Step) -> Expansion {
  match step {
    :add_lobe(lobe, axis) => f.plus(Expansion.from_lobe(lobe, axis, 3).kept)
    :scale(factor) => f.scaled(factor)
    :square => f.times_up_to(f, 4).kept
    :turn(axis, angle) => f.rotated_about(axis, angle)
    :blur(lobe) => f.convolved(lobe)
    :refit(samples, smoothing) => harmonics.fit(samples, 1, smoothing).expansion
    :cure(floor) => f.cured(floor).expansion
  }
}

test "no run of calls lets in a NaN or an infinity" (steps: List<Step>) {
  var f = random_expansion(2, 1)
  for step in steps {
    f = after(f, step) catch _ { continue }
    expect f.energy().is_finite() and f.weights.all(weight => weight.is_finite())
    if f.dominant_direction() is some(lean) { expect lean.length().is_near(1.0, 1e-15) }
  }
}

test "any function has extremes and peaks, and is cured or has too low a mean" (weights: [F64; 9]) {
  f = Expansion.from_weights(weights) catch _ { return }
  (high, low) = (f.highest(), f.lowest())
  slack = 1e-13 * max(high.value, -low.value) + 1e-320
  for direction in random_directions(20, 1) {
    expect low.value - slack <= f.value_at(direction) <= high.value + slack
  }

  for peak in f.peaks() {
    expect f.value_at(peak.direction).is_near(peak.value, 1e-11 * (high.value - low.value) + slack)
  }

  cure = f.cured() catch :mean_below_floor(mean) {
    expect mean == f.mean() and mean < 0.0
    return
  }

  expect cure.expansion.lowest().value >= -max(1e-9 * (high.value - low.value), 10.0 * slack)
}

test "any lobe that's accepted blurs without adding anything" (lobe: Lobe, band: LowBand) {
  f = random_expansion(band, 1)
  blurred = f.blurred(lobe) catch :bad_lobe { return }
  expect blurred.integral() == f.integral()
  expect blurred.band_energy(band) <= f.band_energy(band) * (1.0 + 1e-14)
}

test "any lobe that has a shape can be built, and loses no less than nothing" (
  size: F64,
  axis: Direction,
  limit: LowBand,
) {
  if not size.is_finite() or not is_direction(axis) { return }
  n = size.abs()
  for lobe in [Lobe.cone(min(n, pi)), :cosine(n), :cardioid(n), :gaussian(n)] {
    lost = Expansion.from_lobe(lobe, axis, limit).lost_energy
    expect 0.0 <= lost <= 4.0 * pi * (1.0 + 1e-14)
  }
}

test "any axis and angle that are finite turn a function" (axis: Direction, angle: F64) {
  if not angle.is_finite() or not is_direction(axis) { return }
  f = random_expansion(3, 1)
  expect (f.rotated_about(axis, angle).energy() / f.energy()).is_near(1.0, 1e-14)
}

// The proofs that these succeed stop at a billion.
test "a function is accepted at any size whose energy fits" {
  size = F64(10).powi(each(-300, -150, -75, 0, 10, 75, 152))
  f = random_expansion(6, 1).scaled(size)
  expect Expansion.from_weights(f.weights) == f
  expect Expansion.constant(size).mean().is_near(size, 1e-15 * size)
  expect f.plus(f) == f.scaled(2.0) and f.minus(f) == f.scaled(0.0)
  expect f.rotated_about(vec3(1.0, 2.0, 3.0), 1.0) succeeds
  expect f.convolved(:cone(0.5)) succeeds
  expect f.times(random_expansion(2, 2).scaled(0.1)) succeeds
  expect harmonics.fit_map(List.filled(9, size), 3, 1).kept.mean().is_near(size, 1e-14 * size)

  samples = random_directions(20, 1).map(direction => Sample { direction, value: size })
  expect harmonics.fit(samples, 1).expansion.mean().is_near(size, 1e-14 * size)
}

test "any quaternion that's finite and isn't 0 keeps the energy" (parts: [F64; 4]) {
  if parts.any(part => not part.is_finite()) or parts.all(part => part == 0.0) { return }
  f = random_expansion(3, 1)
  expect (f.rotated(Quat { parts }).energy() / f.energy()).is_near(1.0, 1e-14)
}

// What a caller would show for the call's failure.
fn refusal<T>(call: fn() -> T fails Problem) -> Text {
  _ = call() catch problem { return "{problem}" }
  "it wasn't refused"
}

test "a refusal's message says what was wrong" {
  expect refusal(() => Expansion.from_weights([1.0, 2.0]))
    == "2 weights don't make whole bands, as 1, 4, 9 or 16 would"
  expect refusal(() => harmonics.fit_map([1.0], 1, 3))
    == "that many bands need a map of at least 7 by 7 cells"
  expect refusal(() => Expansion.constant(1.0).rotated(Quat { parts: [0.0; 4] }))
    == "a quaternion of length 0 isn't a rotation"
  expect refusal(() => harmonics.fit_map([1.0, 2.0, 3.0], 2, 0))
    == "the map's values don't make whole rows"
  expect refusal(() => Expansion.from_weights([1e200]))
    == "the function's energy is too large for an F64"
}

test "a fit with two things wrong reports its smoothing, then its count, and then its values" {
  bad = [Sample { direction: vec3(0.0, 0.0, 1.0), value: F64.nan() }]
  expect refusal(() => harmonics.fit([], 1, -1.0)) == "smoothing can't be negative"
  expect refusal(() => harmonics.fit(bad, 1))
    == "the samples are too few or too bunched for that many bands"
  expect refusal(() => harmonics.fit(bad, 1, 1e-4)) == "a number is NaN or infinite"
}

test "another call with two things wrong always reports the same one" {
  (nan, nowhere) = (F64.nan(), vec3(0.0, 0.0, 0.0))
  expect refusal(() => Expansion.from_weights([nan, 1.0]))
    == "2 weights don't make whole bands, as 1, 4, 9 or 16 would"
  expect refusal(() => harmonics.fit_map([nan], 1, 1))
    == "that many bands need a map of at least 3 by 3 cells"
  expect refusal(() => Expansion.from_lobe(:cone(4.0), nowhere, 1))
    == "a vector of length 0 has no direction"
  expect refusal(() => Expansion.constant(1.0).rotated_about(nowhere, nan))
    == "a number is NaN or infinite"
}
