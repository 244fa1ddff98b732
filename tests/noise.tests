// Rounding noise must never be given a direction, and a real lean must never be taken for noise.
import harmonics { Expansion }
import math { pi, tau }
import vectors { vec3 }
import ./helpers { gaussian, is_along, lamp, pattern, probes, random_directions, random_expansion }

const axis = vec3(1.0, 2.0, 3.0)

test "what's left after subtracting a full turn leans nowhere" {
  f = Expansion.from_weights([1.0, 2.0, 3.0, 4.0]).scaled(each(1.0, 1e-300, 1e-318, 1e150))
  left = f.minus(f.rotated_about(axis, tau))
  expect left.dominant_direction(each(0.0, 1e-9)) is none
}

test "the rounding of the caller's own numbers leans nowhere" {
  [a, b, sum] = [0.1, 0.2, 0.3].map(x => Expansion.from_weights([0.0, x, 0.0, 0.0])) else {
    panic("there are three")
  }

  expect a.plus(b).minus(sum).weights[1] != 0.0
  expect a.plus(b).minus(sum).dominant_direction() is none
}

test "the coarse rounding of subnormal weights leans nowhere" {
  f = random_expansion(1, 1).scaled(each(1e-315, 1e-318, 1e-321))
  left = f.scaled(0.01).scaled(100.0).minus(f)
  expect left.band(1).any(weight => weight != 0.0)
  expect left.dominant_direction() is none
}

test "noise that has piled up leans nowhere" {
  f = random_expansion(1, 1)
  var turned = f
  for _ in 0..100_000 { turned = turned.rotated_about(axis, tau / 100_000.0) }
  expect turned.minus(f).dominant_direction() is none
}

// The product of bands 2 and 5 has nothing below band 3, apart from rounding.
test "dropping the bands that hid some noise doesn't give it a direction" {
  (f, g) = (pattern(2, 1).rotated_about(axis, 1.0), pattern(5, 3).rotated_about(axis, 2.0))
  product = f.times(g)
  expect product.band_energy(1) > 0.0
  expect f.times_up_to(g, 2).kept.dominant_direction() is none
  expect product.filtered(band => if band == 1 { 1e20 } else { 1.0 }).dominant_direction() is none
  expect product.blurred(:gaussian(1e-6)).dominant_direction() is none
}

// A hemisphere's gain is 0 in each even band above 0, apart from rounding.
test "a band that a blur should have removed doesn't give a product a direction" {
  left = pattern(2, 1).blurred(:cone(pi / 2.0))
  expect left.energy() > 0.0
  expect left.times(pattern(1, 1)).dominant_direction(0.0) is none
}

test "two beams that don't overlap have a product that leans nowhere" {
  [ahead, behind] = [axis, -axis].map(toward => gaussian(25.0, toward, 50)) else {
    panic("there are two")
  }

  expect ahead.times(behind).dominant_direction(0.0) is none
}

type Identity =
  | full_turn
  | reordered_sum
  | there_and_back
  | blurs_commute
  | distributes
  | squares_turn

// Subtracts one side of an identity from the other, which is 0 but for rounding.
fn residue(identity: Identity, f: Expansion, g: Expansion) -> Expansion {
  match identity {
    :full_turn => f.rotated_about(axis, tau).minus(f)
    :reordered_sum => f.plus(g.scaled(1e-8)).minus(f).minus(g.scaled(1e-8))
    :there_and_back => f.scaled(pi).scaled(1.0 / pi).minus(f)
    :blurs_commute =>
      f.blurred(:cone(1.0)).blurred(:cosine(2.0)).minus(f.blurred(:cosine(2.0)).blurred(:cone(1.0)))
    :distributes => f.times(f.plus(g)).minus(f.times(f)).minus(f.times(g))
    :squares_turn => {
      turned = f.rotated_about(axis, 1.0)
      turned.times(turned).minus(f.times(f).rotated_about(axis, 1.0))
    }
  }
}

// Each of these takes 0 to 0.
type Step =
  | scale(i8)
  | turn
  | blur
  | keep_up_to(Limit)
  | boost(Limit)
  | multiply
  | add_itself
  | sharpen
  | unturn
  | drop_up_to(Limit)
  | cure
  | normalize

type Limit = Int where 0 <= it <= 3
type Steps = List<Step> where it.size <= 10

fn after(f: Expansion, step: Step, other: Expansion) -> Expansion {
  match step {
    :scale(power) => f.scaled(F64(10).powi(power))
    :turn => f.rotated_about(axis, 2.0)
    :blur => f.blurred(:gaussian(2.0))
    :keep_up_to(limit) => f.truncated(limit).kept
    :drop_up_to(limit) => f.minus(f.truncated(limit).kept)
    :boost(chosen) => f.filtered(band => if band == chosen { 1e9 } else { 1.0 })
    :multiply => f.times_up_to(other, 3).kept
    :add_itself => f.plus(f)
    :cure => f.cured().expansion
    :normalize => if f.integral().abs() < 1e-300 { f } else { f.scaled(1.0 / f.integral()) }
    :sharpen => f.minus(f.blurred(:gaussian(2.0)))
    :unturn => f.minus(f.rotated_about(vec3(0.0, 0.0, 1.0), pi))
  }
}

test "no run of calls gives noise a direction" (
  identity: Identity,
  has_lean: Bool,
  steps: Steps,
  seed: u32,
) {
  f = random_expansion(2, seed).filtered(band => if band == 1 and not has_lean { 0.0 } else { 1.0 })
  g = random_expansion(2, Int(seed) + 1)
  var noise = residue(identity, f, g)
  expect noise.dominant_direction(0.0) is none
  for step in steps {
    noise = after(noise, step, g) catch :too_large { return }
    expect noise.dominant_direction(0.0) is none
  }

  expect noise.highest().direction is none and noise.lowest().direction is none
  expect noise.peaks().is_empty()
}

// The lean along up is real, and is anything from far weaker than the noise to far stronger.
test "no run of calls gives noise a heading beside a lean along up" (
  identity: Identity,
  steps: Steps,
  seed: u32,
) {
  (f, g) = (random_expansion(2, seed), random_expansion(2, Int(seed) + 1))
  var noise = residue(identity, f, g)
  for step in steps {
    noise = after(noise, step, g) catch :too_large { return }
  }

  for up in probes(seed) {
    for power in -2..=18 {
      overhead = lamp(up).scaled(noise.energy().sqrt() * F64(10).powi(power)) catch :too_large {
        break
      }

      expect overhead.plus(noise).heading(up, 0.0) is none
    }
  }
}

test "a product doesn't hide the error of a light that was swamped" {
  (bright, faint) =
    (random_expansion(2, 1).scaled(F64(10).powi(each(0..=20))), random_expansion(2, 2))
  recovered = bright.plus(faint).minus(bright)
  other = random_expansion(2, 3)
  expect recovered.minus(faint).times(other).dominant_direction(0.0) is none
  expect other.times(recovered.minus(faint)).dominant_direction(0.0) is none
  expect recovered.times(other).minus(faint.times(other)).dominant_direction(0.0) is none
}

// A generated run found that an estimate of the whole error mustn't be able to cancel.
test "noise that's sharpened again and again leans nowhere" {
  (f, g) = (random_expansion(2, 268435456), random_expansion(2, 268435457))
  var noise = residue(:distributes, f, g)
  for step in [Step.sharpen, :sharpen, :sharpen, :unturn, :unturn, :blur, :sharpen, :multiply] {
    noise = after(noise, step, g)
  }

  expect noise.dominant_direction(0.0) is none
}

test "a faint light is still found after a bright one is taken away" (seed: Int) {
  bright = lamp(random_directions(1, seed)[0]).scaled(1e10)
  expect is_along(bright.plus(lamp(axis)).minus(bright).dominant_direction(), axis, 1e-5)
}

test "the rounding of a bright light that's taken away only hides a steep lean's heading" (
  seed: Int,
) {
  [up, other] = random_directions(2, seed) else panic("there are two")
  toward = up.cross(other).normalize() else panic("random directions differ")
  bright = lamp(other).scaled(1e8)
  overhead = bright.plus(lamp(up)).minus(bright)
  expect is_along(overhead.dominant_direction(), up, 1e-7) and overhead.heading(up, 0.0) is none
  expect is_along(bright.plus(lamp(up + toward * 0.01)).minus(bright).heading(up), toward, 1e-5)
}

test "taking away a constant leaves the lean, however large it was" {
  glare = Expansion.constant(1e100)
  expect is_along(lamp(axis).plus(glare).minus(glare).dominant_direction(), axis, 1e-14)
}

test "a running mean never loses its lean" {
  var mean = lamp(-axis)
  for frame in 0..5000 {
    sample = lamp(axis).scaled(F64(1 + frame % 7))
    mean = mean.plus(sample.minus(mean).scaled(0.1))
  }

  expect is_along(mean.dominant_direction(), axis, 1e-12)
  expect is_along(mean.times(mean).dominant_direction(), axis, 1e-12)
}

test "a slight lean survives a product after a long run" {
  sky = Expansion.constant(1.0).plus(lamp(axis).scaled(0.01))
  var mean = sky
  for frame in 0..1000 {
    mean = mean.plus(sky.scaled(F64(1 + frame % 7)).minus(mean).scaled(0.1))
  }

  expect is_along(mean.times(mean).dominant_direction(), axis, 1e-12)
}

test "a wave never loses its lean" {
  var now = lamp(axis), before = lamp(axis)
  for _ in 0..5000 {
    pull = now.filtered(band => -1e-2 * F64(band * (band + 1)))
    (now, before) = (now.scaled(2.0).minus(before).plus(pull), now)
  }

  // It swings to and fro.
  expect [axis, -axis].any(toward => is_along(now.dominant_direction(), toward, 1e-8))
  expect now.times(now).dominant_direction() is not none
}

test "a belief that's updated by one product after another never loses its lean" {
  evidence = gaussian(each(0.1, 10.0), axis, 4)
  var belief = Expansion.constant(1.0)
  for _ in 0..300 {
    belief = belief.times_up_to(evidence, 4).kept.blurred(:gaussian(10.0))
    belief = belief.scaled(1.0 / belief.integral())
  }

  expect is_along(belief.dominant_direction(), axis, 1e-12)
}

test "a running mean of noise doesn't hide a light that comes later" {
  noise = residue(:full_turn, lamp(axis), lamp(axis))
  var mean = noise
  for _ in 0..1000 { mean = mean.plus(noise.minus(mean).scaled(0.1)) }
  expect mean.dominant_direction() is none
  expect is_along(mean.plus(lamp(axis)).times(lamp(axis)).dominant_direction(), axis, 1e-12)
}

test "how a function was made doesn't change what it equals" {
  f = lamp(axis).times(lamp(axis))
  expect Expansion.from_weights(f.weights) == f
  expect f != f.scaled(2.0) and f != f.plus(pattern(9, 0).scaled(0.0))
}

test "what's left when lights are taken away one at a time leans nowhere, even in a product" {
  lights = List.filled_by(4, i => random_expansion(2, i).scaled(F64(1e-4).powi(i)))
  var left = Expansion.constant(0.0)
  for light in lights { left = left.plus(light) }
  for light in lights { left = left.minus(light) }
  expect left.times(random_expansion(2, 9)).dominant_direction(0.0) is none
}

// The true product is the same on both sides, and at most 1e-18, so the rounding takes over.
test "a beam that's shaded again and again until it's balanced leans nowhere" {
  var beam = Expansion.from_lobe(:cardioid(30.0), axis, 30).kept
  shade = Expansion.from_lobe(:cardioid(3.0), -axis, 3).kept
  for _ in 0..10 { beam = beam.times(shade) }
  expect beam.dominant_direction(0.0) is none
}

test "multiplying a running mean by 1 keeps its slight lean" {
  sky = Expansion.constant(1.0).plus(lamp(axis).scaled(1e-4))
  var mean = sky
  for frame in 0..200 {
    mean = mean.plus(sky.scaled(F64(1 + frame % 7)).minus(mean).scaled(0.1))
  }

  expect is_along(mean.times(Expansion.constant(1.0)).dominant_direction(), axis, 1e-9)
}

// The rounding doubles with each square, and is 3e-7 by the last.
test "an error in a function's scale is followed through a run of squares" {
  var one = Expansion.constant(1.0).scaled(1.0 / 49.0).scaled(49.0)
  for _ in 0..30 { one = one.times(one) }
  noise = one.minus(Expansion.constant(1.0))
  expect noise.mean() != 0.0
  expect noise.times(lamp(axis)).dominant_direction(0.0) is none

  // Now both operands have a doubtful scale, and it's the noise's that has to be passed on.
  light = lamp(axis).times(one)
  expect is_along(light.dominant_direction(), axis, 1e-12)
  expect noise.times(light).dominant_direction(0.0) is none
  expect light.times(noise).dominant_direction(0.0) is none
}
