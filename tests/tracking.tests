// A tracker has to find its talker after any move, and normalizing mustn't turn rounding into one.
import harmonics { Direction, Expansion }
import math { pi, tau }
import vectors { vec3 }
import extra/space { Quat }
import ./helpers { gaussian, is_along, pattern, random_directions, random_expansion }

const axis = vec3(1.0, 2.0, 3.0)

type Norm = integral | mean | energy

fn normalized(f: Expansion, norm: Norm) -> Expansion {
  size = match norm {
    :integral => f.integral()
    :mean => f.mean()
    :energy => f.energy().sqrt()
  }

  f.scaled(1.0 / size)
}

type Tracker { band: Int, norm: Norm, belief: Expansion }

// What's heard has few bands, so that the products are quick.
fn Tracker.listen(edit self, talker: Direction, rounds: Int) {
  heard = gaussian(2.0, talker, 6)
  for _ in 0..rounds {
    @belief = normalized(@belief.blurred(:gaussian(100.0)).times_up_to(heard, @band).kept, @norm)
  }
}

fn answer_alike(f: Expansion, expected: Expansion) -> Bool {
  lean = expected.dominant_direction() else return false
  up = lean.unit_perpendicular() else panic("the lean has a length of 1")
  floor = expected.mean() / 2.0
  sharpness = expected.cured(floor).sharpness else return false
  is_along(f.dominant_direction(), lean, 1e-3)
    and is_along(f.heading(up), lean, 1e-3)
    and is_along(f.highest().direction, lean, 1e-3)
    and f.peaks(at_least: f.mean()) is [peak]
    and is_along(peak.direction, lean, 1e-3)
    and f.cured(floor).sharpness is some(found)
    and found.is_near(sharpness, 1e-3)
}

type Band = Int where 18 <= it <= 20
type Detours = Int where 0 <= it <= 2

// The last move is right across the room, which is the hardest. test/tracking.stet tries more.
test "after any moves, a tracker answers as if its talker had always been there" (
  band: Band,
  norm: Norm,
  detours: Detours,
) {
  set_time_limit(120s)
  places = random_directions(detours + 1, 3 * band + detours)
  var moved = Tracker { band, norm, belief: Expansion.constant(1.0) }, still = copy moved
  for place in places[1..] { moved.listen(place, 10) }
  moved.listen(-places[0], 25)
  moved.listen(places[0], 70)
  still.listen(places[0], 70)

  // A belief's faint far side can ring below 0, and scaling to an energy of 1 keeps that sign.
  expect answer_alike(moved.belief.scaled(F64(1).copysign(moved.belief.mean())), still.belief)
}

test "a tracker that adds up two guesses before it normalizes finds its talker again" {
  var belief = Expansion.constant(1.0)
  for round in 1..=50 {
    heard = gaussian(2.0, if round <= 20 { axis } else { -axis }, 6)
    stayed = belief.blurred(:gaussian(200.0)).times_up_to(heard, 22).kept
    strayed = belief.blurred(:gaussian(100.0)).times_up_to(heard, 22).kept
    belief = normalized(stayed.plus(strayed), :integral)
  }

  expect is_along(belief.dominant_direction(), -axis, 1e-3)
}

type Nothing = full_turn | constant | unmatched_bands | filtered_product | two_products

// Each of these would be 0 without rounding.
fn only_rounding(kind: Nothing, seed: Int) -> Expansion {
  f = random_expansion(2, seed)
  left = f.rotated_about(axis, tau).minus(f).plus(f.scaled(1.0 / 49.0).scaled(49.0).minus(f))
  match kind {
    :full_turn => left
    :constant => left.times(left).truncated(0).kept
    :unmatched_bands => {
      high = pattern(5, 3).rotated_about(axis, 2.0)
      f.minus(f.truncated(1).kept).times_up_to(high, 2).kept
    }
    :filtered_product =>
      left.plus(Expansion.constant(1.0)).times(Expansion.constant(1.0)).filtered(band => F64(band))
    :two_products => f.times(f).plus(f.times(f.scaled(-pi)).scaled(1.0 / pi))
  }
}

test "a tracker that starts from rounding alone never finds anything" (
  kind: Nothing,
  norm: Norm,
  seed: u32,
) {
  var tracker = Tracker { band: 4, norm, belief: only_rounding(kind, seed) }
  for rounds in [1, 1, 8, 100] {
    tracker.listen(axis, rounds)
    f = tracker.belief
    expect f.dominant_direction(0.0) is none and f.heading(vec3(0.0, 0.0, 1.0), 0.0) is none
    expect f.highest().direction is none and f.peaks().is_empty()
  }
}

// Products in band 30 are slow.
type FewSeeds = Int where 0 <= it <= 7

// The true product is the same on both sides, and at most 1e-18, so the rounding takes over.
test "a beam that's shaded until it's balanced leans nowhere, however it's normalized" (
  norm: Norm,
  seed: FewSeeds,
) {
  set_time_limit(120s)
  toward = random_directions(1, seed)[0]
  var beam = Expansion.from_lobe(:cardioid(30.0), toward, 30).kept
  shade = Expansion.from_lobe(:cardioid(3.0), -toward, 3).kept
  for _ in 0..10 { beam = normalized(beam.times(shade), norm) }
  expect beam.dominant_direction(0.0) is none
}

test "a tracker that hears two opposite talkers leans toward neither" (norm: Norm, seed: u32) {
  toward = random_directions(1, seed)[0]
  lobe = gaussian(4.0, toward, 4)
  heard = lobe.plus(gaussian(4.0, -toward, 4))
  var belief = Expansion.constant(1.0)
  for _ in 0..100 {
    belief = normalized(belief.blurred(:gaussian(30.0)).times_up_to(heard, 6).kept, norm)
    expect belief.dominant_direction(0.0) is none
  }
}

// This belief is so narrow that rounding decides how it swings, and turning it changes only that.
test "a direction that's given during a swing doesn't depend on how the calls rounded" (
  norm: Norm,
  seed: FewSeeds,
) {
  set_time_limit(120s)
  toward = random_directions(1, seed)[0]
  tilt = Quat.from_euler(:zyx, 0.4, 1.1, -2.0)
  [plain, tilted] = [toward, tilt.rotate(toward)].map(start => {
    var belief = Expansion.from_lobe(:cardioid(30.0), start, 30).kept
    heard = Expansion.from_lobe(:cardioid(4.0), -start, 4).kept
    List.filled_by(20, _ => {
      belief = normalized(belief.times_up_to(heard, 30).kept.blurred(:gaussian(1000.0)), norm)
      belief
    })
  }) else panic("there are two")

  for i, belief in plain {
    lean = belief.dominant_direction(0.0) else continue
    other = Expansion.from_weights(tilted[i].weights)
    expect is_along(other.dominant_direction(0.0), tilt.rotate(lean), 0.1)
  }
}
