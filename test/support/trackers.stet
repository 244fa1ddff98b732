// Checks of trackers whose talkers move.
import harmonics { Direction, Expansion }
import random
import vectors { vec3 }
import ./checks { check }

const up = vec3(0.0, 0.0, 1.0)
const far_side = vec3(-1.0, 0.0, 0.0)

fn crossing(round: Int) -> Direction {
  if round <= 20 { -far_side } else { far_side }
}

fn after_round(belief: Expansion, talker: Direction, band: Int) -> Expansion {
  heard = Expansion.from_lobe(:gaussian(2.0), talker, band).kept
  product = belief.blurred(:gaussian(100.0)).times_up_to(heard, band).kept
  product.scaled(1.0 / product.integral())
}

fn miss(found: Direction?, talker: Direction = far_side) -> F64 {
  direction = found else panic("the talker was lost")
  (direction - talker).length()
}

pub fn check_directions(rounds: Int) {
  var belief = Expansion.constant(1.0), worst = 0.0
  for round in 1..=rounds {
    belief = after_round(belief, crossing(round), 20)
    if round >= 40 {
      worst = max(worst, max(miss(belief.heading(up)), miss(belief.dominant_direction())))
    }

    if round == 200 {
      [peak] = belief.peaks(at_least: 1.0) else panic("it should have one main peak")
      check("the peak's value", peak.value - 2.407705, 5e-7)
      check("the peak's direction", miss(peak.direction), 5e-7)
      check("the highest value", belief.highest().value - 2.407705, 5e-7)
      check("its direction", miss(belief.highest().direction), 5e-7)
    }
  }

  check("the worst heading or dominant direction", worst, 5e-7)
}

pub fn check_cured_belief(rounds: Int) {
  var belief = Expansion.constant(1.0)
  for round in 1..=rounds { belief = after_round(belief, crossing(round), 24) }
  sharpness = belief.cured(0.05).sharpness else panic("it needed a cure")
  check("a cure's sharpness", sharpness - 0.45985, 0.00025)
}

// Each long stay follows some short ones, which leave no time to settle. Half of the moves are
// right across the room.
pub fn check_moves(band: Int, moves: Int) {
  var rng = random.new(band), belief = Expansion.constant(1.0), talker = far_side, worst = 0.0
  for move in 1..=moves {
    anywhere = vec3(rng.normal(), rng.normal(), rng.normal())
    talker = if rng.below(2) == 0 { -talker } else { anywhere / anywhere.length() }
    is_long = move % 4 == 0
    for _ in 0..if is_long { 60 } else { 1 + rng.below(20) } {
      belief = after_round(belief, talker, band)
    }

    if is_long {
      [peak] = belief.peaks(at_least: 1.0) else panic("it should have one main peak")
      for found in [belief.dominant_direction(), belief.highest().direction, peak.direction] {
        worst = max(worst, miss(found, talker))
      }
    }
  }

  check("the worst direction after a move, in band {band}", worst, 1e-2)
}
