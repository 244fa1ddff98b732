// Runs a tracker for thousands of rounds after its talker has crossed the room.
import harmonics { Direction, Expansion }
import vectors { vec3 }
import ./support/checks { check }

const up = vec3(0.0, 0.0, 1.0)
const far_side = vec3(-1.0, 0.0, 0.0)

fn after_round(belief: Expansion, round: Int, band: Int) -> Expansion {
  talker = if round <= 20 { -far_side } else { far_side }
  heard = Expansion.from_lobe(:gaussian(2.0), talker, band).kept
  product = belief.blurred(:gaussian(100.0)).times_up_to(heard, band).kept
  product.scaled(1.0 / product.integral())
}

fn miss(found: Direction?) -> F64 {
  direction = found else panic("the talker was lost")
  (direction - far_side).length()
}

fn check_directions() {
  var belief = Expansion.constant(1.0), worst = 0.0
  for round in 1..=3000 {
    belief = after_round(belief, round, 20)
    if round >= 40 {
      worst = max(worst, max(miss(belief.heading(up)), miss(belief.dominant_direction())))
    }

    if round == 200 {
      [peak] = belief.peaks(at_least: 1.0) else panic("it should have one main peak")
      check("the peak's value", peak.value - 2.407705, 5e-7)
      check("the peak's direction", miss(peak.direction), 5e-7)
      check("the highest value", belief.highest().value - 2.407705, 5e-7)
      check("its direction", miss(belief.highest().direction), 5e-7)
    }
  }

  check("the worst heading or dominant direction", worst, 5e-7)
}

fn check_cure() {
  var belief = Expansion.constant(1.0)
  for round in 1..=3000 { belief = after_round(belief, round, 24) }
  sharpness = belief.cured(0.05).sharpness else panic("it needed a cure")
  check("a cure's sharpness", sharpness - 0.45985, 0.00025)
}

fn main() {
  check_directions()
  check_cure()
}
