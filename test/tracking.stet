// Runs trackers for hundreds of rounds.
import ./support/trackers { check_cured_belief, check_directions, check_moves }

fn main() {
  check_directions(300)
  check_cured_belief(300)
  check_moves(20, 24)
}
