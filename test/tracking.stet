// Runs trackers for hundreds of rounds.
import ./support/trackers { check_cure, check_directions, check_moves }

fn main() {
  check_directions(300)
  check_cure(300)
  check_moves(20, 24)
}
