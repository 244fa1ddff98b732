// Runs trackers for thousands of rounds. As a script in test/ this would take over a minute, so
// build it with `stet build` and run it by hand.
import ../test/support/trackers { check_cured_belief, check_directions, check_moves }

fn main() {
  check_directions(3000)
  check_cured_belief(3000)
  for band in [16, 20, 28] { check_moves(band, 60) }
}
