// Checks extremes, peaks and cures at band 64. As a script in test/ this would take minutes, so
// build it with `stet build` and run it by hand.
import ../test/support/checks { directions }
import ../test/support/searches { check_point, check_rough }

fn main() {
  check_point(64, directions[0])
  check_rough(64)
}
