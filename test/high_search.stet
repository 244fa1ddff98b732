// Checks extremes, peaks and cures at band 32.
import harmonics { Expansion, Lobe }
import vectors { vec3 }
import ./support/checks { directions }
import ./support/searches { check_cure, check_pattern, check_point, check_powers, check_rough }

fn main() {
  check_point(32, vec3(0.0, 0.0, 1.0))
  check_pattern()
  check_powers()
  check_rough(32)
  for lobe in [Lobe.cone(0.5), :cosine(1.0), :gaussian(100.0)] {
    check_cure(Expansion.from_lobe(lobe, directions[1], 32).kept, 0.0)
  }
}
