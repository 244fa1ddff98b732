// Checks extremes, peaks and cures at band 32.
import harmonics { Expansion, Lobe }
import vectors { vec3 }
import ./support/checks { check, directions }
import ./support/searches {
  check_least_blur, check_pattern, check_point, check_powers, check_rough,
}

fn check_tilted_point() {
  axis = vec3(1.0, 2.0, 3.0)
  f = Expansion.from_lobe(:point, axis, 32).kept
  high = f.highest()
  direction = high.direction else panic("a point has a highest direction")
  check("a tilted point's top", high.value - 86.659867, 5e-7)
  check("its direction", (direction - axis / axis.length()).length(), 1e-9)
  check("its lowest value", f.lowest().value + 11.498108, 5e-7)
  check("its peaks", F64(f.peaks().size - 2), 0.0)
}

fn main() {
  check_point(32, vec3(0.0, 0.0, 1.0))
  check_tilted_point()
  check_pattern()
  check_powers()
  check_rough(32)
  for lobe in [Lobe.cone(0.5), :cosine(1.0), :gaussian(100.0)] {
    check_least_blur(Expansion.from_lobe(lobe, directions[1], 32).kept, 0.0)
  }
}
