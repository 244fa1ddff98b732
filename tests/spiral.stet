// This isn't in helpers.tests, since the scripts in test/ use it too.
import math { pi }
import vectors { Vec3, vec3 }

// Unit vectors that are spread evenly, from `lowest_z` up to the pole.
pub fn golden_spiral(count: Size, lowest_z: F64 = -1.0) -> List<Vec3<F64>> {
  List.filled_by(count, i => {
    z = (lowest_z * F64(count) + (1.0 - lowest_z) * (F64(i) + 0.5)) / F64(count)
    (radius, bearing) = ((1.0 - z * z).sqrt(), F64(i) * pi * (3.0 - F64(5).sqrt()))
    vec3(radius * bearing.cos(), radius * bearing.sin(), z)
  })
}
