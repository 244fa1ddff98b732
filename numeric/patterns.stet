// The values of the wave patterns. Each is a normalized Legendre function of the angle from the z
// axis, times the cosine or the sine of a multiple of the angle around that axis.

import math { pi }
import vectors { Vec3 }
import ./layout { Band, index_of, weight_count }

// Above band 1900 or so, a Legendre function can start too small for an F64 and still grow to full
// size. So a small one is multiplied by `boost` as often as it needs, and counts as 0 meanwhile.
const boost = 1e150

// Calls `visit` with the band, the order and the value of each Legendre function, for the orders
// from 0 up. `radius` is the distance from the z axis, of a point on the unit sphere.
pub inline fn each_legendre(z: F64, radius: F64, highest_band: Band, visit: fn(Band, Band, F64)) {
  var first = (0.25 / pi).sqrt(), first_boosts = 0
  for order in 0..=highest_band {
    m = F64(order)
    if order > 0 {
      // From order 1 on, the 2 makes up for the mean square of a cosine.
      first *= radius * (if order == 1 { 3.0 } else { (2.0 * m + 1.0) / (2.0 * m) }).sqrt()
      if first < 1.0 / boost {
        first *= boost
        first_boosts += 1
      }
    }

    var value = first, below = 0.0, coupling = 0.0, boosts = first_boosts
    visit(order, order, if boosts == 0 { value } else { 0.0 })
    for band in order + 1..=highest_band {
      l = F64(band)
      next_coupling = ((l * l - m * m) / (4.0 * l * l - 1.0)).sqrt()
      (value, below) = ((z * value - coupling * below) / next_coupling, value)
      coupling = next_coupling
      if boosts > 0 and value.abs() > 1.0 {
        (value, below) = (value / boost, below / boost)
        boosts -= 1
      }

      visit(band, order, if boosts == 0 { value } else { 0.0 })
    }
  }
}

// Calls `visit` with the index and the value of each pattern, in a direction of length 1.
pub inline fn each_pattern(direction: Vec3<F64>, highest_band: Band, visit: fn(Size, F64)) {
  radius = direction.x.hypot(direction.y)

  // At a pole only order 0 has a value, so any angle will do. A subnormal radius counts as a
  // pole, since it has too few digits to divide by.
  (step_cos, step_sin) = if radius >= F64.smallest_normal() {
    (direction.x / radius, direction.y / radius)
  } else {
    (1.0, 0.0)
  }

  var cos = 1.0, sin = 0.0
  each_legendre(direction.z, radius, highest_band, (band, order, value) => {
    if order == 0 {
      visit(index_of(band, 0), value)
      return
    }

    if band == order {  // Each order begins at this band.
      (cos, sin) = (cos * step_cos - sin * step_sin, sin * step_cos + cos * step_sin)
    }

    visit(index_of(band, order), value * cos)
    visit(index_of(band, -order), value * sin)
  })
}

// The value of the function that has these weights, in a direction of length 1.
pub inline fn value_at(highest_band: Band, weights: [F64], direction: Vec3<F64>) -> F64 {
  require weights.size == weight_count(highest_band)

  var total = 0.0
  each_pattern(direction, highest_band, (i, value) => { total += weights[i] * value })
  total
}
