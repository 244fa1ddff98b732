// Covers the sphere with small squares, and gives a function's Taylor series on each.
//
// Two angles make a poor map near the poles. So the squares only cover a strip of low latitudes,
// and a turned copy of that strip covers the rest, like the two halves of a tennis ball's cover.
// That's Kageyama and Sato's Yin-Yang grid.

import math { pi }
import vectors { Vec3, vec3 }
import extra/space { Quat }
import ./layout { Band, index_of, weight_count }
import ./patch { Patch }
import ./polynomial { Polynomial, combination, term_count }
import ./product { each_link }
import ./rotation { Turns, rotate_bands }

// The most that the finest wave's phase changes from a square's middle to its edge, in radians. The
// series is then right to about 1e-13, even where s and t are beyond 1 by `margin`.
const max_phase = 0.75
pub const margin = 0.25

// Takes (x, y, z) to (-x, z, y), which is its own inverse.
const strip_turn = Quat { parts: [0.0, F64(0.5).sqrt(), F64(0.5).sqrt(), 0.0] }

// `theta` is the angle of its middle from the z axis, and `phi` is the angle around that axis.
pub data Square { is_turned: Bool, theta: F64, phi: F64, half_width: F64 }

pub fn Square.direction_at(self, s: F64, t: F64) -> Vec3<F64> {
  (theta, phi) = (@theta + t * @half_width, @phi + s * @half_width)
  (x, y, z) = (theta.sin() * phi.cos(), theta.sin() * phi.sin(), theta.cos())
  if @is_turned { vec3(-x, z, y) } else { vec3(x, y, z) }
}

pub inline fn each_square(highest_band: Band, weights: [F64], visit: fn(Square, Patch)) {
  require weights.size == weight_count(highest_band)

  // A strip is a right angle high, and three long.
  rows = (F64(highest_band) * pi / 4.0 / max_phase).to_int_clamped(0, 1 << 30) + 1
  half_width = pi / 4.0 / F64(rows)
  columns = List.filled_by(3 * rows, column => {
    phi = -0.75 * pi + F64(2 * column + 1) * half_width
    (phi, waves_around(phi, half_width, highest_band))
  })

  count = wave_count(highest_band)
  for is_turned in [false, true] {
    terms = fourier_terms(
      highest_band,
      if is_turned { rotate_bands(highest_band, weights, Turns.of(strip_turn)) } else { weights },
    )
    for row in 0..rows {
      theta = pi / 4.0 + F64(2 * row + 1) * half_width
      waves_in_theta = waves_around(theta, half_width, highest_band)
      factors =
        List.filled_by(count, wave => combination(terms[wave * count..][..count], waves_in_theta))
      for (phi, waves) in columns {
        visit(Square { is_turned, theta, phi, half_width }, sum_of_products(factors, waves))
      }
    }
  }
}

// Wave 2k is the cosine of k times an angle, and wave 2k + 1 is the sine.
fn wave_count(highest_band: Band) -> Size { 2 * highest_band + 2 }

// The Taylor series of each wave.
fn waves_around(angle: F64, half_width: F64, highest_band: Band) -> List<Polynomial> {
  claim result.size == wave_count(highest_band)

  var waves = List.filled(wave_count(highest_band), polynomial.zero)
  for k in 0..=highest_band {
    var cos = (F64(k) * angle).cos(), sin = (F64(k) * angle).sin()
    for power in 0..term_count {
      (waves[2 * k][power], waves[2 * k + 1][power]) = (cos, sin)
      step = F64(k) * half_width / F64(power + 1)
      (cos, sin) = (-sin * step, cos * step)
    }
  }

  waves
}

// A row for each wave in phi, with how much the function has of that times each wave in theta.
fn fourier_terms(highest_band: Band, weights: [F64]) -> List<F64> {
  require weights.size == weight_count(highest_band)

  claim result.size == wave_count(highest_band) * wave_count(highest_band)

  count = wave_count(highest_band)
  var terms = List.filled(count * count, 0.0)
  each_link(highest_band, (band, m, k, amount) => {
    // A complex term and its mirror images add up to a cosine in theta if m is even, or else a
    // sine.
    sign = if (m + 1) % 4 < 2 { 1.0 } else { -1.0 }
    total = sign * amount * (if m == 0 { 1.0 } else { 2.0 }) * (if k == 0 { 1.0 } else { 2.0 })
    at = 2 * m * count + 2 * k + m % 2
    terms[at] += total * weights[index_of(band, m)]
    if m > 0 { terms[at + count] += total * weights[index_of(band, -m)] }
  })

  terms
}

simd fn sum_of_products(in_t: [Polynomial], in_s: [Polynomial]) -> Patch {
  require in_t.size == in_s.size

  var total = patch.zero
  for j in 0..term_count {
    var row = polynomial.zero
    for wave in 0..in_s.size {
      for i in 0..term_count { row[i] += in_t[wave][j] * in_s[wave][i] }
    }

    total[j] = row
  }

  total
}
