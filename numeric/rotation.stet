// Rotates weights, a band at a time. A turn about z only mixes each cosine with its sine, and a
// turn about x is a turn about z with the two axes swapped. Every rotation is three such turns.

import vectors { Vec2 }
import extra/space { Quat }
import ./layout { Band, band_in, weight_count }
import ./quarter_turn { QuarterTurn }

const sqrt_2 = F64(2).sqrt()

// The cosine and the sine of three angles: about z, then about x, and then about z again.
pub type Turns { first: Vec2<F64>, second: Vec2<F64>, third: Vec2<F64> }

pub fn Turns.of(rotation: Quat<F64>) -> Turns {
  // Euler angles turn about moving axes, which is the same as about fixed ones in reverse order.
  (third, second, first) = rotation.to_euler(:zxz)
  Turns {
    first: space.direction(first),
    second: space.direction(second),
    third: space.direction(third),
  }
}

pub fn rotate_bands(highest_band: Band, weights: [F64], turns: Turns) -> List<F64> {
  require weights.size == weight_count(highest_band)

  claim result.size == weights.size
  claim every band in 0..=highest_band {
    identical(band_in(result, band), rotate_band(band, band_in(weights, band), turns)[..])
  }

  var moved = List<F64>()
  moved.reserve(weights.size)
  for band in 0..highest_band + 1 {
    invariant moved.size == band * band

    moved.append(rotate_band(band, band_in(weights, band), turns))
  }

  moved
}

pub fn rotate_band(band: Band, weights: [F64], turns: Turns) -> List<F64> {
  require weights.size == 2 * band + 1

  claim result.size == weights.size

  var turned = copy weights
  if band == 0 { return turned }

  matrix = QuarterTurn(band)
  turn_about_z(band, edit turned, turns.first)
  turned = swap_x_and_z(band, turned, matrix)
  turn_about_z(band, edit turned, turns.second)
  turned = swap_x_and_z(band, turned, matrix)
  turn_about_z(band, edit turned, turns.third)
  turned
}

fn turn_about_z(band: Band, edit weights: [F64], turn: Vec2<F64>) {
  require weights.size == 2 * band + 1

  var multiple = turn
  for order in 1..=band {
    pair = Vec2 { x: weights[band + order], y: weights[band - order] }.rotate(multiple)
    weights[band + order] = pair.x
    weights[band - order] = pair.y

    // A step of Newton's method keeps the length from drifting, which would change the energy.
    multiple = multiple.rotate(turn)
    multiple = multiple * (1.5 - 0.5 * multiple.length_squared())
  }
}

// Takes (x, y, z) to (z, -y, x), which is its own inverse. An entry of the matrix links two cosines
// if its band, row and column have an even sum, and otherwise two sines.
fn swap_x_and_z(band: Band, take weights: List<F64>, matrix: QuarterTurn) -> List<F64> {
  require weights.size == 2 * band + 1, matrix.band == band

  claim result.size == old weights.size

  // The matrix is for complex patterns, of which order 0 has one and each other order has two.
  weights[band] /= sqrt_2
  var swapped = List.filled(weights.size, 0.0)
  for row in 0..=band {
    entries = matrix.upper_row(row)
    for parity in 0..2 {
      // Cosines are to the right of the band's middle, and sines to the left.
      side = if (band + parity) % 2 == 0 { 1 } else { -1 }
      if row == 0 and side == -1 { continue }  // Order 0 has no sine.

      // Each entry off the diagonal stands for its mirror image too.
      here = band + side * row
      weight = weights[here]
      var total = if parity == 0 { entries[0] * weight } else { 0.0 }
      for offset in 2 - parity..entries.size by 2 {
        total += entries[offset] * weights[here + side * offset]
        swapped[here + side * offset] += entries[offset] * weight
      }

      swapped[here] += total
    }
  }

  swapped[band] /= sqrt_2
  for edit weight in swapped { weight *= 2.0 }
  swapped
}
