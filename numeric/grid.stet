// Integrates a latitude-longitude map against each pattern: along each row by a Fourier sum, and
// then across the rows by Fejer's rule. With more than 2L rows and columns, the patterns up to band
// L are still orthonormal under that sum, so the answer is also the best fit by least squares.

import math { pi, tau }
import ./layout { Band, index_of, weight_count }
import ./patterns { each_legendre }

// Returns the weights, and the energy of the whole map.
pub fn project(values: [F64], columns: Size, highest_band: Band) -> (List<F64>, F64) {
  require columns > 0, values.size % columns == 0

  claim result.0.size == weight_count(highest_band)

  rows = values.size / columns
  (cosines, sines) =
    (waves(columns, highest_band, x => x.cos()), waves(columns, highest_band, x => x.sin()))

  var weights = List.filled(weight_count(highest_band), 0.0), energy = 0.0
  for row in 0..rows {
    ring = values[row * columns..][..columns]
    (angle, cell_area) = place_of(row, rows, columns)
    energy += math.sum_of(ring, value => cell_area * value * value)

    cosine_parts = cosines.map(wave => cell_area * math.dot(ring, wave))
    sine_parts = sines.map(wave => cell_area * math.dot(ring, wave))
    each_legendre(angle.cos(), angle.sin(), highest_band, (band, order, value) => {
      weights[index_of(band, order)] += value * cosine_parts[order]
      if order > 0 { weights[index_of(band, -order)] += value * sine_parts[order] }
    })
  }

  (weights, energy)
}

// The energy of the difference between the map and the function that has these weights.
pub fn misfit(values: [F64], columns: Size, highest_band: Band, weights: [F64]) -> F64 {
  require columns > 0, values.size % columns == 0, weights.size == weight_count(highest_band)

  rows = values.size / columns
  (cosines, sines) =
    (waves(columns, highest_band, x => x.cos()), waves(columns, highest_band, x => x.sin()))

  var energy = 0.0
  for row in 0..rows {
    (angle, cell_area) = place_of(row, rows, columns)
    var cosine_parts = List.filled(highest_band + 1, 0.0)
    var sine_parts = List.filled(highest_band + 1, 0.0)
    each_legendre(angle.cos(), angle.sin(), highest_band, (band, order, value) => {
      cosine_parts[order] += value * weights[index_of(band, order)]
      if order > 0 { sine_parts[order] += value * weights[index_of(band, -order)] }
    })

    var left = copy values[row * columns..][..columns]
    for order in 0..=highest_band {
      for column in 0..columns {
        left[column] -= cosine_parts[order] * cosines[order][column]
          + sine_parts[order] * sines[order][column]
      }
    }

    energy += math.sum_of(left, value => cell_area * value * value)
  }

  energy
}

// For each order, the cosine or the sine of that multiple of each column's longitude.
inline fn waves(columns: Size, highest_band: Band, wave: fn(F64) -> F64) -> List<List<F64>> {
  longitudes = List.filled_by(columns, column => (F64(column) + 0.5) * tau / F64(columns))
  List.filled_by(highest_band + 1, m => longitudes.map(angle => wave(F64(m) * angle)))
}

// A row's angle from the z axis, and the area that each of its cells stands for.
fn place_of(row: Size, rows: Size, columns: Size) -> (F64, F64) {
  angle = (F64(row) + 0.5) * pi / F64(rows)
  (angle, row_height(angle, rows) * tau / F64(columns))
}

// How much of the z axis a row stands for, by Fejer's first rule. It's close to the row's true
// height, but integrates every polynomial of a degree below `rows` exactly.
fn row_height(angle: F64, rows: Size) -> F64 {
  var total = 1.0
  for k in 1..=rows / 2 {
    frequency = F64(2 * k)
    total -= 2.0 * (frequency * angle).cos() / (frequency * frequency - 1.0)
  }

  2.0 * total / F64(rows)
}
