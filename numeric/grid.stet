// Integrates a latitude-longitude map against each pattern: along each row by a Fourier sum, and
// then across the rows by Fejer's rule. With more than 2L rows and columns, the patterns up to band
// L are still orthonormal under that sum, so the answer is also the best fit by least squares.

import math { pi, tau }
import ./layout { Band, index_of, weight_count }
import ./patterns { each_legendre }

// Returns the weights, and the energy of the whole map.
pub fn project(values: [F64], columns: Size, highest_band: Band) -> (List<F64>, F64) {
  require columns > 0, values.size % columns == 0

  claim result.0.size == weight_count(highest_band)

  rows = values.size / columns
  longitudes = List.filled_by(columns, column => (F64(column) + 0.5) * tau / F64(columns))
  cosines = List.filled_by(highest_band + 1, m => longitudes.map(angle => (F64(m) * angle).cos()))
  sines = List.filled_by(highest_band + 1, m => longitudes.map(angle => (F64(m) * angle).sin()))

  var weights = List.filled(weight_count(highest_band), 0.0), energy = 0.0
  for row in 0..rows {
    ring = values[row * columns..][..columns]
    angle = (F64(row) + 0.5) * pi / F64(rows)
    cell_area = row_height(angle, rows) * tau / F64(columns)
    energy += math.sum_of(ring, value => cell_area * value * value)

    cosine_parts = cosines.map(wave => cell_area * math.dot(ring, wave))
    sine_parts = sines.map(wave => cell_area * math.dot(ring, wave))
    each_legendre(angle.cos(), angle.sin(), highest_band, (band, order, value) => {
      weights[index_of(band, order)] += value * cosine_parts[order]
      if order > 0 { weights[index_of(band, -order)] += value * sine_parts[order] }
    })
  }

  (weights, energy)
}

// How much of the z axis a row stands for, by Fejer's first rule. It's close to the row's true
// height, but integrates every polynomial of a degree below `rows` exactly.
fn row_height(angle: F64, rows: Size) -> F64 {
  var total = 1.0
  for k in 1..=rows / 2 {
    frequency = F64(2 * k)
    total -= 2.0 * (frequency * angle).cos() / (frequency * frequency - 1.0)
  }

  2.0 * total / F64(rows)
}
