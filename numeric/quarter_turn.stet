// Wigner's d matrix for a right angle, which says how a band's patterns mix when the x and z axes
// trade places. The recurrence is Gumerov and Duraiswami's (arXiv:1403.7698), and so are the signs,
// which make the matrix symmetric. Unlike the usual ones, it stays accurate for thousands of bands.

import ./layout { Band }

// Only the upper triangle is stored, a row at a time. Each row is followed by a 0, which the
// recurrence reads.
pub type QuarterTurn { pub readonly band: Band, entries: List<F64> }
  where entries.size == row_start(band, band + 1)

fn row_start(band: Band, row: Size) -> Size {
  require row <= band + 1

  row * (2 * band + 5 - row) / 2
}

pub fn QuarterTurn.new(band: Band) -> QuarterTurn {
  claim result.band == band

  ladder = List.filled_by(band + 1, m => (F64(band - m) * F64(band + m + 1)).sqrt())
  var entries = List.filled(row_start(band, band + 1), 0.0)

  // Row 0 has the Legendre functions' values on the equator, where every other one is 0.
  var corner = 1.0
  for j in 1..=band { corner *= 1.0 - 0.5 / F64(j) }
  entries[band] = corner.sqrt()
  for step in 1..=band / 2 {
    m = band - 2 * step
    entries[m] = -entries[m + 2] * ladder[m + 1] / ladder[m]
  }

  for m in 1..=band {
    entries[row_start(band, 1) + m - 1] =
      (ladder[m] * entries[m + 1] - F64(m) * entries[m]) / ladder[0]
  }

  for row in 2..=band {
    start = row_start(band, row)
    fill_row(
      ladder[row - 2..],
      entries[..start][row_start(band, row - 2)..],
      edit entries[start..][..band + 1 - row],
    )
  }

  QuarterTurn { band, entries }
}

// `earlier` has the two rows above `row`, and `ladder` begins at the order of the first of them.
simd fn fill_row(ladder: [F64], earlier: [F64], edit row: [F64]) {
  require ladder.size == row.size + 2, earlier.size == 2 * row.size + 5

  two_above = earlier[..row.size + 3]
  above = earlier[row.size + 3..]
  lower = ladder[0]
  scale = 1.0 / ladder[1]
  for i in 0..row.size {
    sideways = ladder[i + 2] * above[i + 2] - ladder[i + 1] * above[i]
    row[i] = (lower * two_above[i + 2] + sideways) * scale
  }
}

// The entries of a row, from the diagonal on.
pub fn QuarterTurn.upper_row(self, row: Size) -> [F64] {
  require row <= @band

  claim result.size == @band + 1 - row

  @entries[row_start(@band, row)..][..@band + 1 - row]
}

pub fn QuarterTurn.at(self, row: Size, column: Size) -> F64 {
  require row <= @band, column <= @band

  @entries[row_start(@band, min(row, column)) + (column - row).abs()]
}
