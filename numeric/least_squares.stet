// Linear least squares by Householder's QR, which doesn't square the condition number as the normal
// equations do. Equations are folded in a batch at a time, so memory doesn't grow with their
// number.

import math
import random

const batch_size = 64

pub type LeastSquares {
  // Row i of the triangular factor, from its diagonal on, followed by its right-hand side.
  triangle: List<List<F64>>,

  // The equations that are still to be folded in, a column at a time. The last column has their
  // right-hand sides.
  batch: List<[F64; batch_size]>,
  waiting: Size,
}
  where batch.size == triangle.size + 1,
    waiting < batch_size,
    every i, row in triangle { row.size == batch.size - i }

pub fn LeastSquares.unknown_count(self) -> Size { @triangle.size }

// Each unknown adds (its penalty times its value)^2 to what's minimized.
pub fn LeastSquares.new(penalties: [F64]) -> LeastSquares {
  claim result.unknown_count() == penalties.size

  triangle = List.filled_by(penalties.size, i => {
    var row = List.filled(penalties.size + 1 - i, 0.0)
    row[0] = penalties[i]
    row
  })

  LeastSquares { triangle, batch: List.filled(penalties.size + 1, [0.0; batch_size]), waiting: 0 }
}

pub fn LeastSquares.add(edit self, factors: [F64], value: F64) {
  require factors.size == @unknown_count()

  claim @unknown_count() == old @unknown_count()

  for i, factor in factors { @batch[i][@waiting] = factor }
  @batch[factors.size][@waiting] = value
  if @waiting + 1 == batch_size { @fold_batch() } else { @waiting += 1 }
}

fn LeastSquares.fold_batch(edit self) {
  for i, edit row in @triangle { eliminate_column(edit row, edit @batch[i..]) }
  @batch.fill([0.0; batch_size])
  @waiting = 0
}

// Applies the reflection that moves all of the first column into row[0].
simd fn eliminate_column(edit row: [F64], edit columns: [[F64; batch_size]]) {
  require row.size == columns.size, row.size > 0

  // A column this small changes nothing, and its square has lost the digits to reflect by.
  var mirror = copy columns[0]
  squares = math.dot(mirror, mirror)
  if squares < 1e-200 { return }

  diagonal = -row[0].hypot(squares.sqrt()).copysign(row[0])
  lead = row[0] - diagonal
  strength = -lead / diagonal
  for edit entry in mirror { entry /= lead }
  row[0] = diagonal
  for i in 1..row.size {
    edit column = columns[i]
    shift = strength * (row[i] + math.dot(mirror, column))
    row[i] -= shift
    for k in 0..batch_size { column[k] -= shift * mirror[k] }
  }
}

// Returns the unknowns, and the least that a change of length 1 to them moves the equations. It's
// none if that's less than `min_response`, so that they can't tell which answer is right.
pub fn LeastSquares.solve(edit self, min_response: F64) -> (List<F64>, F64)? {
  claim if result is some((unknowns, _)) { unknowns.size == old @unknown_count() }

  @fold_batch()
  response = try @weakest_response(min_response)

  var unknowns = @triangle.map(row => row[row.size - 1])
  @divide(edit unknowns)
  (unknowns, response)
}

// Looks for the smallest singular value by inverse iteration. The diagonal alone won't do, since it
// can look healthy when the matrix isn't. A zero there gives an infinity or a NaN, and so none.
fn LeastSquares.weakest_response(self, min_response: F64) -> F64? {
  var rng = random.new(0)
  var probe = List.filled_by(@triangle.size, _ => rng.normal())
  for step in 0..8 {
    length = math.dot(probe, probe).sqrt()
    for edit entry in probe { entry *= min_response / length }
    if step % 2 == 0 { @divide_transposed(edit probe) } else { @divide(edit probe) }
    if not (math.dot(probe, probe) <= 1.0) { return none }
  }

  min_response / math.dot(probe, probe).sqrt()
}

// Multiplies by the triangle's inverse.
fn LeastSquares.divide(self, edit xs: [F64]) {
  require xs.size == @triangle.size

  for i, row in reverse @triangle {
    xs[i] = (xs[i] - math.dot(row[1..row.size - 1], xs[i + 1..])) / row[0]
  }
}

fn LeastSquares.divide_transposed(self, edit xs: [F64]) {
  require xs.size == @triangle.size

  for i, row in @triangle {
    xs[i] /= row[0]
    for offset in 1..row.size - 1 { xs[i + offset] -= row[offset] * xs[i] }
  }
}
