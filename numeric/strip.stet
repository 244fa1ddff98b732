// Narrows a patch to a thin, curved strip that has all the places where it's level in t.
//
// Halving alone would take millions of cells to follow a level ridge, such as the ring around a
// lobe. But a strip bends with the ridge, and each is far thinner than the last, as in Newton's
// method.

import ./patch { Patch }
import ./polynomial { Polynomial, combination, size, term_count, variation }

// A ridge that crosses a corner leaves the patch, so it's followed until t is this far from 0.
pub const reach = 3.0

// The strip's own t stands for `middle(s) + half_width * t`.
pub data Strip { series: Patch, middle: Polynomial, half_width: F64 }

// There's none if it wouldn't be much narrower than the patch. `slack` is how wrong a slope may be.
pub fn Strip.of(series: Patch, sizes_in_t: Polynomial, slack: F64) -> Strip? {
  // In a thin patch, most powers of t are too small to be worth shifting.
  var degree: Order = term_count - 1
  while degree > 2 and sizes_in_t[degree] * (reach + 1.0).powi(degree) < 1e-4 * slack {
    degree -= 1
  }

  // The second derivative keeps its sign across most ridges, and the fourth across a flat one.
  for order in 2..=degree {
    steady = patch.steadiness(series[order][0], sizes_in_t, order, reach)
    if steady > 0.0 { return of_order(series, degree, order, steady, slack) }
  }

  none
}

type Order = Int where 2 <= it < term_count

fn of_order(series: Patch, degree: Order, order: Order, steady: F64, slack: F64) -> Strip? {
  // This is about where the derivative before the steady one is 0. It needn't be exact.
  var middle = polynomial.quotient(series[order - 1], series[order])
  for edit term in middle { term /= -F64(order) }
  if not (size(middle) <= reach) { return none }

  // Higher powers of s are cut off, which does no harm if the last ones have died away.
  var shifted = shifted_by(series, middle, degree)
  if not (shifted.sum(row => row[term_count - 2].abs() + row[term_count - 1].abs()) <= slack) {
    return none
  }

  // Nowhere is level where this is positive, since the steady term's slope outweighs the others'.
  var least_slope = polynomial.zero
  for power in 1..order { least_slope[power - 1] = -F64(power) * size(shifted[power]) }
  least_slope[0] -= slack
  least_slope[order - 1] = F64(order) * steady

  var half_width = 1.0
  while polynomial.value_at(least_slope, 0.7 * half_width) > 0.0 { half_width *= 0.7 }
  if half_width == 1.0 { return none }

  var factor = 1.0
  for edit row in shifted {
    for edit term in row { term *= factor }
    factor *= half_width
  }

  Strip { series: shifted, middle, half_width }
}

// Whether it misses the patch that it came from.
pub fn Strip.is_outside(self) -> Bool { @middle[0].abs() - variation(@middle) - @half_width > 1.0 }

// Puts t + offset(s) in place of t, by Horner's rule, in the terms up to t^degree.
simd fn shifted_by(series: Patch, offset: Polynomial, degree: Order) -> Patch {
  var multiples = patch.zero  // Row i is the offset times s^i.
  for i in 0..term_count {
    for power in i..term_count { multiples[i][power] = offset[power - i] }
  }

  var shifted = series
  for done in 0..degree {
    for j in reverse done..degree {
      carried = combination(shifted[j + 1], multiples)
      for i in 0..term_count { shifted[j][i] += carried[i] }
    }
  }

  shifted
}
