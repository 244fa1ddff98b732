// Polynomials in two variables, s and t, which both run from -1 to 1.

import ./polynomial { Polynomial, combination, term_count, variation }

// Row j is the coefficient of t^j, which is a polynomial in s.
pub type Patch = [Polynomial; term_count]

pub const zero: Patch = [polynomial.zero; term_count]

// What's left when t is fixed.
pub fn line_at(patch: Patch, t: F64) -> Polynomial {
  var powers = [1.0; term_count]
  for j in 1..term_count { powers[j] = powers[j - 1] * t }
  combination(powers, patch)
}

// What's left when s is fixed.
pub fn line_across(patch: Patch, s: F64) -> Polynomial {
  var line = polynomial.zero
  for j in 0..term_count { line[j] = polynomial.value_at(patch[j], s) }
  line
}

pub fn transposed(patch: Patch) -> Patch {
  var swapped = zero
  for j in 0..term_count {
    for i in 0..term_count { swapped[i][j] = patch[j][i] }
  }

  swapped
}

// Row j is ((x + side) / 2)^j.
fn powers_in_half(side: F64) -> Patch {
  var powers = zero
  powers[0][0] = 1.0
  for j in 1..term_count {
    for i in 0..term_count {
      powers[j][i] =
        (side * powers[j - 1][i] + if i > 0 { powers[j - 1][i - 1] } else { 0.0 }) / 2.0
    }
  }

  powers
}

pub table Half | side: F64 {
  lower        | -1.0
  upper        | 1.0
}

const halving_s = [powers_in_half(-1.0), powers_in_half(1.0)]
const halving_t = [transposed(halving_s[0]), transposed(halving_s[1])]

// These stretch one half of a variable's range, so that it runs from -1 to 1.
pub fn half_in_s(patch: Patch, half: Half) -> Patch { matrix_product(patch, halving_s[Int(half)]) }
pub fn half_in_t(patch: Patch, half: Half) -> Patch { matrix_product(halving_t[Int(half)], patch) }

pub fn half_of_line(line: Polynomial, half: Half) -> Polynomial {
  combination(line, halving_s[Int(half)])
}

simd fn matrix_product(a: Patch, b: Patch) -> Patch {
  var product = zero
  for j in 0..term_count { product[j] = combination(a[j], b) }
  product
}

// The total size of the terms that have each power of s, and each power of t. That's enough to
// bound a patch and its derivatives.
pub data Sizes { in_s: Polynomial, in_t: Polynomial }

pub simd fn Sizes.of(patch: Patch) -> Sizes {
  var in_s = polynomial.zero, in_t = polynomial.zero
  for j in 0..term_count {
    for i in 0..term_count { in_s[i] += patch[j][i].abs() }
  }

  for i in 0..term_count {
    for j in 0..term_count { in_t[j] += patch[j][i].abs() }
  }

  Sizes { in_s, in_t }
}

// No value in the patch is higher than this.
pub fn ceiling(patch: Patch, sizes: Sizes) -> F64 {
  patch[0][0] + variation(patch[0]) + variation(sizes.in_t)
}

// Whether every line across the patch has much the same shape.
pub fn is_even_along_s(patch: Patch) -> Bool {
  var changing = 0.0, fixed = 0.0
  for row in patch[1..] {
    changing += variation(row)
    fixed += row[0].abs()
  }

  changing <= fixed / 4.0
}

// Whether the patch slopes or curves upward, all over, by more than `slack`.
pub fn has_no_top(patch: Patch, sizes: Sizes, slack: F64) -> Bool {
  steadiness(patch[0][1], sizes.in_s, 1) > slack
    or steadiness(patch[1][0], sizes.in_t, 1) > slack
    or least_upward_curve(patch, sizes) > slack
}

// The least size that a derivative has, over the factorial of its order, while its variable is
// within `reach` of 0. `middle` is the term that decides it at 0. It's negative if the derivative
// could change sign.
pub fn steadiness(middle: F64, sizes: Polynomial, order: Size, reach: F64 = 1.0) -> F64 {
  var least = 2.0 * middle.abs(), factor = 1.0
  for power in order..term_count {
    least -= factor * sizes[power]
    factor *= reach * F64(power + 1) / F64(power + 1 - order)
  }

  least
}

// The second derivative along the line that curves up most at the middle, at its least. The term
// s^i t^j changes that by at most i^2 + j^2 times its size.
fn least_upward_curve(patch: Patch, sizes: Sizes) -> F64 {
  (ss, st, tt) = (patch[0][2], patch[1][1], patch[2][0])
  var all_terms = 0.0
  for power in 1..term_count {
    all_terms += F64(power * power) * (sizes.in_s[power] + sizes.in_t[power])
  }

  low_terms = patch[0][1].abs() + patch[1][0].abs() + 4.0 * (ss.abs() + tt.abs()) + 2.0 * st.abs()
  ss + tt + (ss - tt).hypot(st) - (all_terms - low_terms)
}
