// Polynomials in two variables, s and t, which both run from -1 to 1.

import ./polynomial { Polynomial, combination, term_count }

// Row j is the coefficient of t^j, which is a polynomial in s.
pub type Patch = [Polynomial; term_count]

pub const zero: Patch = [polynomial.zero; term_count]

// What's left when t is fixed.
pub fn line_at(patch: Patch, t: F64) -> Polynomial {
  var powers = [1.0; term_count]
  for j in 1..term_count { powers[j] = powers[j - 1] * t }
  combination(powers, patch)
}
