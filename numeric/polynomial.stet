// Polynomials in one variable, which runs from -1 to 1. They all have the same number of terms, so
// they need no memory of their own, and their loops are vectorized.

pub const term_count = 16

// The coefficients, from the constant up.
pub type Polynomial = [F64; term_count]

pub const zero: Polynomial = [0.0; term_count]

pub fn value_at(p: Polynomial, x: F64) -> F64 {
  var total = 0.0
  for power in reverse 0..term_count { total = total * x + p[power] }
  total
}

pub fn derivative(p: Polynomial) -> Polynomial {
  var slope = zero
  for power in 1..term_count { slope[power - 1] = F64(power) * p[power] }
  slope
}

// No value is further than this from the one at 0.
pub fn variation(p: Polynomial) -> F64 {
  var total = 0.0
  for power in 1..term_count { total += p[power].abs() }
  total
}

// The most that a value could be, whatever its sign.
pub fn size(p: Polynomial) -> F64 { p[0].abs() + variation(p) }

// The sum of each polynomial times its factor.
pub inline fn combination(factors: [F64], polynomials: [Polynomial]) -> Polynomial {
  require factors.size == polynomials.size

  var total = zero
  for i, factor in factors {
    for power in 0..term_count { total[power] += factor * polynomials[i][power] }
  }

  total
}

// The first terms of the power series of p / q.
pub fn quotient(p: Polynomial, q: Polynomial) -> Polynomial {
  var ratio = p
  for power in 0..term_count {
    ratio[power] /= q[0]
    for higher in power + 1..term_count { ratio[higher] -= ratio[power] * q[higher - power] }
  }

  ratio
}

// The places where the polynomial stops rising and starts to fall. An end counts if the slope up to
// it is at most `slack`, since rounding may have moved a top to just beyond it.
pub fn tops(p: Polynomial, slack: F64) -> List<F64> {
  // These go on until one keeps its sign.
  var derivatives = [derivative(p); term_count], count = 0
  while count < term_count - 1 and variation(derivatives[count]) >= derivatives[count][0].abs() {
    derivatives[count + 1] = derivative(derivatives[count])
    count += 1
  }

  // Each can only cross 0 once between two crossings of the next.
  var crossings = List<Crossing>()
  for i in reverse 0..count { crossings = crossings_between(derivatives[i], crossings) }

  var places = crossings.filter(crossing => crossing.is_falling).map(crossing => crossing.x)
  for end in [-1.0, 1.0] {
    if 0.0 <= end * value_at(derivatives[0], end) <= slack { places.push(end) }
  }

  places
}

pub fn highest_place(p: Polynomial) -> F64 {
  tops(p, F64.infinity()).max_by(x => value_at(p, x)) else 0.0
}

type Crossing { x: F64, is_falling: Bool }

fn crossings_between(p: Polynomial, turns: [Crossing]) -> List<Crossing> {
  var crossings = List<Crossing>(), start = -1.0
  for i in 0..=turns.size {
    end = if i < turns.size { turns[i].x } else { 1.0 }
    is_falling = value_at(p, start) > 0.0
    if is_falling != (value_at(p, end) > 0.0) {
      crossings.push(Crossing { x: root_between(p, start, end, is_falling), is_falling })
    }

    start = end
  }

  crossings
}

fn root_between(p: Polynomial, start: F64, end: F64, is_falling: Bool) -> F64 {
  var before = start, after = end
  while after - before > 1e-14 {
    middle = (before + after) / 2.0
    if (value_at(p, middle) > 0.0) == is_falling { before = middle } else { after = middle }
  }

  (before + after) / 2.0
}
