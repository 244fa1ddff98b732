// Multiplies two functions without evaluating either in any direction.
//
// Bands 0 to L are also a Fourier series of degree L in the two angles of a sphere, and two such
// series multiply as polynomials do. So the weights are converted, convolved and converted back.
// That takes about L^4 steps, where a sum over Gaunt's coefficients takes L^5. The conversions are
// those in McEwen and Wiaux, "A novel sampling theorem on the sphere".

import math { pi }
import ./layout { Band, index_of, weight_count }
import ./quarter_turn { QuarterTurn }

// The complex coefficients of exp(i m (phi + pi/2) + i k theta), where theta is the angle from the
// z axis and phi is the angle around it. Both m and k run from -degree to degree, with a row for
// each m. Those with m and k from 0 up determine the rest, so only they are ever worked out.
type Series { degree: Band, re: List<F64>, im: List<F64> }
  where re.size == (2 * degree + 1) * (2 * degree + 1), im.size == re.size

// Returns the weights of bands 0 to `a_band + b_band`.
pub fn multiply(a_band: Band, a: [F64], b_band: Band, b: [F64]) -> List<F64> {
  require a.size == weight_count(a_band), b.size == weight_count(b_band)
  require Band.of(a_band + b_band) is not none

  claim result.size == weight_count(a_band + b_band)

  (f, g) = (Series.of_weights(a_band, a), Series.of_weights(b_band, b))
  product = if a_band <= b_band { convolve(f, g) } else { convolve(g, f) }
  product.to_weights()
}

fn Series.zero(degree: Band) -> Series {
  claim result.degree == degree

  count = (2 * degree + 1) * (2 * degree + 1)
  Series { degree, re: List.filled(count, 0.0), im: List.filled(count, 0.0) }
}

fn Series.width(self) -> Size { 2 * @degree + 1 }

fn Series.index(self, m: Int, k: Int) -> Size {
  require -@degree <= m <= @degree, -@degree <= k <= @degree

  // The rest of the row is there too.
  claim result + @degree - k < @re.size

  (@degree + m) * @width() + @degree + k
}

// Fills in the negative m and k. They follow from the function being real, and from (-theta, phi)
// being the same direction as (theta, phi + pi).
fn Series.mirror(edit self) {
  for m in 0..=@degree {
    sign = if m % 2 == 0 { 1.0 } else { -1.0 }
    (row, opposite) = (@index(m, 0), @index(-m, 0))
    for k in 0..=@degree {
      (re, im) = (@re[row + k], @im[row + k])
      (@re[row - k], @im[row - k]) = (sign * re, sign * im)
      (@re[opposite + k], @im[opposite + k]) = (sign * re, -sign * im)
      (@re[opposite - k], @im[opposite - k]) = (re, -im)
    }
  }
}

// Calls `visit` with each band, m and k, and with how much of the term (m, k) there is in that
// band's patterns of order m.
pub inline fn each_link(highest_band: Band, visit: fn(Band, Band, Band, F64)) {
  for band in 0..=highest_band {
    matrix = QuarterTurn(band)
    norm = (F64(2 * band + 1) / (4.0 * pi)).sqrt()
    for m in 0..=band {
      scale = if m == 0 { norm } else { norm * F64(0.5).sqrt() }
      for k in band % 2..=band by 2 { visit(band, m, k, scale * matrix.at(0, k) * matrix.at(m, k)) }
    }
  }
}

fn Series.of_weights(highest_band: Band, weights: [F64]) -> Series {
  require weights.size == weight_count(highest_band)

  claim result.degree == highest_band

  var series = Series.zero(highest_band)
  each_link(highest_band, (band, m, k, amount) => {
    at = series.index(m, k)
    series.re[at] += amount * weights[index_of(band, m)]
    if m > 0 { series.im[at] -= amount * weights[index_of(band, -m)] }
  })

  series.mirror()
  series
}

// A weight is the integral of the function times its pattern, and a pattern is a sum of terms.
fn Series.to_weights(self) -> List<F64> {
  claim result.size == weight_count(@degree)

  integrals = @term_integrals()
  var weights = List.filled(weight_count(@degree), 0.0)
  each_link(@degree, (band, m, k, amount) => {
    // A term stands for its mirror images too.
    total = amount * (if m == 0 { 1.0 } else { 2.0 }) * (if k == 0 { 1.0 } else { 2.0 })
    at = integrals.index(m, k)
    weights[index_of(band, m)] += total * integrals.re[at]
    if m > 0 { weights[index_of(band, -m)] -= total * integrals.im[at] }
  })

  weights
}

// The integral over the sphere of the function times each term's conjugate. The terms aren't
// orthogonal there, because the area near theta goes as sin(theta).
fn Series.term_integrals(self) -> Series {
  claim result.degree == @degree

  // The integrals of cos(j theta), for j from -2 degree to degree. Those of the sines cancel.
  cosines = List.filled_by(3 * @degree + 1, i => {
    j = i - 2 * @degree
    if j % 2 == 0 { 4.0 * pi / F64(1 - j * j) } else { 0.0 }
  })

  var integrals = Series.zero(@degree)
  for m in 0..=@degree {
    row = @index(m, -@degree)
    for k in 0..=@degree {
      window = cosines[@degree - k..][..@width()]
      integrals.re[@index(m, k)] = math.dot(@re[row..][..@width()], window)
      integrals.im[@index(m, k)] = math.dot(@im[row..][..@width()], window)
    }
  }

  integrals
}

// Adds a complex number times one row to another. Writing to plain slices keeps an unoptimized
// build from testing the `where` of a Series at each step.
inline fn add_multiple(
  edit sum_re: [F64],
  edit sum_im: [F64],
  factor: (F64, F64),
  row_re: [F64],
  row_im: [F64],
) {
  require sum_im.size == sum_re.size, row_re.size == sum_re.size, row_im.size == sum_re.size

  (re, im) = factor
  for i in 0..sum_re.size {
    sum_re[i] += re * row_re[i] - im * row_im[i]
    sum_im[i] += re * row_im[i] + im * row_re[i]
  }
}

// The inner loop runs along a row of `wide`, so this is quickest if that has the higher degree.
simd fn convolve(narrow: Series, wide: Series) -> Series {
  require Band.of(narrow.degree + wide.degree) is not none

  claim result.degree == narrow.degree + wide.degree

  var product = Series.zero(narrow.degree + wide.degree)
  for m in 0..=product.degree {
    for narrow_m in max(-narrow.degree, m - wide.degree)..=min(narrow.degree, m + wide.degree) {
      for narrow_k in -min(narrow.degree, wide.degree)..=narrow.degree {
        at = narrow.index(narrow_m, narrow_k)
        (re, im) = (narrow.re[at], narrow.im[at])
        first_k = max(0, narrow_k - wide.degree)
        count = narrow_k + wide.degree + 1 - first_k
        from = wide.index(m - narrow_m, first_k - narrow_k)
        to = product.index(m, first_k)
        (wide_re, wide_im) = (wide.re[from..][..count], wide.im[from..][..count])
        add_multiple(
          edit product.re[to..][..count],
          edit product.im[to..][..count],
          (re, im),
          wide_re,
          wide_im,
        )
      }
    }
  }

  product.mirror()
  product
}
