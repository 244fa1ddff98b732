import harmonics { Expansion }
import math { pi }
import vectors { vec3 }
import ./helpers { LowBand, are_near, pattern, probes, random_directions, random_expansion }

fn multiplies_values(f: Expansion, g: Expansion, tolerance: F64) -> Bool {
  product = f.times(g)
  probes(1).all(at => product.value_at(at).is_near(f.value_at(at) * g.value_at(at), tolerance))
}

test "z times z is a third, plus some of band 2" {
  z = pattern(1, 0).scaled((4.0 * pi / 3.0).sqrt())
  expected = Expansion.constant(1.0 / 3.0).plus(pattern(2, 0).scaled((16.0 * pi / 45.0).sqrt()))
  expect are_near(z.times(z).weights, expected.weights, 1e-15)
}

// The expected values are from SymPy's real_gaunt.
test "two patterns multiply as Gaunt's coefficients say" {
  (f, g, part, expected) = each(
    (pattern(2, -2), pattern(3, 1), pattern(3, -3), -0.094031597257959381),
    (pattern(2, -2), pattern(3, 1), pattern(5, -1), -0.065621187395309515),
    (pattern(4, 3), pattern(4, -2), pattern(6, -5), 0.070769854705655878),
    (pattern(5, 0), pattern(7, 4), pattern(8, 4), -0.12325548336126629),
    (pattern(6, -6), pattern(6, -6), pattern(12, 12), -0.29141340025879092),
  )

  expect f.times(g).dot(part).is_near(expected, 1e-15)
}

test "a product's value is the product of the values" {
  expect multiplies_values(
    random_expansion(each(0..=9), 1),
    random_expansion(each(0..=9), 2),
    1e-12,
  )
}

test "values multiply in high bands" {
  (a, b) = each((24, 25), (70, 1), (2, 70))
  expect multiplies_values(random_expansion(a, 1), random_expansion(b, 2), 1e-10)
}

test "the highest band is the sum, and isn't empty" (a: LowBand, b: LowBand, seed: u32) {
  f = random_expansion(a, seed)
  g = random_expansion(b, Int(seed) + 1)
  product = f.times(g)
  expect product.highest_band == a + b
  expect product.band_energy(a + b) > 1e-6 * f.band_energy(a) * g.band_energy(b)
}

test "bands of zeros count, and put nothing but rounding above the true sum" {
  f = random_expansion(2, 1)
  padded = f.plus(pattern(5, 0).scaled(0.0))
  product = padded.times(f)
  expect product.highest_band == 7
  expect product.truncated(4).lost_energy < 1e-28
}

test "a product's integral is the dot product" (a: LowBand, b: LowBand, seed: u32) {
  f = random_expansion(a, seed)
  g = random_expansion(b, Int(seed) + 1)
  expect f.times(g).integral().is_near(f.dot(g), 1e-12)
}

test "rotating a product rotates its factors" (a: LowBand, b: LowBand, seed: u32) {
  f = random_expansion(a, seed)
  g = random_expansion(b, Int(seed) + 1)
  axis = random_directions(1, seed)[0]
  apart = f.rotated_about(axis, 1.0).times(g.rotated_about(axis, 1.0))
  expect are_near(f.times(g).rotated_about(axis, 1.0).weights, apart.weights, 1e-12)
}

// z * z has an energy of 4pi / 5, and the constant 1 / 3 accounts for 4pi / 9 of that.
test "a limit on z times z loses the energy of band 2" {
  z = pattern(1, 0).scaled((4.0 * pi / 3.0).sqrt())
  cut = z.times_up_to(z, 1)
  expect cut.kept.highest_band == 1
  expect cut.kept.value_at(vec3(0.0, 0.0, 1.0)).is_near(1.0 / 3.0, 1e-15)
  expect cut.lost_energy.is_near(4.0 * pi / 5.0 - 4.0 * pi / 9.0, 1e-14)
}

test "a limited product accounts for all the energy" (a: LowBand, b: LowBand, limit: LowBand) {
  f = random_expansion(a, 1)
  g = random_expansion(b, 2)
  cut = f.times_up_to(g, limit)
  whole = f.times(f).dot(g.times(g))
  expect ((cut.kept.energy() + cut.lost_energy) / whole).is_near(1.0, 1e-13)
  expect (cut.lost_energy == 0.0) == (limit >= a + b)
}

test "a product that would overflow is refused" {
  huge = random_expansion(2, 1).scaled(each(1e80, 1e153))
  expect huge.times(huge) fails :too_large
  expect huge.times_up_to(huge, 0) fails :too_large
}
