import harmonics { Expansion }
import math { tau }
import vectors { vec3 }
import ./helpers {
  are_near, fitted_constant, is_along, point, raised, random_expansion, ridge, slope, two_talkers,
}

const uphill = vec3(1.0, 2.0, 2.0)

fn is_unchanged(f: Expansion, floor: F64) -> Bool {
  cure = f.cured(floor)
  cure.expansion == f and cure.sharpness is none and cure.difference_energy == 0.0
}

fn is_above(f: Expansion, floor: F64) -> Bool {
  low = f.lowest().value
  floor - low <= 1e-9 * (f.highest().value - low)
}

// Cures a function that needs it, and checks all that's promised of the answer.
fn is_cured_by_least_blur(f: Expansion, floor: F64) -> Bool {
  cure = f.cured(floor)
  sharpness = cure.sharpness else return false
  cure.expansion == f.blurred(:gaussian(sharpness))
    and cure.expansion.integral() == f.integral()
    and cure.difference_energy == f.minus(cure.expansion).energy()
    and is_above(cure.expansion, floor)
    and not is_above(f.blurred(:gaussian(1.001 * sharpness)), floor)
    and is_unchanged(cure.expansion, floor)
}

test "a slope is blurred until it just reaches 0, at any size" {
  size = each(1.0, 1e100, 1e-200, 1e153, 1e-305)
  cure = raised(slope(uphill), 2.0).scaled(size).cured()
  expect cure.sharpness is some(sharpness) and sharpness.is_near(2.9515, 3e-3)
  expected = raised(slope(uphill).scaled(2.0 / 3.0), 2.0)
  expect are_near(cure.expansion.weights.map(weight => weight / size), expected.weights, 1e-3)
  expect cure.difference_energy.is_near(4.1888 * size * size, 6e-3 * size * size)
}

test "a function that's nowhere below the floor is unchanged" {
  expect is_unchanged(raised(slope(uphill), 2.0), each(-1.0, -5.0, -1.0 + 5e-9, -F64.max_value()))
  expect is_unchanged(raised(ridge(vec3(0.0, 0.0, 1.0), 0.0, 2), 1.0), 0.0)
  expect is_unchanged(Expansion.constant(0.3), 0.3)
}

test "a dip that's only rounding needs no cure" {
  expect is_unchanged(fitted_constant(), 15.0)
  expect is_unchanged(Expansion.from_weights(fitted_constant().weights), 15.0)
  f = each(two_talkers(), slope(uphill))
  expect is_unchanged(f.minus(f.rotated_about(vec3(1.0, 2.0, 3.0), tau)), 0.0)
}

test "a floor at the mean leaves only a constant" {
  f = raised(slope(uphill), 2.0)
  cure = f.cured(2.0 + each(0.0, 1e-15, -1e-15))
  expect cure.sharpness == 0.0 and cure.expansion.highest_band == 1
  expect cure.expansion.weights == [f.weights[0], 0.0, 0.0, 0.0]
  expect cure.difference_energy.is_near(f.band_energy(1), 1e-13)
}

test "a floor above the mean is refused, with the mean" {
  f = each(raised(slope(uphill), 2.0), Expansion.constant(2.0))
  expect f.mean().is_near(2.0, 1e-15)
  expect f.cured(each(2.5, 2.0 + 1e-11, F64.max_value())) fails :mean_below_floor(f.mean())

  var message = ""
  _ = Expansion.constant(-2.0).cured() catch problem { message = "{problem}" }
  expect message == "no blur can help, since the mean, -2, is below the floor"
}

test "a floor that isn't finite is refused" {
  expect slope(uphill).cured(each(F64.nan(), F64.infinity(), -F64.infinity())) fails :not_finite
}

test "a sunny probe loses its negative light" {
  probe = raised(point(uphill, 2).scaled(10.0), 0.5)
  expect probe.lowest().value.is_near(-0.932394, 5e-7)
    and probe.highest().value.is_near(7.661972, 5e-7)

  cure = probe.cured()
  expect cure.sharpness is some(sharpness) and sharpness.is_near(4.7610, 5e-3)
  (low, high) = (cure.expansion.lowest(), cure.expansion.highest())
  expect 0.0 <= low.value <= 1e-3 and high.value.is_near(5.1800, 3e-3)
  expect is_along(high.direction, uphill, 1e-10)
  expect cure.difference_energy.is_near(10.914, 0.02)
    and cure.expansion.mean().is_near(1.295775, 5e-7)
  expect is_cured_by_least_blur(probe, 0.0)
}

test "the least blur is found, however slight or heavy it is" {
  floor = each(-1.0 + 1e-8, -1.0 + 1e-5, 2.0 - 1e-5, 2.0 - 1e-11)
  expect is_cured_by_least_blur(raised(slope(uphill), 2.0), floor)
}

test "a large constant doesn't loosen a cure" {
  expect is_cured_by_least_blur(raised(two_talkers(), 1e8), 1e8)
}

// Its rings are filled one after another, until what's left of them is near the tolerance.
test "a bare point is cured" {
  expect is_cured_by_least_blur(point(uphill, each(1, 5, 16)), 0.0)
}

type Band = Int where 1 <= it <= 5
type Percent = Int where 1 <= it <= 99

test "any function is cured by the least blur" (band: Band, seed: Int, height: Percent) {
  f = random_expansion(band, seed)
  low = f.lowest().value
  expect is_cured_by_least_blur(f, low + (f.mean() - low) * F64(height) / 100.0)
}
