import harmonics { Expansion, fit_map }
import math { pi }
import vectors { vec3 }
import ./helpers { LowBand, are_near, pattern, random_expansion }

fn drawn(f: Expansion, rows: Size, columns: Size) -> List<F64> {
  var values = List<F64>()
  for row in 0..rows {
    latitude = (90.0 - 180.0 * (F64(row) + 0.5) / F64(rows)).to_radians()
    for column in 0..columns {
      longitude = (360.0 * (F64(column) + 0.5) / F64(columns)).to_radians()
      values.push(f.value_at(vec3(longitude.cos(), longitude.sin(), latitude.tan())))
    }
  }

  values
}

test "the smallest map that's allowed, or any larger, gives back its function" {
  band = each(0..=6)
  f = random_expansion(band, 1)
  columns = 2 * band + each(1, 2, 9)
  cut = fit_map(drawn(f, 2 * band + each(1, 2, 5), columns), columns, band)
  expect are_near(cut.kept.weights, f.weights, 1e-13)
  expect 0.0 <= cut.lost_energy < 1e-12
}

test "detail above the limit is reported, and doesn't spoil the rest" (limit: LowBand, seed: Int) {
  f = random_expansion(8, seed)
  cut = fit_map(drawn(f, 17, 20), 20, limit)
  expected = f.truncated(limit)
  expect are_near(cut.kept.weights, expected.kept.weights, 1e-13)
  expect cut.lost_energy.is_near(expected.lost_energy, 1e-11)
}

test "a map that's bright in its top half leans up, and loses its sharp edge" {
  cut = fit_map(List.filled(200 * 8, 1.0) + List.filled(200 * 8, 0.0), 8, 1)
  expect cut.kept.dominant_direction() is some(lean) and lean.z.is_near(1.0, 1e-14)
  expect cut.kept.mean().is_near(0.5, 1e-14)
  expect cut.lost_energy.is_near(pi / 4.0, 1e-4)
}

test "a balanced map leans nowhere, even if all its detail is above the limit" {
  f = pattern(each(2, 3), 1).rotated_about(vec3(1.0, 2.0, 3.0), 1.0).scaled(each(1.0, 1e-200))
  expect fit_map(drawn(f, 9, 10), 10, 1).kept.dominant_direction(0.0) is none
}

test "a map that's too coarse in either direction is refused" {
  expect fit_map(List.filled(4 * 50, 1.0), each(4, 50), 2) fails :map_too_coarse(5)
  expect fit_map([], 3, 0) fails :map_too_coarse(1)
}

test "a damaged map is refused" {
  expect fit_map([1.0, 2.0, 3.0], each(0, 2, 4), 0) fails :incomplete_row
  expect fit_map([1.0, F64.nan()], 2, 0) fails :not_finite
  expect fit_map([1e200, -1e200], 2, 0) fails :too_large
}

test "a map's faint detail isn't hidden by the rest of it" {
  stripes = List.filled_by(18 * 36, i => 288.0 + if i % 2 == 0 { 1e-6 } else { -1e-6 })
  expect (fit_map(stripes, 36, 4).lost_energy / (4.0 * pi * 1e-12)).is_near(1.0, 1e-6)
}

type Digits = Int where 0 <= it <= 10

test "detail of any faintness is reported" (faintness: Digits, limit: LowBand, seed: Int) {
  f = random_expansion(8, seed)
    .filtered(band => if band > limit { F64(0.1).powi(faintness) } else { 1.0 })
  lost = f.truncated(limit).lost_energy
  expect fit_map(drawn(f, 17, 20), 20, limit).lost_energy.is_near(lost, 1e-3 * lost)
}
