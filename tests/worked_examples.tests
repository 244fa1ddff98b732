// Small examples whose answers can be worked out by hand. Each goes through several calls.
import harmonics { Direction, Expansion, Extreme, Sample, fit, fit_map }
import math { pi }
import vectors { vec3 }
import ./helpers { is_along, raised, slope }

const ahead = vec3(1.0, 0.0, 0.0)
const up = vec3(0.0, 0.0, 1.0)

// Values are to six places, here and below.
fn is_at(extreme: Extreme, value: F64, toward: Direction) -> Bool {
  extreme.value.is_near(value, 5e-7) and is_along(extreme.direction, toward, 5e-7)
}

fn has_one_peak(f: Expansion, value: F64, toward: Direction) -> Bool {
  f.peaks() is [peak]
    and is_at(Extreme { value: peak.value, direction: peak.direction }, value, toward)
}

test "a normalized product leans between its factors, and peaks there" {
  f = raised(slope(ahead), 2.0).times(raised(slope(up), 2.0)).scaled(0.25)
  expect f.mean().is_near(1.0, 5e-7)
  expect is_along(f.dominant_direction(), ahead + up, 5e-7) and is_along(f.heading(up), ahead, 5e-7)
  expect has_one_peak(f, 1.832107, ahead + up) and is_at(f.lowest(), 0.417893, -ahead - up)
}

test "a blur that removes the top band leaves a plain slope" {
  z = slope(up)
  f = raised(z.plus(z.times(z)), 1.0).blurred(:cone(pi / 2.0))
  expect has_one_peak(f, 1.833333, up) and is_at(f.lowest(), 0.833333, -up)
  expect f.heading(up) is none and is_along(f.heading(ahead), up, 5e-7)
}

test "a map with one lit cell has a heading toward it" {
  cut = fit_map(List.filled_by(3 * 4, i => if i == 4 { 1.0 } else { 0.0 }), 4, 1)
  expect cut.kept.integral().is_near(1.745329, 5e-7) and cut.lost_energy.is_near(0.775702, 5e-7)
  expect is_along(cut.kept.heading(up), vec3(1.0, 1.0, 0.0), 5e-7)
}

fn with_lit_top_row(rows: Size, columns: Size) -> Expansion {
  values = List.filled_by(rows * columns, i => if i < columns { 1.0 } else { 0.0 })
  fit_map(values, columns, 1).kept
}

test "a map's lit top row leans straight up, and counts for less than its area" {
  f = with_lit_top_row(3, 4)
  expect f.integral().is_near(2.792527, 5e-7)  // The area is pi.
  expect is_along(f.dominant_direction(), up, 5e-7) and f.heading(up) is none

  fine_area = 2.0 * pi * (1.0 - (pi / 64.0).cos())
  expect (with_lit_top_row(64, 128).integral() / fine_area).is_near(0.873, 5e-4)
}

test "heavy smoothing halves a slope" {
  left = vec3(0.0, 1.0, 0.0)
  samples = [(ahead, 3.0), (-ahead, 1.0), (left, 2.0), (-left, 2.0), (up, 2.0), (-up, 2.0)].map(
    ((direction, value)) => Sample { direction, value }
  )
  found = fit(samples, 1, 0.5)
  expect found.rms_error.is_near(0.288675, 5e-7)
  expect has_one_peak(found.expansion, 2.5, ahead) and is_at(found.expansion.lowest(), 1.5, -ahead)
}
