// Checks of extremes, peaks and cures, on functions whose answers are known.
import harmonics { Expansion }
import math { pi }
import ../../tests/spiral { golden_spiral }
import ./checks { check, directions, rough_function }

fn check_count(what: Str, found: Size, expected: Size) { check(what, F64(found - expected), 0.0) }

// A point's only peaks are at its axis and opposite, among a ring for every two bands.
pub fn check_point(band: Int, axis: harmonics.Direction) {
  f = Expansion.from_lobe(:point, axis, band).kept
  check("a point's top", f.highest().value / (F64(band + 1).powi(2) / (4.0 * pi)) - 1.0, 1e-12)
  check_count("a point's peaks", f.peaks().size, 2)
  check_least_blur(f, 0.0)
}

// This pattern has 32 sectors in each of 17 zones, and half of those cells have a peak.
pub fn check_pattern() {
  f = Expansion.from_weights(List.filled_by(33 * 33, i => if i == 32 * 33 + 16 {
    1.0
  } else {
    0.0
  }))

  for g in [f, f.rotated_about(directions[0], 1.0)] {
    check_count("a pattern's peaks", g.peaks().size, 16 * 17)
    check("a pattern's extremes", g.highest().value + g.lowest().value, 1e-12)
  }
}

// An even power is 0 along winding curves, which are level and may nearly cross.
pub fn check_powers() {
  (root, fourth_root) = (rough_function(16, 1), rough_function(8, 1))
  square = fourth_root.times(fourth_root)
  for f in [root.times(root), square.times(square)] {
    check("a power's lowest", f.lowest().value / f.highest().value, 1e-11)
    check_count("peaks on its curves", f.scaled(-1.0).peaks(-1e-9).size, 0)
    if f.cured().sharpness is not none { panic("a power was blurred") }
  }
}

pub fn check_rough(band: Int) {
  f = rough_function(band, 1)
  (high, low, peaks) = (f.highest().value, f.lowest().value, f.peaks())
  var worst = 0.0
  for direction in golden_spiral(100_000) {
    value = f.value_at(direction)
    worst = max(worst, max(value - high, low - value))
  }

  check("how far a sample beat the extremes", worst, 0.0)
  turned = f.rotated_about(directions[0], 1.0).peaks()
  check_count("turned peaks", turned.size, peaks.size)
  worst = 0.0
  for i, peak in peaks { worst = max(worst, (peak.value - turned[i].value).abs()) }
  check("a turned peak's value", worst, 1e-10)
  check_least_blur(f, f.mean() - 1.0)
}

// How far the function dips below a floor, in tolerances.
fn dip(f: Expansion, floor: F64) -> F64 {
  low = f.lowest().value
  (floor - low) / (1e-9 * (f.highest().value - low))
}

pub fn check_least_blur(f: Expansion, floor: F64) {
  cure = f.cured(floor)
  sharpness = cure.sharpness else panic("it needed a cure")
  check("a cure's dip", max(dip(cure.expansion, floor), 0.0), 1.0)
  if dip(f.blurred(:gaussian(1.001 * sharpness)), floor) <= 1.0 { panic("less blur would do") }
}
