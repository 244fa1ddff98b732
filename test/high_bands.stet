// Checks the rules at sizes that are too slow for the other tests, on optimized code.
import harmonics { Expansion, Lobe }
import random
import vectors { vec3 }
import ./support/checks { check, directions, rough_function }

fn check_product() {
  (f, g) = (rough_function(150, 1), rough_function(160, 2))
  product = f.times(g)
  for at in directions {
    check("a product's value", product.value_at(at) - f.value_at(at) * g.value_at(at), 1e-11)
  }
}

fn check_lobe() {
  cut = Expansion.from_lobe(:gaussian(1e4), directions[1], 2200)
  check("a sharp lobe's peak", cut.kept.value_at(directions[1]) - 1.0, 1e-12)
  check("a sharp lobe's far side", cut.kept.value_at(directions[2]), 1e-12)
  check("a sharp lobe's loss", cut.lost_energy, 1e-15)
}

// A recurrence has the longest to go wrong in a high band, and a narrow lobe leaves it no slack.
fn check_blur() {
  f = rough_function(2200, 1)
  var worst = 0.0
  for power in -18..=0 {
    width = F64(10).pow(F64(power) / 2.0)
    n = 1.0 / (width * width)
    for lobe in [Lobe.cone(width), :cosine(n), :cardioid(n), :gaussian(n)] {
      blurred = f.blurred(lobe)
      for band in 0..=f.highest_band {
        worst = max(worst, blurred.band_energy(band) / f.band_energy(band) - 1.0)
      }
    }
  }

  check("what a blur added to a band's energy", worst, 1e-13)
}

// The estimates of rounding have to cover it in high bands too, without swamping a real lean.
fn check_noise() {
  (f, g) = (rough_function(60, 1), rough_function(70, 2))
  product = f.times(g)
  apart = f.rotated_about(directions[0], 1.0).times(g.rotated_about(directions[0], 1.0))
  left = product.rotated_about(directions[0], 1.0).minus(apart)
  if left.times(g).dominant_direction(0.0) is not none { panic("noise was given a direction") }
  if product.times(g).dominant_direction() is none { panic("a real lean was taken for noise") }
}

// These calls take about a millisecond in all, and a pass over the weights for each would take many
// seconds.
fn check_heading() {
  beam = Expansion.from_lobe(:gaussian(1e4), vec3(3.0, 4.0, 12.0), 2200).kept
  frames = [beam, beam.scaled(2.0)]
  start = Clock.monotonic()
  var worst = 0.0
  for i in 0..20_000 {
    heading = frames[i % 2].heading(vec3(0.0, 0.0, F64(i + 1))) else panic("a beam has a heading")
    worst = max(worst, (heading - vec3(0.6, 0.8, 0.0)).length())
  }

  if Clock.monotonic() - start > 2s { panic("a heading is slow in high bands") }
  check("a heading", worst, 1e-15)
}

fn check_fit() {
  f = rough_function(30, 1)
  var rng = random.new(2)
  samples = List.filled_by(4000, _ => {
    direction = vec3(rng.normal(), rng.normal(), rng.normal())
    harmonics.Sample { direction, value: f.value_at(direction) }
  })

  check("a fit", harmonics.fit(samples, 30).expansion.minus(f).energy().sqrt(), 1e-12)
}

fn main() {
  check_product()
  check_lobe()
  check_blur()
  check_noise()
  check_heading()
  check_fit()
}
