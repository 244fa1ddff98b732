// Finds the sharpest Gaussian blur that fills a function's dips.
//
// A wider Gaussian is a sharper one that's been blurred again, and a blur never lowers the lowest
// value. So every sharpness up to some limit is enough, and none above it is.
//
// Searching the whole sphere at each step of a bisection would be slow. So this bisects on just the
// directions that have been lowest or highest so far, and then searches to check that answer.

import math
import vectors { Vec3 }
import ../lobe { Lobe }
import ./layout { band_in }
import ./patterns { each_pattern }
import ./search
import ./terrain { Terrain, tolerance_share }

// A bisection stops at this share of the sharpness. The answer is within a few of these.
const fineness = 1e-4

// After that blur, no height is further below 0 than `depth`, beyond the tolerance. `watched` has
// the directions that are lowest and highest before it.
pub fn sharpness(terrain: Terrain, depth: F64, watched: [Vec3<F64>]) -> F64 {
  var enough = 0.0, too_sharp = F64.max_value()
  var probes = watched.map(direction => heights_by_band(terrain, direction))
  loop {
    // A little more blur makes up for the dips having moved, and keeps clear of the very limit.
    guess = (1.0 - 2.0 * fineness) * bisect(terrain, depth, probes, enough, too_sharp)
    if not (guess > (1.0 + 3.0 * fineness) * enough) { return enough }

    blurred = terrain.filtered(Lobe.gaussian(guess).gains(terrain.highest_band)) else return guess
    for sought in [blurred.upside_down(), blurred] {
      probes.push(heights_by_band(terrain, search.highest(sought).direction))
    }

    if seems_enough(terrain, depth, probes, guess) { enough = guess } else { too_sharp = guess }
  }
}

// What each band adds to the height in one direction. Any blur's height there follows from that.
type Probe = List<F64>

fn heights_by_band(terrain: Terrain, direction: Vec3<F64>) -> Probe {
  claim result.size == terrain.highest_band + 1

  var parts = copy terrain.weights
  each_pattern(direction, terrain.highest_band, (i, value) => { parts[i] *= value })
  List.filled_by(terrain.highest_band + 1, band => math.sum(band_in(parts, band)))
}

// The answer is sure if the probes include that blur's lowest and highest.
fn seems_enough(terrain: Terrain, depth: F64, probes: [Probe], sharpness: F64) -> Bool {
  require every probe in probes { probe.size == terrain.highest_band + 1 }

  gains = Lobe.gaussian(sharpness).gains(terrain.highest_band)
  var lowest = 0.0, highest = 0.0
  for probe in probes {
    height = math.dot(probe, gains)
    (lowest, highest) = (min(lowest, height), max(highest, height))
  }

  -lowest - depth <= tolerance_share * (highest - lowest)
}

// The greatest sharpness that seems to be enough. Each step halves the range of its logarithm.
fn bisect(terrain: Terrain, depth: F64, probes: [Probe], enough: F64, too_sharp: F64) -> F64 {
  require every probe in probes { probe.size == terrain.highest_band + 1 }

  var low = max(enough, F64.smallest_normal()), high = too_sharp
  while high > (1.0 + fineness) * low {
    middle = low.sqrt() * high.sqrt()
    if seems_enough(terrain, depth, probes, middle) { low = middle } else { high = middle }
  }

  low
}
