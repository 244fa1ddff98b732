// Simple shapes that depend only on the angle from an axis. Their bands have closed forms, so
// nothing here is sampled.

import math { pi }
import ./numeric/layout { Band }

// Each of these but `point` is 1 along its axis. A higher power or sharpness makes a narrower lobe,
// and neither may be negative.
pub type Lobe =
  | point          // All in one direction, with an integral of 1, like a distant star.
  | cone(F64)      // 1 within that many radians of the axis, from 0 to pi, and 0 outside.
  | cosine(F64)    // cos(angle) to that power in front, and 0 behind.
  | cardioid(F64)  // (1 + cos(angle)) / 2 to that power.
  | gaussian(F64)  // exp(sharpness * (cos(angle) - 1)).

internal fn Lobe.is_valid(self) -> Bool {
  match self {
    :point => true
    :cone(angle) => 0.0 <= angle <= pi
    :cosine(n) | :cardioid(n) | :gaussian(n) => n >= 0.0 and n.is_finite()
  }
}

internal fn Lobe.integral(self) -> F64 {
  match self {
    :point => 1.0
    :cone(angle) => 4.0 * pi * (angle / 2.0).sin().powi(2)
    :cosine(power) => 2.0 * pi / (power + 1.0)
    :cardioid(power) => 4.0 * pi / (power + 1.0)
    :gaussian(sharpness) if sharpness == 0.0 => 4.0 * pi
    :gaussian(sharpness) => 2.0 * pi * (-(-2.0 * sharpness).expm1() / sharpness)
  }
}

// The integral of the lobe's square, which is a lobe of the same kind.
internal fn Lobe.energy(self) -> F64 {
  claim if @is_valid() and @integral().is_finite() and self is not :gaussian(_) {
    not result.is_nan()
  }

  match self {
    :point => F64.infinity()
    :cone(_) => @integral()
    :cosine(power) => Lobe.cosine(2.0 * power).integral()
    :cardioid(power) => Lobe.cardioid(2.0 * power).integral()
    :gaussian(sharpness) => Lobe.gaussian(2.0 * sharpness).integral()
  }
}

// The energy of the bands above `limit`, to about four digits. It's for when that's a small share
// of the lobe's, and otherwise it may be slow.
internal fn Lobe.faint_tail(self, limit: Band) -> F64 {
  // A cone's bands die away too slowly to add up. But above band 0 they're as strong as those of
  // the hole that it leaves, and the narrower of the two has no faint tail.
  if self is :cone(angle) {
    narrow = Lobe.cone(min(angle, pi - angle))
    return narrow.energy() - narrow.energy_of_bands(0, limit)
  }

  var total = 0.0, done = limit
  while Band.of(2 * done + 4) is some(next) {
    added = @energy_of_bands(done + 1, next)
    total += added
    if not (added > 1e-4 * total) { break }
    done = next
  }

  total
}

fn Lobe.energy_of_bands(self, first: Size, last: Band) -> F64 {
  gains = @gains(last)
  scale = @integral()
  var total = 0.0
  for band in first..=last { total += F64(2 * band + 1) * (scale * gains[band]).powi(2) }
  total / (4.0 * pi)
}

// How strong each band is, compared with that band of a point with the same integral. This is the
// mean of the band's Legendre polynomial over the lobe, so it's from -1 to 1, and 1 for band 0.
internal fn Lobe.gains(self, highest_band: Band) -> List<F64> {
  claim result.size == highest_band + 1 and result[0] == 1.0

  match self {
    :point => List.filled(highest_band + 1, 1.0)
    :cone(angle) => {
      cos = angle.cos()
      recurrence(highest_band, (1.0 + cos) / 2.0, (l, last, earlier) => {
        ((2.0 * l - 1.0) * cos * last - (l - 2.0) * earlier) / (l + 1.0)
      })
    }
    :cosine(n) => recurrence(highest_band, (n + 1.0) / (n + 2.0), (l, _, earlier) => {
      earlier * ((n - l + 2.0) / (n + l + 1.0))
    })
    :cardioid(n) => recurrence(highest_band, n / (n + 2.0), (l, last, _) => {
      last * ((n - l + 1.0) / (n + l + 1.0))
    })
    :gaussian(sharpness) => gaussian_gains(sharpness, highest_band)
  }
}

// Starts with 1 and `second`, and gives `next` each later band and the two gains below it.
fn recurrence(highest_band: Band, second: F64, next: fn(F64, F64, F64) -> F64) -> List<F64> {
  claim result.size == highest_band + 1 and result[0] == 1.0

  var gains = List.filled(highest_band + 1, 1.0)
  if highest_band >= 1 { gains[1] = second }
  for band in 2..=highest_band {
    gains[band] = next(F64(band), gains[band - 1], gains[band - 2])
  }

  gains
}

// These are ratios of modified Bessel functions. Their recurrence magnifies errors by about
// exp(band^2 / sharpness) on the way up, so unless the lobe is that sharp, it's run downward.
fn gaussian_gains(sharpness: F64, highest_band: Band) -> List<F64> {
  claim result.size == highest_band + 1 and result[0] == 1.0

  if sharpness > F64(highest_band * highest_band + 1) {
    second = 1.0 / sharpness.tanh() - 1.0 / sharpness
    return recurrence(highest_band, second, (l, last, earlier) => {
      earlier - (2.0 * l - 1.0) / sharpness * last
    })
  }

  // From this far up, the first guess's error has shrunk below rounding before it's used.
  start = 7 * highest_band + 30
  var gains = List.filled(highest_band + 1, 1.0), ratio = 0.0
  for band in reverse 1..start {
    ratio = sharpness / (F64(2 * band + 1) + sharpness * ratio)
    if band <= highest_band { gains[band] = ratio }
  }

  for band in 1..=highest_band { gains[band] *= gains[band - 1] }
  gains
}
