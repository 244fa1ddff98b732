import harmonics { Direction, Expansion, Peak }
import math { tau }
import vectors { vec3 }
import ./helpers {
  cardioid, fitted_constant, is_along, point, power, raised, random_directions, random_expansion,
  ridge, slope, turned_about, two_talkers,
}

const axis = vec3(1.0, 2.0, 3.0)
const up = vec3(0.0, 0.0, 1.0)

// Whether these are the peaks, in any order, with their values to six places.
fn are_peaks(found: [Peak], expected: [(F64, Direction)], tolerance: F64 = 1e-9) -> Bool {
  found.size == expected.size and expected.all(((value, toward)) => {
    found.any(
      peak => peak.value.is_near(value, 5e-7) and is_along(peak.direction, toward, tolerance)
    )
  })
}

test "a slope has one peak, at any size" {
  (size, uphill) = (each(1.0, 1e100, 1e-200, 1e153, 1e-305), vec3(1.0, 2.0, 2.0))
  f = raised(slope(uphill), 2.0).scaled(size)
  expect f.peaks() is [peak]
    and (peak.value / size).is_near(5.0, 1e-13)
    and is_along(peak.direction, uphill, 1e-10)
  expect f.peaks(6.0 * size).is_empty()
}

test "two talkers are two peaks, and the louder comes first" {
  loud = two_talkers().peaks(at_least: 1.0)
  expect are_peaks(
    loud,
    [(2.116236, vec3(0.99952, -0.03109, 0.0)), (1.753640, vec3(-0.04306, 0.99907, 0.0))],
    1e-5,
  )
  expect loud[0].value > loud[1].value
  expect two_talkers().peaks(loud[1].value) == loud
  expect two_talkers().peaks().size > 2
}

test "equal peaks are each listed once, even if they're negative" {
  xyz = slope(vec3(1.0, 0.0, 0.0)).times(slope(vec3(0.0, 1.0, 0.0))).times(slope(up))
  corners = [
    vec3(1.0, 1.0, 1.0),
    vec3(1.0, -1.0, -1.0),
    vec3(-1.0, 1.0, -1.0),
    vec3(-1.0, -1.0, 1.0),
  ]
  expect are_peaks(xyz.peaks(), corners.map(corner => (0.192450, corner)))
  expect are_peaks(raised(xyz, -1.0).peaks(), corners.map(corner => (-0.807550, corner)))
  expect xyz.peaks() == xyz.peaks() and xyz.dominant_direction() is none
}

test "the ring around a point isn't a peak, however it's turned" {
  angle = each(0.0, 1.0)
  pole = turned_about(up, axis, angle)
  expect are_peaks(point(up, 4).rotated_about(axis, angle).peaks(), [
    (1.989437, pole),
    (0.397887, -pole),
  ])
}

test "a level ridge isn't a peak, however flat it is or small its ring" {
  (toward, angle, exponent) = (each(up, axis), each(tau / 4.0, 1.0, 0.1, 0.03), each(2, 4))

  // That hollow is too shallow to be more than rounding.
  if exponent == 4 and angle < 0.2 { return }
  expect raised(ridge(toward, angle.cos(), exponent), 1.0).peaks().is_empty()
}

test "a ridge that's slightly tilted has one peak" {
  (tilt, toward) = (each(1e-6, 1e-3), vec3(0.8, 0.0, 0.6))
  f = ridge(up, 0.6, each(2, 4)).plus(slope(toward).scaled(tilt))
  expect are_peaks(f.peaks(), [(tilt, toward)], 1e-7)
}

test "a flat top is one peak" {
  (toward, exponent) = (each(up, axis), each(2, 3, 4))
  f = power(raised(slope(-toward / toward.length()), 1.0), exponent).scaled(-1.0)
  expect are_peaks(f.peaks(), [(0.0, toward)], [1e-4, 3e-3, 3e-2][exponent - 2])
}

test "a shoulder isn't a peak, and nor is a plain" {
  toward = each(up, axis / axis.length())
  expect are_peaks(power(slope(toward), 3).peaks(), [(1.0, toward)])
  expect are_peaks(Expansion.from_lobe(:cardioid(10.0), toward, 10).kept.peaks(), [(1.0, toward)])
}

// Along the equator this is y^3 - 3 half^2 y, whose peak is 2 * half from the pass beside it.
test "a peak is found just above a shoulder" {
  (half, y) = (2e-3, slope(vec3(0.0, 1.0, 0.0)))
  f = power(y, 3).minus(y.scaled(3.0 * half * half)).plus(ridge(up, 0.0, 2))
  expect are_peaks(
    f.peaks(),
    [
      (1.0 - 3.0 * half * half, vec3(0.0, 1.0, 0.0)),
      (0.0, vec3(1.0, -half, 0.0)),
      (0.0, vec3(-1.0, -half, 0.0)),
    ],
    1e-8,
  )
}

test "a faint slope on a large constant has its peak" {
  expect are_peaks(raised(slope(axis).scaled(1e-9), 288.0).peaks(), [(288.0, axis)])
}

test "rounding makes no peaks" {
  expect Expansion.constant(1.0).peaks().is_empty()
  expect fitted_constant().peaks().is_empty()
  expect Expansion.from_weights(fitted_constant().weights).peaks().is_empty()
  expect two_talkers().minus(two_talkers().rotated_about(axis, tau)).peaks().is_empty()
}

// The ring is roughened by about 1e-8, which is well above the tolerance's billionth.
test "rounding makes no peaks on a ring that was swamped by a glare" {
  glare = two_talkers().rotated_about(axis, 1.0).scaled(1e8)
  recovered = point(axis, 4).plus(glare).minus(glare)
  expect are_peaks(recovered.peaks(), [(1.989437, axis), (0.397887, -axis)], 1e-6)
}

test "a least value that isn't finite is refused, even by a constant" {
  f = each(two_talkers(), Expansion.constant(1.0))
  expect f.peaks(each(F64.nan(), F64.infinity(), -F64.infinity())) fails :not_finite
}

// Its slightest peak falls by about a billionth before the ground rises to a shoulder. Whether that
// counted once depended on where the circles' samples fell.
test "a peak that's only just listed is listed however it's turned" {
  bumps = random_expansion(3, 3000808).scaled(0.0001516200115704344)
  f = Expansion.from_weights(power(random_expansion(3, 3000807), 3).weights).plus(bumps)
  expect f.rotated_about(axis, F64(each(1..=8))).peaks().size == f.peaks().size
}

// Minus a square is 0 all round a loop, here an oval around the z axis, and is lower elsewhere.
fn has_no_peak_on_loop(stretch: Int, width_squared: F64, seed: Int) -> Bool {
  y = slope(vec3(0.0, 1.0, 0.0))
  bowl = y.times(y).minus(raised(slope(up), -1.0).scaled(F64(0.5).powi(stretch)))
  f = power(raised(bowl, -width_squared), 2).scaled(-1.0)
  f.rotated_about(random_directions(1, seed)[0], 1.0).peaks().all(peak => peak.value < -1e-12)
}

test "the tip of a thin, level loop isn't a peak" { expect has_no_peak_on_loop(5, 2.5e-4, 3) }

type Stretch = Int where 0 <= it <= 8
type Width = Int where 0 <= it <= 2

test "no point of a level loop is a peak, however small or thin it is" (
  stretch: Stretch,
  width: Width,
  seed: u32,
) {
  set_time_limit(120s)
  expect has_no_peak_on_loop(stretch, [1e-2, 1e-3, 2.5e-4][width], seed)
}

fn is_one_or_two(peaks: [Peak], value: F64, toward: Direction, tolerance: F64) -> Bool {
  1 <= peaks.size <= 2
    and peaks.all(
      peak => peak.value.is_near(value, 5e-7) and is_along(peak.direction, toward, tolerance)
    )
}

fn pair_of_talkers(half_apart: F64, band: Int) -> Expansion {
  point(vec3(half_apart, 0.0, 1.0), band).plus(point(vec3(-half_apart, 0.0, 1.0), band))
}

test "two equal talkers that are just merging have a main peak" {
  expect is_one_or_two(pair_of_talkers(0.2641, 8).peaks(at_least: 1.0), 5.991161, up, 0.005)
  expect is_one_or_two(pair_of_talkers(1.141735, 2).peaks(), 0.594037, up, 0.02)
}

// Whether two talkers this far apart have a dip midway between them.
fn have_parted(half_apart: F64, band: Int) -> Bool {
  f = pair_of_talkers(half_apart, band)
  f.value_at(vec3(1e-4, 0.0, 1.0)) > f.value_at(up)
}

type TalkerBand = Int where 2 <= it <= 6
type Nudge = Int where -50 <= it <= 150

test "talkers have one or two main peaks at every separation as they merge" (
  band: TalkerBand,
  nudge: Nudge,
  seed: u32,
) {
  var merged = 0.0, parted = 2.5 / F64(band)
  while parted - merged > 1e-9 {
    middle = (merged + parted) / 2.0
    if have_parted(middle, band) { parted = middle } else { merged = middle }
  }

  f = pair_of_talkers(parted * (1.0 + 5e-7 * F64(nudge)), band)
  (top, pole) = (f.highest().value, random_directions(1, seed)[0])
  peaks = f.rotated_about(pole, 1.0).peaks(at_least: 0.9 * top)
  expect is_one_or_two(peaks, top, turned_about(up, pole, 1.0), 0.04)
}

type TopCount = Int where 2 <= it <= 4
type Depth = Int where 0 <= it <= 100

// Along the equator, this is minus the square of a Chebyshev polynomial in y. So it has a row of
// equal tops about x, and another opposite, with passes of 1e-13 to 1e-8 between them.
test "a row of equal tops has a peak, however slight the passes between them" (
  count: TopCount,
  depth: Depth,
  seed: u32,
) {
  set_time_limit(120s)
  pass = F64(10).pow(F64(depth) / 20.0 - 13.0)
  half_length = 2.0 * (pass / 4.0).pow(0.5 / F64(count))
  var row = Expansion.constant(1.0)
  for i in 0..count {
    place = half_length * ((F64(i) + 0.5) * tau / 2.0 / F64(count)).cos()
    row = row.times(raised(slope(vec3(0.0, 1.0, 0.0)), -place))
  }

  f = ridge(up, 0.0, 2).minus(row.times(row))
  pole = random_directions(1, seed)[0]
  peaks = Expansion.from_weights(f.weights).rotated_about(pole, 1.0).peaks(at_least: -1e-12)
  ahead = turned_about(vec3(1.0, 0.0, 0.0), pole, 1.0)
  for side in [ahead, -ahead] {
    expect 1 <= peaks.count(peak => is_along(peak.direction, side, 2.0 * half_length)) <= count
  }
}

test "a round top near a shoulder of the same height is listed, however it's turned" {
  (gap, angle, pole) = (each(0.06, 0.03), each(0.0, 1.0), vec3(0.0, 1.0, 0.0))
  shoulder = power(Expansion.from_weights([0.0, 0.0, -gap, 1.0]), 3)
  peaks =
    shoulder.times(cardioid(1, -up)).times(cardioid(28, up)).rotated_about(pole, angle).peaks()
  expect peaks is [_, second]
    and second.value.is_near(0.0, 1e-15)
    and is_along(second.direction, turned_about(up, pole, angle), 5e-7)
  if gap == 0.06 and angle == 1.0 {
    expect are_peaks(peaks[..1], [(0.000108, vec3(0.999868, 0.0, -0.016236))], 1e-6)
  }
}

type GlareBand = Int where 1 <= it <= 12
type Brightness = Int where 6 <= it <= 13

test "rounding makes no peak on a ring, whatever glare swamped it" (
  band: GlareBand,
  brightness: Brightness,
  is_product: Bool,
  seed: u32,
) {
  set_time_limit(120s)
  glare = random_expansion(band, seed).scaled(F64(10).powi(brightness))
  swamped = ridge(axis, 0.6, 2).plus(glare)
  expect (if is_product { swamped.times(Expansion.constant(1.0)) } else { swamped }).minus(glare)
    .peaks()
    .is_empty()
}
