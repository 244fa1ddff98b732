// Tells peaks from the other tops that a search finds. A top is a peak if the ground is clearly
// lower all the way round some circle about it, and nothing inside that is higher.
//
// The circles are the same whichever way the function is turned, and the search's cells aren't. So
// it's the circles that decide whether a slight peak counts.

import math { tau }
import vectors { Vec3, vec3 }
import ./search { Top }
import ./terrain { Terrain, tolerance_share }

// The circles' radii are this, in radians, and its halves. A top that's still level so far out is a
// plain, and rounding would decide where on it the peak was.
const widest_radius = 0.25

// Highest first. A fall only counts if it's more than `doubt`.
pub fn of(terrain: Terrain, doubt: F64) -> List<Top> {
  var tops = search.tops(terrain)
  tops.sort_by(top => -top.height)
  highest = tops.first() else return []

  // Neither of these is more than the gap, and they save a search for the lowest.
  fall = max(tolerance_share * max(highest.height, 2.0 * terrain.typical_height()), doubt)

  // By Bernstein's inequality, nothing falls by the tolerance within a smaller circle.
  least_radius = tolerance_share.sqrt() / F64(terrain.highest_band)

  var peaks = List<Top>(), surveyed = List<(Top, F64)>()
  for i, top in tops {
    // A ridge has thousands of level tops, and one survey does for all those that it takes in.
    is_level = top.spread <= fall
    if is_level and is_covered(top, surveyed, fall) { continue }

    around = Surroundings.of(terrain, top.direction, fall)
    (radius, is_peak) =
      around.survey(if is_level { max(top.length, least_radius) } else { least_radius })
    surveyed.push((top, radius))
    if is_peak and not tops[..i].any(higher => are_within(top, higher, radius)) { peaks.push(top) }
  }

  peaks
}

fn are_within(a: Top, b: Top, radius: F64) -> Bool {
  (a.direction - b.direction).length_squared() <= radius * radius
}

// `surveyed` is highest first, and has the radius of each survey.
fn is_covered(top: Top, surveyed: [(Top, F64)], fall: F64) -> Bool {
  for _, (other, radius) in reverse surveyed {
    if other.height - top.height > fall { return false }
    if are_within(top, other, radius) { return true }
  }

  false
}

// `east` and `north` are any two directions at right angles to `middle` and each other. Ground is
// low if it's under `low_level`.
type Surroundings {
  terrain: read Terrain,
  middle: Vec3<F64>,
  east: Vec3<F64>,
  north: Vec3<F64>,
  low_level: F64,
}

fn Surroundings.of(terrain: Terrain, middle: Vec3<F64>, fall: F64) -> Surroundings {
  aside = middle.cross(if middle.z.abs() < 0.5 { vec3(0.0, 0.0, 1.0) } else { vec3(1.0, 0.0, 0.0) })
  east = aside / aside.length()
  Surroundings {
    terrain,
    middle,
    east,
    north: middle.cross(east),
    low_level: terrain.height_at(middle) - fall,
  }
}

// A negative radius goes the opposite way.
fn Surroundings.height_at(self, radius: F64, bearing: F64) -> F64 {
  outward = @east * bearing.cos() + @north * bearing.sin()
  @terrain.height_at(@middle * radius.cos() + outward * radius.sin())
}

// Tries wider and wider circles. Returns how far it got, and whether that circle was low all round.
fn Surroundings.survey(self, least_radius: F64) -> (F64, Bool) {
  var radius = widest_radius
  while radius / 2.0 >= least_radius { radius /= 2.0 }

  var downhill: F64? = none
  while radius <= widest_radius {
    count = 16 + (8.0 * radius * F64(@terrain.highest_band)).to_int_clamped(0, 1 << 30)
    step = tau / F64(count)
    heights = List.filled_by(count, i => @height_at(radius, F64(i) * step))

    // A circle that went right round a small ring would be low too. But the first way down from a
    // ring leads across its hollow, and up the other side.
    if downhill is none and heights.any(height => height < @low_level) {
      downhill = lowest_bearing(heights)
    }

    if downhill is some(bearing)
        and (@rises_again(radius, bearing) or @rises_again(-radius, bearing)) {
      return (radius, false)
    }

    if @is_low_all_round(radius, heights) { return (radius, true) }
    radius *= 2.0
  }

  (widest_radius, false)
}

// It's found between the samples, by a parabola, so that it hardly depends on where east is.
fn lowest_bearing(heights: [F64]) -> F64? {
  i = try heights.find_min_by(height => height)
  (before, after) = beside(heights, i)
  bend = before + after - 2.0 * heights[i]
  offset = if bend > 0.0 { (before - after) / (2.0 * bend) } else { 0.0 }
  (F64(i) + offset) * tau / F64(heights.size)
}

// The heights on either side of one on a circle.
fn beside(heights: [F64], i: Size) -> (F64, F64) {
  require i < heights.size

  (heights[(i + heights.size - 1) % heights.size], heights[(i + 1) % heights.size])
}

// Whether low ground rises, on the way out from the last circle to this one.
fn Surroundings.rises_again(self, radius: F64, bearing: F64) -> Bool {
  near = @height_at(0.5 * radius, bearing)
  between = @height_at(0.7 * radius, bearing)
  (near < @low_level and between > near)
    or (between < @low_level and @height_at(radius, bearing) > between)
}

// `heights` are evenly spaced round the circle. A ridge is likely to cross it between two of them.
fn Surroundings.is_low_all_round(self, radius: F64, heights: [F64]) -> Bool {
  if not heights.all(height => height < @low_level) { return false }

  step = tau / F64(heights.size)
  for i, height in heights {
    (before, after) = beside(heights, i)
    is_crest = height >= before and height >= after
    if is_crest and not @stays_low_near(radius, F64(i) * step, step, height) { return false }
  }

  true
}

// Closes in on the highest place on a circle that's within `step` of a bearing.
fn Surroundings.stays_low_near(self, radius: F64, bearing: F64, step: F64, height: F64) -> Bool {
  var best = height, best_bearing = bearing, offset = step
  while best < @low_level {
    offset /= 2.0
    before = @height_at(radius, best_bearing - offset)
    after = @height_at(radius, best_bearing + offset)

    // A parabola through these three would rise by far less than they differ.
    if not (best + max((before - best).abs(), (after - best).abs()) >= @low_level) { return true }
    if max(before, after) > best {
      best_bearing += if after > before { offset } else { -offset }
      best = max(before, after)
    }
  }

  false
}
