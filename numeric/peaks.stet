// Tells peaks from the other tops that a search finds. A top is a peak if the ground is clearly
// lower all the way round some circle about it, and nothing inside that is higher.
//
// The circles are the same whichever way the function is turned, and the search's cells aren't. So
// it's the circles that decide whether a slight peak counts.

import math { tau }
import vectors { Vec3, vec3 }
import ./search { Top }
import ./terrain { Terrain, tolerance_share }

// The circles' radii are this, in radians, and its halves. A top that's still level so far out is a
// plain, and rounding would decide where on it the peak was.
const widest_radius = 0.25

// Breaks ties, by up to a tenth of the least fall that counts. It's along no likely axis of
// symmetry.
const tilt = vec3(0.036, 0.048, 0.08)

// Highest first. A fall only counts if it's more than `doubt`.
pub fn of(terrain: Terrain, doubt: F64) -> List<Top> {
  var tops = search.tops(terrain)
  tops.sort_by(top => -top.height)
  highest = tops.first() else return []

  // Neither of these is more than the gap, and they save a search for the lowest.
  fall = max(tolerance_share * max(highest.height, 2.0 * terrain.typical_height()), doubt)

  // By Bernstein's inequality, nothing falls by the tolerance within a smaller circle.
  least_radius = tolerance_share.sqrt() / F64(terrain.highest_band)

  // A ridge has thousands of level tops. A slight tilt takes them in order along it, so that nearly
  // all come just after a neighbor that leaves them no room for a circle.
  in_turn = tops.sorted_by(top => -top.height - fall * top.direction.dot(tilt))

  var peaks = List<Top>(), hollows = Hollows { terrain }
  for i, top in in_turn {
    start =
      circle_from(if top.spread <= fall { max(top.length, least_radius) } else { least_radius })
    room = room_among(top, in_turn[..i], start) else continue
    around = Surroundings.of(terrain, top.direction)
    radius = around.first_low_circle(start, room, fall) else continue

    // A circle that goes right round a small, level ring is low too.
    is_ring = not around.starts_to_fall(least_radius, radius, fall)
      and hollows.any_beside(top, radius, fall)
    if is_ring { continue }

    // On a flat top, the tilt may have favored a place that isn't quite the highest.
    peaks.push_unique(tops.first_where(other => are_within(top, other, radius)) else top)
  }

  peaks.sort_by(peak => -peak.height)
  peaks
}

fn are_within(a: Top, b: Top, radius: F64) -> Bool {
  (a.direction - b.direction).length_squared() <= radius * radius
}

// The radius of the first circle that's at least this large, or else of the widest.
fn circle_from(least_radius: F64) -> F64 {
  var radius = widest_radius
  while radius / 2.0 >= least_radius { radius /= 2.0 }
  radius
}

// The distance to the nearest of the tops that came earlier. There's none if it's within `needed`.
fn room_among(top: Top, earlier: [Top], needed: F64) -> F64? {
  var least = F64.infinity()
  for _, other in reverse earlier {
    if are_within(top, other, needed) { return none }
    least = min(least, (top.direction - other.direction).length_squared())
  }

  least.sqrt()
}

// The places that are lower than all around. They take a second search, which is seldom needed.
type Hollows { terrain: read Terrain, found: List<Top>? = none }

// A ring always goes round a hollow. A row of equal tops can be just as level, but doesn't.
fn Hollows.any_beside(edit self, top: Top, radius: F64, fall: F64) -> Bool {
  if @found is none { @found = search.tops(@terrain.upside_down()) }
  @found is some(hollows)
    and hollows.any(
      hollow => are_within(top, hollow, radius) and top.height + hollow.height > fall / 10.0
    )
}

// `east` and `north` are any two directions at right angles to `middle` and each other.
type Surroundings {
  terrain: read Terrain,
  middle: Vec3<F64>,
  east: Vec3<F64>,
  north: Vec3<F64>,
  height: F64,
}

fn Surroundings.of(terrain: Terrain, middle: Vec3<F64>) -> Surroundings {
  aside = middle.cross(if middle.z.abs() < 0.5 { vec3(0.0, 0.0, 1.0) } else { vec3(1.0, 0.0, 0.0) })
  east = aside / aside.length()
  Surroundings {
    terrain,
    middle,
    east,
    north: middle.cross(east),
    height: terrain.height_at(middle),
  }
}

// The radius of the smallest circle that's low all the way round.
fn Surroundings.first_low_circle(self, start: F64, room: F64, fall: F64) -> F64? {
  var radius = start
  while radius <= widest_radius and radius < room {
    if @falls_all_round(radius, fall) { return radius }
    radius *= 2.0
  }

  none
}

// Whether some circle that's well inside the first low one is slightly low too. A level ring
// crosses every one of those. Another top of the same height may spoil a few, but not all.
fn Surroundings.starts_to_fall(self, least_radius: F64, low_radius: F64, fall: F64) -> Bool {
  var radius = low_radius
  for _ in 0..2 {
    if @falls_all_round(0.8 * radius, fall) { radius *= 0.8 }
  }

  // A hundredth of the fall needs a tenth of the room.
  radius *= 0.64
  while radius >= least_radius / 10.0 {
    if @falls_all_round(radius, fall / 100.0) { return true }
    radius *= 0.8
  }

  false
}

// How far the ground is below the middle.
fn Surroundings.fall_at(self, radius: F64, bearing: F64) -> F64 {
  outward = @east * bearing.cos() + @north * bearing.sin()
  @height - @terrain.height_at(@middle * radius.cos() + outward * radius.sin())
}

// A part of a circle, with the fall at each end.
type Arc { start: F64, width: F64, first_fall: F64, last_fall: F64 }

fn Arc.least_fall(self) -> F64 { min(@first_fall, @last_fall) }

fn is_higher(a: Arc, b: Arc) -> Bool { a.least_fall() < b.least_fall() }

fn Surroundings.falls_all_round(self, radius: F64, fall: F64) -> Bool {
  // That's over two samples for each wave that the circle could have.
  count = 16 + (8.0 * radius * F64(@terrain.highest_band)).to_int_clamped(0, 1 << 30)
  step = tau / F64(count)
  var arcs = Heap<Arc>(), last_fall = @fall_at(radius, 0.0), least = last_fall, most = last_fall
  for i in 0..count {
    if not (last_fall > fall) { return false }
    next_fall = @fall_at(radius, F64(i + 1) * step)
    arcs.push(
      Arc { start: F64(i) * step, width: step, first_fall: last_fall, last_fall: next_fall },
      is_higher,
    )
    (last_fall, least, most) = (next_fall, min(least, next_fall), max(most, next_fall))
  }

  // A ridge is likely to cross between two samples, but those waves can only bend so sharply.
  while arcs.pop(is_higher) is some(arc) {
    if not (arc.least_fall() > fall) { return false }
    if arc.least_fall() - (most - least) * (arc.width / step).powi(2) > fall { continue }

    width = arc.width / 2.0
    middle_fall = @fall_at(radius, arc.start + width)
    arcs.push(Arc { ..arc, width, last_fall: middle_fall }, is_higher)
    arcs.push(Arc { ..arc, start: arc.start + width, width, first_fall: middle_fall }, is_higher)
  }

  true
}
