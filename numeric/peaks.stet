// Tells peaks from the other tops that a search finds. A circle about a top is low if the ground
// falls by more than the tolerance all the way round it. A top is a peak if it has a low circle
// with nothing higher inside, and isn't on a level ring.
//
// The circles are the same whichever way the function is turned, and the search's cells aren't. So
// it's the circles that decide whether a slight peak counts.

import vectors { vec3 }
import ./search { Top }
import ./surroundings { Surroundings }
import ./terrain { Terrain, tolerance_share }

// Highest first. A fall only counts if it's more than `doubt`.
pub fn of(terrain: Terrain, doubt: F64) -> List<Top> {
  var tops = search.tops(terrain)
  tops.sort_by(top => -top.height)
  highest = tops.first() else return []

  var survey = Survey.new(terrain, highest, doubt), peaks = List<Top>()
  in_turn = with_ties_broken(tops, survey.tolerance)
  for i, top in in_turn {
    radius = survey.peak_radius(top, in_turn[..i]) else continue
    peaks.push_unique(highest_near(top, radius, tops))
  }

  peaks.sort_by(peak => -peak.height)
  peaks
}

// Breaks ties, by up to a tenth of the tolerance. It's along no likely axis of symmetry.
const tilt = vec3(0.036, 0.048, 0.08)

// A ridge has thousands of level tops. A slight tilt takes them in order along it, so that nearly
// all come just after a neighbor that leaves them no room for a circle.
fn with_ties_broken(tops: [Top], tolerance: F64) -> List<Top> {
  tops.sorted_by(top => -top.height - tolerance * top.direction.dot(tilt))
}

// On a flat top, the tilt may have favored a place that isn't quite the highest.
fn highest_near(top: Top, radius: F64, highest_first: [Top]) -> Top {
  highest_first.first_where(other => are_within(top, other, radius)) else top
}

fn are_within(a: Top, b: Top, radius: F64) -> Bool {
  (a.direction - b.direction).length_squared() <= radius * radius
}

// What all the tops of one terrain are judged by.
type Survey {
  terrain: read Terrain,
  tolerance: F64,              // Only a fall of more than this counts.
  least_radius: F64,           // No smaller circle can be low.
  bottoms: List<Top>? = none,  // These take a second search, which is seldom needed.
}

fn Survey.new(terrain: Terrain, highest: Top, doubt: F64) -> Survey {
  // Neither of these is more than the gap, and they save a search for the lowest.
  gap = max(highest.height, 2.0 * terrain.typical_height())
  Survey {
    terrain,
    tolerance: max(tolerance_share * gap, doubt),

    // This follows from Bernstein's inequality, which limits how sharply those bands can curve.
    least_radius: tolerance_share.sqrt() / F64(terrain.highest_band),
  }
}

// The radius of the circle that makes the top a peak, if there is one. `higher` has the tops that
// beat it once ties are broken.
fn Survey.peak_radius(edit self, top: Top, higher: [Top]) -> F64? {
  first_radius = @first_radius(top)
  room = try room_among(top, higher, first_radius)
  around = Surroundings.of(@terrain, top.direction)
  radius = try @first_low_radius(around, first_radius, room)
  if @is_on_ring(top, around, radius) { none } else { radius }
}

// ---- Finding a low circle ----

// The circles' radii are this, in radians, and its halves. A top that's still level so far out is a
// plain, and rounding would decide where on it the peak was.
const widest_radius = 0.25

// The smallest of those radii that's worth trying, or else the widest. The search has measured a
// line through the top. If that's level within the tolerance, any circle that's too small to clear
// it crosses it, and can't be low there.
fn Survey.first_radius(self, top: Top) -> F64 {
  level_length = if top.spread <= @tolerance { top.length } else { 0.0 }
  needed = max(level_length, @least_radius)
  var radius = widest_radius
  while radius / 2.0 >= needed { radius /= 2.0 }
  radius
}

// The distance to the nearest higher top. There's none if that's within `needed`.
fn room_among(top: Top, higher: [Top], needed: F64) -> F64? {
  var least = F64.infinity()
  for _, other in reverse higher {
    if are_within(top, other, needed) { return none }
    least = min(least, (top.direction - other.direction).length_squared())
  }

  least.sqrt()
}

fn Survey.first_low_radius(self, around: Surroundings, first_radius: F64, room: F64) -> F64? {
  var radius = first_radius
  while radius <= widest_radius and radius < room {
    if around.falls_all_round(radius, @tolerance) { return radius }
    radius *= 2.0
  }

  none
}

// ---- Ruling out rings ----

// A circle that goes right round a small, level ring is low too. But the ground stays level along a
// ring, where it starts to fall round a peak. A row of equal tops can be just as level, so there
// also has to be a hollow for the ring to go round.
fn Survey.is_on_ring(edit self, top: Top, around: Surroundings, low_radius: F64) -> Bool {
  not @starts_to_fall(around, low_radius) and @has_hollow_near(top, low_radius)
}

// Inside a low circle, each radius that's tried is this share of the one before.
const fine_step = 0.8

// Two fine steps. A ring whose hollow is as deep as the tolerance is wider than this share of its
// tightest low circle, so a circle of this share or less crosses it.
const crossing_share = 0.64

// Whether some circle that would cross a ring is slightly low. None can be if there is a ring.
// Another top of the same height may spoil a few of them, but not all.
fn Survey.starts_to_fall(self, around: Surroundings, low_radius: F64) -> Bool {
  // A fall grows as the square of the distance, so a hundredth of it needs a tenth of the room.
  var radius = crossing_share * @tightened(around, low_radius)
  while radius >= @least_radius / 10.0 {
    if around.falls_all_round(radius, @tolerance / 100.0) { return true }
    radius *= fine_step
  }

  false
}

// The first low circle was found by doubling, so it can be nearly twice as wide as it has to be.
// Two fine steps take up that slack. A third would be about back at the half, which wasn't low.
fn Survey.tightened(self, around: Surroundings, low_radius: F64) -> F64 {
  var radius = low_radius
  for _ in 0..2 {
    if around.falls_all_round(fine_step * radius, @tolerance) { radius *= fine_step }
  }

  radius
}

// A search for bottoms also gives places that are merely level, as on the top itself. So a hollow
// has to be clearly lower than the top. A tenth of the tolerance is well over what a search can
// tell apart, and well under the depth from which a ring mustn't be listed.
fn Survey.has_hollow_near(edit self, top: Top, radius: F64) -> Bool {
  if @bottoms is none { @bottoms = search.bottoms(@terrain) }
  least_depth = @tolerance / 10.0
  @bottoms is some(bottoms)
    and bottoms.any(
      bottom => are_within(top, bottom, radius) and top.height - bottom.height > least_depth
    )
}
