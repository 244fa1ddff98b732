// Measures how far the ground falls on circles about one direction.

import math { tau }
import vectors { Vec3, vec3 }
import ./terrain { Terrain }

// `east` and `north` are any two directions at right angles to `middle` and each other.
pub type Surroundings {
  terrain: read Terrain,
  middle: Vec3<F64>,
  east: Vec3<F64>,
  north: Vec3<F64>,
  height: F64,
}

pub fn Surroundings.of(terrain: Terrain, middle: Vec3<F64>) -> Surroundings {
  aside = middle.cross(if middle.z.abs() < 0.5 { vec3(0.0, 0.0, 1.0) } else { vec3(1.0, 0.0, 0.0) })
  east = aside / aside.length()
  Surroundings {
    terrain,
    middle,
    east,
    north: middle.cross(east),
    height: terrain.height_at(middle),
  }
}

// How far the ground is below the middle.
fn Surroundings.fall_at(self, radius: F64, bearing: F64) -> F64 {
  outward = @east * bearing.cos() + @north * bearing.sin()
  @height - @terrain.height_at(@middle * radius.cos() + outward * radius.sin())
}

// A part of a circle, with the fall at each end.
type Arc { start: F64, width: F64, first_fall: F64, last_fall: F64 }

fn Arc.least_fall(self) -> F64 { min(@first_fall, @last_fall) }

fn is_higher(a: Arc, b: Arc) -> Bool { a.least_fall() < b.least_fall() }

// Whether the ground is more than `threshold` below the middle, all the way round that circle.
pub fn Surroundings.falls_all_round(self, radius: F64, threshold: F64) -> Bool {
  // That's over two samples for each wave that the circle could have.
  count = 16 + (8.0 * radius * F64(@terrain.highest_band)).to_int_clamped(0, 1 << 30)
  step = tau / F64(count)
  var arcs = Heap<Arc>(), last_fall = @fall_at(radius, 0.0), least = last_fall, most = last_fall
  for i in 0..count {
    if not (last_fall > threshold) { return false }
    next_fall = @fall_at(radius, F64(i + 1) * step)
    arcs.push(
      Arc { start: F64(i) * step, width: step, first_fall: last_fall, last_fall: next_fall },
      is_higher,
    )
    (last_fall, least, most) = (next_fall, min(least, next_fall), max(most, next_fall))
  }

  // A ridge is likely to cross between two samples, but those waves can only bend so sharply.
  while arcs.pop(is_higher) is some(arc) {
    if not (arc.least_fall() > threshold) { return false }
    if arc.least_fall() - (most - least) * (arc.width / step).powi(2) > threshold { continue }

    width = arc.width / 2.0
    middle_fall = @fall_at(radius, arc.start + width)
    arcs.push(Arc { ..arc, width, last_fall: middle_fall }, is_higher)
    arcs.push(Arc { ..arc, start: arc.start + width, width, first_fall: middle_fall }, is_higher)
  }

  true
}
