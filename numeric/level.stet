// Flattens a direction onto the plane at right angles to another, and proves that rounding doesn't
// spoil the result.

import vectors { Vec3 }

type Vector = Vec3<F64>

// Nearer to up than this many radians, the rounding of a cross product could decide its direction.
const min_tilt = 1e-13

spec fn is_within(v: Vector, limit: F64) -> Bool {
  v.x.abs() <= limit and v.y.abs() <= limit and v.z.abs() <= limit
}

pub spec fn is_unit(v: Vector) -> Bool { is_within(v, 1.01) and (v.dot(v) - 1.0).abs() <= 1e-14 }

// The unit vector along what's left of `lean` without its part along `up`. Subtracting that part
// would leave its rounding behind, which would tilt the result if little else were left.
pub fn flattened(lean: Vector, up: Vector) -> Vector? {
  proved require is_unit(lean), is_unit(up)

  claim if result is some(level) { is_unit(level) and level.dot(up).abs() <= 1e-14 }

  across = up.cross(lean)
  if across.length() < min_tilt { return none }
  proof normalizing(across)

  side = across / across.length()

  // At the least tilt, `side` is only roughly level. That's enough to keep `ahead` long.
  prove side.dot(up).abs() <= 0.2

  ahead = side.cross(up)
  proof crossing(side, up)
  proof crossing_widely(side, up)
  proof normalizing(ahead)
  proof normalizing_level(ahead, up)
  ahead / ahead.length()
}

proof fn crossing(a: Vector, b: Vector) {
  require is_within(a, 1.01), is_within(b, 1.01)

  claim is_within(a.cross(b), 3.0)
  claim a.cross(b).dot(a).abs() <= 3e-15 and a.cross(b).dot(b).abs() <= 3e-15
}

proof fn crossing_widely(a: Vector, b: Vector) {
  require is_unit(a), is_unit(b), a.dot(b).abs() <= 0.2

  claim a.cross(b).length() >= 0.9

  // This is Lagrange's identity.
  prove (a.cross(b).dot(a.cross(b)) - (a.dot(a) * b.dot(b) - a.dot(b) * a.dot(b))).abs() <= 1e-12
}

pub proof fn normalizing(v: Vector) {
  require is_within(v, 3.0), v.length() >= min_tilt

  claim is_unit(v / v.length())

  prove ((v / v.length()).dot(v / v.length()) - 1.0).abs() <= 1e-14
}

proof fn normalizing_level(v: Vector, up: Vector) {
  require is_within(v, 3.0), is_within(up, 1.01), v.length() >= 0.9, v.dot(up).abs() <= 3e-15

  claim (v / v.length()).dot(up).abs() <= 1e-14
}

// A vector that's divided by its largest component is easy to normalize.
pub proof fn dividing_by_largest(v: Vector) {
  require v.is_finite(), v.max_abs_component() != 0.0

  spec largest = v.max_abs_component()
  spec moderate = v / largest

  claim is_within(moderate, 1.0) and moderate.length() >= 0.9

  prove is_within(moderate, 1.0)
  prove largest / largest == 1.0 and -largest / largest == -1.0
  prove v.x.abs() == largest or v.y.abs() == largest or v.z.abs() == largest
  prove if v.x.abs() == largest { moderate.x.abs() == 1.0 }
  prove if v.y.abs() == largest { moderate.y.abs() == 1.0 }
  prove if v.z.abs() == largest { moderate.z.abs() == 1.0 }
}

pub proof fn normalizing_moderate(v: Vector) {
  require is_within(v, 1.0), v.length() >= 0.9

  claim is_unit(v / v.length())
  claim if v.normalize() is some(along) { is_unit(along) }

  normalizing(v)
}

pub proof fn level_at_any_length(level: Vector, up: Vector) {
  require is_unit(level), is_within(up, 1.0), up.length() >= 0.9
  require level.dot(up / up.length()).abs() <= 1e-14

  claim level.dot(up).abs() <= 1e-13
}
