// Tries rule 6 on generated runs of calls, from both sides. Neither test knows how the package
// estimates its rounding.
import harmonics { Expansion }
import vectors { vec3 }
import extra/space { Quat }
import ./helpers { lamp, pattern, random_expansion }

const axis = vec3(1.0, 2.0, 3.0)

fn cardioid_in_band_4(exponent: F64) -> Expansion {
  Expansion.from_lobe(:cardioid(exponent), axis, 4).kept
}

fn with_energy_1(f: Expansion) -> Expansion {
  if f.energy() < 1e-250 { f } else { f.scaled(1.0 / f.energy().sqrt()) }
}

// Each of these can shrink a function a little, and leave its rounding behind.
type Step =
  | blur
  | sharpen
  | fade(FadedBand)
  | center
  | shade
  | square
  | add_light
  | put_out_light
  | cure

type FadedBand = Int where 0 <= it <= 4
type Repeats = Int where 1 <= it <= 8
type Run = List<(Step, Repeats)> where it.size <= 5

// Everything that goes into a scene is turned by its `frame`, which changes only how it rounds.
type Scene { frame: Quat<F64>, f: Expansion, lights: List<Expansion> = [] }

fn Scene.take_step(edit self, step: Step) {
  @f = match step {
    :blur => @f.blurred(:gaussian(1.0))
    :sharpen => @f.minus(@f.blurred(:gaussian(30.0)))
    :fade(faded) => @f.filtered(band => if band % 3 == faded % 3 { 1e-3 } else { 1.0 })
    :center => @f.minus(@f.truncated(0).kept.scaled(0.999))
    :shade => @f.times_up_to(cardioid_in_band_4(2.0).rotated(@frame), 4).kept
    :square => {
      moderate = with_energy_1(@f)
      moderate.times_up_to(moderate, 4).kept
    }
    :add_light => {
      light = random_expansion(2, @lights.size).scaled(F64(1e-3).powi(@lights.size - 8))
      @lights.push(light.rotated(@frame))
      @f.plus(light.rotated(@frame))
    }
    :cure => @f.cured((@f.mean() + @f.lowest().value) / 2.0).expansion
    :put_out_light => if @lights.is_empty() { @f } else { @f.minus(@lights.remove(0)) }
  }
}

// If one gives a direction, the other's band 1 has to point the same way, to within 25 degrees.
fn agree(f: Expansion, other: Expansion) -> Bool {
  lean = f.dominant_direction(0.0) else return true
  [y, z, x] = other.band(1) else panic("band 1 has three weights")
  lean.dot(vec3(x, y, z)) > 0.9 * x.hypot(y).hypot(z)
}

// The same for a heading, around the axis that the scenes' shade makes them lean along.
fn headings_agree(f: Expansion, other: Expansion) -> Bool {
  heading = f.heading(axis, 0.0) else return true
  [y, z, x] = other.band(1) else panic("band 1 has three weights")
  level = vec3(x, y, z) - axis * (axis.dot(vec3(x, y, z)) / axis.length_squared())
  heading.dot(level) > 0.9 * level.x.hypot(level.y).hypot(level.z)
}

test "a direction that's given doesn't depend on how the calls rounded" (run: Run, seed: u32) {
  tilt = Quat.from_euler(:zyx, 0.4, 1.1, -2.0)
  untilt = Quat.from_euler(:xyz, 2.0, -1.1, -0.4)

  // Bands 0, 2 and 4 of this product are only rounding.
  (a, b) = (random_expansion(1, seed).filtered(band => F64(band)), pattern(2, 1))
  [plain, tilted] = [Quat.from_euler(:zyx, 0.0, 0.0, 0.0), tilt].map(frame => {
    var scene = Scene { frame, f: a.rotated(frame).times(b.rotated(frame)) }
    probe = random_expansion(2, 100).rotated(frame)
    var seen = List<Expansion>()
    for (step, repeats) in run {
      for _ in 0..repeats { scene.take_step(step) }
      seen += [scene.f, scene.f.times(probe)]
    }

    seen
  }) else panic("there are two")

  for i, f in plain {
    other = tilted[i].rotated(untilt)
    expect agree(f, other)
    expect headings_agree(f, other)
  }
}

// None of these magnifies its own rounding, however long it runs.
type Loop = running_mean | wave | spin | tracking | focusing | competition | settling
type Rounds = Int where 0 <= it <= 150
type Faintness = Int where 0 <= it <= 6

fn after_round(kind: Loop, round: Int, f: Expansion, before: Expansion) -> Expansion {
  toward = vec3((0.1 * F64(round)).cos(), (0.1 * F64(round)).sin(), 0.5)
  match kind {
    :running_mean => f.plus(lamp(toward).minus(f).scaled(0.1))
    :wave => f.scaled(2.0).minus(before).plus(f.filtered(band => -0.01 * F64(band * (band + 1))))
    :spin => f.rotated_about(toward, 1.0)
    :tracking => with_energy_1(f.times_up_to(lamp(toward), 4).kept.blurred(:gaussian(20.0)))
    :focusing => with_energy_1(f.times_up_to(f, 4).kept)
    :competition => with_energy_1(f.plus(f.times_up_to(f.blurred(:gaussian(5.0)), 4).kept))
    :settling => with_energy_1(f.times_up_to(f, 4).kept.plus(cardioid_in_band_4(1.0).scaled(0.1)))
  }
}

test "a product still finds a faint lean after a loop that's stable" (
  kind: Loop,
  rounds: Rounds,
  faintness: Faintness,
) {
  var f = lamp(axis), before = f
  for round in 0..rounds { (f, before) = (after_round(kind, round, f, before), f) }
  expect f.dominant_direction() is not none and f.highest().direction is not none

  // An up that's a thousandth of a radian from the lean still leaves it a heading.
  lean = f.dominant_direction() else panic("it has one")
  aside = lean.unit_perpendicular() else panic("the lean has a length of 1")
  expect f.heading(lean + aside * 1e-3) is some(heading) and heading.dot(aside) < -0.999

  faint = f.filtered(band => if band == 1 { F64(0.1).powi(faintness) } else { 1.0 })
  product = faint.times(Expansion.constant(1.0))
  expect product.dominant_direction() is not none and agree(product, f)
}
