// Lights a courtyard. It builds a sky from lobes, moves the sun across it, hides some of it behind
// a wall, and works out how much light falls on a surface that faces each way.
import harmonics { Direction, Expansion, Sample }
import vectors { vec3 }

const highest_band = 20
const up = vec3(0.0, 0.0, 1.0)
const north = vec3(0.0, 1.0, 0.0)
const east = vec3(1.0, 0.0, 0.0)

// Both angles are in degrees, and the bearing is clockwise from north.
fn toward(bearing: F64, elevation: F64) -> Direction {
  level = north * bearing.to_radians().cos() + east * bearing.to_radians().sin()
  level * elevation.to_radians().cos() + up * elevation.to_radians().sin()
}

fn describe_lean(light: Expansion) -> Text {
  lean = light.dominant_direction() else return "no direction"
  bearing = lean.x.atan2(lean.y).to_degrees().floor_mod(360.0)
  "bearing {bearing.to_fixed(0)}, elevation {lean.z.asin().to_degrees().to_fixed(0)}"
}

// Draws a panorama, with the zenith along its top and north at its edges.
fn draw(title: Str, light: Expansion) {
  (rows, columns, shades) = (12, 72, " .:-=+*#%@")
  values = List.filled_by(rows * columns, cell => {
    bearing = 360.0 * (F64(cell % columns) + 0.5) / F64(columns)
    light.value_at(toward(bearing, 90.0 - 180.0 * (F64(cell / columns) + 0.5) / F64(rows)))
  })

  brightest = values.max() else panic("a panorama has cells")
  Console.print("{title}. It leans toward {describe_lean(light)}.")
  Console.print("+N----------------E-----------------S-----------------W------------------+")
  for row in values.chunks(columns) {
    var line = ""
    for value in row {
      // Squaring the shades' steps shows the dim parts, as a screen's gamma does.
      level = (max(value, 0.0) / brightest).sqrt() * F64(shades.size)
      line.push_char(Char(shades[level.to_int_clamped(0, shades.size - 1)]))
    }

    Console.print("|{line}|")
  }

  Console.print("+{"-".repeat(columns)}+\n")
}

fn main() {
  haze = Expansion.from_lobe(:cardioid(4.0), up, highest_band).kept
  sun = Expansion.from_lobe(:gaussian(30.0), toward(100.0, 15.0), highest_band).kept.scaled(8.0)
  draw("Morning", haze.plus(sun))

  // At a latitude of 50 degrees north, the sky turns about this axis, by 15 degrees an hour.
  pole = toward(0.0, 50.0)
  afternoon = haze.plus(sun.rotated_about(pole, F64(-7 * 15).to_radians()))
  draw("Seven hours later", afternoon)

  wall = Expansion.from_lobe(:cone(0.8), toward(270.0, 10.0), highest_band).kept
  opening = Expansion.constant(1.0).minus(wall.blurred(:gaussian(80.0)))
  shaded = afternoon.times_up_to(opening, highest_band)
  draw("With a wall to the west", shaded.kept)

  lit = shaded.kept.convolved(:cosine(1.0))
  draw("The light on a surface that faces each way", lit)

  // Thirty light meters on a spiral are enough to measure most of that.
  samples = List.filled_by(30, i => {
    direction = toward(137.5 * F64(i), (F64(2 * i - 29) / 30.0).asin().to_degrees())
    Sample { direction, value: lit.value_at(direction) }
  })

  measured = harmonics.fit(samples, 2).expansion
  missed = measured.minus(lit).energy() / lit.energy()
  lost = shaded.lost_energy / (shaded.kept.energy() + shaded.lost_energy)
  Console.print("Stopping the product at band {highest_band} lost {percent(lost)} of its energy.")
  Console.print("Nine weights, fitted to 30 readings, miss {percent(missed)} of the last one's.")
}

fn percent(share: F64) -> Text { "{(100.0 * share).to_fixed(3)}%" }
