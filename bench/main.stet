// Times each operation. Its arguments are the highest bands to try, such as 2 16 128.
import harmonics { Band, Expansion, Sample }
import random
import vectors { vec3 }

// Above these, the operations that take the most steps would run for minutes.
const max_fit_band = 64
const max_product_band = 400
const max_search_band = 128

// Repeats the work for a while, and prints the mean. It gets a new number each time, and its
// answers are added up, so that it can't be optimized away.
fn time<E>(name: Str, work: fn(F64) -> F64 fails E) fails E {
  start = Clock.monotonic()
  var runs = 0, total = 0.0
  for doubling in 0..30 {
    for run in 0..1 << doubling { total += work(F64(run)) }
    runs += 1 << doubling
    if Clock.monotonic() - start > 200ms { break }
  }

  micros = F64((Clock.monotonic() - start).micros()) / F64(runs)
  if total.is_nan() { panic("{name} gave a NaN") }
  Console.print("  {name.pad_end(14)}{micros.to_fixed(2).pad_start(14)} us")
}

fn time_all(band: Band) {
  var rng = random.new(1)
  f = Expansion.from_weights(List.filled_by((band + 1).pow(2), _ => rng.normal()))
  axis = vec3(1.0, 2.0, 3.0)
  Console.print("band {band}")
  time("value_at", n => f.value_at(vec3(n, 2.0, 3.0)))
  time("dominant", n => f.dominant_direction(if n < 1.0 { 0.0 } else { 1e-9 })?.x else 0.0)
  time("heading", n => f.heading(vec3(n, 2.0, 3.0))?.x else 0.0)
  time("plus", _ => f.plus(f).mean())
  time("blurred", _ => f.blurred(:gaussian(50.0)).mean())
  time("from_lobe", _ => Expansion.from_lobe(:cone(0.3), axis, band).lost_energy)
  time("rotated", n => f.rotated_about(axis, n + 1.0).mean())
  if band <= max_product_band { time("times", _ => f.times(f).mean()) }

  if band <= max_search_band {
    // A point has a level ring for every two bands, which is harder than a random function.
    point = Expansion.from_lobe(:point, axis, band).kept
    for (kind, g) in [("", f), (", point", point)] {
      time("lowest{kind}", _ => g.lowest().value)
      time("peaks{kind}", _ => F64(g.peaks().size))
      time("cured{kind}", _ => g.cured(min(0.0, g.mean() - 0.01)).difference_energy)
    }
  }

  rows = 2 * band + 1
  map = List.filled_by(2 * rows * rows, _ => rng.normal())
  time("fit_map", _ => harmonics.fit_map(map, 2 * rows, band).lost_energy)
  if band <= max_fit_band {
    samples = List.filled_by(2 * f.weights.size, _ => {
      Sample { direction: vec3(rng.normal(), rng.normal(), rng.normal()), value: rng.normal() }
    })

    time("fit", _ => harmonics.fit(samples, band).rms_error)
  }
}

fn parse_band(number: Int?) -> Band? { Band.of(try number) }

fn main() -> u8 {
  for arg in Env.args() {
    band = parse_band(arg.to_int()) else {
      Log.line("each argument has to be a band, such as 16")
      return 2
    }

    time_all(band)
  }

  0
}
