# harmonics
This Stet package works with smooth functions on a sphere, such as the light that arrives at a point, a microphone's sensitivity or a planet's temperature. You build a function from simple lobes or fit it to samples. Then you can add, multiply, rotate, blur and integrate it without going back to samples, and ask which way it leans or where its peaks are.

Each function is an `Expansion`, which is a list of weights on standard wave patterns, the real spherical harmonics. The weights are grouped in bands, from coarse to fine. A function's energy is the integral of its square, and a call that drops bands tells you how much energy was lost.

## Getting started
Run `stet add DIR you/harmonics` in your program, where DIR is this folder. This example makes a sky, shades it, and measures the light that gets through.

```stet
import vectors { vec3 }
import you/harmonics { Expansion }

fn main() {
  up = vec3(0.0, 0.0, 1.0)
  sun = Expansion.from_lobe(:gaussian(20.0), up, 16).kept
  sky = sun.rotated_about(vec3(0.0, 1.0, 0.0), 0.5).plus(Expansion.constant(0.01))

  // Let the light in through a round skylight, and keep bands 0 to 16 of the result.
  skylight = Expansion.from_lobe(:cone(0.8), up, 16).kept
  inside = sky.times_up_to(skylight, 16)
  Console.print("energy lost: {inside.lost_energy.to_fixed(6)}")

  on_floor = inside.kept.convolved(:cosine(1.0)).value_at(up)
  Console.print("light on the floor: {on_floor.to_fixed(3)}")

  if inside.kept.dominant_direction() is some(lean) {
    Console.print("it comes from {lean.z.acos().to_fixed(2)} radians off the vertical")
  }
}
```
It prints:
```text
energy lost: 0.000384
light on the floor: 0.255
it comes from 0.42 radians off the vertical
```

demo/main.stet is a longer example that draws its skies in the terminal. Build it with `stet build demo/main.stet -o tmp/demo`.

## The calls
| To | Call |
|-|-|
| Start from weights, or from a constant | `Expansion.from_weights(weights)`, `Expansion.constant(value)` |
| Start from a lobe | `Expansion.from_lobe(lobe, axis, limit)` |
| Fit scattered samples | `fit(samples, highest_band, smoothing = 0.0)`, which also gives the `rms_error` |
| Fit a latitude-longitude map | `fit_map(values, columns, limit)` |
| Combine | `plus`, `minus`, `scaled`, `times`, `times_up_to(other, limit)` |
| Rotate | `rotated(quaternion)`, with a `Quat` from extra/space, or `rotated_about(axis, radians)` |
| Blur | `blurred(lobe)` for a mean over the lobe, `convolved(lobe)` for an integral over it, or `filtered(band => gain)` |
| Drop bands | `truncated(limit)` |
| Cure ringing | `cured(floor = 0.0)`, which gives the `expansion`, the `sharpness` and the `difference_energy` |
| Integrate | `integral()`, `mean()`, `dot(other)`, `energy()`, `band_energy(band)` |
| Read | `value_at(direction)`, `dominant_direction()`, `heading(up)`, `band(band)`, `weights`, `highest_band` |
| Find highs and lows | `highest()`, `lowest()`, `peaks(at_least = none)`, which each give a `value` and a `direction` |

- A lobe is `:point`, `:cone(radians)`, `:cosine(power)`, `:cardioid(power)` or `:gaussian(sharpness)`, and lobe.stet gives their formulas.
- Each call that takes a `limit` keeps the bands up to it, and returns the function that was `kept` and the `lost_energy`.
- A direction is a vector of any length but 0. Bad data, such as a NaN or too few samples, fails with a `Problem`. A band or a `min_share` that's out of range is the caller's bug, and panics.

### Directions and headings
The dominant direction is the one that a function leans toward, which isn't always its peak. There's none if the function is balanced, or if its lean could be just rounding error. A heading is that direction as seen from above, with a length of 1.

```stet
import vectors { vec3 }
import you/harmonics { Expansion }

fn main() {
  talker = Expansion.from_lobe(:point, vec3(3.0, 4.0, 12.0), 2).kept
  if talker.heading(vec3(0.0, 0.0, 1.0)) is some(ahead) {  // It's (0.6, 0.8, 0).
    Console.print("pan to {ahead.y.atan2(ahead.x).to_degrees().to_fixed(0)} degrees")
  }
}
```
It prints:
```text
pan to 53 degrees
```

To follow a talker who moves, blur your belief in each round, multiply it by what you heard, and normalize it to an integral or a mean of 1:
```stet fragment
belief = belief.blurred(:gaussian(100.0)).times_up_to(heard, 20).kept
belief = belief.scaled(1.0 / belief.integral())
```

### Highs, lows and ringing
`peaks` lists the directions that are higher than all around, highest first. A sharp function with few bands ripples, or rings, and can dip below 0. `cured` removes that dip with the least Gaussian blur that will do.

```stet
import vectors { vec3 }
import you/harmonics { Expansion }

fn main() {
  first = Expansion.from_lobe(:point, vec3(1.0, 0.0, 0.0), 4).kept
  second = Expansion.from_lobe(:point, vec3(0.0, 1.0, 0.0), 4).kept
  for talker in first.plus(second.scaled(0.8)).peaks(at_least: 1.0) {
    bearing = talker.direction.y.atan2(talker.direction.x).to_degrees()
    Console.print("{talker.value.to_fixed(2)} at {bearing.to_fixed(0)} degrees")
  }

  sun = Expansion.from_lobe(:point, vec3(1.0, 2.0, 2.0), 2).kept
  red = sun.scaled(10.0).plus(Expansion.constant(0.5))
  var blue = sun.scaled(6.0).plus(Expansion.constant(0.9))
  Console.print("darkest red: {red.lowest().value.to_fixed(2)}")

  cure = red.cured()
  if cure.sharpness is some(sharpness) { blue = blue.blurred(:gaussian(sharpness)) }
  Console.print("now: {cure.expansion.lowest().value.to_fixed(2)}")
  Console.print("brightest blue: {blue.highest().value.to_fixed(2)}")
}
```
It prints:
```text
2.12 at -2 degrees
1.75 at 92 degrees
darkest red: -0.93
now: 0.00
brightest blue: 3.71
```

## What's proved
The proofs say what a call keeps, and when it's refused. Beyond that, they don't say that its answer is right, or that it finishes.
- No call panics, if its band and `min_share` are in range and memory lasts. `stet add` proves that again on your machine.
- No function has a NaN or an infinity among its weights, or as its energy. The energy is checked on every call, and a finite energy is proved to need finite weights.
- `plus`, `minus` and `scaled` add, subtract or scale each weight, and do nothing else to it. They never lower the highest band, and nor does a rotation or a blur.
- A rotation never mixes bands, and a full product's highest band is the sum of its operands' highest bands.
- `truncated` and `times_up_to` leave the weights up to the limit as they were, and work out the lost energy from exactly those that they dropped.
- No lost energy is negative or a NaN. A lobe's or a map's is checked on every call, and raised to 0 if it's below. That a Gaussian lobe's isn't a NaN is only tested.
- `blurred` keeps the integral exactly. So does `cured`, which gives either the function itself or exactly the blur that it reports, with the energy of their difference.
- A fit with no smoothing has a root mean square of at most ten times its largest sample. That's checked on every call, and working out the root mean square is only tested.
- A function whose band 1 is missing or all zeros has no dominant direction, and one with no dominant direction has no heading for the same `min_share`. A heading has length 1 and is at right angles to up, each to within 1e-13.
- A function that's all zeros above band 0 has its mean as its highest and lowest values, with no direction and no peaks. `peaks` lists nothing below `at_least`.

The proofs about refusals are listed at the end of this page.

## What's only tested
The arithmetic itself is compared with textbook formulas, numerical integration, plain searches and values from mpmath and SymPy.
- A rotation moves each value with its direction, and keeps each band's energy to 1 part in 10¹³. A blur or a filter scales each band by its gain, and a blur strengthens none beyond rounding. Rotations and blurs were tried up to band 2200.
- A product's values are the products of the values, which was tried up to band 310.
- The energies are right, even a loss that's 10²⁰ times less than what's kept.
- A fit is the closest function to its samples. One that rounding would decide is refused, and one that's accepted keeps its clear peak and its heading.
- A dominant direction and a heading point the right way, and turn with the function. Within the limits below, rounding doesn't make one up. Nor does it hide a real one in thousands of steps of a running mean or a wave, or in hundreds of products that sharpen a beam.
- No direction beats `highest` or `lowest`. Each peak is real, is listed once and turns with its function, and no clear one is missed. A cure reaches its floor with the least blur. Those were tried up to band 64.
- A tracker finds its talker again after each move, which was tried over thousands of rounds in bands 16 to 28. One that starts from what's left after cancelling finds nothing.
- `stet add` accepts the package at the first try, and the examples above print what's shown.

## The fine print
### The estimate of rounding
What's left when two large functions cancel looks just like a faint one. So each weight carries an estimate of its rounding error, which every call passes on, and you aren't given a direction, a heading or a peak that the estimate could explain. It also helps to decide whether a fit is refused, and whether a dip needs a cure.

For a peak, the estimate is about 1e-10 of a new function's weights, or of any that have since been cancelled. For a product, it's about 1e-9 of its operands' root mean squares multiplied together. It isn't a bound, and it has these limits.

**It can miss rounding.**
- It's made of errors that look random and are far too large, and those can cancel by luck, as they did once in 20 million tries. A swinging tracker and a nearly refused fit leave less room for luck.
- A sum of millions of frames makes a direction or a heading from rounding likelier. Within 10 million copies of one lobe, 6 of 200 sums had such a heading for a while.
- It falls behind an error in a function's scale after some 35 squarings in a row.
- `cured` only allows for a thousandth of it, which is about 1e-13 of a new function's values. For slopes that were turned there and back and then subtracted, a cure took rounding for a dip or a low mean in 71 of 20,000 tries.
- `from_weights` takes its weights to be right to their last few digits. So a function that's saved and loaded forgets its error, and what was only rounding can then have a direction and peaks.

**It can hide a real answer.**
- It can outgrow a loop that's chaotic, or that's only kept stable by numbers that you read from the function, since those carry no estimate. Such a feedback loop can lose its direction in under a hundred rounds. One that multiplied by a lobe, subtracted `Expansion.constant(f.mean())` and scaled to an energy of 1 lost it at round 78. Subtract `f.truncated(0).kept` instead, or start the estimate again with `Expansion.from_weights(f.weights)`.
- A tracker is safe from that if it's scaled to an integral or a mean of 1. An energy of 1 works until a swing is so hard that rounding could have flipped the belief's sign. After that, or with any other factor, a move can leave it with no direction for good.
- After a move, a tracker may have no direction or peak until its rounding has died down, usually to under a thousandth of a radian. The one above took up to 20 rounds with a `:gaussian(2.0)` for `heard`. A narrower one waits longer: about 35 rounds with a `:gaussian(8.0)` in band 32, and over 60 with a blur of sharpness 400.
- A steep lean's heading is the first to be hidden. A new lobe has none within about 1e-11 radians of the vertical, and after one product even 1e-9 can be too steep. Cancelling widens that too. A heading that's right at the limit may come and go as you turn the function.
- Once it has outgrown a function, the extremes have the right values but no direction, and there are no peaks. When it's a thousand times a dip, `cured` takes that dip for rounding.
- Bunched samples magnify a fit's estimate, and a peak that falls by less is left out. For samples that are spread well, it's about 1e-10 of the fit's variation, or 1e-12 of its mean. For a ring of 36 in band 1, it's about 2e-9 of the `rms_error` with a smoothing of 1e-4, and 5e-3 of it with 1e-12. A lean, or its level part for a heading, may be left out if its root mean square is under twice the estimate.
- A fit is refused if its estimate could hide a plain answer. So that's at most about a hundredth of the fit's spread, which is its `rms_error` plus its root mean square about its mean, and a tenth of the samples' range. But it can always be a few millionths of the fit's whole size. A smoothing of 1e-9 avoids this refusal, for up to a million samples.

### Weights and directions
- The weight for band l and order m is at index l² + l + m. The patterns are orthonormal and have no Condon–Shortley sign, so band 1 is y, z and x, each times √(3/4π). That's the order and the signs of ambisonics' ACN. Some graphics code negates the odd orders.
- A product's rounding is relative to the whole product, so a band that's 10¹⁶ times weaker than the rest is only rounding.
- `dominant_direction` and `heading` count a function as balanced unless band 1's amplitude is over `min_share` of the whole one's, which is a billionth by default. At a share of exactly 1, rounding decides whether a pure slope has a direction.
- That share is of the whole lean, so a high sun still has a heading. A function that leans straight up or down has none, and reversing `up` gives the same heading.

### Fits and maps
- A fit fails with `:underdetermined` if its samples are too few or too bunched. With no smoothing, that includes a fit whose root mean square over the sphere is more than ten times the largest absolute value among its samples. Any smoothing above 0 lifts that rule, but it takes a real amount to calm the swings, and 1e-4 is a gentle one.
- An accepted fit can still be far off where there are no samples, and so can its mean, its extremes and its direction. `rms_error` only says how close it is at the samples.
- A map's values are for the middles of its cells. So a light in the top row of a fine map counts for about 13% less than its area, which dims a small sun at the zenith.

### Extremes, peaks and cures
The tolerance is a billionth of the gap between a function's highest and lowest values, or its rounding if that's more.
- `highest` and `lowest` are never beaten by more than the tolerance. If directions tie, the same call always gives the same one. A function that's constant but for rounding has no direction, and no peaks.
- A peak has to fall by the tolerance all the way round some circle, with nothing higher inside it. The circles' radii are a quarter of a radian, an eighth, and so on down. So a level ridge isn't a peak, and equal tops count as one once the pass between them is within the tolerance.
- A slight peak may be left out if it's only a few billionths of the gap above the pass to higher ground, or if it's on a ridge or a plain that falls by less than the tolerance within a quarter of a radian.
- A flat top may be left out if it's flatter than the eighth power of the distance, or is within a quarter of a radian of a level ridge of the same height. So minus a `:cardioid(6.0)` has no peak at its null. A tiny ring whose hollow is within the tolerance may count as one flat top.
- Any of those slight or flat peaks may come and go as you turn the function.
- A flat top's direction is less exact than its value. It's right to about 1e-5 for a fourth power of the distance, and 1e-2 for an eighth.
- A cure is nowhere below the floor, within the tolerance, and its sharpness is within a thousandth of the greatest that would do. A function that needs no blur comes back unchanged, with no sharpness and a `difference_energy` of 0.
- If a function dips below the floor and its mean is at the floor, within rounding, the cure is constant and has a sharpness of 0. A lower mean fails with `:mean_below_floor(mean)`.

### Speed
Only time and memory limit the number of bands, and a function takes 16 bytes for each weight. These times are from bench/main.stet, on one core of a Xeon server. `fit` had two samples for each weight, and `fit_map` had 2L + 1 rows.

| Highest band, L | 2 | 16 | 128 | 1000 | Grows as |
|-|-:|-:|-:|-:|-|
| `value_at` | 20 ns | 0.4 µs | 21 µs | 2.5 ms | L² |
| `blurred` | 150 ns | 1.4 µs | 36 µs | 5 ms | L² |
| `rotated` | 0.6 µs | 18 µs | 2.5 ms | 1.3 s | L³ |
| `fit_map` | 1 µs | 50 µs | 20 ms | 26 s | L × cells + rows² |
| `times` | 3 µs | 0.4 ms | 0.9 s | | L⁴, and 100 s at 400 |
| `fit` | 4 µs | 6 ms | | | L⁴ × samples, and 19 s at 64 |

`fit_map` makes a second pass if it loses under a millionth of the energy, and a pass over 20,000 rows takes a second. `dominant_direction` takes about 30 ns and `heading` about 60 ns in any band, unless the energy is under 1e-280, when they may take a pass over the weights.

The searches depend on the function's shape. These times are for random weights, and then for a `:point`, which has many level rings. Fourth powers were the slowest shapes that were tried. At band 32 they took up to a second, and up to 3 s when they were very slightly tilted.

| Highest band, L | 2 | 16 | 32 | 128 | Grows as |
|-|-:|-:|-:|-:|-|
| `highest`, `lowest` | 0.1 ms, 2 ms | 2 ms, 7 ms | 14 ms, 15 ms | 1.1 s, 1.1 s | L³ |
| `peaks` | 0.2 ms, 0.2 ms | 13 ms, 70 ms | 0.14 s, 0.2 s | 24 s, 11 s | L⁴ |
| `cured` | 0.5 ms, 7 ms | 14 ms, 60 ms | 40 ms, 0.2 s | 2.4 s, 20 s | L³, for each of a few searches |

### What's proved about refusals
- `value_at`, `heading` and `peaks` succeed just when the direction is finite and isn't 0, or `at_least` is finite or left out. `from_weights` succeeds just for whole bands whose energy is finite, as it is for any weights up to 10²⁰.
- `constant`, `plus`, `minus`, `scaled`, `filtered` and `blurred` succeed if no weight, value, factor or gain is beyond a billion, except that `blurred` refuses a lobe that's out of range. It's only tested that larger numbers are accepted, which lobes are in range, that their gains are from -1 to 1, and that `filtered` gets its gains from your closure.
- `rotated` refuses a quaternion that's 0 or isn't finite, and `fit_map` refuses a damaged or too coarse map. Otherwise they, `times` and `times_up_to` only refuse an energy that comes out infinite or NaN. That this takes a real overflow is only tested.
- `convolved`, `from_lobe` and `rotated_about` refuse a bad lobe, axis or angle. That they accept any good one is only tested.
- `fit` refuses a bad sample or smoothing, and too few samples. Any other refusal is `:underdetermined` or `:too_large`. That it accepts good samples and refuses bunched ones is only tested.
- `cured` refuses a floor that isn't finite, or is above the mean by more than the estimated rounding. Otherwise it only refuses what its blur or that blur's difference would. The estimate is only tested, and so is that the blur is accepted.
