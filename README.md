# harmonics
Smooth functions on a sphere, such as the light that arrives at a point, a microphone's sensitivity or a planet's temperature. Each is held as an `Expansion`: a list of weights on the real spherical harmonics, in bands from coarse to fine. Adding, multiplying, rotating and blurring all work on the weights, and never go back to samples.

Add it to a Stet program with `stet add DIR you/harmonics`, where DIR is this folder.

```stet
import vectors { vec3 }
import you/harmonics { Expansion }

fn main() {
  up = vec3(0.0, 0.0, 1.0)
  sun = Expansion.from_lobe(:gaussian(20.0), up, 16).kept
  sky = sun.rotated_about(vec3(0.0, 1.0, 0.0), 0.5).plus(Expansion.constant(0.01))

  // Let the light in through a round skylight, and keep bands 0 to 16 of the result.
  skylight = Expansion.from_lobe(:cone(0.8), up, 16).kept
  inside = sky.times_up_to(skylight, 16)
  Console.print("energy lost: {inside.lost_energy.to_fixed(6)}")

  on_floor = inside.kept.convolved(:cosine(1.0)).value_at(up)
  Console.print("light on the floor: {on_floor.to_fixed(3)}")

  if inside.kept.dominant_direction() is some(lean) {
    Console.print("it comes from {lean.z.acos().to_fixed(2)} radians off the vertical")
  }
}
```

demo/main.stet is a longer example that draws its skies in the terminal. Build it with `stet build demo/main.stet -o tmp/demo`.

## The calls
| To | Call |
|-|-|
| Start from weights, or from a constant | `Expansion.from_weights(weights)`, `Expansion.constant(value)` |
| Start from a lobe | `Expansion.from_lobe(lobe, axis, limit)` |
| Fit scattered samples | `fit(samples, highest_band, smoothing = 0.0)`, which also gives the `rms_error` |
| Fit a latitude-longitude map | `fit_map(values, columns, limit)` |
| Combine | `plus`, `minus`, `scaled`, `times`, `times_up_to(other, limit)` |
| Rotate | `rotated(quaternion)`, with a `Quat` from extra/space, or `rotated_about(axis, radians)` |
| Blur | `blurred(lobe)` for a mean over the lobe, `convolved(lobe)` for an integral over it, or `filtered(band => gain)` |
| Drop bands | `truncated(limit)` |
| Cure ringing | `cured(floor = 0.0)`, which gives the `expansion`, the `sharpness` and the `difference_energy` |
| Integrate | `integral()`, `mean()`, `dot(other)`, `energy()`, `band_energy(band)` |
| Read | `value_at(direction)`, `dominant_direction()`, `heading(up)`, `band(band)`, `weights`, `highest_band` |
| Find highs and lows | `highest()`, `lowest()`, `peaks(at_least = none)`, which each give a `value` and a `direction` |

- A lobe is `:point`, `:cone(radians)`, `:cosine(power)`, `:cardioid(power)` or `:gaussian(sharpness)`, and lobe.stet gives their formulas.
- Each call that takes a `limit` returns a `Truncated`, with the function that was `kept` and the `lost_energy`. Energy is the integral of a function's square.
- The dominant direction is the one that the function leans toward, which isn't always its peak. A balanced function has none, and nor has one whose lean could be rounding error.
- A direction is a vector of any length but 0. Bad data, such as a NaN or too few samples, fails with a `Problem`. A band or a `min_share` that's out of range is the caller's bug, and panics.
- The weight for band l and order m is at index l² + l + m. The patterns are orthonormal and have no Condon–Shortley sign, so band 1 is y, z and x, each times √(3/4π). That's the order and the signs of ambisonics' ACN. Some graphics code negates the odd orders.

## Fits
- **A fit with no smoothing is refused if its root mean square over the sphere is more than ten times the largest absolute value among its samples.** It fails with `:underdetermined`, as do samples that are too few or too bunched in other ways.
- **Smoothing is the way out.** Any amount above 0 lifts that rule. It takes a real amount to calm the swings, and 1e-4 is a gentle one.
- **An accepted fit can still be far off where there are no samples,** and so can its mean, its extremes and its direction. `rms_error` only says how close it is at the samples.
- **How slight a peak or a lean can be.** A peak is left out if it falls by less than the estimate of the fit's rounding, which bunched samples magnify. For samples that are spread well, that's about 1e-10 of the fit's variation, or 1e-12 of its mean, so the usual tolerance decides. For a ring of 36 in band 1, it's about 2e-9 of the `rms_error` with a smoothing of 1e-4, and 5e-3 of it with 1e-12. A lean, or its level part for a heading, may be left out if its root mean square is under twice that estimate.
- **If rounding could hide a plain answer, the fit is refused,** as `:underdetermined`. So the estimate is at most about a hundredth of the fit's spread, which is its `rms_error` plus its root mean square about its mean, and a tenth of the samples' range. But it can always be a few millionths of the fit's whole size, mean and all. A smoothing of 1e-9 avoids this refusal, for up to a million samples.

## Headings
```stet
import vectors { vec3 }
import you/harmonics { Expansion }

fn main() {
  talker = Expansion.from_lobe(:point, vec3(3.0, 4.0, 12.0), 2).kept
  if talker.heading(vec3(0.0, 0.0, 1.0)) is some(ahead) {  // It's (0.6, 0.8, 0).
    Console.print("pan to {ahead.y.atan2(ahead.x).to_degrees().to_fixed(0)} degrees")  // 53
  }
}
```

**`heading(up, min_share = 1e-9)`** is the dominant direction as seen from above: its part along `up` is taken away, and what's left is scaled to length 1. Reversing `up` gives the same heading.
- There's none if `dominant_direction(min_share)` gives none. The share is of the whole lean, so a high sun still has a heading.
- There's also none if the function leans straight up or down, or so nearly that what's left could be rounding. For a new lobe that's within about 1e-11 radians, and it's more after products or cancelling. A heading that's right at that limit may come and go as you turn the function.

## Tracking
To follow a talker, blur your belief in each round, multiply it by what you heard, and normalize it:
```stet fragment
belief = belief.blurred(:gaussian(100.0)).times_up_to(heard, 20).kept
belief = belief.scaled(1.0 / belief.integral())
```
- After a move, the new beam grows from the belief's faint far side, and rounding grows with it. So there may be no direction or peak until that has died down, usually to under a thousandth of a radian. With a `:gaussian(2.0)` for `heard`, this tracker had its direction within 20 rounds of every move that was tried. One whose far side is all rounding waits longer: about 35 rounds with a `:gaussian(8.0)` in band 32, and over 60 with a blur of sharpness 400.
- **Scale to an integral or a mean of 1.** `scaled` recognizes those, and knows that they remove any error in a product's scale. An energy of 1 does too, until a swing is so hard that rounding could have flipped the belief's sign. After that, or with any other factor, a move can leave it with no direction for good.

## Highs, lows and ringing
```stet
import vectors { vec3 }
import you/harmonics { Expansion }

fn main() {
  first = Expansion.from_lobe(:point, vec3(1.0, 0.0, 0.0), 4).kept
  second = Expansion.from_lobe(:point, vec3(0.0, 1.0, 0.0), 4).kept
  for talker in first.plus(second.scaled(0.8)).peaks(at_least: 1.0) {
    bearing = talker.direction.y.atan2(talker.direction.x).to_degrees()
    Console.print("{talker.value.to_fixed(2)} at {bearing.to_fixed(0)} degrees")  // 2.12 at -2, 1.75 at 92
  }

  sun = Expansion.from_lobe(:point, vec3(1.0, 2.0, 2.0), 2).kept
  red = sun.scaled(10.0).plus(Expansion.constant(0.5))
  var blue = sun.scaled(6.0).plus(Expansion.constant(0.9))
  Console.print("darkest red: {red.lowest().value.to_fixed(2)}")  // -0.93

  cure = red.cured()
  if cure.sharpness is some(sharpness) { blue = blue.blurred(:gaussian(sharpness)) }
  Console.print("now: {cure.expansion.lowest().value.to_fixed(2)}")  // 0.00
  Console.print("brightest blue: {blue.highest().value.to_fixed(2)}")
}
```

**The tolerance** is a billionth of the gap between a function's highest and lowest values, or its rounding if that's more.

**`highest` and `lowest`** are never beaten by more than the tolerance. If directions tie, the same call always gives the same one. A function that's constant but for rounding has no direction, and no peaks.

**`peaks`** lists the directions that are higher than all around, highest first. A level ridge isn't a peak. Equal tops that are merging count as one, once the pass between them is within the tolerance.
- To be listed, a peak has to fall by the tolerance all the way round some circle, with nothing higher inside it. The circles' radii are a quarter of a radian, an eighth, and so on down.
- So a peak may be left out if it's only a few billionths of the gap above the pass to higher ground, or if it's on a ridge or a plain that falls by less than the tolerance within a quarter of a radian. One that's right at that limit may come and go as you turn the function.
- A top that's flatter than the eighth power of the distance may be left out too. So may a flat top that's within a quarter of a radian of a level ridge of the same height. A tiny ring whose hollow is within the tolerance may count as one flat top.
- Rounding here is the estimate that's described at the end of this page, for the weight where it's largest. It's about 1e-10 of a new function's weights, or of any that have since been cancelled. For a product, it's about 1e-9 of its operands' root mean squares multiplied together.
- A flat top's direction is less exact than its value. It's right to about 1e-5 for a fourth power of the distance, and 1e-2 for an eighth.

**`cured`** applies the least `:gaussian` blur that leaves the function nowhere below the floor, within the tolerance. Its sharpness is within a thousandth of the greatest that would do.
- A function that needs no blur comes back unchanged, with no sharpness and an energy of 0.
- If the mean is at the floor, within rounding, and the function dips below it, the sharpness is 0 and the result is constant. A lower mean fails with `:mean_below_floor(mean)`.
- Rounding here is a thousandth of the estimate, so it's about 1e-13 of a new function's values.

## Speed
Only time and memory limit the number of bands. These times are from bench/main.stet, on one core of a Xeon server. `fit` had two samples for each weight, and `fit_map` had 2L + 1 rows.

| Highest band, L | 2 | 16 | 128 | 1000 | Grows as |
|-|-:|-:|-:|-:|-|
| `value_at` | 20 ns | 0.4 µs | 21 µs | 2.5 ms | L² |
| `blurred` | 150 ns | 1.4 µs | 36 µs | 5 ms | L² |
| `rotated` | 0.6 µs | 18 µs | 2.5 ms | 1.3 s | L³ |
| `fit_map` | 1 µs | 50 µs | 20 ms | 26 s | L × cells + rows² |
| `times` | 3 µs | 0.4 ms | 0.9 s | | L⁴, and 100 s at 400 |
| `fit` | 4 µs | 6 ms | | | L⁴ × samples, and 19 s at 64 |

`dominant_direction` takes about 30 ns and `heading` about 60 ns, however many bands there are. Both take a pass over the weights if a function leans but is so faint that its energy is under 1e-280.

The searches depend on the function's shape. These times are for random weights, and then for a `:point`, which has a level ring for every two bands. The slowest shapes that were tried are fourth powers, which are flat along winding curves. At band 32 those took up to a second, and up to 3 s when they were very slightly tilted.

| Highest band, L | 2 | 16 | 32 | 128 | Grows as |
|-|-:|-:|-:|-:|-|
| `highest`, `lowest` | 0.1 ms, 2 ms | 2 ms, 7 ms | 14 ms, 15 ms | 1.1 s, 1.1 s | L³ |
| `peaks` | 0.2 ms, 0.2 ms | 13 ms, 70 ms | 0.14 s, 0.2 s | 24 s, 11 s | L⁴ |
| `cured` | 0.5 ms, 7 ms | 14 ms, 60 ms | 40 ms, 0.2 s | 2.4 s, 20 s | L³, for each of a few searches |

A function takes 16 bytes for each weight. `fit_map` makes a second pass if it loses under a millionth of the energy, and its rows² only shows in a tall, narrow map: a pass over 20,000 rows takes a second.

## What's proved
The proofs say what a call keeps, and when it's refused. Beyond what's listed here, they don't say that its answer is right, or that it finishes. So it's only tested that a rotation turns by the right amount, that a product has the right values, that a lost energy is the right size, that a direction points the right way, that `peaks` misses none and that a cure reaches its floor.

**For every function and call:**
- No function has a NaN or an infinity among its weights, or as its energy. Each new function's energy is checked on every call, and a finite energy is proved to need finite weights.
- No call panics, if its band and `min_share` are in range and memory lasts. `stet add` proves that again on your machine, and test/add.sh tests that it does so at the first try.

**Of the calls that give a result:**
- `rotated` and `rotated_about` never mix bands: each band of the result depends only on that band and the rotation.
- A full product's highest band is the sum of its operands' highest bands.
- `truncated` and `times_up_to` drop only the bands above the limit, and leave the other weights as they were. They work out the lost energy from exactly the weights that they dropped.
- No lost energy is negative or a NaN. A lobe's or a map's is checked on every call, and raised to 0 if it's below. That a Gaussian lobe's isn't a NaN is only tested.
- `blurred` keeps the integral exactly.
- `plus`, `minus` and `scaled` add, subtract or scale each weight, and do nothing else to it.
- Adding, subtracting, scaling, rotating and blurring never lower the highest band.
- A fit with no smoothing has a root mean square of at most ten times its largest sample. That's checked on every call, and working out the root mean square is only tested.
- A function whose band 1 is missing or all zeros has no dominant direction.
- A heading has length 1 and is at right angles to up, each to within 1e-13. A function that has no dominant direction for the same share has no heading.
- `cured` gives either the function itself, with an energy of 0, or exactly what `blurred` gives at the sharpness that it reports, with the energy of their difference. So it keeps the integral exactly, and the highest band.
- `peaks` lists nothing below `at_least`.
- A function that's all zeros above band 0 has its mean as its highest and lowest values, with no direction and no peaks.

**When a call is refused.** The limits of a billion and 10²⁰ are only where the proofs stop, and larger numbers are accepted too.

| Call | It's proved to | Only tested |
|-|-|-|
| `value_at` | succeed just when the direction is finite and isn't 0 | |
| `heading` | succeed just when up is finite and isn't 0 | That it then gives a heading, unless the lean is missing or vertical |
| `from_weights` | succeed just for whole bands whose energy is finite, as it is for any weights up to 10²⁰ | Larger weights |
| `constant`, `plus`, `minus`, `scaled` | succeed if no weight, value or factor is beyond a billion | Larger numbers |
| `filtered` | apply your gains without refusing, if no weight or gain is beyond a billion | Larger numbers, and getting the gains from your closure |
| `blurred` | refuse a lobe that's out of range, and otherwise succeed if no weight or gain is beyond a billion | Which lobes are in range, and that their gains are from -1 to 1 |
| `convolved`, `from_lobe` | refuse a bad lobe or axis, and otherwise only what `blurred` or `scaled` would, or patterns whose energy isn't finite | That any good lobe is accepted |
| `times`, `times_up_to` | refuse only a product whose energy comes out infinite or NaN | That this takes a real overflow |
| `rotated` | refuse a quaternion that's 0 or isn't finite, and otherwise only a result whose energy comes out infinite or NaN | That this takes a real overflow |
| `fit_map` | refuse a damaged or too coarse map, and otherwise only an energy that comes out infinite or NaN | That this takes a real overflow |
| `rotated_about` | refuse a bad axis or angle, and otherwise only what `rotated` would | That any other axis and angle make a rotation |
| `fit` | refuse a bad sample or smoothing, and too few samples. Any other refusal is `:underdetermined` or `:too_large` | That good samples are accepted, and bunched ones refused |
| `peaks` | succeed just when `at_least` is finite or left out | |
| `cured` | refuse a floor that isn't finite, or is above the mean by more than the estimated rounding, and otherwise only what its blur or that blur's difference would | That estimate, and that the blur is accepted |

## What's only tested
The rest of the arithmetic is compared with textbook formulas, numerical integration and values from mpmath and SymPy.
- A rotation moves each value with its direction, and keeps each band's energy to 1 part in 10¹³, which was tried in every band up to 2200.
- A product's values are the products of the values, which was tried up to band 310. Its rounding is relative to the whole product, so a band that's 10¹⁶ times weaker than the rest is noise.
- The energies are right, including those that a lobe and a map lose, even when that's 10²⁰ times less than what's kept.
- A filter scales each band by its gain, and a blur by its lobe's.
- A blur strengthens no band beyond rounding, which was tried in every band up to 2200.
- A fit is the closest to its samples, and one that rounding would decide is refused. One that's accepted keeps its clear peak and its heading, however slight the smoothing.
- No direction beats `highest` or `lowest`, even on a level or nearly level ridge. Each peak is real, is listed once and in order, and turns with its function, and no clear one is missed, even as it merges with another or beside a shoulder of its own height. A cure reaches its floor, and a thousandth more sharpness wouldn't. Those were compared with known answers, samples and plain climbs, up to band 64.
- A heading points the way that the function leans, is the same if up is reversed, and turns with the function and up. Rounding doesn't give one to a function that leans straight up or down.
- The dominant direction is right, and rounding doesn't give a function one. Each weight carries an estimate of its rounding error, so that also holds when large functions cancel, at once or in stages, when the bands that hid the noise are dropped, and when a fit or a run of products magnifies it. Thousands of steps of a running mean or a wave don't lose a real direction, and nor do hundreds of products that sharpen a beam.
- A tracker finds its talker again after each move, which was tried over thousands of rounds in bands 16 to 28. One that starts from what's left after cancelling finds nothing.

That estimate isn't a bound, and it has these limits:
- **It can miss noise, rarely.** It's made of errors that look random and are far too large, and those can cancel by luck, as they did once in 20 million tries. A tracker that's swinging and a fit that's close to being refused leave less room for luck. It also falls behind an error in a function's scale after some 35 squarings in a row, since it can't always tell whether you normalized them.
- **It can outgrow a real lean in a long loop.** That happens if the loop is chaotic, or is only kept stable by numbers that you read from the function, since those carry no estimate. The exception is normalizing a product, as under Tracking. So a loop that multiplies by a lobe and subtracts `Expansion.constant(f.mean())` can lose its direction after a few hundred rounds. Subtract `f.truncated(0).kept` instead, or start the estimate again with `Expansion.from_weights(f.weights)`.
- **A heading shares those limits,** and a steep lean's is the first to be hidden.
- **The searches share those limits.** Once the estimate has outgrown a function, its extremes have the right values but no direction, and it has no peaks. When it's a thousand times a dip, `cured` takes that dip for rounding. And since `cured` leaves less room for luck, it mistook rounding for a real dip or a low mean in about 1 of 4,000 tries, where constants or slopes had cancelled to nothing.
- **It starts with the numbers that you give.** `from_weights` takes its weights to be right to their last few digits, so a function that's saved and loaded forgets its error.
