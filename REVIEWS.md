# Reviews

## 2027-01-09, at 29383c0
Two bugs, both in `peaks`, and both in rare shapes. None was found in `heading` or any other call.
"The gap" is a function's highest value minus its lowest, and the tolerance is a billionth of that.

### Bugs
**1. Two equal talkers that are just merging have no main peak.**
```stet
f = Expansion.from_lobe(:point, vec3(0.2641, 0.0, 1.0), 8).kept
  .plus(Expansion.from_lobe(:point, vec3(-0.2641, 0.0, 1.0), 8).kept)
f.peaks(at_least: 1.0)
```
- **Right:** one or two peaks of 5.99116, within 0.002 radians of (0, 0, 1). That's `f.highest()`,
  and the gap is 7.77. The ground falls all round it by 3.5% of the gap at a quarter of a radian,
  and by 3 tolerances at 1/256. So none of README.md's exceptions fits: it's no ridge, plain or very
  flat top, and there's no higher ground. README.md also says that no clear peak is missed.
- **Got:** an empty list. `f.peaks()` lists 12 side lobes, and the first is 0.93, so a caller who
  takes that as the loudest talker is pointed the wrong way.
- With 0.264099 there's one main peak, and with 0.264102 there are two. Each of the 12 bands that
  were tried, from 2 to 32, has such a window, a few millionths of the separation wide. At band 2
  it's at 1.141735, where `peaks()` is empty. One talker may be louder by 1e-10, but not by 1e-9.

**2. Turning a function can lose a peak that's near a shoulder of the same height.**
```stet
z = vec3(0.0, 0.0, 1.0)
u = Expansion.from_weights([0.0, 0.0, -0.06, 1.0])
f = u.times(u).times(u)
  .times(Expansion.from_lobe(:cardioid(1.0), -z, 1).kept)
  .times(Expansion.from_lobe(:cardioid(28.0), z, 28).kept)
f.rotated_about(vec3(0.0, 1.0, 0.0), 1.0).peaks()
```
- **Right:** two peaks, as `f.peaks()` gives, by rule 9 of NOTES.md. The second is 0, at z, which
  turns to (0.841471, 0, 0.540302). It's an ordinary round top, and falls by over 2,000 tolerances
  all round a circle of 1/32 of a radian, with nothing higher inside. README.md only excuses a peak
  of a few tolerances, or a flat top near a level ridge.
- **Got:** only the first peak, of 0.000108.
- With -0.03 for -0.06, the peak falls by 72 tolerances, and wasn't listed at any of 8 angles. With
  -0.24, `:cardioid(2.0)` and a turn of 2 radians, a flat top of 65,000 tolerances is lost. Peaks
  were also lost beside a three-way saddle of their own height.

### For the owner to decide
README.md or NOTES.md names each of these gaps. They were tried, and could hurt a user.
- **A quiet spot that's very flat is left out, or comes and goes.** Minus a `:cardioid(6.0)` has no
  peaks, though its null is its one highest direction. Minus a `:cardioid(5.0)` along (1, 2, 2) had
  its peak at 1 of 8 angles. So does a flat top near a level ridge come and go, even at band 4.
  README.md says that those may be left out, but rule 9 makes no exception for turning.
- **A feedback loop can lose its direction sooner than "a few hundred rounds".** Start with a point
  along x, up to band 2. In each round, multiply by `:gaussian(5.0)` along (1, 2, 2), keeping bands 0
  to 2, subtract `Expansion.constant(f.mean())`, and scale to an energy of 1. There's no dominant
  direction at round 78, though the weights lean along (1, 2, 2) to 13 digits. A camera would
  just stop. README.md's advice to subtract `f.truncated(0).kept` held for 3,000 rounds.
- **Saving and loading turns noise into answers.** A point along (3, 4, 12), up to band 4, minus its
  full turn about (1, 2, 3), has no direction. After `from_weights(f.weights)` it has the heading
  (0, 1, 0) and six peaks. There's no way to save the estimate of rounding.
- **`cured` can take rounding for a dip or a low mean.** It did for 2 of 20,000 slopes that had
  cancelled to nothing.
- **A product hides a steep heading.** A point that's 1e-9 radians from up has a heading, and has
  none after it's multiplied by the constant 1. NOTES.md's open question covers this.

### What was tried, and held
It was all run through a caller that isn't committed, and the two bugs also as plain tests.
- **Headings:** the ticket's cases; 20,000 leans of sizes from 1e-300 to 1e150 against exact
  fractions; 6,000 vertical leans from sums, products, fits, maps, blurs and cures; and 100,000
  turns about up. One quibble: at a share of exactly 1, rounding gives about 1 pure slope in 20 a
  dominant direction, as it does the weights 0, 1, 1, 1.
- **Searches:** lobes, powers and products up to band 32 against samples, and flat-sided lobes up to
  band 128 for time, which was under 3 s. Some 26,000 symmetric functions, full of ties, were
  compared with their turned copies. Their extremes all agreed, and their peaks in all but 57.
  The 19 of those up to band 8 were looked at: one led to bug 2, and the rest were very flat tops,
  flat tops near level ridges, or a tiny ring.
- **Cures:** 28,000, with floors from just above the lowest value to just below the mean. Each
  reached its floor, was the least blur, and needed no second cure.
- **The rest:** fits of up to 3 million repeated samples, very tall and very wide maps, each lobe at
  the ends of its range, rotations near gimbal lock, and test/add.sh.

## 2027-01-09, at 3807bcc
A second review of the same code, which looked where the first didn't. It found two more bugs. In
both, a clear direction or peak is left out without warning, though the weights are right.

### Bugs
**1. A tracker loses its talker for good once the talker moves.**
```stet
var belief = Expansion.constant(1.0)
for round in 1..=200 {
  talker = vec3(if round <= 20 { 1.0 } else { -1.0 }, 0.0, 0.0)
  heard = Expansion.from_lobe(:gaussian(2.0), talker, 20).kept
  belief = belief.blurred(:gaussian(100.0)).times_up_to(heard, 20).kept
  belief = belief.scaled(1.0 / belief.integral())
}
belief.heading(vec3(0.0, 0.0, 1.0))
```
- **Right:** (-1, 0, 0). The belief is one beam of height 2.41, with a mean of 0.08. Its weights
  settle to within 3e-16 of those of a tracker whose talker was always there, and that one has the
  heading. README.md says that "hundreds of products that track or sharpen a beam" don't lose a real
  direction, and that normalizing did no harm. It and NOTES.md allow for a long loop, but this one
  isn't chaotic, only reads a number to normalize, and fails 7 rounds after the move.
- **Got:** none, in every round from 27 to 3,000, where the run was stopped. There's also no dominant
  direction at a share of 0, no direction from `highest()`, and no peaks. A camera would stay
  pointed at the first talker.
- At band 24, after 3,000 rounds, `cured(0.05)` also returns the belief unchanged, though its lowest
  value is 0. The other tracker's is blurred with a sharpness of 0.46.
- With other sharpnesses, a move of 135 degrees does it at band 24, and one of 90 at band 32. At band
  16, with 40 talkers at random bearings for 60 rounds each, 32 of them ended with no heading. It
  wasn't seen at band 12 or below.

**2. A fit to the sky above the horizon has no peak at the sun.**
```stet
sun = vec3(0.6, 0.0, 0.8)
samples = List.filled_by(1000, i => {
  (z, angle) = ((F64(i) + 0.5) / 1000.0, F64(i) * pi * (3.0 - F64(5).sqrt()))
  radius = (1.0 - z * z).sqrt()
  direction = vec3(radius * angle.cos(), radius * angle.sin(), z)
  Sample { direction, value: (100.0 * (20.0 * (direction.dot(sun) - 1.0)).exp()).round() / 100.0 }
})
harmonics.fit(samples, 11).expansion.peaks()
```
- **Right:** a list that has a peak of 0.993888 at (0.600399, 0.000147, 0.799701). The fit is
  accepted, with an `rms_error` of 0.0018. That peak falls by 0.45 all round a circle of a quarter of
  a radian, which is 300,000 billionths of the gap. Fitting the samples in reverse order moves its
  value by 2e-13. README.md says that no clear peak is missed, and that rounding is about 1e-10 of a
  new function's variation.
- **Got:** only a peak of 281.7 below the horizon, where there are no samples. After
  `from_weights(f.weights)` there are 23 peaks, and the sun is one.
- At band 10 the sun is listed, but the function's highest peak isn't. A smoothing of 1e-10 brought
  the sun back.
- A very slight smoothing does the same. Take 36 even samples of exp(4(cos t - 1)) round the equator,
  up to band 1. The fit is a plain slope along x. With a smoothing of 1e-12 it has no peak, and with
  1e-13 it has no heading, though its weights agree to 9 digits with those for 1e-10, which has both.

### For the owner to decide
- **A tilted ring of sensors gets a made-up direction.** Take 12 even samples of 1 + cos t, to two
  places, on the ring (2, 1, -2)/3 cos t + (-2, 2, -1)/3 sin t, from t = 0.1. With exact directions, a
  fit up to band 1 is refused. With directions to six places it's accepted, with an `rms_error` of
  0.002, a highest value of 5,203, and a dominant direction along the ring's axis. That's within
  NOTES.md's limit of 10^8, but it's hard to square with rule 5.
- **A sum of millions of frames now and then gets a direction from rounding.** Add up copies of
  `:cardioid(1.0)` along (1, 2, 3), up to band 1. With 4,221,227 of them, the sum has a heading around
  that same axis, and still has a dominant direction once that multiple is subtracted. Within 10
  million copies, 6 of 200 random axes had such a heading for a while. README.md names rare luck, but
  doesn't say that a long sum makes it likelier.
- **A light in a map's top row counts for 13% less than its cells' area.** A map of 64 by 128 with
  ones in only that row has 0.873 of that cap's integral. That's fair if each value is only for its
  cell's middle, as `fit_map` says, but it dims a small sun at the zenith of a panorama.

### What was tried, and held
It was all run through a caller that isn't committed, and the two bugs also as plain tests.
- **Searches:** `highest` for points and Gaussians along the axes and diagonals, in 20 bands up to
  256. The peaks of 6,000 tilted functions that are the same all round an axis, up to band 23, which
  were all at its ends.
- **Time:** powers up to the 32nd, and Gaussians up to band 64, alone, in pairs and rounded to F32.
  No search took a second. Squares, fourth powers and plains up to band 64 were cured to floors just
  above 0, each within the tolerance and in under 6 s.
- **Products** of unequal bands, such as 1000 by 1 and 300 by 40, had the right values to 1e-14.
- **Long runs:** 10 million turns about a tilted up, and 20 million steps of a decaying sum, gave no
  vertical lean a heading. test/add.sh passes.
