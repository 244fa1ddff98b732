# Reviews

## 2027-01-09, at 29383c0
Two bugs, both in `peaks`, and both in rare shapes. None was found in `heading` or any other call.
"The gap" is a function's highest value minus its lowest, and the tolerance is a billionth of that.

### Bugs
**1. Two equal talkers that are just merging have no main peak.**
```stet
f = Expansion.from_lobe(:point, vec3(0.2641, 0.0, 1.0), 8).kept
  .plus(Expansion.from_lobe(:point, vec3(-0.2641, 0.0, 1.0), 8).kept)
f.peaks(at_least: 1.0)
```
- **Right:** one or two peaks of 5.99116, within 0.002 radians of (0, 0, 1). That's `f.highest()`,
  and the gap is 7.77. The ground falls all round it by 3.5% of the gap at a quarter of a radian,
  and by 3 tolerances at 1/256. So none of README.md's exceptions fits: it's no ridge, plain or very
  flat top, and there's no higher ground. README.md also says that no clear peak is missed.
- **Got:** an empty list. `f.peaks()` lists 12 side lobes, and the first is 0.93, so a caller who
  takes that as the loudest talker is pointed the wrong way.
- With 0.264099 there's one main peak, and with 0.264102 there are two. Each of the 12 bands that
  were tried, from 2 to 32, has such a window, a few millionths of the separation wide. At band 2
  it's at 1.141735, where `peaks()` is empty. One talker may be louder by 1e-10, but not by 1e-9.

**2. Turning a function can lose a peak that's near a shoulder of the same height.**
```stet
z = vec3(0.0, 0.0, 1.0)
u = Expansion.from_weights([0.0, 0.0, -0.06, 1.0])
f = u.times(u).times(u)
  .times(Expansion.from_lobe(:cardioid(1.0), -z, 1).kept)
  .times(Expansion.from_lobe(:cardioid(28.0), z, 28).kept)
f.rotated_about(vec3(0.0, 1.0, 0.0), 1.0).peaks()
```
- **Right:** two peaks, as `f.peaks()` gives, by rule 9 of NOTES.md. The second is 0, at z, which
  turns to (0.841471, 0, 0.540302). It's an ordinary round top, and falls by over 2,000 tolerances
  all round a circle of 1/32 of a radian, with nothing higher inside. README.md only excuses a peak
  of a few tolerances, or a flat top near a level ridge.
- **Got:** only the first peak, of 0.000108.
- With -0.03 for -0.06, the peak falls by 72 tolerances, and wasn't listed at any of 8 angles. With
  -0.24, `:cardioid(2.0)` and a turn of 2 radians, a flat top of 65,000 tolerances is lost. Peaks
  were also lost beside a three-way saddle of their own height.

### For the owner to decide
README.md or NOTES.md names each of these gaps. They were tried, and could hurt a user.
- **A quiet spot that's very flat is left out, or comes and goes.** Minus a `:cardioid(6.0)` has no
  peaks, though its null is its one highest direction. Minus a `:cardioid(5.0)` along (1, 2, 2) had
  its peak at 1 of 8 angles. So does a flat top near a level ridge come and go, even at band 4.
  README.md says that those may be left out, but rule 9 makes no exception for turning.
- **A feedback loop can lose its direction sooner than "a few hundred rounds".** Start with a point
  along x, up to band 2. In each round, multiply by `:gaussian(5.0)` along (1, 2, 2), keeping bands 0
  to 2, subtract `Expansion.constant(f.mean())`, and scale to an energy of 1. There's no dominant
  direction at round 78, though the weights lean along (1, 2, 2) to 13 digits. A camera would
  just stop. README.md's advice to subtract `f.truncated(0).kept` held for 3,000 rounds.
- **Saving and loading turns noise into answers.** A point along (3, 4, 12), up to band 4, minus its
  full turn about (1, 2, 3), has no direction. After `from_weights(f.weights)` it has the heading
  (0, 1, 0) and six peaks. There's no way to save the estimate of rounding.
- **`cured` can take rounding for a dip or a low mean.** It did for 2 of 20,000 slopes that had
  cancelled to nothing.
- **A product hides a steep heading.** A point that's 1e-9 radians from up has a heading, and has
  none after it's multiplied by the constant 1. NOTES.md's open question covers this.

### What was tried, and held
It was all run through a caller that isn't committed, and the two bugs also as plain tests.
- **Headings:** the ticket's cases; 20,000 leans of sizes from 1e-300 to 1e150 against exact
  fractions; 6,000 vertical leans from sums, products, fits, maps, blurs and cures; and 100,000
  turns about up. One quibble: at a share of exactly 1, rounding gives about 1 pure slope in 20 a
  dominant direction, as it does the weights 0, 1, 1, 1.
- **Searches:** lobes, powers and products up to band 32 against samples, and flat-sided lobes up to
  band 128 for time, which was under 3 s. Some 26,000 symmetric functions, full of ties, were
  compared with their turned copies. Their extremes all agreed, and their peaks in all but 57.
  The 19 of those up to band 8 were looked at: one led to bug 2, and the rest were very flat tops,
  flat tops near level ridges, or a tiny ring.
- **Cures:** 28,000, with floors from just above the lowest value to just below the mean. Each
  reached its floor, was the least blur, and needed no second cure.
- **The rest:** fits of up to 3 million repeated samples, very tall and very wide maps, each lobe at
  the ends of its range, rotations near gimbal lock, and test/add.sh.
