# Notes

## Rules that must always hold
1. Rotating my function only turns it. Each band keeps its energy within rounding, and no band
   leaks into another.
2. A full product is the product in every direction, and its highest band is exactly the sum of its
   operands' highest bands.
3. I never lose bands without being told how much energy went with them.
4. Blurring keeps my function's total, and never strengthens a band beyond rounding.
5. A fit never makes up what my samples don't determine, as far as one simple rule can tell: an
   unsmoothed fit's root mean square is never over ten times my largest sample.
6. I'm never given a direction, a heading or a peak that's only rounding noise, within the limits
   that README.md gives for the estimate of rounding. So a function that leans straight up or down
   has no heading, and nor has one whose level part could be rounding.
7. A NaN or an infinity never gets into my function.
8. No direction is higher than the highest value that I'm given, or lower than the lowest, beyond
   the tolerance that README.md defines.
9. Every peak that I'm given is really there, every clear peak is listed, and turning my function
   only turns its peaks. README.md's limits on slight and flat peaks also apply to turning, so such
   a peak may come and go as I turn my function.
10. A cured function keeps my total, and is nowhere below my floor, beyond the tolerance.
11. When I add the package to my program as README.md says, or update to it, it's accepted as ready
    at the first try, and no call panics, within the limits that README.md gives.
12. A heading has length 1 and is at right angles to up, within rounding. Turning my function and my
    up axis together only turns it.
13. A tracker that blurs, multiplies and scales to an integral of 1 finds its talker again after
    every move. It may have no direction while it swings across, but then answers as if the talker
    had always been there.

## Other rules
- A band of zeros counts toward the highest band, so a sum has the higher of its operands' highest
  bands, even if those cancel. But a limit above a function's or a product's highest band adds no
  empty bands.
- Two functions are equal if their weights are, though only one of them may have a direction.
- Rounding hides a direction, whatever the share, once cancelling has left band 1 at about 1e-12 of
  what it was made from, or products have left it at about 1e-10 of their operands' product. A
  product has none if one operand is nothing but such noise. Once a product is normalized, a lean or
  a fall of over a hundredth of its amplitude only has to beat a thousandth of the estimate of
  rounding. That takes operands whose integrals were more than rounding, so it never helps what's
  left after cancelling. And however exact its weights are, a function is constant but for rounding
  if it varies by under 1e-14 of its mean.
- A fit is refused if some function could be 10^8 times smaller at the samples than it is overall.
  Smoothing lifts that from about 1e-16. It lifts README.md's refusal for rounding from about 1e-12
  for a few dozen samples in low bands.
- A map needs more than twice as many rows, and columns, as the highest band that's asked for.
- A point's lost energy is infinite. Another lobe's is right to about four digits, however faint it
  is. So is a map's, until its detail nears the rounding of its values.
- A function whose energy would overflow an F64 is refused, which takes weights of about 1e154.
- A cure that has to blur leaves no dip beyond a billionth of its result's gap, and doesn't allow
  for the estimate of rounding. So curing the result again changes nothing.
