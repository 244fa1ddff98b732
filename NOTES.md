# Notes

## Open questions
- **Is rule 6 worth its price?** It's taken to be. Each weight has an estimate of its error beside
  it, which doubles a function's memory, and makes most calls take about twice as long, and a sum
  four times or more. The estimate can also outgrow a real lean in a long loop, as README.md shows.
  A cheaper one, for band 1 alone, can't follow noise through a product.
- **May rule 6 give way after some 35 squarings in a row?** A constant that's 1 but for rounding,
  squared 38 times, less 1, and times a lobe, is given a direction. Ruling that out would take the
  direction from any loop that squares and normalizes a beam about that often, which seems likelier.
- **Is "the dominant direction" where the function leans, or where it peaks?** It's taken to be
  where it leans, which is the direction of band 1, as is usual in lighting and in sound. Two equal
  lights then give the direction halfway between them, and two opposite ones give none.
- **Does a band of zeros count as a "highest band"?** It's taken to, so that the size of a result
  never depends on rounding.

## Rules that must always hold
1. Rotating my function only turns it. Each band keeps its energy within rounding, and no band
   leaks into another.
2. A full product is the product in every direction, and its highest band is exactly the sum of its
   operands' highest bands.
3. I never lose bands without being told how much energy went with them.
4. Blurring keeps my function's total, and never strengthens a band beyond rounding.
5. A fit never makes up what my samples don't determine.
6. I'm never given a dominant direction that's only rounding noise.
7. A NaN or an infinity never gets into my function.

## Other rules
- A sum has the higher of its operands' highest bands, even if those cancel.
- A limit above a function's or a product's highest band drops nothing, and adds no empty bands.
- A function counts as balanced unless band 1's amplitude is over a billionth of the whole one's.
  The caller can choose another share.
- Whatever the share, there's no direction once cancelling has left band 1 at about 1e-12 of what it
  was made from, or one product or several have left it at about 1e-10 of their operands' product.
  A product has none if one operand is nothing but such noise.
- Two functions are equal if their weights are, though only one of them may have a direction.
- A fit is refused if some function could be 10^8 times smaller at the samples than it is overall.
  It's also refused if bunched samples disagree so much that rounding could make up a thousandth of
  their size. Smoothing lifts the first from about 1e-16, and the second from about 1e-13.
- A map needs more than twice as many rows, and columns, as the highest band that's asked for.
- A point's lost energy is infinite. Another lobe's is right to about four digits, however faint it
  is. So is a map's, until its detail nears the rounding of its values.
- A function whose energy would overflow an F64 is refused, which takes weights of about 1e154.
