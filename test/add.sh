#!/bin/sh
# Adds the package to a new program, and runs its examples, as README.md says.
. test/support/newcomer.sh

add "$package"

sed -n '/^## Highs, lows and ringing$/,/^```$/p' "$package/README.md" | sed '1,2d;$d' >src/main.stet
expect_lines '2.12 at -2 degrees' '1.75 at 92 degrees' 'darkest red: -0.93' 'now: 0.00' \
  'brightest blue: 3.71'

sed -n '/^## Headings$/,/^```$/p' "$package/README.md" | sed '1,2d;$d' >src/main.stet
expect_lines 'pan to 53 degrees'
