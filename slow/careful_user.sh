#!/bin/sh
# Updates a program that forbids panics, and proves it and the package's claims from there. That
# takes over a minute, so run it by hand, from the package's folder.
. test/support/newcomer.sh

# This is the version from before extremes, peaks and cures.
mkdir ../earlier
git -C "$package" archive a7891b2 | tar -x -C ../earlier
add ../earlier
add "$package"

cat >src/main.stet <<'END'
must not panic

import vectors { vec3 }
import you/harmonics { Expansion }

fn main() {
  point = Expansion.from_lobe(:point, vec3(1.0, 2.0, 2.0), 2).kept
  Console.print(point.highest().value.to_fixed(6))
}
END

stet prove
expect_lines 0.716197
stet prove deps
