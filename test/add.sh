#!/bin/sh
# Adds the package to a new program, and runs its examples, as README.md says.
. test/support/newcomer.sh

# Prints one of README.md's blocks of code, given its language and its number among those.
block() {
  awk -v fence="\`\`\`$1" -v wanted="$2" '
    $0 == "```" { inside = 0 }
    inside
    $0 == fence { inside = ++seen == wanted }
  ' "$package/README.md"
}

add "$package"

for example in 1 2 3; do
  block stet "$example" >src/main.stet
  expect_lines "$(block text "$example")"
done
