# What the scripts that act as a user share. It's read from the package's folder, and leaves the
# script in a new, empty program.
set -eu

package=$PWD
work=$(mktemp -d)
trap 'rm -rf "$work"' EXIT
cd "$work"

# A newcomer has none of the proofs that this machine has found.
export STET_CACHE="$work/cache"

stet new program tool empty >/dev/null
cd program

# Adds the package that's in a folder, which has to be accepted as ready.
add() {
  status=0
  stet add "$1" you/harmonics >../added.txt 2>&1 || status=$?
  cat ../added.txt
  [ "$status" = 0 ]
  [ "$(tail -n 1 ../added.txt)" = "add: passed." ]
  if grep -q -e 'error:' -e 'NOT PROVED' ../added.txt; then exit 1; fi
}

# Builds and runs the program, which has to print exactly these lines.
expect_lines() {
  stet build
  tmp/main >../printed.txt
  printf '%s\n' "$@" | diff - ../printed.txt
}
