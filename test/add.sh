#!/bin/sh
# Adds the package to a new program, as README.md says.
set -eu

package=$PWD
work=$(mktemp -d)
trap 'rm -rf "$work"' EXIT
cd "$work"

# A newcomer has none of the proofs that this machine has found.
export STET_CACHE="$work/cache"

stet new program tool empty >/dev/null
cd program

status=0
stet add "$package" you/harmonics >../added.txt 2>&1 || status=$?
cat ../added.txt
[ "$status" = 0 ]
[ "$(tail -n 1 ../added.txt)" = "add: passed." ]
if grep -q -e 'error:' -e 'NOT PROVED' ../added.txt; then exit 1; fi
