#!/bin/sh
# An import from the project's root works here, but breaks the package for anyone who adds it.
# slow/as_a_user.sh tries the real thing.
set -eu

grep -n '^import /' *.stet proofs/*.stet succinct/*.stet succinct/*/*.stet || exit $(($? - 1))
echo "the package's own modules have to import each other by relative paths"
exit 1
