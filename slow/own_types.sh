#!/bin/sh
# This package's proofs are searched again for each user's types and functions, so one that only
# just passes here can fail there. This tries many shapes of type, without `--thorough`, which
# leaves that in reserve for the user. Run it from the package's top, after any change to a proof.
set -e
. test/helpers/user_project.sh
echo "must only panic explicitly" | cat - "$programs/every_call.stet" > src/main.stet

failures=0
for choices in "$programs"/types/*.stet; do
  use_choices "$choices"
  stet prove --fresh || failures=$((failures + 1))
done
[ $failures = 0 ]
