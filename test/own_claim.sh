#!/bin/sh
# A user's claim that a failed build changes nothing is proved in their own project.
set -e
. test/helpers/user_project.sh
cp "$programs/one_claim.stet" src/main.stet

for choices in "$programs"/records/*.stet; do
  use_choices "$choices"
  stet prove --time-limit none
  [ "$(stet run)" = 1 ]
done
