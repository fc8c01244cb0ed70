#!/bin/sh
# A user's claims are proved in their own project, in whatever way their functions may not return.
set -e
. test/helpers/user_project.sh
cp "$programs/every_call.stet" src/main.stet
cp "$programs/plain_types.stet" src/

for choices in "$programs"/functions/*.stet; do
  use_choices "$choices"
  stet prove --time-limit none
done
