#!/bin/sh
# A user's unproved guard is blamed on their own line, and not on this package.
set -e
. test/helpers/user_project.sh
cp "$programs/unproved_guard.stet" src/main.stet
line=$(grep -n '10 \* ' src/main.stet | cut -d: -f1)

status=0
stet prove --time-limit none > report 2>&1 || status=$?
cat report
[ $status = 3 ]
grep -q "^src/main.stet:$line:.* may overflow" report
tail -n 1 report | grep -q "rejects 1 unproved guard .* in main.derive"
if grep -q "not proved\|isn't proved" report; then exit 1; fi

sed -i 's/10 \* //' src/main.stet
stet prove --time-limit none
[ "$(stet run)" = 7 ]
