#!/bin/sh
# Runs a picture of a million cells, and a long session, through the built program.
set -eu

"$PROGRAM" run - > out <<'SCRIPT'
canvas 1000 1000
devices phone tablet
phone fill 1,1
tablet rotate left
tablet resize 999 1000
sync
SCRIPT
test "$(grep -c '^1000 |' out)" = 1998
test "$(grep -cx "  phone's edit 1 painted 1000,1:1000,1000" out)" = 2
grep -q 'the replicas agree' out

"$PROGRAM" doodle --steps 10000 > out
grep -q 'the replicas agree' out
