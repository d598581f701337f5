#!/bin/sh
# Sends the joined table to standard output, which a simulated machine has no name for.
set -eu

"$PROGRAM" generate shots.csv defense.csv --shot-rows 240 --defense-rows 120
"$PROGRAM" join shots.csv defense.csv --out expected.csv > expected.txt

"$PROGRAM" join shots.csv defense.csv --out /dev/stdout 2> report | cmp - expected.csv
