#!/bin/sh
# Tries the built program, $PROGRAM, in an empty folder.
set -eu

"$PROGRAM" generate shots.csv defense.csv
test "$(wc -l < shots.csv)" -eq 2401
test "$(wc -l < defense.csv)" -eq 1201
