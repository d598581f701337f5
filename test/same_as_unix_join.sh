#!/bin/sh
# Compares the built program, $PROGRAM, with the join command of Unix. It runs in an empty folder.
set -eu
export LC_ALL=C

"$PROGRAM" generate shots.csv defense.csv
tail -n +2 shots.csv | sort -t, -k1,1 > shots.sorted
tail -n +2 defense.csv | sort -t, -k1,1 > defense.sorted
join -t, shots.sorted defense.sorted | sort > expected
pairs=$(($(wc -l < expected)))
test "$pairs" -gt 100000

check() {
  "$PROGRAM" join shots.csv defense.csv --out joined.csv "$@" > report
  tail -n +2 joined.csv | sort | cmp - expected
  # The load table's columns of pairs kept, and of pairs if not spread, each add up to the table.
  totals=$(tr -d , < report |
    awk '/^[0-9]+ / { kept += $2; plain += $5 } END { print kept, plain }')
  test "$totals" = "$pairs $pairs"
}

check
check --workers 1
check --workers 50 --limit 300 --seed 2
check --limit 1
check --limit 1000000000
check --loss 60 --repeats 100 --delay 10 --crashes 40 --slowdowns 40 --seed 3

# Its report and its trace have to agree on the largest rectangle, which has to fit the piece.
check_piece() {
  check --trace --piece "$@"
  most=$(awk -F'[][]' '/ lends / { split($2, at, /\.\.| x /)
      size = (at[2] - at[1]) * (at[4] - at[3]); if (size > most) most = size }
    END { print most }' report)
  test "$most" -le "$1"
  tr -d , < report | grep -qx "Most comparisons in one rectangle: $most."
}

check_piece 1
check_piece 2000 --limit 50000
check_piece 300 --limit 1000000000
check_piece 700 --loss 60 --repeats 100 --delay 10 --crashes 40 --slowdowns 40 --seed 3
