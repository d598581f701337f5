#!/bin/sh
# Joins 450,000 rows of about 60,000 players, and checks how many pairs each player gets.
set -eu
export LC_ALL=C

"$PROGRAM" generate shots.csv defense.csv \
  --shot-rows 300000 --defense-rows 150000 --players 60000 --star-share 1
"$PROGRAM" join shots.csv defense.csv --out joined.csv --workers 16 --crashes 20 --slowdowns 20 \
  > report

awk -F, 'FNR == 1 { next } NR == FNR { shots[$1]++; next } $1 in shots { pairs[$1] += shots[$1] }
  END { for (player in pairs) print player, pairs[player] }' shots.csv defense.csv | sort > expected
awk -F, 'NR > 1 { pairs[$1]++ } END { for (player in pairs) print player, pairs[player] }' \
  joined.csv | sort | cmp - expected

# An even share is 6.25%, and the top star alone has about half of the pairs.
awk '/^The busiest worker/ { is_even = $5 + 0 < 9 } END { exit !is_even }' report
