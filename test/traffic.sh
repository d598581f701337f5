#!/bin/sh
# Slowdowns may not flood the network. Each run is held to 4 million messages, which is about
# twenty times what a season sends without them, and a slow worker's rectangles are still divided.
set -eu

figure() { sed -n "s/^$1  *//p" report | tr -d ,; }

check() {
  for seed in 1 2 3; do
    "$PROGRAM" join shots.csv defense.csv --out joined.csv --window game=1000..1000 --seed $seed \
      "$@" > report
    messages=$(figure "messages sent")
    test "$messages" -le 4000000 || { echo "$* --seed $seed sent $messages messages"; exit 1; }
    test "$(figure "rectangles divided")" -gt 0
    test "$(cat joined.csv)" = \
      player,shot_id,shot_game,shot_zone,shot_result,defense_id,defense_game,defense_action
  done
}

"$PROGRAM" generate shots.csv defense.csv --shot-rows 24000 --defense-rows 12000
check --limit 500000 --slowdowns 200
check --limit 500000 --slowdowns 600
test "$(sed -n 2p report)" = "Unmatched shots: 24,000. Unmatched defensive events: 12,000."

"$PROGRAM" generate shots.csv defense.csv
check --speed 1 --slowdowns 200
