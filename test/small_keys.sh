#!/bin/sh
# Joins half a million keys of one pair each, which has to take about as long at any limit. It goes
# by processor time, and allows three times the default limit's, in case the machine is busy.
set -eu

"$PROGRAM" generate shots.csv defense.csv --shot-rows 500000 --defense-rows 500000

# Prints the hundredths of a second that a join computes for.
cost() (
  "$PROGRAM" join shots.csv defense.csv --out joined.csv --on id --window game=1000..1000 "$@" \
    > report
  times > times
  awk -F'[ms]' 'NR == 2 { print int(($1 * 60 + $2) * 100) }' times
)

check() {
  usual=$(cost "$@")
  raised=$(cost "$@" --limit 500000)
  test "$raised" -le $((3 * usual)) || { echo "$*: $raised against $usual"; exit 1; }
  test "$(sed -n 2p report)" = "Unmatched shots: 500,000. Unmatched defensive events: 500,000."
  test "$(cat joined.csv)" = \
    id,shot_player,shot_game,shot_zone,shot_result,defense_player,defense_game,defense_action
}

check --workers 1
check --workers 2
check --workers 8 --speed 10
