#!/bin/sh
# Compares --on, --window, --keep and --piece with awk, on README.md's examples and on a whole season.
set -eu
export LC_ALL=C

# Prints the lines of the joined table for the key (1 for player, 2 for player and game) and the
# window on games. It looks the events up by player and game, so it never makes the other pairs.
expected_lines() {
  awk -F, -v keys="$1" -v low="$2" -v high="$3" '
    FNR == 1 { next }
    { key = keys == 1 ? $1 : $1 "," $3; own = keys == 1 ? $2 "," $3 : $2 }
    NR == FNR {
      event_key[FNR] = key; event[FNR] = own "," $4; events[$1, $3, ++count[$1, $3]] = FNR
      next
    }
    {
      shot = key "," own "," $4 "," $5; found = 0
      for (game = $3 + low; game <= $3 + high; game++) for (n = 1; n <= count[$1, game]; n++) {
        at = events[$1, game, n]; paired[at] = found = 1
        print shot "," event[at] ",both"
      }
      if (!found) print shot (keys == 1 ? ",,," : ",,") ",shots"
    }
    END {
      for (at in event) if (!(at in paired))
        print event_key[at] (keys == 1 ? ",,,,," : ",,,,") event[at] ",defense"
    }' defense.csv shots.csv | sort
}

count() { grep -c ",$1\$" expected; }

check() {
  "$PROGRAM" join shots.csv defense.csv --out joined.csv --keep both "$@" > report
  tail -n +2 joined.csv | sort | cmp - expected
  test "$(sed 's/.*,//' joined.csv | uniq | xargs)" = "found_in both shots defense"
  sed -n 1p report | tr -d , | grep -q " into $(count both) pairs "
  test "$(sed -n 2p report | tr -d ,)" = \
    "Unmatched shots: $(count shots). Unmatched defensive events: $(count defense)."
}

rough="--limit 20 --loss 40 --repeats 50 --crashes 20 --slowdowns 20 --seed 3"

"$PROGRAM" generate shots.csv defense.csv
expected_lines 2 0 0 > expected
check --on player,game
check --on player,game $rough
check --on player,game $rough --piece 3
expected_lines 1 -2 0 > expected
check --on player --window game=-2..0
check --window game=-2..0 $rough

# By player alone, this season has 45 million pairs.
"$PROGRAM" generate shots.csv defense.csv --shot-rows 24000 --defense-rows 12000
expected_lines 2 0 0 > expected
check --on player,game
expected_lines 1 0 0 > expected
check --window game=0..0

# Smaller rectangles give the same lines, and crashes throw away far less of the work.
wasted() { tr -d , < report | awk '/^[0-9]+ / { wasted += $3 } END { print wasted }'; }
check --window game=0..0 --workers 16 --crashes 20 --limit 500000
without_piece=$(wasted)
check --window game=0..0 --workers 16 --crashes 20 --limit 500000 --piece 20000
test "$(sed -n 3p report | tr -cd 0-9)" -le 20000
test "$(wasted)" -lt $((without_piece / 10))
