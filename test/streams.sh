#!/bin/sh
# Sends the joined table to standard output, which a simulated machine has no name for. However it
# gets there, the table and the report both have to come out whole, and apart.
set -eu

"$PROGRAM" generate shots.csv defense.csv --shot-rows 240 --defense-rows 120
ln -s /dev/stdout link

join_to() { "$PROGRAM" join shots.csv defense.csv $trace --out "$1"; }

check() {
  cmp table expected.csv
  cmp report expected.txt
  rm table report
}

for trace in "" --trace; do
  join_to expected.csv > expected.txt

  for name in /dev/stdout /dev/fd/1 link; do
    join_to $name 2> report | cat > table
    check
    join_to $name 2> report > table
    check
  done

  join_to table 2> report > table
  check

  # A table that's thrown away has nothing to be kept apart from.
  join_to /dev/null 2> report > /dev/null
  test ! -s report
done
