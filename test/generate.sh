#!/bin/sh
# Sends generate's tables to pipes and devices, and makes real writes fail. A run that fails has to
# leave the folder as it was.
set -eu

"$PROGRAM" generate shots.csv defense.csv
mkdir work
cd work
mkfifo ../pipe ../other_pipe
ln -s /dev/stdout ../link

check() {
  cmp s ../shots.csv
  cmp d ../defense.csv
  rm s d
}

for name in /dev/stdout /dev/fd/1 ../link; do
  "$PROGRAM" generate $name d > s
  check
  "$PROGRAM" generate s $name | cat > d
  check
done

"$PROGRAM" generate /dev/fd/3 /dev/stderr 3> s 2> d
check

# One reader takes the pipes in turn.
timeout 60 sh -c 'cat ../pipe > s; cat ../other_pipe > d' &
timeout 60 "$PROGRAM" generate ../pipe ../other_pipe
wait
check

echo old shots > s
echo old defense > d
state() { ls -Ai; cat s d; }
before=$(state)

fails() {
  code=0
  "$PROGRAM" generate "$@" 2> /dev/null || code=$?
  test $code = 3
  test "$(state)" = "$before"
}

for bad in missing/table . /dev/full; do
  fails s $bad
  fails $bad d
  fails new $bad
done

# Only the longer table is too large, and it fails as its last bytes are written.
(
  trap '' XFSZ
  ulimit -f 2
  fails s d --shot-rows 200 --defense-rows 1
  fails s d --shot-rows 1 --defense-rows 200
)

# The reader goes away. That ends the program at once if the pipe is standard output.
timeout 60 head -n 1 ../pipe > /dev/null &
fails s ../pipe --defense-rows 100000
wait
"$PROGRAM" generate s /dev/stdout --defense-rows 100000 | head -n 1 > /dev/null
test "$(state)" = "$before"
