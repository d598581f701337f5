# starjoin

Pairs every basketball shot with every defensive event of the same player, on simulated workers.
A few stars produce most of the pairs, so the workers spread each star over a grid of rectangles,
and reshape it as the true sizes emerge. They carry on through slowdowns, crashes, and lost or
repeated messages, and produce the joined table and a report of copying and load.

## Running it

    stet build
    tmp/main generate tmp/shots.csv tmp/defense.csv
    tmp/main join tmp/shots.csv tmp/defense.csv --out tmp/joined.csv

The report includes:

    player        shots x events    pairs  estimate  reshapes  rectangles  workers  rows lent
    Ada Skyhook        806 x 407  328,042   299,808        17          99        8     10,362
    ...
    The busiest worker made 13.9% of the table. Dividing by player alone, one would have made 72.0%.

To watch each decision in a rougher run:

    tmp/main join tmp/shots.csv tmp/defense.csv --out tmp/joined.csv \
      --workers 12 --limit 8000 --loss 20 --crashes 6 --slowdowns 6 --seed 7 --trace

`join` takes any two CSV files that have a `player` column. `join --help` and `generate --help`
list the options. The same input, options and seed always give the same run. The exit code is 2 for
bad options or input, and 3 if the output can't be written. The joined table is held in memory: 62
million pairs took 11 seconds and 1.5 GB.

Extreme options are slow on large tables. On 450,000 rows that take about a second by default,
`--workers 1000` took 28 seconds and 4 GB, `--delay 20000` took 70 seconds, and `--loss 99` took 7
minutes. A tiny limit is slow too, since each new estimate redraws all of a star's waiting
rectangles: 47 million pairs took 6 seconds by default, and 82 with `--limit 20`.

## How it works

All workers follow the same rules (src/worker.stet), and none is in charge. Each has three roles.

1. **Scanner** (src/scanner.stet). It reads its share of both tables, and sends each row to the
   player's *home*, a worker chosen by a hash of the name.
2. **Home** (src/roster.stet, src/grid.stet, src/home.stet). It numbers each player's rows as they
   arrive, so that the player's pairs form a rectangle, and estimates its final size from how much
   has been read. Over the limit, it halves the rectangle across its longer side until the pieces
   fit. A piece is lent to the least loaded worker once its rows have arrived, and the pieces still
   waiting are redrawn with each new estimate. A silent worker's rectangles are reassigned, and a
   slow one's are divided. Each loan has a new number, and a result counts only if its loan is open.
3. **Joiner** (src/joiner.stet). It pairs up the rows that it's sent, and saves the result. The
   joined table is the results that the homes accepted.

src/protocol.stet lists the messages. src/world.stet puts the workers on the machines of
src/machine.stet and the network of src/network.stet, and src/simulation.stet runs it to the end.
src/proofs/ and src/counting.stet hold only lemmas.

## What's proved, and what's tested

The numbers are those of the rules in NOTES.md. The proofs cover every input, option, seed and
fault, but say nothing of a run that panics or never ends.

**Proved**

- **Exactly once (1).** The joined table of a whole run pairs each input shot once with each event
  of the same player, and with no other (`run` in src/simulation.stet). On the way, each row is
  appended once to its own player and never moves, each pair is in exactly one rectangle, and the
  result collected for an accepted loan is the pairs of that loan's rectangle. The proof starts at
  the parsed rows and stops at the pairs in memory.
- **The limit (2).** A rectangle is lent away from home, cut or divided only while its player's
  estimate exceeds the limit, and none that's lent has more pairs than the limit. Each revision sets
  the estimate to the player's share of the rows that the home knows were read, scaled to each whole
  table and rounded down. So it's exact after the last, and before that it's too high only if the
  player had more than their true share of those rows.
- **The longer side (3).** Every cut, in reshaping or dividing, halves the longer side as measured
  within the estimate, and leaves the other whole. No other change to a grid splits a rectangle.
- **Only the rows needed (4).** Every letter that lends a rectangle, first or again, goes to that
  loan's worker and has exactly the rows that the rectangle spans. Every batch has exactly those of
  its chunk's rows that belong at the home that it goes to.
- **The report's counts (6).** The rows sent to homes, to each worker and in all are those in the
  letters that the network was given. Messages are counted just when the network sends, loses or
  repeats them. The workers' pairs kept add up to the joined table. Each turn notes just the pairs
  that it made, and each loan is noted with the estimate that it was made on. Each note that reaches
  the tally is counted once, for the right worker or player. The proofs stop at those numbers.

**Checked on every run.** Each grid is finished, and each accepted result is on its worker's disk,
before the table is put together. Exactly once relies on these two checks: if either failed, the
program would panic and write no table.

**Only tested**

- That the join ends (5) and doesn't panic, and that the load is even. The tests compare whole runs
  with nested loops, on generated tables and faults, at 99% loss, and with a crash of each worker at
  each tick of a small run. They check the load only on a network that loses little.
- The rest of the report (6): that kept pairs are credited to the worker who made them, that
  crashes, slowdowns, reshapes and the ends of loans are noted when they happen, that every note
  reaches the tally, the split of rows into kept, taken back and sent again, the players' sizes and
  rectangles, "pairs if not spread", the percentages, and that each number is printed in its place.
  src/report.tests works out the whole report again from the letters and notes of generated runs.
- Reading and writing CSV, and that the options reach the simulation. Generated files with blank,
  padded and quoted names are compared with nested loops. The scripts in test/ compare the built
  program with Unix's `join`, and run 450,000 rows through it.
- That a refused command changes no file that was there, and that the report stays out of the table.
