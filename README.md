# starjoin

Pairs every basketball shot with every defensive event of the same player, on simulated workers.
You can choose another key, ask for only the events near a shot, and keep the rows with no partner.
A few stars produce most of the pairs, so the workers spread each star over a grid of rectangles,
and reshape it as the true sizes emerge. They carry on through slowdowns, crashes, and lost or
repeated messages, and produce the joined table and a report of copying and load.

## Running it

    stet build
    tmp/main generate tmp/shots.csv tmp/defense.csv
    tmp/main join tmp/shots.csv tmp/defense.csv --out tmp/joined.csv

The report includes:

    player        shots x events    pairs  estimate  reshapes  rectangles  workers  rows lent
    Ada Skyhook        806 x 407  328,042   299,808        17          99        8     10,442
    ...
    The busiest worker made 14.0% of the table. Dividing by player alone, one would have made 72.0%.

To watch each decision in a rougher run:

    tmp/main join tmp/shots.csv tmp/defense.csv --out tmp/joined.csv \
      --workers 12 --limit 8000 --loss 20 --crashes 6 --slowdowns 6 --seed 7 --trace

`join` takes any two CSV files that have the key's columns. `join --help` and `generate --help`
list the options. One that takes a value may be given only once. The same input, options and seed
always give the same run. The joined table is held in memory: 62 million pairs took 11 seconds and
1.5 GB.

The exit code is 2 for bad options or input, and 3 if the output can't be written. A command that's
refused, or that can't write a table, leaves your files as they were, so `generate` replaces both of
its files or neither. A report that's lost on standard error doesn't change the exit code.

Extreme options are slow on large tables. On 450,000 rows that take about a second by default,
`--workers 1000` took 28 seconds and 4 GB, `--delay 20000` took 70 seconds, and `--loss 99` took 7
minutes. A tiny limit is slow too, since each new estimate redraws all of a star's waiting
rectangles: 47 million pairs took 6 seconds by default, and 82 with `--limit 20`. A tiny `--piece`
is about as slow as a limit of that size. A limit or a piece is small in relation to the largest
key, so on ten seasons even the default limit is slow, and a tiny piece costs memory as well as time.

The load may be uneven with no faults, when workers are fast and messages are slow.

## Choosing the size of a rectangle

A rectangle can have as many pairs as `--limit`. Large ones copy fewer rows, but a crash throws more
work away. With **`--piece N`**, from 1 up to the limit, no worker is given a rectangle of more than
N pairs. The limit still decides which keys are spread, so a key between the two is cut up and
joined at its home. The table has the same lines, though their order may differ. It works with the
three options of the next section, and with a window N counts pairs compared.

    tmp/main generate tmp/season_shots.csv tmp/season_defense.csv \
      --shot-rows 24000 --defense-rows 12000
    tmp/main join tmp/season_shots.csv tmp/season_defense.csv --out tmp/joined.csv \
      --workers 16 --crashes 20 --limit 500000 --piece 20000

The report gains a third line, for the largest rectangle that any worker was given, even if it was
later taken back:

    Most comparisons in one rectangle: 19,947.

Smaller rectangles waste less work, but a star's rows are copied more often. On that season:

| Options                         | Pairs wasted | Rows sent between workers |
|---------------------------------|-------------:|--------------------------:|
| `--limit 500000`                |    3,999,701 |                   299,457 |
| `--limit 500000 --piece 100000` |      900,567 |                   426,044 |
| `--limit 500000 --piece 20000`  |      141,697 |                   840,025 |
| the default limit of 5,000      |       47,872 |                 1,522,855 |

## Choosing what matches

These options work alone or together.

- **`--on COLUMNS`** names the key's columns, separated by commas. The default is `player`. Rows
  share a key when each of those cells is equal, byte for byte. The table begins with those columns.
- **`--window COLUMN=LOW..HIGH`** pairs a shot and an event of one key only if the event's value
  minus the shot's is from LOW to HIGH, so `second=-24..0` means up to 24 seconds before the shot.
  Values are whole numbers of up to 18 digits, and a blank one matches nothing.
- **`--keep shots|defense|both`** also writes those tables' unmatched rows, after the pairs, with
  the other table's cells blank. A last column, `found_in`, says `both`, `shots` or `defense`.

On the tables generated above, this puts each shot beside its player's events of the same game:

    tmp/main join tmp/shots.csv tmp/defense.csv --out tmp/joined.csv --on player,game

And this takes that game and the two before it, and keeps the rows that have no partner:

    tmp/main join tmp/shots.csv tmp/defense.csv --out tmp/joined.csv \
      --on player --window game=-2..0 --keep both

The report's second line counts the unmatched rows, whether or not they're kept:

    Joined 2,400 shots and 1,200 defensive events into 16,455 pairs, in 480 ticks.
    Unmatched shots: 717. Unmatched defensive events: 265.

Three of the table's lines, under its header:

    player,shot_id,shot_game,shot_zone,shot_result,defense_id,defense_game,defense_action,found_in
    Ada Skyhook,5,1,rim,made,2,1,charge drawn,both
    Juno Glass,1,1,midrange,made,,,,shots
    Cyrus Baseline,,,,,1200,82,block,defense

With a window, workers still compare all of a key's pairs, so the estimates, `--limit`, `--speed`
and the rest of the report count pairs compared. Only those that fit are held. A season of 45
million pairs took 5 seconds and 870 MB by player alone. Its 549,390 pairs within a game took 0.6
seconds and 28 MB with `--window game=0..0`, and 0.1 seconds with `--on player,game`.

## How it works

All workers follow the same rules (src/worker.stet), and none is in charge. Each has three roles.

1. **Scanner** (src/scanner.stet). It reads its share of both tables, and sends each row to the
   key's *home*, a worker chosen by a hash of the key.
2. **Home** (src/roster.stet, src/grid.stet, src/home.stet). It numbers each key's rows as they
   arrive, so that the key's pairs form a rectangle, and estimates its final size from how much
   has been read. Over `--piece`, or else the limit, it halves the rectangle across its longer side
   until the pieces fit. Once a piece's rows have arrived, it's lent to the least loaded worker if
   the key is over the limit, and joined at home if not. The pieces still waiting are redrawn with
   each new estimate. A silent worker's rectangles are reassigned, and a slow one's are divided.
   Each loan has a new number, and a result counts only if its loan is open.
3. **Joiner** (src/joiner.stet). It compares the rows that it's sent, and saves the pairs that fit
   the window (src/window.stet). The joined table is the results that the homes accepted.

Once the join has ended, src/unmatched.stet finds the rows that are in none of those results. That
takes no messages or ticks. src/query.stet reads `--on`, `--window` and `--keep`,
src/saving.stet writes the files, and src/printing.stet prints the trace and the report.

src/protocol.stet lists the messages. src/world.stet puts the workers on the machines of
src/machine.stet and the network of src/network.stet, and src/simulation.stet runs it to the end.
src/proofs/ holds only lemmas. src/end_to_end/ tests the whole command, with a
file for each subject.

## What's proved, and what's tested

The numbers are those of the rules in NOTES.md. The proofs cover every input, option, seed and
fault. They start once the files and options have been read, and stop at the results in memory, so
all reading and writing is only tested. They say nothing of a run that panics or never ends.

**Proved**

- **Exactly once (1).** Each shot is paired once with each event that has its key and fits the
  window, and with no other, however the rectangles are divided or reassigned.
- **Unmatched rows (7).** The unmatched rows are just those that are in no pair, and just those that
  match no row of the other table. Each is listed once.
- **The limit (2).** A rectangle is lent away from home, or divided for a slow worker, only while
  its key's latest estimate exceeds the limit.
- **The estimate (2).** Each revision takes the key's share of the rows that its home knows were
  read, and scales it to the whole tables. The last revision is exact. An earlier one is too high
  only if the key had more than its true share of those rows, and then a small key may be spread.
- **The piece (8).** No worker, not even the key's home, is given a rectangle of more pairs than
  `--piece`, or without it the limit. Reshaping cuts only rectangles that are expected to exceed
  that size. The pairs and the unmatched rows are the same whatever the piece.
- **The longer side (3).** Every cut halves a rectangle's longer side, and leaves the other whole.
  While rows are still arriving, the sides are measured by the estimate.
- **Only the rows needed (4).** A scanned row is sent only to its key's home. A worker that's lent a
  rectangle is sent exactly that rectangle's rows.
- **Some of the report's counts (6).** These are counted correctly:
  - the rows sent to homes, to each worker and in all;
  - the messages that the network sent, lost and repeated;
  - the largest rectangle that any worker was given, or 0 if there was none;
  - the total of the workers' kept work, which with no window is the number of pairs joined.

The claims about a whole run are on `run`, in src/simulation.stet.

**Checked on every run.** Before the table is put together, the program checks that every key is
finished, and that each accepted result is on its worker's disk. Exactly once relies on these two
checks: if either failed, the program would panic and write no table.

**Only tested**

- That the join ends (5) and doesn't panic. The tests compare whole runs with nested loops, on
  generated tables and faults, at 99% loss, and with a crash of each worker at each tick of a small
  run.
- That a key over the limit does get spread, and that the load is even. The tests check the load
  only on a network that loses little.
- That slowdowns don't flood the network, and that many small keys take about as long at any limit.
- The rest of the report (6): each worker's kept and wasted work, the table of spread keys, the
  split of rows into kept, taken back and sent again, the counts of crashes, slowdowns and
  rectangles reassigned or divided, "pairs if not spread", and the percentages. So is the last step
  for every number, proved or not: that it reaches the report and is printed in its place.
  src/report.tests works out the whole report again from the messages and events of generated runs.
- Reading and writing CSV: that two rows get one key only if each of its cells is equal, that a
  window's values are read correctly, and that each pair and unmatched row is written once, in its
  place, with or without `--piece` (8). Generated files and options, with blank, padded and quoted
  names, are compared with nested loops. The scripts in test/ compare the built program with Unix's
  `join` and with awk, on the examples above, a whole season and 450,000 rows.
- That each option is read correctly and takes effect, that a bad or repeated one is refused (9),
  and that a refusal's range is the true one. A script checks on a season that `--piece` wastes less
  work.
- That a command which is refused, or can't write a table, changes no file (10). The tests fail the
  disk once at each of a command's changes. NOTES.md says what can't be undone.
- That the report stays out of the table.
