# starjoin

starjoin pairs every basketball shot with every defensive event of the same player, on simulated
workers. A few stars produce most of the pairs, so dividing the work by player would leave one
worker doing nearly everything. These workers share a star's pairs instead, and carry on through
slowdowns, crashes, and lost or repeated messages. You get the joined table, and a report of who did
the work and what was copied.

## A first join

These commands build the program, make up two CSV tables, and join them:

    stet build
    tmp/main generate tmp/shots.csv tmp/defense.csv
    tmp/main join tmp/shots.csv tmp/defense.csv --out tmp/joined.csv

Each line of tmp/joined.csv is one pair. It starts with the *key*, which is what the two rows share.
The shot's other columns follow, marked `shot_`, and then the event's, marked `defense_`.

    player,shot_id,shot_game,shot_zone,shot_result,defense_id,defense_game,defense_action
    Ivo Arc,2,1,rim,made,306,21,rebound
    Ivo Arc,2,1,rim,made,638,44,deflection

### Reading the report

Every key has a *home*, the worker that collects its rows. With the key's shots along one side and
its events along the other, its pairs form a *rectangle*. If the home expects more pairs than the
*limit*, it *spreads* the key: it cuts the rectangle into smaller ones, and lends those to the least
loaded workers. The report that's printed begins like this:

    Joined 2,400 shots and 1,200 defensive events into 457,021 pairs, in 480 ticks.
    Unmatched shots: 0. Unmatched defensive events: 0.

    Players spread, with the estimate that was over the limit of 5,000 pairs
    player        shots x events    pairs  estimate  reshapes  rectangles  workers  rows lent
    Ada Skyhook        806 x 407  328,042   299,808        17          99        8     10,442
    ...
    Load
    worker  pairs kept  pairs wasted  rows sent to it  pairs if not spread
    0           53,267         1,575            2,009              329,195
    ...
    The busiest worker made 14.0% of the table. Dividing by player alone, one would have made 72.0%.

A tick is a step of simulated time, and an unmatched row is one that has no partner. Ada's home
expected 299,808 pairs when it began to spread them, and redrew her rectangles 17 times as more rows
arrived. In the end 8 workers joined 99 rectangles, and were lent 10,442 rows to do it.

Under "Load", kept pairs went into the table. Wasted ones were thrown away, in a crash or when their
rectangle was taken back from a slow or silent worker. The last column is what each worker would
have made if every key had stayed at home. Two more sections count the rows that were copied, and
the messages and faults.

## Choosing what matches

`join` takes any two CSV files that have the key's columns. These options work alone or together.

- **`--on COLUMNS`** names the key's columns, separated by commas, as in `--on player,game`. The
  default is `player`. Rows share a key when each of those cells is equal, byte for byte.
- **`--window COLUMN=LOW..HIGH`** pairs a shot and an event only if the event's value minus the
  shot's is from LOW to HIGH. A blank value matches nothing. Workers still compare all of a key's
  pairs, so the limit, `--piece`, `--speed` and the report's sizes and load count pairs compared.
- **`--keep shots|defense|both`** also writes those tables' unmatched rows, after the pairs, with
  the other table's cells blank. A last column, `found_in`, says `both`, `shots` or `defense`.

This pairs each shot with the events of its game and the two before, and keeps all unmatched rows:

    tmp/main join tmp/shots.csv tmp/defense.csv --out tmp/joined.csv --window game=-2..0 --keep both

## Choosing how the work is done

- **`--limit N`** sets the limit, which is 5,000 pairs by default.
- **`--piece N`** sets the most pairs in one rectangle, from 1 up to the limit, which is its
  default. Smaller rectangles lose less work in a crash, but copy more rows. A key between the two
  sizes is cut up, and still joined at home. The report gains a third line, for the largest
  rectangle that any worker was given, even if it was later taken back.
- **`--trace`** prints each decision and fault before the report.

`join --help` and `generate --help` list the rest. The same input, options and seed always give the
same run. This one has more workers and more faults:

    tmp/main join tmp/shots.csv tmp/defense.csv --out tmp/joined.csv \
      --workers 12 --limit 8000 --piece 2000 --loss 20 --crashes 6 --slowdowns 6 --seed 7 --trace

## What to watch for

- The exit code is 2 for bad options or input, and 3 if the output can't be written. A report that's
  lost on standard error doesn't change the exit code.
- The joined table is held in memory, and an extreme `--workers`, `--delay` or `--loss` is slow.
- A small limit or piece is slow, and it's small in relation to the largest key. On ten seasons of
  games (`generate` with `--shot-rows 240000 --defense-rows 120000`) even the default limit is slow,
  and a tiny piece costs memory as well as time.
- The load may be uneven with no faults, when workers are fast and messages are slow.

## What's proved, and what's tested

The numbers are those of the rules in NOTES.md. The proofs cover every input, option, seed and
fault. They start once the files and options have been read, and stop at the results in memory. They
say nothing of a run that panics or never ends.

**These are proved:**

- Each shot is paired once with each event that has its key and fits the window, and with no other
  (1). This relies on two checks that are made on every run: that every key is finished, and that
  each accepted result is on its worker's disk. If either failed, the program would panic and write
  no table.
- A rectangle is lent away from home, or divided for a slow worker, only while its key's latest
  estimate exceeds the limit (2). An estimate scales the key's share of the rows that its home knows
  were read up to the whole tables, and the last is exact. An earlier one is too high only if the
  key had more than its true share of those rows, and then a small key may be spread.
- Every cut halves a rectangle's longer side, and leaves the other whole (3). While rows are still
  arriving, the sides are measured by the estimate.
- An input row is first sent only to its key's home. A worker that's lent a rectangle is sent
  exactly that rectangle's rows (4).
- These are counted correctly (6): the rows sent to homes, to each worker and in all; the messages
  sent, lost and repeated; the largest rectangle; and the total of the workers' kept work.
- The unmatched rows are just those that are in no pair, and just those that match no row of the
  other table. Each is listed once (7).
- No worker is given a rectangle of more pairs than `--piece`, or without it the limit, and
  redrawing cuts only those that are expected to be larger. That size doesn't change the pairs or
  the unmatched rows (8).

**These are only tested:**

- The join ends (5) and doesn't panic. Whole runs are compared with nested loops, on generated
  tables and faults.
- A key over the limit does get spread, and the load is even on a network that loses little.
  Slowdowns don't flood the network, and many small keys take about as long at any limit.
- The report's other numbers are right, and every number, proved or not, is printed in its place
  (6).
- CSV is read and written correctly, including keys, window values, and each pair and unmatched row.
  The scripts in test/ compare the built program with Unix's `join` and with awk.
- Each option takes effect, a bad or repeated one is refused (9), and a refusal's range is true.
- A command that's refused, or can't write a table, changes no file (10). NOTES.md says what can't
  be undone.
- The report stays out of the table.

## Finding your way in src/

- main.stet is the command. It reads with query.stet and input_table.stet, words its output with
  joined_table.stet, report.stet and story.stet, and writes it with saving.stet and printing.stet.
- worker.stet has the rules that every worker follows. A worker sends rows to their homes
  (scanner.stet), is a home itself (roster.stet, grid.stet and home.stet), and joins rectangles
  (joiner.stet). protocol.stet lists the messages, and table_rows.stet defines the rows.
- world.stet puts the workers on machines and a network. `run` in simulation.stet runs it to the
  end, and has the claims about a whole run. unmatched.stet then finds the rows that are in no pair.
- proofs/ holds only lemmas. A module's tests are beside it, and end_to_end/ tests the whole
  command.
