# starjoin

Pairs every basketball shot with every defensive event of the same player, on simulated workers.
A few stars produce most of the pairs, so the workers spread each star over a grid of rectangles,
and reshape it as the true sizes emerge. They carry on through slowdowns, crashes, and lost or
repeated messages, and produce the joined table and a report of copying and load.

## Running it

    stet build
    tmp/main generate tmp/shots.csv tmp/defense.csv
    tmp/main join tmp/shots.csv tmp/defense.csv --out tmp/joined.csv

The report includes:

    player        shots x events    pairs  estimate  reshapes  rectangles  workers  rows lent
    Ada Skyhook        806 x 407  328,042   299,808        17          99        8     10,362
    ...
    The busiest worker made 13.9% of the table. Dividing by player alone, one would have made 72.0%.

To watch each decision in a rougher run:

    tmp/main join tmp/shots.csv tmp/defense.csv --out tmp/joined.csv \
      --workers 12 --limit 8000 --loss 20 --crashes 6 --slowdowns 6 --seed 7 --trace

`join` takes any two CSV files that have a `player` column. `join --help` and `generate --help`
list the options. The same input, options and seed always give the same run. The exit code is 2 for
bad options or input, and 3 if the output can't be written. The joined table is held in memory: 62
million pairs took 11 seconds and 1.5 GB.

## How it works

All workers follow the same rules (src/worker.stet), and none is in charge. Each has three roles.

1. **Scanner** (src/scanner.stet). It reads its share of both tables, and sends each row to the
   player's *home*, a worker chosen by a hash of the name.
2. **Home** (src/roster.stet, src/grid.stet, src/home.stet). It numbers each player's rows as they
   arrive, so that the player's pairs form a rectangle, and estimates its final size from how much
   has been read. Over the limit, it halves the rectangle across its longer side until the pieces
   fit. A piece is lent to the least loaded worker once its rows have arrived, and the pieces still
   waiting are redrawn with each new estimate. A silent worker's rectangles are reassigned, and a
   slow one's are divided. Each loan has a new number, and a result counts only if its loan is open.
3. **Joiner** (src/joiner.stet). It pairs up the rows that it's sent, and saves the result. The
   joined table is the results that the homes accepted.

src/protocol.stet lists the messages. src/simulation.stet drives the workers, on the network of
src/network.stet and the machines of src/machine.stet.

## What's proved, and what's tested

Proved, for every call that returns:

- However a player's grid is reshaped, and its rectangles lent, divided or taken back, each pair is
  in exactly one rectangle. In a finished grid, each is in exactly one accepted rectangle.
- A grid accepts a result only for a loan that's open, and that closes the loan.
- A grid lends a rectangle away from home, or divides one, only while its estimate exceeds the
  limit. The estimate is exact once both tables are read. How it's scaled before then is only tested.
- A cut halves the longer side, as measured within the estimate, and leaves the other side whole.
  Dividing makes just that cut. That reshaping cuts until the pieces fit the limit is only tested.
- The rows picked out for a rectangle are exactly those that it spans, and a job with no pairs left
  has paired each of its shots with each of its events once.
- A batch of rows that's already stored changes nothing when it comes again.

Only tested: that the workers put those parts together correctly over the network, that crashes lose
no row or result, that the join ends, that the load is even, and the CSV and the report's figures.
The tests compare whole runs with nested loops, on generated tables and faults, and with a crash of
each worker at each tick of a small run. The scripts in test/ compare the built program with Unix's
`join`, and run 450,000 rows through it.

Checked on every run: each grid is finished before the table is put together.
