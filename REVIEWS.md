# Reviews

## 2027-01-09, at 6865091: no bug found

### What was tried
- 6,000 random runs of the built program, compared with nested loops in Python. They mixed `--on`,
  `--window`, `--keep` and `--piece` (1, the limit, and one below it), 1 to 30 workers, up to 85%
  loss, and up to 200 crashes and slowdowns. The tables were empty, sorted or shuffled, with 18-digit
  values, byte-order marks, and blank, quoted, multi-line and lookalike keys. Each table was right.
  No rectangle exceeded the piece, and the report's third line, kept work and rows lent agreed with
  the trace.
- Bad values of `--piece` and `--window`, malformed CSV, a repeated header, and a file cut short. A
  cut inside the last cell can't be told from a whole file, and is joined as it stands.
- `--out` as a link or hard link to an input, a folder, a pipe, and a file being appended to; one
  file as both tables; and a joined table piped into another join. A run that's killed while it
  writes leaves the old table whole, and a hidden temporary file that the next run removes.
- Large runs: README.md's season, shuffled and sorted by player; a million rows against 30; 65,535
  crashes; and 4.5 billion comparisons with a window. These were checked by their reports alone.
  README.md's table of waste and copying came out exactly.

### For the owner to decide
None of these breaks a rule, but each could hurt a user.

1. **A small `--piece` costs memory as well as time, and "small" grows with the tables.** README.md
   warns only that a tiny one is slow. These were timed with other runs going beside them.
   - On its season, `--limit 500000 --piece 1` took 155 seconds and 13 GB. With 16 workers and
     `--piece 20000` it took 5 seconds and 1.1 GB.
   - On ten seasons (`--shot-rows 240000 --defense-rows 120000`), with `--window id=-24..0 --limit
     500000`, `--piece 1000` took 154 seconds and 1.6 GB. `--piece 20000` took 27 seconds and 200 MB.
2. **A report on standard error can be lost without warning.** `join shots.csv defense.csv --out
   /dev/stdout > joined.csv 2> /dev/full` writes the table and exits with 0. A report that's lost on
   standard output gives exit 3.
3. **`generate` can replace one table and not the other.** `generate shots.csv missing/defense.csv`
   exits with 3, but has already overwritten shots.csv.

## 2027-01-09, second review, at 6a6033c: one bug, of speed

### What was tried
No run gave a wrong table, and none panicked. Times were taken with two other runs going beside them.
- Five large runs, of up to a million rows a side or 4.5 billion comparisons, with faults and
  `--keep both`. Each line, and both counts of unmatched rows, agreed with a join in Python.
- 2,500 random runs at the ends of `--speed`, with delays up to 40 and up to 200 slowdowns. In each
  trace the accepted rectangles covered each pair once, no loan closed twice, and no crashed worker
  acted. The report's crashes, slowdowns, rows taken back and spread keys agreed with the trace.
- CSV as other programs write it: bare CRs, stray quotes, UTF-16, Latin-1, NULs, two files run
  together, a 200 MB cell and 200,000 columns. Odd and repeated options, and odd file names.
- Four runs writing one `--out` at once, a write cut off by a file size limit, and closed streams.

### Bug
1. **With many small keys, a raised `--limit` turns seconds into minutes.** The limit here is the
   one that TICKET.md uses.

       tmp/main generate s.csv d.csv --shot-rows 1000000 --defense-rows 1000000
       tmp/main join s.csv d.csv --out j.csv --on id --workers 1 --limit 500000

   It should take about 4 seconds, as it does without `--limit`. Each key has one pair, and both
   runs report the same ticks and messages and write the same lines. README.md warns only of a tiny
   limit. It took 116 seconds. With 125,000, 250,000 and 500,000 rows a side it took 3, 8 and 33.

   | In place of `--workers 1` | Default limit | `--limit 500000` |
   |---------------------------|--------------:|-----------------:|
   | `--workers 2`             |           5 s |             81 s |
   | nothing (8 workers)       |           7 s |             18 s |
   | `--speed 10` (8 workers)  |          27 s |            327 s |

### For the owner to decide
1. **If an option is given twice, the first is dropped without warning.** That's usual for a command,
   but here it changes the table, and the exit code is 0. `--window game=0..0 --window second=-24..0`
   pairs rows of different games. `--on player --on game` pairs different players. `--keep shots
   --keep defense` leaves out the unmatched shots.
2. **The default limit can be as slow as README.md says a tiny one is.** On ten seasons
   (`--shot-rows 240000 --defense-rows 120000`), `--window id=-24..0 --workers 1` took 512 seconds,
   against 23 with `--limit 500000`. With 8 workers and the default limit it took 67.
3. **Many slowdowns at a low speed flood the network.** On the default tables, `--speed 1` takes 0.2
   seconds and sends 350,158 messages. Adding `--slowdowns 200` took 22 seconds and 138 million
   messages, and `--slowdowns 2000` took 157 seconds and 615 million, for a table of 457,021 pairs.
   README.md's list of slow options has neither.
4. **The load can be uneven with no fault at all.** NOTES.md allows that only on a very bad network.
   On the default tables, with `--loss 0 --repeats 0 --crashes 0 --slowdowns 0`, the busiest of 8
   workers makes 12.9% of the pairs. With `--speed 5000 --delay 40` as well, it makes 35.3%.
