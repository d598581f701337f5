# Reviews

## 2027-01-09, at 6865091: no bug found

### What was tried
- 6,000 random runs of the built program, compared with nested loops in Python. They mixed `--on`,
  `--window`, `--keep` and `--piece` (1, the limit, and one below it), 1 to 30 workers, up to 85%
  loss, and up to 200 crashes and slowdowns. The tables were empty, sorted or shuffled, with 18-digit
  values, byte-order marks, and blank, quoted, multi-line and lookalike keys. Each table was right.
  No rectangle exceeded the piece, and the report's third line, kept work and rows lent agreed with
  the trace.
- Bad values of `--piece` and `--window`, malformed CSV, a repeated header, and a file cut short. A
  cut inside the last cell can't be told from a whole file, and is joined as it stands.
- `--out` as a link or hard link to an input, a folder, a pipe, and a file being appended to; one
  file as both tables; and a joined table piped into another join. A run that's killed while it
  writes leaves the old table whole, and a hidden temporary file that the next run removes.
- Large runs: README.md's season, shuffled and sorted by player; a million rows against 30; 65,535
  crashes; and 4.5 billion comparisons with a window. These were checked by their reports alone.
  README.md's table of waste and copying came out exactly.

### For the owner to decide
None of these breaks a rule, but each could hurt a user.

1. **A small `--piece` costs memory as well as time, and "small" grows with the tables.** README.md
   warns only that a tiny one is slow. These were timed with other runs going beside them.
   - On its season, `--limit 500000 --piece 1` took 155 seconds and 13 GB. With 16 workers and
     `--piece 20000` it took 5 seconds and 1.1 GB.
   - On ten seasons (`--shot-rows 240000 --defense-rows 120000`), with `--window id=-24..0 --limit
     500000`, `--piece 1000` took 154 seconds and 1.6 GB. `--piece 20000` took 27 seconds and 200 MB.
2. **A report on standard error can be lost without warning.** `join shots.csv defense.csv --out
   /dev/stdout > joined.csv 2> /dev/full` writes the table and exits with 0. A report that's lost on
   standard output gives exit 3.
3. **`generate` can replace one table and not the other.** `generate shots.csv missing/defense.csv`
   exits with 3, but has already overwritten shots.csv.
