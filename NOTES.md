# Notes

## Open questions about the spec
None.

## Rules that must always hold
1. Every pair of a shot and a defensive event that shares its key and fits the window appears
   exactly once, and no other does, whatever is divided, reassigned, lost or repeated.
2. A key's pairs are spread only when their estimated count exceeds the limit.
3. A rectangle is cut across its longer side.
4. A worker is sent only the rows that its rectangle needs.
5. Slowdowns, crashes, and lost or repeated messages can delay the join, but it still ends.
6. The report tells the truth about who did the work and what was copied.
7. Every input row is in some pair or is unmatched, never both. An unmatched row is counted once
   and, if kept, written once, however many rectangles it was copied to.
8. With `--piece N`, no worker is ever given a rectangle of more than N pairs.
9. The joined table has the same lines with `--piece` as without it, though their order may differ.
10. No option is silently ignored in favor of another value for it.
11. A command that's refused, or that can't write a table, leaves every file that was there as it
    was.

## Other rules that a user would notice

### Settled by the owner
- A crashed worker comes back after a while. It loses its memory, and keeps its disk.
- If a key was spread and then turns out to be small, the rectangles that were handed out while its
  estimate was over the limit stand. The rest are joined on the key's own worker.
- While rows are still arriving, a side is as long as the estimate says.
- The load needn't stay even on a very bad network, where a home takes the other workers for silent
  and keeps its stars. On the default tables the busiest worker makes 14% of the pairs at
  `--loss 5`, 27% at 60 and 71% at 90.
- The report counts as lost only what the network drops, and not what reaches a crashed worker.
- Empty lines are skipped in any table, so a blank cell alone on its line has to be written `""`.
- There are at most 1,000 workers, since each keeps track of all the others, and at most 99% of
  messages are lost, so that the join can end.
- A run with none of `--on`, `--window` and `--keep` takes a table with several unnamed columns, with
  or without `--piece`, though that gives the joined table two columns of one name.

### Options
- In both commands, exit 2 refuses an option that takes a value and is given twice, even with the
  same value. `-o` and `--out` are one option. `--trace` may be repeated.
- A refusal that gives a range gives all that the option takes by itself: 1 to 65535 for `--delay`,
  and 1 to 4294967295 for `--speed` and `--players`. `--stars` above `--players`, or `--piece` above
  `--limit`, is refused in its own words.

### Matching
- Two rows share a key when each of the `--on` cells is equal, byte for byte. Blank equals blank.
  Rows that look alike are still separate rows.
- A pair fits the window when the event's value minus the shot's is from LOW to HIGH, both included.
  A row whose value is blank matches nothing.
- Bounds and values are an optional minus sign and 1 to 18 digits. Blank means empty, so a cell of
  spaces is refused. Names aren't trimmed either, and a window's column ends at its last `=`.
- Workers compare all of a rectangle's pairs, even those with a blank value, and hold only the ones
  that fit. Estimates, the limit, `--piece`, the speed, and the report's sizes and load count pairs
  compared.
- Before anything is written, exit 2 refuses: a key column that's blank or named twice; a key or
  window column that a table lacks; a window that's malformed, has LOW above HIGH or is on a key
  column; a bad window value in any row, named by the line that its row starts on; an unknown
  `--keep`; and a joined table with two columns of one name (but for the plain run above).

### What's written
- The joined table has the key's columns in the order given, then the shot's other columns prefixed
  `shot_`, then the event's prefixed `defense_`. Cells are written as they came. Pairs are grouped
  by key and rectangle, so their order depends on the run.
- `--keep` adds a last column, `found_in`, which is `both`, `shots` or `defense`. The unmatched rows
  follow all the pairs, shots before events, with the other table's cells blank.
- The report's first line counts the pairs that matched. Its second counts the unmatched rows of
  both tables, whether or not they're kept. With a window, the rest says that it counts comparisons.
- With `--piece`, a third line gives the size of the largest rectangle that any worker was given,
  or 0 if there was none. It counts those that stayed at home, and those that were taken back.
- The report and the trace show a key as its cells joined by ` / `, and keys that look alike stay
  apart. The report says "key" for "player" unless the key is just the column `player`.
- The report lists the ten largest keys that were spread. `estimate` is the one at which a
  rectangle first left home, and `reshapes` counts the revisions that changed how many were waiting.
- The report doesn't count rows or messages that a worker sends to itself.
- `--out` may not be one of the inputs, and `generate` needs two different files.
- `generate` writes to a pipe or a device before it replaces a file, and what went there isn't taken
  back. A name such as /dev/stdout or /dev/fd/3 counts as a device, wherever it leads.
- A command that fails leaves no new file either, unless it made one through a link to nothing.
- If a save fails at its rename or just after, a file that was already replaced is put back as a
  copy, with a new time. That needs a file that may be read, and a disk that still works. A kill or a
  power cut between `generate`'s two renames leaves one table new and one old.
- If `--out` is the pipe or file that standard output goes to, the trace and the report go to
  standard error.

### The workers
- A key's estimate is revised when more of that key's rows arrive, and when the last row of all
  does.
- A square is cut across its shots. No rectangle that's lent has more pairs than the limit.
- `--piece` is a whole number from 1 up to the limit, and exit 2 refuses any other before anything
  is written. A rectangle that's expected to have more pairs is halved until its pieces fit.
- A key under the limit is joined at home, even if that worker is slow or down for a while. If it's
  over `--piece` it's cut all the same, and the trace tells of its reshapes, but it isn't spread.
- A home lends a worker more only while that worker owes it less than a round trip's work, or else
  fewer than eight rectangles and less than `--piece` pairs (without it, the limit).
- A worker is silent after five round trips without a message, and is given one more each time.
- A rectangle is divided if its worker needs over twice as long as a healthy one would from the
  start, and another worker can help. What the slow worker had joined of it is wasted.
- A slow worker runs at an eighth of its speed. A crash or a slowdown lasts up to 30 round trips,
  and one that overlaps another on the same worker is still counted.
- What a worker writes in a tick is on its disk before its messages leave, so no write is torn.
