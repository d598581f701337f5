# Notes

## Open questions about the spec
None.

## Rules that must always hold
1. Every pair of a shot and a defensive event that shares its key and fits the window appears
   exactly once, and no other does, whatever is divided, reassigned, lost or repeated.
2. A key's pairs are spread only when their estimated count exceeds the limit.
3. A rectangle is cut across its longer side.
4. A worker is sent only the rows that its rectangle needs.
5. Slowdowns, crashes, and lost or repeated messages can delay the join, but it still ends.
6. The report tells the truth about who did the work and what was copied.
7. Every input row is in some pair or is unmatched, never both. An unmatched row is counted once
   and, if kept, written once, however many rectangles it was copied to.
8. No worker is ever given a rectangle of more pairs than `--piece`, or without it the limit. The
   joined table has the same lines whatever that size is, though their order may differ.
9. No option is silently ignored in favor of another value for it. Both commands refuse one that
   takes a value and is given twice, even with the same value. `-o` and `--out` are one option, and
   `--trace` may be repeated.
10. A command that's refused, or that can't write a table, leaves every file that was there as it
    was.

## Other rules that a user would notice

### Options
- There are at most 1,000 workers, since each keeps track of all the others, and at most 99% of
  messages are lost, so that the join can end.
- A refusal that gives a range gives all that the option takes by itself: 1 to 65535 for `--delay`,
  and 1 to 4294967295 for `--speed` and `--players`. `--stars` above `--players`, or `--piece` above
  `--limit`, is refused in its own words.
- These are refused too: a key column that's blank or named twice; a window that's malformed, has
  LOW above HIGH or is on a key column; and an unknown `--keep`.
- Column names aren't trimmed, and a window's column ends at its last `=`.

### The input tables
- A table that lacks a key or window column is refused.
- Empty lines are skipped, so a blank cell alone on its line has to be written `""`.
- In a key, blank equals blank. Rows that look alike are still separate rows.
- A window includes both of its bounds.
- A window's bounds and values are an optional minus sign and 1 to 18 digits. Blank means empty, so
  a cell of spaces is bad. A bad value in any row is refused, with the line that its row starts on.

### The joined table
- The key's columns are in the order that `--on` gives. Cells are written as they came.
- Pairs are grouped by key and rectangle, so their order depends on the run. Unmatched shots come
  before unmatched events.
- A join that would give two columns one name is refused. The exception is a join with none of
  `--on`, `--window` and `--keep`, whose tables may have several unnamed columns.

### The report and the trace
- The report's first line counts the pairs that matched. Its second counts the unmatched rows of
  both tables, whether or not they're kept.
- The report and the trace show a key as its cells joined by ` / `, and keys that look alike stay
  apart. The report says "key" for "player" unless the key is just the column `player`.
- The report lists the ten largest keys that were spread. `reshapes` counts only the revisions that
  changed how many rectangles were waiting.
- Its largest rectangle may be one that stayed at home, and is 0 if there was none.
- It doesn't count rows or messages that a worker sends to itself. It counts as lost only what the
  network drops, and not what reaches a crashed worker.
- The trace tells of a key's reshapes even if the key is only cut up at its home.
- If `--out` is the pipe or file that standard output goes to, both go to standard error.

### Saving files
- `--out` may not be one of the inputs, and `generate` needs two different files.
- `generate` writes to a pipe or a device before it replaces a file, and what went there isn't taken
  back. A name such as /dev/stdout or /dev/fd/3 counts as a device, wherever it leads.
- A command that fails leaves no new file, unless it made one through a link to nothing.
- If a save fails at its rename or just after, a file that was already replaced is put back as a
  copy, with a new time. That needs a file that may be read, and a disk that still works. A kill or
  a power cut between `generate`'s two renames leaves one table new and one old.

### Spreading and lending
- A key's estimate is revised when more of that key's rows arrive, and when the last row of all
  does.
- A rectangle that's expected to be too large is halved until it fits. A square is cut across its
  shots.
- A key under the limit is joined at home, even if that worker is slow or down for a while. If a key
  was spread and then turns out to be small, the rectangles that were already lent stand, and the
  rest are joined at home.
- Workers compare even the pairs that have a blank window value, and hold only those that fit.
- A home lends a worker more only while that worker owes it less than a round trip's work, or else
  fewer than eight rectangles and fewer pairs than one rectangle may have.

### Faults
- A crashed worker comes back after a while. It loses its memory, and keeps its disk. What a worker
  writes in a tick is on its disk before its messages leave, so no write is torn.
- A slow worker runs at an eighth of its speed. A crash or a slowdown lasts up to 30 round trips,
  and one that overlaps another on the same worker is still counted.
- A worker is silent after five round trips without a message, and its rectangles are reassigned.
  It's given one more round trip each time.
- A rectangle is divided if its worker needs over twice as long as a healthy one would from the
  start, and another worker can help. What the slow worker had joined of it is wasted.
- The load needn't stay even on a very bad network, where a home takes the other workers for silent
  and keeps its stars. On the default tables the busiest worker makes 14% of the pairs at
  `--loss 5`, 27% at 60 and 71% at 90.
