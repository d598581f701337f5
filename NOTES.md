# Notes

## Open questions about the spec
- **Does a crashed worker come back?** We assume so. It loses its memory, keeps its disk and
  restarts after a while. A disk that is lost for good would need replicas, which the spec doesn't
  mention.
- **What if a key was spread, and then turns out to be small?** Rectangles that were handed out
  while its estimate was over the limit stand. The rest are joined on the key's own worker.
- **How long is a side while rows are still arriving?** It's as long as the estimate says.
- **Should the load stay even on a very bad network?** It doesn't. A home takes the other workers
  for silent, and keeps its stars. On the default tables the busiest worker makes 14% of the pairs
  at `--loss 5`, 28% at 60 and 71% at 90. More patience would help, but notice a crash later.
- **Is a message that reaches a crashed worker "lost"?** We assume not. The report counts only what
  the network drops, so it says 0 with `--loss 0`. Such messages could have a line of their own.
- **Is an empty line in a one-column table a row with a blank name?** We assume not. Empty lines are
  skipped in any table, so a blank name alone on its line has to be written `""`.

## Rules that must always hold
1. Every shot is paired with every defensive event of the same player exactly once, and with no
   other, even when a rectangle is divided or reassigned.
2. A player's pairs are spread only when their estimated count exceeds the limit.
3. A rectangle is cut across its longer side.
4. A worker is sent only the rows that its rectangle needs.
5. Slowdowns, crashes, and lost or repeated messages can delay the join, but it still ends.
6. The report tells the truth about who did the work and what was copied.

## Other rules that a user would notice
- Players match byte for byte, and a blank name matches a blank name. Rows that look alike are
  still separate rows.
- The joined table has `player`, then the shot's columns prefixed `shot_`, then the event's prefixed
  `defense_`. Its lines are grouped by player and rectangle, so their order depends on the run.
- `--out` may not be one of the inputs, and `generate` needs two different files. A command that's
  refused changes no file that was there, though `generate` may have made its first one.
- If `--out` is the pipe or file that standard output goes to, the trace and the report go to
  standard error.
- A player's estimate is revised when more of that player's rows arrive, and when the last row of
  all does.
- A square is cut across its shots. No rectangle that's lent has more pairs than the limit.
- A player under the limit is joined at home, even if that worker is slow or down for a while.
- A worker is silent after five round trips without a message, and is given one more each time.
- A rectangle is divided if its worker needs over twice as long as a healthy one would from the
  start, and another worker can help. What the slow worker had joined of it is wasted.
- A slow worker runs at an eighth of its speed. A crash or a slowdown lasts up to 30 round trips,
  and one that overlaps another on the same worker is still counted.
- What a worker writes in a tick is on its disk before its messages leave, so no write is torn.
- There are at most 1,000 workers, since each keeps track of all the others, and at most 99% of
  messages are lost, so that the join can end.
- The report lists the ten largest players that were spread. `estimate` is the one at which a
  rectangle first left home, and `reshapes` counts the revisions that changed how many were waiting.
- The report doesn't count rows or messages that a worker sends to itself.
