# Notes

## Open questions about the spec
- **Does a crashed worker come back?** We assume so. It loses its memory, keeps its disk and
  restarts after a while. A disk that is lost for good would need replicas, which the spec doesn't
  mention.
- **What if a key was spread, and then turns out to be small?** Rectangles that were handed out
  while its estimate was over the limit stand. The rest are joined on the key's own worker.
- **How long is a side while rows are still arriving?** It's as long as the estimate says.

## Rules that must always hold
1. Every shot is paired with every defensive event of the same player exactly once, and with no
   other, even when a rectangle is divided or reassigned.
2. A player's pairs are spread only when their estimated count exceeds the limit.
3. A rectangle is cut across its longer side.
4. A worker is sent only the rows that its rectangle needs.
5. Slowdowns, crashes, and lost or repeated messages can delay the join, but it still ends.
6. The report tells the truth about who did the work and what was copied.
