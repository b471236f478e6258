# Notes

## Rules that must always hold
1. A parent chain that loops is rejected. If no read fails and the returned snapshots hold a loop,
   the rejection names the controllers of a loop, whatever else is wrong. Sound wiring is never
   rejected.
2. A source that's masked anywhere on its path gets no vector, and is reported with the first
   controller that blocks it. Every other source gets its vector.
3. No two unmasked sources share a vector without the clash being reported, and no clash is made up.
4. No source that exists is left out, and its path is the one that the snapshots describe, all the
   way to the controller that the processor sees.
5. Fetching snapshots never changes them.
6. A line that a controller doesn't have never shows up as a source, on a path or in a clash.

## Other rules
- An id that's listed more than once counts once, and is fetched once.
- An empty list of ids gives a tree with no sources.
- Several controllers may feed the same line of a parent, and that line's mask bit blocks them all.
- If several children feed lines that their parents lack, the first listed is named.
- A vector never wraps: a base of 0xffff_ffff gives line 1 the vector 0x1_0000_0000.
