# Notes

## Open questions about the spec
- **How many lines does a controller have?** The format has a mask word and no line count. The word
  is taken to be 32 bits, with a line for each. A narrower controller has to set the mask bits of
  the lines that it lacks, and those lines are then listed as masked sources. If it doesn't, they
  count as live: a pair of 8259s at 0x20 and 0x28 then shows 24 clashes. The alternative is a line
  count in each snapshot.
- **Whose base makes the effective vector?** It's taken to be the base of the source's own
  controller, plus the source's line, as on a pair of 8259s. Parents only pass or block it.
- **May several controllers have no parent?** The spec speaks of "the one the processor sees", so a
  second is rejected. Accepting it would give vectors to sources that may be wired to nothing.
- **Should a loop be named even if another controller has no snapshot?** The spec says that the
  rejection names a controller on the loop, and says nothing of missing snapshots. Reading stops at
  the first missing one, so if 1 and 2 feed each other and 9 is missing, the rejection names only 9.
  The alternative is to read the rest, and report a loop among them first.

## Rules that must always hold
1. A parent chain that loops is rejected. If its controllers are listed and every listed snapshot
   can be fetched, the rejection names the controllers of a loop. Sound wiring is never rejected.
2. A source that's masked anywhere on its path gets no vector, and is reported with the first
   controller that blocks it. Every other source gets its vector.
3. No two unmasked sources share a vector without the clash being reported, and no clash is made up.
4. No source is left out, and its path is the one that the snapshots describe, all the way to the
   controller that the processor sees.
5. Fetching snapshots never changes them.

## Other rules
- An id that's listed more than once counts once, and is fetched once.
- An empty list of ids gives a tree with no sources.
- Several controllers may feed the same line of a parent, and that line's mask bit blocks them all.
- A vector never wraps: a base of 0xffff_ffff gives line 1 the vector 0x1_0000_0000.
