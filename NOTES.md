# Notes

## Rules that must always hold
A source is *live* if nothing on its path is masked.

1. A parent chain that loops is rejected. If no read fails and the returned snapshots hold a loop,
   the rejection names the controllers of a loop, whatever else is wrong. Sound wiring is never
   rejected.
2. No source is left out, and its path is the one that the snapshots describe, all the way to the
   controller that the processor sees. A line that a controller doesn't have never shows up as a
   source, on a path or in a clash.
3. Every live source gets its vector. Any other source gets none, and is reported with the first
   controller that blocks it.
4. No two live sources share a vector without the clash being reported, and no clash is made up.
5. Fetching snapshots never changes them. Planning fetches nothing, writes to no hardware, and
   leaves the tree as it is.
6. After a plan's writes, the live sources are exactly those that were live, with those turned on
   and without those turned off. The plan's tree is the one that the writes produce, and no clash
   that they make goes unreported.
7. It's safe to stop after any write of a plan. A source that's masked both before and after is
   never live, one that's live both before and after is never masked, and a source being turned off
   is never live together with one that the plan makes live.
8. A plan has the writes that only set bits, then the folded ones, and then those that only clear
   bits. Each group is in the order of the ids, even where another order would save a write. The
   controllers that have bits both to set and to clear are decided in that order too. Each gets one
   folded write if that keeps rule 7, with the earlier ones as already decided and the later ones
   written twice. So no second write is needless, and a controller's last word is the same either
   way.
9. A program that adds the package can be released under `must not panic`, `must terminate` or
   both, whichever of the package's calls it makes.

## Other rules
- An id that's listed more than once counts once, at its first place in the list.
- An empty list of ids gives a tree with no sources.
- Several controllers may feed the same line of a parent, and that line's mask bit blocks them all.
- If several children feed lines that their parents lack, the first listed is named.
- A vector never wraps: a base of 0xffff_ffff gives line 1 the vector 0x1_0000_0000.
- Each word of a printed write has at least two digits, and no underscores.
