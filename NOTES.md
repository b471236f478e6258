# Notes

## Rules that must always hold
1. A parent chain that loops is rejected. If no read fails and the returned snapshots hold a loop,
   the rejection names the controllers of a loop, whatever else is wrong. Sound wiring is never
   rejected.
2. A source that's masked anywhere on its path gets no vector, and is reported with the first
   controller that blocks it. Every other source gets its vector.
3. No two unmasked sources share a vector without the clash being reported, and no clash is made up.
4. No source that exists is left out, and its path is the one that the snapshots describe, all the
   way to the controller that the processor sees.
5. Fetching snapshots never changes them.
6. A line that a controller doesn't have never shows up as a source, on a path or in a clash.
7. After a plan's writes, the live sources are exactly those that were live, with those turned on
   and without those turned off. A source is live if nothing on its path is masked.
8. It's safe to stop after any write of a plan. A source that's masked both before and after is
   never live, one that's live both before and after is never masked, and a source being turned off
   is never live together with one that the plan makes live.
9. A plan's tree is the one that its writes produce, and no clash that they make goes unreported.
10. Planning fetches nothing, writes to no hardware, and leaves the tree as it is.
11. Folding changes no controller's last word, and so neither the tree nor the new clashes. It never
    adds a write.
12. A plan has the writes that only set bits, then the folded ones, and then those that only clear
    bits, each group in the order of the ids. That holds even where another order would save a
    write.
13. A controller is written twice only if folding its two writes, with the rest of the plan as it
    is, would break rule 8. Those that have bits both to set and to clear are taken in the order of
    the ids. Each is folded if that keeps rule 8, with the earlier ones as already decided and the
    later ones written twice.
14. A program that adds the package can be released under `must not panic`, `must terminate` or
    both, whichever of the package's calls it makes.

## Other rules
- An id that's listed more than once counts once, and is fetched once.
- An empty list of ids gives a tree with no sources.
- Several controllers may feed the same line of a parent, and that line's mask bit blocks them all.
- If several children feed lines that their parents lack, the first listed is named.
- A vector never wraps: a base of 0xffff_ffff gives line 1 the vector 0x1_0000_0000.
- A write prints as `1: 0xff to 0xef`. Each word has at least two digits, and no underscores.
- A clash that gains a source is a new clash. One that only loses a source isn't.
