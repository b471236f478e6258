# Reviews

## 2027-01-07, at f0a5e65
No bug found.

### What was tried
All of it went through a separate project that added the package with `stet add`.

- README.md's two examples print what it says.
- 15,000 random trees of up to 14 controllers, with four plans in a row from each, agreed with a
  Python model on every route, clash, refusal and write. Each plan was replayed a write at a time,
  and was safe to stop. The trees had shared lines, narrow controllers, repeated and shuffled ids,
  the least and greatest ids, and bases up to 0xffff_ffff.
- 50,000 random wirings, with loops, missing snapshots and several faults at once, were accepted or
  rejected as README.md says. So was an empty list of ids. A `build` inside a `fetch`, with one
  `catch` for both, is refused by the compiler.
- Chains, stars, combs and binary trees of 100,000 controllers, listed in three orders, with ids 1
  or 2^32 apart, and with up to 800,000 clashes, built in under 1 s and planned in under 3 s. Time
  grows about in proportion from 25,000 to 200,000.
- In a copy, a planted endless loop, panic and overflow were each refused by the prover.

### For the owner to decide
Each of these was seen, and follows from something that README.md or NOTES.md admits. Controllers
have 8 lines, and masks are in the order of the controllers' numbers.

1. **A plan can let an unlisted controller's sources through, with no warning.** Controllers 1 and 2
   both feed 0:2. The masks are 0x04, 0xef and 0x00, the bases 0x20, 0x28 and 0x20, and the ids just
   0, 1. Turning on 1:4 gives only `0: 0x04 to 0x00`, and no new clash. On the board, all eight of
   controller 2's sources come on, and seven clash. The package can't know of controller 2, so all
   that it can do is tell callers to list every controller.
2. **A controller may be written twice where one write would be safe.** Controller 1 feeds 0:2, and
   2 feeds 1:2. The masks are 0x04, 0x04 and 0x10, and the ids 0, 1, 2. Turning on 2:4 and turning
   off 0:0 gives five writes: `1: 0x04 to 0xff`, `2: 0x10 to 0xff`, `0: 0x04 to 0x01`,
   `1: 0xff to 0xfb` and `2: 0xff to 0xef`. Folding controller 2's into `2: 0x10 to 0xef`, after
   controller 0's, is just as safe, and keeps the ticket's order. README.md allows this, since
   lateness is "judged as if all were folded". But that paragraph's first sentence and NOTES.md's
   rule 12 read as if only safety ever keeps two writes. Of the 4,867 random plans that wrote a
   controller twice, 229 had such a pair. Should those be folded too?
3. **The ticket's "fold every pair" gives way to being safe to stop,** which is NOTES.md's open
   question. Its example gives three writes, as it says. Sometimes it's only the ticket's order
   that's in the way: with the ids 2, 1, 0, the plan in item 2 has three writes, all folded. May
   folded writes leave the order of the ids, where that saves a write?
4. **A plan from a stale tree can turn on the wrong source.** Build a lone controller with the mask
   0x00, and then set its bit 1. Turning off 0:0 gives `0: 0x00 to 0x01`, which unmasks 0:1.
   Comparing `before` with the register catches that, but not this: build a PC's pair with the masks
   0x04 and 0xef, and then change the second to 0xee. Turning on 1:4 gives only `0: 0x04 to 0x00`,
   whose `before` is right, and 1:0 comes on too.
5. **`routes()` is costly on a deep chain:** 330 MB at a depth of 1,000, and 3.3 GB and 5 s at
   3,000. An earlier ticket chose to keep every full path.
