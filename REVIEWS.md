# Reviews

## 2027-01-07, at f0a5e65
No bug found.

### What was tried
All of it went through a separate project that added the package with `stet add`.

- README.md's two examples print what it says.
- 15,000 random trees of up to 14 controllers, with four plans in a row from each, agreed with a
  Python model on every route, clash, refusal and write. Each plan was replayed a write at a time,
  and was safe to stop. The trees had shared lines, narrow controllers, repeated and shuffled ids,
  the least and greatest ids, and bases up to 0xffff_ffff.
- 50,000 random wirings, with loops, missing snapshots and several faults at once, were accepted or
  rejected as README.md says. So was an empty list of ids. A `build` inside a `fetch`, with one
  `catch` for both, is refused by the compiler.
- Chains, stars, combs and binary trees of 100,000 controllers, listed in three orders, with ids 1
  or 2^32 apart, and with up to 800,000 clashes, built in under 1 s and planned in under 3 s. Time
  grows about in proportion from 25,000 to 200,000.
- In a copy, a planted endless loop, panic and overflow were each refused by the prover.

### For the owner to decide
Each of these was seen, and follows from something that README.md or NOTES.md admits. Controllers
have 8 lines, and masks are in the order of the controllers' numbers.

1. **A plan can let an unlisted controller's sources through, with no warning.** Controllers 1 and 2
   both feed 0:2. The masks are 0x04, 0xef and 0x00, the bases 0x20, 0x28 and 0x20, and the ids just
   0, 1. Turning on 1:4 gives only `0: 0x04 to 0x00`, and no new clash. On the board, all eight of
   controller 2's sources come on, and seven clash. The package can't know of controller 2, so all
   that it can do is tell callers to list every controller.
2. **A controller may be written twice where one write would be safe.** Controller 1 feeds 0:2, and
   2 feeds 1:2. The masks are 0x04, 0x04 and 0x10, and the ids 0, 1, 2. Turning on 2:4 and turning
   off 0:0 gives five writes: `1: 0x04 to 0xff`, `2: 0x10 to 0xff`, `0: 0x04 to 0x01`,
   `1: 0xff to 0xfb` and `2: 0xff to 0xef`. Folding controller 2's into `2: 0x10 to 0xef`, after
   controller 0's, is just as safe, and keeps the ticket's order. README.md allows this, since
   lateness is "judged as if all were folded". But that paragraph's first sentence and NOTES.md's
   rule 12 read as if only safety ever keeps two writes. Of the 4,867 random plans that wrote a
   controller twice, 229 had such a pair. Should those be folded too?
3. **The ticket's "fold every pair" gives way to being safe to stop,** which is NOTES.md's open
   question. Its example gives three writes, as it says. Sometimes it's only the ticket's order
   that's in the way: with the ids 2, 1, 0, the plan in item 2 has three writes, all folded. May
   folded writes leave the order of the ids, where that saves a write?
4. **A plan from a stale tree can turn on the wrong source.** Build a lone controller with the mask
   0x00, and then set its bit 1. Turning off 0:0 gives `0: 0x00 to 0x01`, which unmasks 0:1.
   Comparing `before` with the register catches that, but not this: build a PC's pair with the masks
   0x04 and 0xef, and then change the second to 0xee. Turning on 1:4 gives only `0: 0x04 to 0x00`,
   whose `before` is right, and 1:0 comes on too.
5. **`routes()` is costly on a deep chain:** 330 MB at a depth of 1,000, and 3.3 GB and 5 s at
   3,000. An earlier ticket chose to keep every full path.

## 2027-01-07, at a7af9a4
No bug found. This review looked where the one above didn't.

### What was tried
All of it went through separate projects that added the package with `stet add`.

- The package was built for JavaScript and Wasm, with `fetch` reading a port that the host answers.
  About 600,000 plans agreed with a new model on every write and clash, and were safe to stop. Most
  were of four two-line controllers, in every order and with every mask. Others had up to 60
  controllers, or were 5,000 in a row from one tree. Every pair was folded whenever that was safe.
- 42,000 times, a plan was stopped after a write, and the tree was built and planned again with the
  same lists. It always ended with the same words as the whole plan.
- 6,000 builds with a failing read, some with loops and missing snapshots too, stopped at that read
  and gave its failure.
- The compiler refused a `fetch` that changes state through a shared provider, a second port, a
  task, a helper's closure or a saved file. It also refused edits to a tree's clashes.
- Chains of 100,000 with 64 spacings of the ids, and 32 of the bases, each built and planned in
  about 1 s or less. Lists of 3,000,000 repeats took 0.5 s, and a chain of 1,000,000 took 10 s. A
  million plans in a row stayed at 13 MB. README.md's times and sizes are about right.
- 1,401 tasks that planned from one tree got the same plans as one task did.
- `stet release` passes on the package and on a plain program that uses it, and so does
  `stet prove deps`.

### For the owner to decide
Each of these was seen. Controllers have 8 lines, and "the pair" is a PC's, where 1 feeds 0:2.

1. **A program that says `must not panic` or `must terminate` can't be released if it calls
   `plan`.** Put either line above README.md's board, its `build` and its `plan`, in a project that
   added the package. With the first, `stet release` says that `build` and `plan` may panic, at
   cascade.stet:157 and elsewhere. With the second, it can't prove that the loop at
   planning.stet:110 ends, and says "Its author needs to fix it". A program that only builds and
   routes is released under either line, and the one that plans is proved if it's in the package's
   own folder. Running `stet prove deps` first doesn't help, and it was the same before folding.
   Nothing panicked or hung, and the fault may be the toolchain's, so this isn't counted as a bug.
   But firmware authors are likely to write those lines, and README.md's "always finishes and never
   panics" doesn't warn them. `must only panic explicitly` works.
2. **A mask that changes during `build` can make a masked source look delivered.** The pair has the
   masks 0x00 and 0x10, which become 0x04 and 0x00 between the two reads. 1:4 is never live, but
   it's reported with the vector 0x2c, and turning it on gives no writes. README.md admits this, and
   an earlier ticket chose to read each controller once.
3. **Turning off a line that an unlisted controller feeds silences all of that controller.** With
   the pair's masks 0x00 and 0x00, and just the id 0, turning off 0:2 gives `0: 0x00 to 0x04`.
   Listing both gets a refusal. README.md says to list them all, but only warns of sources that come
   on.
4. **The opposite plan restores the live sources, and not the words.** The pair has the masks 0x04
   and 0x10. Turning 1:4 on and then off leaves 0x00 and 0xff. So a driver that later clears 0:2, to
   get controller 1's other seven sources, gets none. That follows from the rule for bystanders.
5. **A `fetch` that reads a file can still use up what it reads.** One that calls `io.read` on a
   named pipe compiles, and two builds took two different masks from it. A register that clears when
   it's read would go the same way. README.md admits that it can't check a host's reads.
6. **Callers have to copy the package's types to export them or save them.** The compiler refuses a
   record that holds a `Snapshot` or a `Write` as JSON, and an export to Python that has a
   `Snapshot` or an `Input`. Exports to JavaScript work. Neither the spec nor README.md promises
   any of these.
