# cascade
When a device's interrupt goes missing in a cascade of interrupt controllers, this Stet package
finds where it went. You give it the controllers' ids and a way to fetch each one's registers. For
every source, it gives you the path to the processor, and either the effective vector or the first
mask that blocks it. It also plans the mask writes that turn sources on and off.

## An example
Make a project and add the package to it, where DIR is the path of this folder:

```sh
stet new board tool empty
cd board
stet add DIR local/cascade
```

This program describes a PC's two controllers. It prints where each interrupt goes, and then plans
how to turn the mouse on. Save it as src/main.stet, and run it with `stet run src/main.stet`.

```stet
import local/cascade { Input, Snapshot }

fn main() {
  // Controller 1 feeds line 2 of controller 0. That line is masked, and so is the mouse's own.
  link = Input { controller: 0, line: 2 }
  mouse = Input { controller: 1, line: 4 }
  board = Map.of_pairs([
    (0, Snapshot { parent: none, mask: 0x04, vector_base: 0x20, line_count: 8 }),
    (1, Snapshot { parent: link, mask: 0x10, vector_base: 0x28, line_count: 8 }),
  ])

  tree = cascade.build([0, 1], id => board.get(id))
  for route in tree.routes() {
    match route.outcome {
      :delivered(vector) => Console.print("{route.source} has vector 0x{vector.hex(2)}")
      :clashing(vector) => Console.print("{route.source} clashes: {tree.clashes[vector]}")
      :masked(at) => Console.print("{route.path} is blocked by controller {at.controller}")
    }
  }

  plan = tree.plan(turn_on: [mouse])
  for write in plan.writes { Console.print("Write to controller {write}") }
  if plan.tree.route(mouse) is some(route) { Console.print("The mouse is then {route}") }
}
```

In its output, `1:4` means line 4 of controller 1:

```text
0:0 has vector 0x20
0:1 has vector 0x21
0:3 has vector 0x23
0:4 has vector 0x24
0:5 has vector 0x25
0:6 has vector 0x26
0:7 has vector 0x27
[1:0, 0:2] is blocked by controller 0
[1:1, 0:2] is blocked by controller 0
[1:2, 0:2] is blocked by controller 0
[1:3, 0:2] is blocked by controller 0
[1:4, 0:2] is blocked by controller 1
[1:5, 0:2] is blocked by controller 0
[1:6, 0:2] is blocked by controller 0
[1:7, 0:2] is blocked by controller 0
Write to controller 1: 0x10 to 0xef
Write to controller 0: 0x04 to 0x00
The mouse is then 1:4 -> 0:2, vector 0x2c
```

The first write clears the mouse's own bit, and masks controller 1's other sources so that they
don't come on with it. The second lets controller 1 through.

demo/main.stet is a longer example, with a clash and some faulty wiring. In this folder,
`stet run demo/main.stet` runs it.

## Before you use it on real hardware
- **List every controller.** The package knows only those that you list. A line that only unlisted
  controllers feed is taken for a source, so turning it off silences all of their sources. And if a
  plan clears a line that an unlisted controller feeds, that controller's sources can come on too,
  and their clashes aren't reported.
- **Don't plan from stale masks.** A plan goes by the masks that its tree holds. If something else
  has changed one since, a write may overwrite that change, or let through a source that you didn't
  ask for. Comparing each write's `before` with the register checks only the controllers that are
  written. So if masks can change, build again before you plan.
- **Keep the registers still during `build`.** The tree shows each controller as it was when it was
  read. If they change meanwhile, it may show a state that never held all at once, and a rejection
  may name a loop that was never there.
- **Check that your reads are harmless.** Nothing here can tell whether reading a real register
  changes it, or whether your `fetch` decodes it correctly.
- **Look at a plan's `new_clashes` before you write.** A clash doesn't stop a plan.

## Describing the controllers
A controller has up to 32 input lines, numbered from 0, and an Int for an id. Its `Snapshot` has:

| Field | Meaning |
|-|-|
| `parent` | The controller and line that its output feeds, or none for the one that the processor sees |
| `mask` | 32 bits. If bit n is set, line n is blocked |
| `vector_base` | 32 bits. A source's vector is its own controller's base plus its line |
| `line_count` | From 1 to 32, and 32 if it's left out. The controller has only the lines below it, so give 8 for an 8259. Any other line is no source, and its mask bit means nothing |

Check a line number from outside with `Line.of(n)`, and a line count with `LineCount.of(n)`.

A *source* is any line that a controller has, and that no listed controller feeds. Its *path* is
that line, and then each parent's line up to the processor. A source is *live* if nothing on its
path is masked, and otherwise it's *masked*. Live sources *clash* if they share a vector.

## Finding where interrupts go
| Call | What it gives |
|-|-|
| `build(ids, fetch)` | A `Tree`, which keeps its own copy of the snapshots. `fetch` returns none for an id that it doesn't know, and its own failures pass through |
| `tree.route(source)` | The source's `path` and `outcome`, or none if that line isn't a source |
| `tree.sources()`, `tree.routes()` | Every source, or its route, in the order of `ids` and then by line |
| `tree.clashes` | A Map from each vector that live sources share, to those sources |
| `tree.plan(turn_on, turn_off)` | A `Plan` of the mask writes that turn one list of sources on and the other off. Either list may be left out |

A live source's outcome is `:delivered(vector)` or `:clashing(vector)`. Any other's is
`:masked(line)`, where that line is the masked one nearest the source.

`build` fails with a `Problem` if the controllers don't form one tree:

| Problem | Meaning |
|-|-|
| `:parent_loop(ids)` | Each of these is named once. It feeds the next, and the last feeds the first |
| `:no_snapshot(id)` | `fetch` returned none for a listed id, even if it's a parent. This is the first such id |
| `:unknown_parent(id, parent)` | A controller's parent wasn't listed |
| `:two_roots(a, b)` | More than one controller has no parent |
| `:no_such_line(id, input)` | A controller feeds `input`, a line that its parent doesn't have |

Of several faults, the first in this table is reported. `build` fetches each id once, in the listed
order, and reads on past a missing snapshot, so that it can't hide a loop among the others. A
failure of `fetch` ends the build at once.

Give your `fetch`'s own failures a type of your own. If it fails with a `Problem`, the compiler
refuses a `catch` that would have to tell it from `build`'s.

`build` takes time and memory in proportion to the number of controllers, about 0.6 s and 400 MB for
100,000 with nothing masked. A route costs as much as its path is long, so on a very deep chain, ask
for one at a time: `routes()` takes about 300 MB at a depth of 1,000, and 3 GB at 3,000.

## Turning sources on and off
Planning fetches nothing, writes nothing and leaves the tree as it is, so making the writes is up to
you. A `Plan` has:

| Field | Meaning |
|-|-|
| `writes` | Each has a `controller`, its mask word just `before` the write, and the whole word to write, `after`. Make them in order. It's safe to stop after any of them |
| `tree` | The tree after the writes, which you can plan from again |
| `new_clashes` | That tree's clashes that include a source which wasn't live before, each with all of its sources |

*Safe to stop* means that after any write, each source that the plan leaves live or masked as it was
is like that then too, and that no source comes on until all of those to turn off are off.

No write leaves a word unchanged. Only these bits change:

- Every set bit on the path of a source to turn on is cleared.
- A live source to turn off has its own bit set.
- A *bystander*, which is any other masked source that the clearing would make live, stays masked.
  Of the lines on its path that are on no turned-on source's path, the one nearest the processor has
  its bit set.

A repeated source counts once, and it's no fault to turn on a live source or turn off a masked one.
`plan` fails with a `Refusal` for the first of these that applies:

| Refusal | Meaning |
|-|-|
| `:not_a_source(line)` | The first line that isn't a source, taking `turn_on` first |
| `:in_both_lists(source)` | The first source in `turn_on` that's also in `turn_off` |

`plan` takes time and memory in proportion to the controllers and the two lists. Turning on every
source of a chain 100,000 deep takes about 2 s and 500 MB.

### The order of the writes
The writes come in three groups, each in the order of `ids`:

1. those that only set bits;
2. *folded* writes, which set some of a controller's bits and clear others;
3. those that only clear bits.

The groups keep that order even where another would save a write.

### When a controller is written twice
A controller that has bits both to set and to clear usually gets one folded write. It's written
twice, in groups 1 and 3, only if the plan wouldn't otherwise be safe to stop. With the example's
tree, turning on 1:4 and turning off 0:0 gives:

```text
1: 0x10 to 0xff
0: 0x04 to 0x01
1: 0xff to 0xef
```

Controller 0's folded write clears 0:2. A folded write to controller 1 would come after it, and
between the two, controller 1's seven bystanders would be live. So controller 1 masks them first,
and turns 1:4 on last. With the ids in the order 1, 0, its folded write would come first, and the
plan would have just two writes.

A controller is also written twice if an earlier folded write would make a source live while this
controller has yet to turn one off. So if two controllers each turn one source on and another off,
the second may be written twice.

The controllers that could be folded are decided one at a time, in the order of `ids`. Each is
folded if the plan is then safe to stop, with the earlier ones as already decided and the later ones
written twice.

### Undoing a plan
Turning a masked source on and then off again brings back the live sources, but it may not bring
back the mask words. To get those back, go through the first plan's writes from last to first, and
write each one's `before`. In the example:

| Step | Controller 0's mask | Controller 1's mask |
|-|-|-|
| At first | 0x04 | 0x10 |
| After the plan that turns on 1:4 | 0x00 | 0xef |
| If a second plan then turns off 1:4 | 0x00 | 0xff |
| If you write each `before` instead | 0x04 | 0x10 |

Do that in place of the second plan, and not after it, since the second plan may write controllers
that the first didn't.

## What's proved
The prover shows each of these, within the limits that follow the list.

- If no read fails, `build` accepts the listed controllers exactly when each has a snapshot, no
  parent chain loops, every parent is listed, at most one has no parent, and each child feeds a line
  that its parent has.
- A rejection names a fault that's really there, of the first kind in the `Problem` table that
  applies. So if no read fails, a loop among the returned snapshots is named whatever else is wrong:
  exactly the controllers of one loop, in order and once each. Of several missing snapshots, the
  first listed is named.
- Only listed controllers are fetched, and none twice. The tree holds just the snapshots that
  `fetch` returned, unchanged. If a read fails, nothing more is read and `build` fails with that
  same failure. Otherwise every listed controller is fetched.
- Every source is listed once, and its path follows the snapshots to the one controller that has no
  parent. A line that a controller doesn't have is never a source, on a path or in a clash.
- A source is reported as masked exactly when a mask bit on its path is set, and with the first such
  line. Otherwise its vector is its controller's base plus its line.
- If two live sources have the same vector, both are `:clashing` and are listed under it in
  `clashes`. Nothing else is reported as a clash.
- `plan` refuses exactly the lists that have a line which isn't a source, or a source in both, and
  names the line that the `Refusal` table says.
- After a plan's writes, the live sources are exactly those that were live, with those turned on and
  without those turned off.
- It's safe to stop after any write. A source that's masked both before and after is never live, one
  that's live both before and after is never masked, and a source being turned off is never live
  together with one that the plan makes live.
- A plan's tree has the snapshots that its writes produce, and what's proved of routes and clashes
  holds of it too.
- Each write is to a listed controller. Its `before` is the word that the controller holds at that
  point in the plan, and its `after` is a different word.
- `new_clashes` has exactly those clashes of the plan's tree that include a source which wasn't live
  before, each with all of its sources.
- The package's own code always finishes and never panics, provided that it has enough memory. So a
  program that adds the package can say `must not panic`, `must terminate` or both. Its release
  proves that again for its own calls, and test/strict.sh checks that it can.

### Where the proofs stop
The proofs are about the controllers that you list, as they were when they were read. That's the
reason for the warnings under "Before you use it on real hardware".

The rules for `build` and for fetching are proved for two kinds of `fetch`, both in proved.stet: a
lookup in any Map, and a read of a port that may give any answer or fail. That each controller is
read just once is proved for the port. Your own `fetch` isn't proved to return, or to decode its
registers correctly.

That fetching never changes the snapshots isn't a proof, but a check by the compiler. It refuses a
`fetch` that edits the caller's data, or calls a port's operation that isn't `readonly`, apart from
basic ones such as logging. It judges a port's call once the provider is known, so in your program,
and not in a library between it and this one. It can't check that a host's `readonly` operation
leaves real hardware alone. test/misuse.sh checks that such programs are still refused.

## What's only tested
Tests check these, and no proof does:

- Controllers are read, and sources are listed, in the order given above.
- A line count runs from 1 to 32, and is 32 if it's left out.
- The right controllers are named when several have a wrong parent or none.
- A plan holds each bystander back by the line given above. It changes no other bit, even of a line
  that a controller lacks.
- The writes are grouped, ordered and folded as described above, beyond what makes it safe to stop.
  No second write is needless, and folding adds no write and changes no controller's last word.
- Writing each `before` from last to first undoes a plan.
- Routes, writes, problems and refusals print as they should.
- Boards of 100,000 controllers are built and planned quickly.

The tests also compare the package with two plain models, in models/. Trees are compared through
both a Map and a port, on generated trees and on every way to give four controllers their parents.
Generated boards with missing snapshots go through the port. Plans are compared on generated trees,
on every state of a small one, and on three controllers in every order.

To check all of this yourself, run `stet prove` and `stet test --scripts` in this folder.
