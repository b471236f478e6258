# cascade
A Stet package that finds where an interrupt goes in a cascade of interrupt controllers. Give it the
controllers' ids and a way to fetch each one's registers. For every source, it gives the path to the
processor, and either the effective vector or the first mask that blocks it. It also plans the mask
writes that turn sources on and off.

Add it to a project with `stet add DIR local/cascade`, where DIR is this folder.

```stet
import local/cascade { Input, Snapshot }

fn main() {
  board = Map.of_pairs([
    (0, Snapshot { parent: none, mask: 0b100, vector_base: 0x20, line_count: 8 }),
    (1, Snapshot { parent: Input { controller: 0, line: 2 }, mask: 0, vector_base: 0x40 }),
  ])

  tree = cascade.build([0, 1], id => board.get(id))
  for route in tree.routes() {
    match route.outcome {
      :delivered(vector) => Console.print("{route.source} has vector {vector}")
      :clashing(vector) => Console.print("{route.source} clashes: {tree.clashes[vector]}")
      :masked(at) => Console.print("{route.path} is blocked by controller {at.controller}")
    }
  }
}
```

Its lines include `0:0 has vector 32` and `[1:4, 0:2] is blocked by controller 0`, where `1:4` is
line 4 of controller 1. demo/main.stet tracks down a PC's silent mouse and brings it back, and
`stet build demo/main.stet -o tmp/demo` builds it.

## The format
A controller has up to 32 input lines, numbered from 0, and an Int for an id. Its `Snapshot` has:

| Field | Meaning |
|-|-|
| `parent` | The controller and line that its output feeds, or none for the one that the processor sees |
| `mask` | 32 bits. If bit n is set, line n is blocked |
| `vector_base` | 32 bits. A source's vector is its own controller's base plus its line |
| `line_count` | From 1 to 32, and 32 if it's left out. The controller has only the lines below it, so give 8 for an 8259. Any other line is no source, and its mask bit means nothing |

A *source* is any line that a controller has, and that no listed controller feeds. So if you leave a
child out of the ids, the line that it feeds is taken for a source. Check a line number from outside
with `Line.of(n)`, and a line count with `LineCount.of(n)`.

## The calls
| Call | What it gives |
|-|-|
| `build(ids, fetch)` | A `Tree`, which keeps its own copy of the snapshots. `fetch` returns none for an id that it doesn't know, and its own failures pass through |
| `tree.route(source)` | The source's `path` and `outcome`, or none if that line isn't a source |
| `tree.sources()`, `tree.routes()` | Every source, or its route, in the order of `ids` and then by line |
| `tree.clashes` | A Map from each vector that unmasked sources share, to those sources |
| `tree.plan(turn_on, turn_off)` | A `Plan` of the mask writes that turn one list of sources on and the other off. Either list may be left out |

An outcome is `:delivered(vector)`, `:clashing(vector)` or `:masked(line)`. That line is the masked
one nearest the source. `build` fails with a `Problem` if the controllers don't form one tree:

| Problem | Meaning |
|-|-|
| `:parent_loop(ids)` | Each of these is named once. It feeds the next, and the last feeds the first |
| `:no_snapshot(id)` | `fetch` returned none for a listed id, even if it's a parent. This is the first such id |
| `:unknown_parent(id, parent)` | A controller's parent wasn't listed |
| `:two_roots(a, b)` | More than one controller has no parent |
| `:no_such_line(id, input)` | A controller feeds `input`, a line that its parent doesn't have |

Of several faults, the first in this table is reported. `build` fetches each id once, in the listed
order, and reads on past a missing snapshot, so that it can't hide a loop among the others. A
failure of `fetch` ends the build at once.

Give your `fetch`'s own failures a type of your own. If it fails with a `Problem`, the compiler
refuses a `catch` that would have to tell it from `build`'s.

`build` takes time and memory in proportion to the number of controllers, about 0.6 s and 400 MB for
100,000 with nothing masked. A route costs as much as its path is long, so on a very deep chain, ask
for one at a time: `routes()` takes about 300 MB at a depth of 1,000, and 3 GB at 3,000.

## Turning sources on and off
A source is *live* if nothing on its path is masked, whether or not it clashes. With the tree above:

```stet
plan = tree.plan(turn_on: [Input { controller: 1, line: 4 }])
for write in plan.writes { Console.print("{write}") }
```
```text
1: 0x00 to 0xffffffef
0: 0x04 to 0x00
```

The second write lets 1:4 through. The first keeps controller 1's other sources from coming with it.
Planning fetches nothing, writes nothing and leaves the tree as it is, so making the writes is up to
you. A `Plan` has:

| Field | Meaning |
|-|-|
| `writes` | Each has a `controller`, its mask word just `before` the write, and the whole word to write, `after`. Make them in order. It's safe to stop after any of them |
| `tree` | The tree after the writes, which you can plan from again |
| `new_clashes` | That tree's clashes that include a source which wasn't live before, each with all of its sources. A clash doesn't stop a plan, so look here before you write |

The writes come in three groups, each in the order of `ids`:

1. those that only set bits;
2. *folded* writes, which set some of a controller's bits and clear others;
3. those that only clear bits.

A controller has one write at most, unless it wouldn't then be safe to stop. That's when an earlier
folded write would let through a bystander that this controller has yet to mask, or make a source
live while this controller has yet to turn one off. Such a controller has two writes, in groups 1
and 3. So if two controllers each turn one source on and another off, the second may be written
twice. The controllers that have bits both to set and to clear are taken in the order of `ids`. Each
is folded if the plan is then safe to stop, with the earlier ones as already decided and the later
ones written twice. The groups keep that order even where another would save a write.

No write leaves a word unchanged. Only these bits change:

- Every set bit on the path of a source to turn on is cleared.
- A live source to turn off has its own bit set.
- A *bystander*, which is any other masked source that the clearing would make live, stays masked.
  Of the lines on its path that are on no turned-on source's path, the one nearest the processor has
  its bit set.

Turning a masked source on and then off again brings back the live sources, but may not bring back
the mask words. To get those back, go through the first plan's writes from last to first and write
each one's `before`, in place of the second plan, which may write controllers that the first didn't.

A repeated source counts once, and it's no fault to turn on a live source or turn off a masked one.
`plan` fails with a `Refusal` for the first of these that applies:

| Refusal | Meaning |
|-|-|
| `:not_a_source(line)` | The first line that isn't a source, taking `turn_on` first |
| `:in_both_lists(source)` | The first source in `turn_on` that's also in `turn_off` |

`plan` takes time and memory in proportion to the controllers and the two lists. Turning on every
source of a chain 100,000 deep takes about 2 s and 500 MB.

## What's proved
- If no read fails, `build` accepts the listed controllers exactly when each has a snapshot, no
  parent chain loops, every parent is listed, at most one has no parent, and each child feeds a line
  that its parent has.
- A rejection names a fault that's really there, of the first kind in the `Problem` table that
  applies. So if no read fails, a loop among the returned snapshots is named whatever else is wrong:
  exactly the controllers of one loop, in order and once each. Of several missing snapshots, the
  first listed is named.
- Only listed controllers are fetched, and none twice. The tree holds just the snapshots that
  `fetch` returned, unchanged. If a read fails, nothing more is read and `build` fails with that
  same failure. Otherwise every listed controller is fetched.
- Every source is listed once, and its path follows the snapshots to the one controller that has no
  parent. A line that a controller doesn't have is never a source, on a path or in a clash.
- A source is reported as masked exactly when a mask bit on its path is set, and with the first such
  line. Otherwise its vector is its controller's base plus its line.
- If two unmasked sources have the same vector, both are `:clashing` and are listed under it in
  `clashes`. Nothing else is reported as a clash.
- `plan` refuses exactly the lists that have a line which isn't a source, or a source in both, and
  names the line that the `Refusal` table says.
- After a plan's writes, the live sources are exactly those that were live, with those turned on and
  without those turned off.
- It's safe to stop after any write. A source that's masked both before and after is never live, one
  that's live both before and after is never masked, and a source being turned off is never live
  together with one that the plan makes live.
- A plan's tree has the snapshots that its writes produce, and what's proved of routes and clashes
  holds of it too.
- Each write is to a listed controller. Its `before` is the word that the controller holds at that
  point in the plan, and its `after` is a different word.
- `new_clashes` has exactly those clashes of the plan's tree that include a source which wasn't live
  before, each with all of its sources.
- The package's own code always finishes and never panics, provided that it has enough memory. So a
  program that adds the package can say `must not panic`, `must terminate` or both. Its release
  proves that again for its own calls, and test/strict.sh checks that it can.

### Where the proofs stop
The proofs know only the controllers that you list, so list them all before you plan. If one that's
left out feeds a line that a plan unmasks, its sources can come on too, and their clashes aren't
reported. And a line that only unlisted controllers feed is taken for a source, so turning it off
silences all of their sources.

The rules for `build` and for fetching are proved for two kinds of `fetch`, both in proved.stet: a
lookup in any Map, and a read of a port that may give any answer or fail. That each controller is
read just once is proved for the port. Your own `fetch` isn't proved to return, or to decode its
registers correctly.

The tree is of the registers as each was read. If they change during `build`, it may show a state
that never held all at once, and a rejection may name a loop that was never there.

A plan is of the masks that its tree holds. If something else has changed one since, a write may
overwrite that change, or let a bystander through. Comparing each write's `before` with the register
checks only the controllers that are written, so if masks can change, build again before you plan.

That fetching never changes the snapshots isn't a proof, but a check by the compiler. It refuses a
`fetch` that edits the caller's data, or calls a port's operation that isn't `readonly`, apart from
basic ones such as logging. It judges a port's call once the provider is known, so in your program,
and not in a library between it and this one. It can't check that a host's `readonly` operation
leaves real hardware alone. test/misuse.sh checks that such programs are still refused.

### Only tested
The order of the reads and of the sources, a line count's range and default, which controllers are
named when several have a wrong parent or none, the printed text, and speed. The tests also compare
the package with a plain model, through both a Map and a port, on generated trees and on every way
to give four controllers their parents. Generated boards with missing snapshots go through the port.

Of a plan, it's only tested which line holds a bystander back, that no other bit changes, even of a
line that a controller lacks, and how the writes are grouped and ordered beyond what makes it safe
to stop. That includes which controllers are folded, that no second write is needless, and that
folding adds no write and changes no controller's last word. A plain model checks those on generated
trees, on every state of a small one, and on three controllers in every order.
