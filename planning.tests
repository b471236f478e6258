// What a plan does to the sources and the clashes, and what can follow it.
import ./cascade { Tree }
import ./helpers { chain, child, input, live_count, mouse, plus, root, tree_of, write }
import ./models/plans { board_after }

fn answer_alike(a: Tree, b: Tree) -> Bool {
  a.routes() == b.routes() and a.clashes.entry_list() == b.clashes.entry_list()
}

// Turning sources on and off

test "a live source is turned off by its own bit, and the first tree stays as it was" {
  tree = tree_of(chain([0x00, 0xef]))
  plan = tree.plan(turn_off: [mouse])
  expect plan.writes == [write(1, 0xef, 0xff)]
  expect answer_alike(plan.tree, tree_of(chain([0x00, 0xff])))
  expect tree.route(mouse)?.outcome == :delivered(0x2c)
}

test "turning off a source that's masked further up writes nothing" {
  expect tree_of(chain([0x04, 0x00])).plan(turn_off: [mouse]).writes.is_empty()
}

test "turning off a line that an unlisted controller feeds masks that line" {
  expect tree_of(chain([0, 0]), ids: [0]).plan(turn_off: [input(0, 2)]).writes
    == [write(0, 0x00, 0x04)]
}

test "every mask on a source's path is cleared, and a plan's tree can be planned from" {
  tree = tree_of(chain([0x04, 0xff]))
  plan = tree.plan(turn_on: [mouse])
  expect plan.writes == [write(0, 0x04, 0x00), write(1, 0xff, 0xef)]
  expect plan.tree.route(mouse)?.outcome == :delivered(0x2c) and plan.new_clashes.is_empty()
  expect tree.route(mouse)?.outcome == :masked(mouse)
  expect plan.tree.plan(turn_on: [mouse]).writes.is_empty()
  expect plan.tree.plan(turn_off: [mouse]).writes == [write(1, 0xef, 0xff)]
}

test "with nothing to change, there are no writes" {
  tree = tree_of(chain([0x04, 0x00]))
  for plan in [tree.plan([input(0, 0), input(0, 0)], [mouse]), tree.plan([], [])] {
    expect plan.writes.is_empty() and plan.new_clashes.is_empty() and answer_alike(plan.tree, tree)
  }

  expect tree_of(Map()).plan().writes.is_empty()
}

test "a plan works with negative ids, a controller of one line and the largest base" {
  tree = tree_of(Map.of_pairs([
    (-1, root(mask: 0x01, base: 0, lines: 1)),
    (-2, child(-1, 0, mask: 0x00, base: 0xffff_ffff, lines: 2)),
  ]))

  expect tree.sources() == [input(-2, 0), input(-2, 1)]

  plan = tree.plan(turn_on: [input(-2, 1)])
  expect plan.writes == [write(-2, 0x00, 0x01), write(-1, 0x01, 0x00)]
  expect "{try plan.tree.route(input(-2, 1))}" == "-2:1 -> -1:0, vector 0x100000000"
}

// Clashes

test "a clash doesn't stop a plan, and is new only to the plan that makes it" {
  plan = tree_of(chain([0x00, 0xff], base_step: 0), ids: [1, 0]).plan([mouse])
  expect plan.writes == [write(1, 0xff, 0xef)]
  expect plan.new_clashes == Map.of_pairs([(0x24, [mouse, input(0, 4)])])

  next = plan.tree.plan([input(1, 5)])
  expect next.new_clashes.keys() == [0x25] and next.tree.clashes.keys() == [0x24, 0x25]
}

test "two sources that are turned on together clash in the order of the ids" {
  tree = tree_of(chain([0xfb, 0xff], base_step: 0))
  expect live_count(tree) == 0

  plan = tree.plan(turn_on: [mouse, input(0, 4)])
  expect plan.writes == [write(0, 0xfb, 0xeb), write(1, 0xff, 0xef)]
  expect plan.new_clashes == Map.of_pairs([(0x24, [input(0, 4), mouse])])
}

test "a plan with a folded write reports its clash" {
  plan = tree_of(chain([0x04, 0x10], base_step: 0)).plan([mouse])
  expect plan.writes == [write(1, 0x10, 0xef), write(0, 0x04, 0x00)]
  expect plan.new_clashes == Map.of_pairs([(0x24, [input(0, 4), mouse])])
}

test "a clash that gains a source is new, and one that only loses a source isn't" {
  board = plus(chain([0x00, 0xff], base_step: 0), child(0, 2, 0xef, 0x20, lines: 8))
  gained = tree_of(board, ids: [1, 0, 2]).plan([mouse])
  expect gained.new_clashes == Map.of_pairs([(0x24, [mouse, input(0, 4), input(2, 4)])])

  lost = gained.tree.plan([mouse], [input(0, 4)])
  expect lost.new_clashes.is_empty() and lost.tree.clashes[0x24] == [mouse, input(2, 4)]
}

test "a vector is given up before another source takes it" {
  plan = tree_of(chain([0x00, 0xff], base_step: 0), ids: [1, 0]).plan([mouse], [input(0, 4)])
  expect plan.writes == [write(0, 0x00, 0x10), write(1, 0xff, 0xef)]
  expect plan.new_clashes.is_empty()
}

test "turning off one of two sources that clash delivers the other" {
  tree = tree_of(chain([0x00, 0xef], base_step: 0))
  expect tree.clashes == Map.of_pairs([(0x24, [input(0, 4), mouse])])

  plan = tree.plan(turn_off: [input(0, 4)])
  expect plan.writes == [write(0, 0x00, 0x10)]
  expect plan.tree.clashes.is_empty() and plan.tree.route(mouse)?.outcome == :delivered(0x24)
}

// Finishing and undoing a plan

test "a plan that was stopped partway is finished by planning again with the same lists" {
  board = chain([0x04, 0x04, 0x10])
  stopped = board_after(board, tree_of(board).plan([input(2, 4)], [input(0, 0)]).writes[..2])
  expect stopped == chain([0x01, 0xff, 0x10])
  expect tree_of(stopped).plan([input(2, 4)], [input(0, 0)]).writes
    == [write(2, 0x10, 0xef), write(1, 0xff, 0xfb)]
}

test "the opposite plan brings back the live sources, but not the mask words" {
  tree = tree_of(chain([0x04, 0x10]))
  on = tree.plan(turn_on: [mouse])
  off = on.tree.plan(turn_off: [mouse])
  expect on.writes == [write(1, 0x10, 0xef), write(0, 0x04, 0x00)]
  expect off.writes == [write(1, 0xef, 0xff)]
  expect answer_alike(off.tree, tree_of(chain([0x00, 0xff])))
  expect live_count(off.tree) == live_count(tree)
}

test "the opposite plan may write a controller that the first plan didn't" {
  on = tree_of(chain([0x04, 0xef])).plan(turn_on: [mouse])
  expect on.writes == [write(0, 0x04, 0x00)]
  expect on.tree.plan(turn_off: [mouse]).writes == [write(1, 0xef, 0xff)]
}
