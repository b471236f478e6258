import ./boards { Board }
import ./cascade { Tree }
import ./helpers { chain, child, input, mouse, numbered, plus, root, tree_of, write }

fn answer_alike(a: Tree, b: Tree) -> Bool {
  a.routes() == b.routes() and a.clashes.entry_list() == b.clashes.entry_list()
}

fn live_count(tree: Tree) -> Int {
  tree.routes().count(route => route.outcome is not :masked(_))
}

test "a live source is turned off by its own bit, and the first tree stays as it was" {
  tree = tree_of(chain([0x00, 0xef]))
  plan = tree.plan(turn_off: [mouse])
  expect plan.writes == [write(1, 0xef, 0xff)]
  expect answer_alike(plan.tree, tree_of(chain([0x00, 0xff])))
  expect tree.route(mouse)?.outcome == :delivered(0x2c)
}

test "each controller gets one write, in the order of the ids" {
  plan =
    tree_of(chain([0, 0]), ids: [1, 0]).plan(turn_off: [input(0, 0), mouse, input(0, 7), mouse])
  expect plan.writes == [write(1, 0x00, 0x10), write(0, 0x00, 0x81)]
}

test "turning off a source that's masked further up writes nothing" {
  expect tree_of(chain([0x04, 0x00])).plan(turn_off: [mouse]).writes.is_empty()
}

test "every mask on a source's path is cleared, and a plan's tree can be planned from" {
  tree = tree_of(chain([0x04, 0xff]))
  plan = tree.plan(turn_on: [mouse])
  expect plan.writes == [write(0, 0x04, 0x00), write(1, 0xff, 0xef)]
  expect plan.tree.route(mouse)?.outcome == :delivered(0x2c) and plan.new_clashes.is_empty()
  expect tree.route(mouse)?.outcome == :masked(mouse)
  expect plan.tree.plan(turn_on: [mouse]).writes.is_empty()
  expect plan.tree.plan(turn_off: [mouse]).writes == [write(1, 0xef, 0xff)]
}

test "one write masks the bystanders and unmasks the source, whether or not they're listed" {
  tree = tree_of(chain([0x04, 0x10]))
  plan = tree.plan([mouse], if each(false, true) { [input(1, 0)] } else { [] })
  expect plan.writes == [write(1, 0x10, 0xef), write(0, 0x04, 0x00)]
  expect live_count(tree) == 7 and live_count(plan.tree) == 8
}

test "the bits of lines that a controller lacks are written back as they were read" {
  expect tree_of(chain([0xffff_ff04, 0xabcd_0000])).plan([mouse]).writes
    == [write(1, 0xabcd_0000, 0xabcd_00ef), write(0, 0xffff_ff04, 0xffff_ff00)]
  expect tree_of(chain([0xffff_ff04, 0xabcd_0010])).plan([mouse]).writes
    == [write(1, 0xabcd_0010, 0xabcd_00ef), write(0, 0xffff_ff04, 0xffff_ff00)]
}

test "two sources of one controller change places in one write" {
  plan = tree_of(chain([0x00, 0xef])).plan([input(1, 5)], [mouse])
  expect plan.writes == [write(1, 0xef, 0xdf)]
  expect plan.tree.plan([mouse], [input(1, 5)]).writes == [write(1, 0xdf, 0xef)]
}

// Controllers 1 and 2 feed lines 2 and 3 of controller 0.
fn fork(masks: [u32; 3]) -> Board {
  plus(chain(masks[..2]), child(0, 3, masks[2], 0x30, lines: 8))
}

test "a folded write comes after those that only set bits, and before those that only clear" {
  plan = tree_of(fork([0x01, 0xef, 0x00])).plan([input(0, 0), input(1, 5)], [mouse, input(2, 7)])
  expect plan.writes == [write(2, 0x00, 0x80), write(1, 0xef, 0xdf), write(0, 0x01, 0x00)]
}

test "folded writes are in the order of the ids" {
  expect tree_of(fork([0x0c, 0x10, 0x01]), ids: [0, 2, 1]).plan([mouse, input(2, 0)]).writes
    == [write(2, 0x01, 0xfe), write(1, 0x10, 0xef), write(0, 0x0c, 0x00)]
}

test "a plan with a folded write reports its clash" {
  plan = tree_of(chain([0x04, 0x10], base_step: 0)).plan([mouse])
  expect plan.writes == [write(1, 0x10, 0xef), write(0, 0x04, 0x00)]
  expect plan.new_clashes == Map.of_pairs([(0x24, [input(0, 4), mouse])])
}

test "a controller keeps two writes if a source would come on before it turned its own off" {
  expect tree_of(chain([0x01, 0xef])).plan([input(0, 0), input(1, 5)], [input(0, 1), mouse]).writes
    == [write(1, 0xef, 0xff), write(0, 0x01, 0x02), write(1, 0xff, 0xdf)]
}

test "a controller keeps two writes if its bystanders would get through before it masked them" {
  expect tree_of(chain([0x04, 0x10])).plan([mouse], [input(0, 0)]).writes
    == [write(1, 0x10, 0xff), write(0, 0x04, 0x01), write(1, 0xff, 0xef)]

  // With the second controller listed first, its folded write is in time.
  expect tree_of(chain([0x04, 0x10]), ids: [1, 0]).plan([mouse], [input(0, 0)]).writes
    == [write(1, 0x10, 0xef), write(0, 0x04, 0x01)]
}

test "a controller that keeps two writes doesn't stop the others from being folded" {
  plan = tree_of(fork([0x0c, 0x10, 0x01]), ids: [2, 0, 1]).plan([mouse, input(2, 0)], [input(0, 0)])
  expect plan.writes
    == [write(1, 0x10, 0xff), write(2, 0x01, 0xfe), write(0, 0x0c, 0x01), write(1, 0xff, 0xef)]
}

test "a controller is folded if one above it keeps its path shut until the last group" {
  board = chain([0x04, 0x04, 0x10])
  expect tree_of(board).plan([input(2, 4)], [input(0, 0)]).writes
    == [write(1, 0x04, 0xff), write(0, 0x04, 0x01), write(2, 0x10, 0xef), write(1, 0xff, 0xfb)]
  expect tree_of(board, ids: [2, 1, 0]).plan([input(2, 4)], [input(0, 0)]).writes
    == [write(2, 0x10, 0xef), write(1, 0x04, 0xfb), write(0, 0x04, 0x01)]
  expect tree_of(chain([0x04, 0x04, 0x04, 0x10])).plan([input(3, 4)], [input(0, 0)]).writes == [
    write(1, 0x04, 0xff),
    write(0, 0x04, 0x01),
    write(2, 0x04, 0xfb),
    write(3, 0x10, 0xef),
    write(1, 0xff, 0xfb),
  ]
}

test "a controller is folded if another's two writes keep a source from coming on before it" {
  tree = tree_of(fork([0x04, 0x10, 0xef]))
  expect tree.plan([mouse, input(2, 5)], [input(0, 0), input(2, 4)]).writes
    == [write(1, 0x10, 0xff), write(0, 0x04, 0x01), write(2, 0xef, 0xdf), write(1, 0xff, 0xef)]
}

test "a controller keeps two writes if the one above it only sets bits, and so holds nothing back" {
  expect tree_of(chain([0x04, 0x00, 0x10])).plan([input(2, 4)], [input(0, 0)]).writes
    == [write(1, 0x00, 0xfb), write(2, 0x10, 0xff), write(0, 0x04, 0x01), write(2, 0xff, 0xef)]
}

// A chain of two, with a third controller on 1:3.
fn with_branch(mask: u32) -> Tree {
  tree_of(plus(chain([0x04, 0xe7]), child(1, 3, mask, 0x30, lines: 8)))
}

test "one bit holds back a whole branch of bystanders" {
  expect with_branch(0x00).plan([mouse]).writes == [write(1, 0xe7, 0xef), write(0, 0x04, 0x00)]
  expect with_branch(0x00).plan([input(2, 0)]).writes
    == [write(1, 0xe7, 0xf7), write(2, 0x00, 0xfe), write(0, 0x04, 0x00)]
}

test "a branch that has no bystander is left open" {
  expect with_branch(0xff).plan([mouse]).writes == [write(0, 0x04, 0x00)]
}

test "a controller that shares the cleared line has its own bystanders masked" {
  tree = tree_of(plus(chain([0x04, 0xef]), child(0, 2, 0x01, 0x30, lines: 2)))
  expect tree.plan([mouse]).writes == [write(2, 0x01, 0x03), write(0, 0x04, 0x00)]
}

test "a clash doesn't stop a plan, and is new only to the plan that makes it" {
  plan = tree_of(chain([0x00, 0xff], base_step: 0), ids: [1, 0]).plan([mouse])
  expect plan.writes == [write(1, 0xff, 0xef)]
  expect plan.new_clashes == Map.of_pairs([(0x24, [mouse, input(0, 4)])])

  next = plan.tree.plan([input(1, 5)])
  expect next.new_clashes.keys() == [0x25] and next.tree.clashes.keys() == [0x24, 0x25]
}

test "a vector is given up before another source takes it" {
  plan = tree_of(chain([0x00, 0xff], base_step: 0), ids: [1, 0]).plan([mouse], [input(0, 4)])
  expect plan.writes == [write(0, 0x00, 0x10), write(1, 0xff, 0xef)]
  expect plan.new_clashes.is_empty()
}

test "a clash that gains a source is new, and one that only loses a source isn't" {
  board = plus(chain([0x00, 0xff], base_step: 0), child(0, 2, 0xef, 0x20, lines: 8))
  gained = tree_of(board, ids: [1, 0, 2]).plan([mouse])
  expect gained.new_clashes == Map.of_pairs([(0x24, [mouse, input(0, 4), input(2, 4)])])

  lost = gained.tree.plan([mouse], [input(0, 4)])
  expect lost.new_clashes.is_empty() and lost.tree.clashes[0x24] == [mouse, input(2, 4)]
}

test "with nothing to change, there are no writes" {
  tree = tree_of(chain([0x04, 0x00]))
  for plan in [tree.plan([input(0, 0), input(0, 0)], [mouse]), tree.plan([], [])] {
    expect plan.writes.is_empty() and plan.new_clashes.is_empty() and answer_alike(plan.tree, tree)
  }

  expect tree_of(Map()).plan().writes.is_empty()
}

test "turning off a line that an unlisted controller feeds masks that line" {
  expect tree_of(chain([0, 0]), ids: [0]).plan(turn_off: [input(0, 2)]).writes
    == [write(0, 0x00, 0x04)]
}

test "the opposite plan brings back the live sources, but not the mask words" {
  tree = tree_of(chain([0x04, 0x10]))
  on = tree.plan(turn_on: [mouse])
  off = on.tree.plan(turn_off: [mouse])
  expect on.writes == [write(1, 0x10, 0xef), write(0, 0x04, 0x00)]
  expect off.writes == [write(1, 0xef, 0xff)]
  expect answer_alike(off.tree, tree_of(chain([0x00, 0xff])))
  expect live_count(off.tree) == live_count(tree)
}

test "the opposite plan may write a controller that the first plan didn't" {
  on = tree_of(chain([0x04, 0xef])).plan(turn_on: [mouse])
  expect on.writes == [write(0, 0x04, 0x00)]
  expect on.tree.plan(turn_off: [mouse]).writes == [write(1, 0xef, 0xff)]
}

test "a plan that was stopped partway is finished by planning again with the same lists" {
  var board = chain([0x04, 0x04, 0x10])
  for made in tree_of(board).plan([input(2, 4)], [input(0, 0)]).writes[..2] {
    board[made.controller].mask = made.after
  }

  expect board == chain([0x01, 0xff, 0x10])
  expect tree_of(board).plan([input(2, 4)], [input(0, 0)]).writes
    == [write(2, 0x10, 0xef), write(1, 0xff, 0xfb)]
}

test "a repeated id is written once, at its first place in the list" {
  expect tree_of(chain([0x00, 0x00]), ids: [1, 0, 1]).plan(turn_off: [input(0, 0), mouse]).writes
    == [write(1, 0x00, 0x10), write(0, 0x00, 0x01)]
}

test "the first and last of 32 lines change places in one write" {
  plan = tree_of(numbered([root(0x8000_0000, 0x20)])).plan([input(0, 31)], [input(0, 0)])
  expect plan.writes.map(made => "{made}") == ["0: 0x80000000 to 0x01"]
}

test "turning off one of two sources that clash delivers the other" {
  tree = tree_of(chain([0x00, 0xef], base_step: 0))
  expect tree.clashes == Map.of_pairs([(0x24, [input(0, 4), mouse])])

  plan = tree.plan(turn_off: [input(0, 4)])
  expect plan.writes == [write(0, 0x00, 0x10)]
  expect plan.tree.clashes.is_empty() and plan.tree.route(mouse)?.outcome == :delivered(0x24)
}

test "two sources that are turned on together clash in the order of the ids" {
  tree = tree_of(chain([0xfb, 0xff], base_step: 0))
  expect live_count(tree) == 0

  plan = tree.plan(turn_on: [mouse, input(0, 4)])
  expect plan.writes == [write(0, 0xfb, 0xeb), write(1, 0xff, 0xef)]
  expect plan.new_clashes == Map.of_pairs([(0x24, [input(0, 4), mouse])])
}

test "a plan works with negative ids, a controller of one line and the largest base" {
  tree = tree_of(Map.of_pairs([
    (-1, root(mask: 0x01, base: 0, lines: 1)),
    (-2, child(-1, 0, mask: 0x00, base: 0xffff_ffff, lines: 2)),
  ]))

  expect tree.sources() == [input(-2, 0), input(-2, 1)]

  plan = tree.plan(turn_on: [input(-2, 1)])
  expect plan.writes == [write(-2, 0x00, 0x01), write(-1, 0x01, 0x00)]
  expect "{try plan.tree.route(input(-2, 1))}" == "-2:1 -> -1:0, vector 0x100000000"
}
