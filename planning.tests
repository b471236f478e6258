import ./cascade { ControllerId, Plan, Snapshot, Tree }
import ./helpers { child, input, root, tree_of }

// A PC's two 8259s.
fn pair(first_mask: u32, second_mask: u32) -> List<(ControllerId, Snapshot)> {
  [(0, root(first_mask, 0x20, lines: 8)), (1, child(0, 2, second_mask, 0x28, lines: 8))]
}

fn write(controller: ControllerId, before: u32, after: u32) -> Write {
  Write { controller, before, after }
}

fn answer_alike(a: Tree, b: Tree) -> Bool {
  a.routes() == b.routes() and a.clashes.entry_list() == b.clashes.entry_list()
}

const mouse = input(1, 4)

test "a live source is turned off by its own bit, and the first tree stays as it was" {
  tree = tree_of(pair(0x00, 0xef))
  plan = tree.plan(turn_off: [mouse])
  expect plan.writes == [write(1, 0xef, 0xff)]
  expect answer_alike(plan.tree, tree_of(pair(0x00, 0xff)))
  expect tree.route(mouse)?.outcome == :delivered(0x2c)
}

test "each controller gets one write, in the order of the ids" {
  plan = tree_of(pair(0, 0).reversed()).plan(turn_off: [input(0, 0), mouse, input(0, 7), mouse])
  expect plan.writes == [write(1, 0x00, 0x10), write(0, 0x00, 0x81)]
}

test "turning off a source that's masked further up writes nothing" {
  expect tree_of(pair(0x04, 0x00)).plan(turn_off: [mouse]).writes.is_empty()
}

test "a line that's fed, absent or on an unlisted controller is refused" {
  line = each(input(0, 2), input(0, 8), input(9, 0))
  tree = tree_of(pair(0, 0))
  expect tree.plan(turn_off: [mouse, line, input(1, 8)]) fails :not_a_source(named)
    and named == line
}

test "a refusal names the line" {
  expect "{Refusal.not_a_source(input(0, 2))}" == "line 0:2 isn't a source"
}
