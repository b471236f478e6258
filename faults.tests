// The wirings that build rejects, and which fault it names.
import ./cascade { Snapshot, build }
import ./helpers { Bus, FakeBus, chain, child, input, numbered, read_tree, root, tree_of }

test "a loop is rejected, even beside a sound tree" {
  expect tree_of(Map.of_pairs([(1, child(1, 0))])) fails :parent_loop([1])
  board = numbered([root(), child(2, 0), child(3, 5), child(2, 1)])
  expect tree_of(board) fails :parent_loop([2, 3])
}

test "a listed controller has to have a snapshot" {
  expect build([0, 5], id => if id == 0 { root() } else { none }) fails :no_snapshot(5)
}

test "a listed parent that has no snapshot counts as a missing snapshot" {
  expect build([1, 0], id => if id == 1 { child(0, 2) } else { none }) fails :no_snapshot(0)
}

test "a parent has to be listed, even if the lookup knows it" {
  expect build([1], id => if id == 0 { root() } else { child(0, 2) }) fails :unknown_parent(1, 0)
}

test "a child may feed its parent's last line, but none past it" {
  expect tree_of(chain([0, 0], fed_line: 8)) fails :no_such_line(1, Input {
    controller: 0,
    line: 8,
  })

  tree = tree_of(chain([0, 0], fed_line: 7))
  expect tree.route(input(0, 2))?.outcome == :delivered(0x22)
  expect tree.route(input(0, 7)) is none
}

test "a loop is reported ahead of the other faults in the wiring" {
  board = numbered([root(), root(), child(99, 0), child(4, 0), child(3, 0)])
  expect tree_of(board) fails :parent_loop([3, 4])
  expect tree_of(board, ids: [0, 1, 2]) fails :unknown_parent(2, 99)
  expect tree_of(board, ids: [0, 1]) fails :two_roots(0, 1)
}

// Controller 1 feeds a line that controller 2 lacks.
fn miswired_bus(second: Snapshot) -> FakeBus {
  FakeBus { board: Map.of_pairs([(1, child(2, 20, lines: 8)), (2, second)]) }
}

test "a loop is named even if another controller has no snapshot"
    with Bus = miswired_bus(child(1, 20, lines: 8)) {
  expect read_tree(each([9, 1, 2], [1, 9, 2], [1, 2, 9])) fails :parent_loop([1, 2])
}

test "the first missing snapshot is named, ahead of a line that a parent lacks"
    with Bus = miswired_bus(root(lines: 8)) {
  expect read_tree([1, 9, 8, 2]) fails :no_snapshot(9)
  expect Bus.registers_of.calls.map(call => call.args.id) == [1, 9, 8, 2]
  expect read_tree([1, 2]) fails :no_such_line(1, Input { controller: 2, line: 20 })
}

test "a line that the parent lacks is the last fault to be reported, even if it's masked" {
  board = numbered([root(0xffff_ffff, lines: 8), child(0, 12), root(), child(99, 0)])
  expect tree_of(board) fails :unknown_parent(3, 99)
  expect tree_of(board, ids: [0, 1, 2]) fails :two_roots(0, 2)
  expect tree_of(board, ids: [0, 1]) fails :no_such_line(1, Input { controller: 0, line: 12 })
}

test "a rejection names the controllers" {
  expect "{Problem.no_snapshot(5)}" == "controller 5 has no snapshot"
  expect "{Problem.parent_loop([2, 3])}" == "the parent chain loops through controllers [2, 3]"
  expect "{Problem.unknown_parent(2, 9)}" == "controller 2 feeds controller 9, which isn't listed"
  expect "{Problem.two_roots(0, 1)}" == "neither controller 0 nor controller 1 has a parent"
  expect "{Problem.no_such_line(1, input(0, 8))}"
    == "controller 1 feeds line 8, which controller 0 doesn't have"
}
