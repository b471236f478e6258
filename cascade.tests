import ./helpers { child, root, tree_of }

test "a loop is rejected, even beside a sound tree" {
  expect tree_of([(1, child(1, 0))]) fails :parent_loop([1])
  expect tree_of([
    (0, root()),
    (1, child(2, 0)),
    (2, child(3, 5)),
    (3, child(2, 1)),
  ]) fails :parent_loop([2, 3])
}

test "a loop is reported ahead of the other faults in the wiring" {
  board = [(0, root()), (1, root()), (2, child(99, 0)), (3, child(4, 0)), (4, child(3, 0))]
  expect tree_of(board) fails :parent_loop([3, 4])
  expect tree_of(board[..3]) fails :unknown_parent(2, 99)
  expect tree_of(board[..2]) fails :two_roots(0, 1)
}

test "a parent has to be listed, even if the lookup knows it" {
  expect build([1], id => if id == 0 { root() } else { child(0, 2) }) fails :unknown_parent(1, 0)
}

test "a listed controller has to have a snapshot" {
  expect build([0, 5], id => if id == 0 { root() } else { none }) fails :no_snapshot(5)
}

data Unreadable { id: ControllerId }

test "the lookup's own failure reaches the caller" {
  expect build([0, 5], id => if id == 0 {
    root()
  } else {
    fail Unreadable { id }
  }) fails Unreadable { id: 5 }
}

port Bus {
  registers_of(id: ControllerId) readonly -> Snapshot?
}

type FakeBus {}

FakeBus is Bus {
  fn registers_of(self, id: ControllerId) -> Snapshot? {
    if id == 0 { root() } else { child(0, 2) }
  }
}

test "each listed controller is fetched once" with Bus = FakeBus {} {
  _ = build([1, 0, 1, 0, 0], id => Bus.registers_of(id))
  expect Bus.registers_of.calls.map(call => call.args.id) == [1, 0]
}

test "a rejection names the controllers" {
  expect "{Problem.no_snapshot(5)}" == "controller 5 has no snapshot"
  expect "{Problem.parent_loop([2, 3])}" == "the parent chain loops through controllers [2, 3]"
  expect "{Problem.unknown_parent(2, 9)}" == "controller 2 feeds controller 9, which isn't listed"
  expect "{Problem.two_roots(0, 1)}" == "neither controller 0 nor controller 1 has a parent"
}
