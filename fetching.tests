// How build reads the snapshots, and what it does when a read fails.
import ./boards { Board }
import ./cascade { ControllerId, Route, Snapshot, build }
import ./helpers { Bus, FakeBus, child, input, numbered, read_tree, root }

// Controller 1's first vector is controller 0's last, and its line 1 is masked.
fn overlapping_bus() -> FakeBus {
  FakeBus { board: numbered([root(base: 0x20), child(0, 2, mask: 0b10, base: 0x3f)]) }
}

test "each listed controller is fetched once" with Bus = overlapping_bus() {
  _ = read_tree([1, 0, 1, 0, 0])
  expect Bus.registers_of.calls.map(call => call.args.id) == [1, 0]
}

test "registers that are read through a port give their routes" with Bus = overlapping_bus() {
  tree = read_tree([1, 0])
  expect tree.route(input(1, 0))?.outcome == :clashing(0x3f)
  expect tree.route(input(1, 1))?.outcome == :masked(input(1, 1))
  expect tree.route(input(1, 2))
    == Route { source: input(1, 2), path: [input(1, 2), input(0, 2)], outcome: :delivered(0x41) }
  expect tree.clashes == Map.of_pairs([(0x3f, [input(1, 0), input(0, 31)])])
}

test "a tree keeps the registers that were read, even if they then change"
    with Bus = overlapping_bus() {
  Bus.registers_of.answer_next(root(mask: 0b100))
  earlier = read_tree([0, 1, 0])
  later = read_tree([0, 1])
  expect earlier.route(input(1, 2))?.outcome == :masked(input(0, 2))
  expect later.route(input(1, 2))?.outcome == :delivered(0x41)
}

test "reading goes on past a missing snapshot, and doesn't ask for it again"
    with Bus = overlapping_bus() {
  expect read_tree([0, 7, 8, 7, 1]) fails :no_snapshot(7)
  expect Bus.registers_of.calls.map(call => call.args.id) == [0, 7, 8, 1]
}

data Unreadable { id: ControllerId }

test "the lookup's own failure reaches the caller" {
  expect build([0, 5], id => if id == 0 {
    root()
  } else {
    fail Unreadable { id }
  }) fails Unreadable { id: 5 }
}

port FaultyBus {
  registers_of(id: ControllerId) readonly -> Snapshot? fails Unreadable
}

data BrokenAt { id: ControllerId, board: Board }

BrokenAt is FaultyBus {
  fn registers_of(self, id: ControllerId) -> Snapshot? fails Unreadable {
    if id == @id { fail Unreadable { id } }
    @board.get(id)
  }
}

test "a failed read ends the build at once, even after a missing snapshot"
    with FaultyBus = BrokenAt { id: 1, board: Map.of_pairs([(2, root())]) } {
  expect build([9, 1, 2], id => FaultyBus.registers_of(id)) fails Unreadable { id: 1 }
  expect FaultyBus.registers_of.calls.map(call => call.args.id) == [9, 1]
}
