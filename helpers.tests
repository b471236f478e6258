// Short ways to write a board, for the other tests.
import ./cascade { ControllerId, Input, Line, LineCount, Snapshot, Tree }

pub fn input(controller: ControllerId, line: Line) -> Input { Input { controller, line } }

pub fn root(mask: u32 = 0, base: u32 = 0, lines: LineCount = 32) -> Snapshot {
  Snapshot { parent: none, mask, vector_base: base, line_count: lines }
}

pub fn child(
  parent: ControllerId,
  line: Line,
  mask: u32 = 0,
  base: u32 = 0,
  lines: LineCount = 32,
) -> Snapshot {
  Snapshot { parent: input(parent, line), mask, vector_base: base, line_count: lines }
}

pub fn tree_of(board: [(ControllerId, Snapshot)]) -> Tree {
  snapshots = Map.of_pairs(board)
  cascade.build(snapshots.keys(), id => snapshots.get(id))
}

pub port Bus {
  registers_of(id: ControllerId) readonly -> Snapshot?
}

pub data FakeBus { board: Map<ControllerId, Snapshot> }

pub FakeBus is Bus {
  fn registers_of(self, id: ControllerId) -> Snapshot? { @board.get(id) }
}

pub fn read_tree(ids: [ControllerId]) -> Tree { cascade.build(ids, id => Bus.registers_of(id)) }
