// Short ways to write a board, for the other tests.
import ./cascade { ControllerId, Input, Line, LineCount, Snapshot, Tree, Write }
import ./boards { Board }

// A PC's mouse, on the second controller of a chain.
pub const mouse = input(1, 4)

pub fn input(controller: ControllerId, line: Line) -> Input { Input { controller, line } }

pub fn write(controller: ControllerId, before: u32, after: u32) -> Write {
  Write { controller, before, after }
}

pub fn root(mask: u32 = 0, base: u32 = 0, lines: LineCount = 32) -> Snapshot {
  Snapshot { parent: none, mask, vector_base: base, line_count: lines }
}

pub fn child(
  parent: ControllerId,
  line: Line,
  mask: u32 = 0,
  base: u32 = 0,
  lines: LineCount = 32,
) -> Snapshot {
  Snapshot { parent: input(parent, line), mask, vector_base: base, line_count: lines }
}

// Gives the controllers the ids 0, 1, 2 and so on.
pub fn numbered(snapshots: [Snapshot]) -> Board {
  Map.of_pairs(List.filled_by(snapshots.size, id => (id, snapshots[id])))
}

// Controllers of 8 lines, each feeding the one before it. Their bases go up from 0x20, so a chain
// of two is a PC's pair of 8259s. With a base_step of 0, they share their vectors.
pub fn chain(masks: [u32], base_step: u32 = 8, fed_line: Line = 2) -> Board {
  numbered(List.filled_by(masks.size, id => Snapshot {
    parent: if id == 0 { none } else { input(id - 1, fed_line) },
    mask: masks[id],
    vector_base: u32(0x20 + base_step * id),
    line_count: 8,
  }))
}

// Adds a controller to a numbered board, with the next id.
pub fn plus(board: Board, snapshot: Snapshot) -> Board { numbered(board.values() + [snapshot]) }

// Controllers 1 and 2 feed lines 2 and 3 of controller 0.
pub fn fork(masks: [u32; 3]) -> Board {
  plus(chain(masks[..2]), child(0, 3, masks[2], 0x30, lines: 8))
}

// Lists all of the board's controllers in its own order, unless the ids are given.
pub fn tree_of(board: Board, ids: [ControllerId]? = none) -> Tree {
  cascade.build(ids else board.keys(), id => board.get(id))
}

pub fn live_count(tree: Tree) -> Int {
  tree.routes().count(route => route.outcome is not :masked(_))
}

pub port Bus {
  registers_of(id: ControllerId) readonly -> Snapshot?
}

pub data FakeBus { board: Board }

pub FakeBus is Bus {
  fn registers_of(self, id: ControllerId) -> Snapshot? { @board.get(id) }
}

pub fn read_tree(ids: [ControllerId]) -> Tree { cascade.build(ids, id => Bus.registers_of(id)) }
