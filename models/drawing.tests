// Turns a test's generated values into a board that's wired as a tree.
import random
import /boards { Board }
import /cascade { Line, LineCount }
import /helpers { child, root }

// Bases are close together, so that vectors often clash.
pub data Attached { parent_pick: u8, line: Line, mask: u32, base: u8, lines: LineCount }
pub type Children = List<Attached> where it.size <= 10

pub fn drawn_tree(top: Attached, children: [Attached], seed: u32) -> Board {
  var board: Board = Map.of_pairs([(0, root(top.mask, top.base, top.lines))])
  for i, added in children {
    parent = board.keys()[Int(added.parent_pick) % board.size]
    line = added.line % board[parent].line_count
    board[-7 * (i + 1)] = child(parent, line, added.mask, added.base, added.lines)
  }

  var rng = random.new(seed)
  shuffled(board, edit rng)
}

pub fn shuffled(board: Board, edit rng: random.Rng) -> Board {
  var ids = board.keys()
  rng.shuffle(edit ids)
  Map.of(ids, id => (id, board[id]))
}
