// Compares build, and the trees that it returns, with the model in trees.tests.
import /boards { Board }
import /cascade { Line, LineCount, Tree }
import /helpers { Bus, FakeBus, child, input, numbered, read_tree, root, tree_of }
import ./drawing { Attached, Children, drawn_tree }
import ./trees

const unlisted = 4

// Reads the board through a port. Each id is listed twice, and the bus also has a controller that
// isn't listed. Neither should make any difference.
fn tree_over_bus(board: Board) -> Tree {
  var held = copy board
  held[unlisted] = root()
  ids = board.keys()
  with Bus = FakeBus { board: held } { read_tree(ids + ids.reversed()) }
}

fn expect_agreement(board: Board) {
  (routes, clashes) = trees.routes_and_clashes(board)
  for tree in [tree_of(board), tree_over_bus(board)] {
    expect tree.routes() == routes
    expect tree.clashes == clashes
    for id, _ in board {
      for line in 0..32 {
        source = input(id, line)
        expect tree.route(source) == routes.first_where(route => route.source == source)
      }
    }
  }
}

test "any tree agrees with the model" (top: Attached, children: Children, seed: u32) {
  expect_agreement(drawn_tree(top, children, seed))
}

// A parent is one of the four, or 4, which isn't listed, or 5, which stands for having none.
// Controller n feeds line n. If they're narrow, that's also the last line that it has itself.
test "every way to wire four controllers is accepted or rejected as the model says" {
  are_narrow = each(false, true)
  for code in 0..6.pow(4) {
    board = numbered(List.filled_by(4, id => {
      parent = code / 6.pow(id) % 6
      mask = ~u32(0b11 << id)
      lines = if are_narrow { id + 1 } else { 32 }
      if parent == 5 { root(mask, 0, lines) } else { child(parent, id, mask, 0, lines) }
    }))

    ids = board.keys()
    if trees.is_tree(ids, board) {
      expect_agreement(board)
    } else {
      expect tree_of(board) fails problem
        and trees.is_right_rejection(ids, board, problem)
        and tree_over_bus(board) fails same
        and same == problem
    }
  }
}

// There are few ids, so that repeats and loops are common, and so are several faults at once.
type FewIds = Int where 0 <= it < 5
data Wired { id: FewIds, parent: FewIds?, line: Line, lines: LineCount }

test "any ids on any board are each read once, and rejected for their first fault" (
  ids: List<FewIds>,
  wired: List<Wired>,
) {
  held = Map.of(wired, one => {
    snapshot = if one.parent is some(parent) {
      child(parent, one.line, lines: one.lines)
    } else {
      root(lines: one.lines)
    }

    (Int(one.id), snapshot)
  })

  listed = ids.map(id => Int(id))
  once_each = Set.of(listed).keys()
  board = Map.of(once_each.filter(id => held.has(id)), id => (id, held[id]))
  with Bus = FakeBus { board: held } {
    if trees.is_tree(listed, board) {
      expect read_tree(listed).sources() == trees.sources(board)
    } else {
      expect read_tree(listed) fails problem and trees.is_right_rejection(listed, board, problem)
    }

    expect Bus.registers_of.calls.map(call => call.args.id) == once_each
  }
}
