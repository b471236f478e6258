// A board of controllers, and the terms that claims use to describe one. The terms suit any board,
// whether or not it's wired as a tree.

import ./registers { ControllerId, Input, Snapshot }

// Each controller's snapshot. A caller's own board may hold controllers that weren't listed.
pub type Board = Map<ControllerId, Snapshot>

// The snapshots are those that the listed controllers have, unchanged, and no others.
pub spec fn is_listed_part(snapshots: Board, ids: [ControllerId], board: Board) -> Bool {
  every id: ControllerId {
    snapshots.get(id) == if ids.has(id) { board.get(id) } else { none }
  }
}

pub spec fn has_line(board: Board, input: Input) -> Bool {
  board.get(input.controller) is some(snapshot) and input.line < snapshot.line_count
}

// Whether a line's own bit is set in its controller's mask word.
pub spec fn is_masked(board: Board, input: Input) -> Bool {
  board.get(input.controller) is some(snapshot) and (snapshot.mask >> input.line) % 2 == 1
}

pub spec fn is_fed(board: Board, input: Input) -> Bool {
  any _, snapshot in board { snapshot.parent == input }
}

pub spec fn is_root(board: Board, id: ControllerId) -> Bool {
  board.get(id) is some(snapshot) and snapshot.parent is none
}

pub spec fn parent_of(board: Board, id: ControllerId) -> ControllerId? {
  if board.get(id) is some(snapshot) { snapshot.parent?.controller } else { none }
}

// Each controller feeds the next.
pub spec fn is_chain(board: Board, ids: [ControllerId]) -> Bool {
  every i in 1..ids.size { parent_of(board, ids[i - 1]) == ids[i] }
}

pub spec fn is_loop(board: Board, ids: [ControllerId]) -> Bool {
  ids.size > 0 and is_chain(board, ids) and parent_of(board, ids[ids.size - 1]) == ids[0]
}

// Each hop is a line that its controller has. That controller feeds the next hop, and the last is
// the one that the processor sees.
pub spec fn is_path(board: Board, hops: [Input]) -> Bool {
  every i, hop in hops {
    board.get(hop.controller) is some(snapshot)
      and hop.line < snapshot.line_count
      and snapshot.parent == hops.get(i + 1)
  }
}

pub spec fn differ_only_in_masks(a: Board, b: Board) -> Bool {
  every id: ControllerId {
    if a.get(id) is some(snapshot) {
      b.get(id) is some(other) and other == Snapshot { ..snapshot, mask: other.mask }
    } else {
      not b.has(id)
    }
  }
}
