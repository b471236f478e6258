// The ways that controllers can fail to form one tree.

part proofs/faults

import ./boards { Board, has_line, is_listed_part, is_loop, is_root, parent_of }
import ./ordering { is_one_lap }
import ./registers { ControllerId, Input }

// Why a set of controllers doesn't form a tree. Of several faults, the first kind here is reported.
pub type Problem =
  // Each of these controllers is named once. It feeds the next, and the last feeds the first.
  | parent_loop(List<ControllerId>)
  // The first listed controller that has no snapshot.
  | no_snapshot(ControllerId)
  // A controller, and its parent, which wasn't listed.
  | unknown_parent(ControllerId, ControllerId)
  // Two controllers that have no parent. The processor sees only one.
  | two_roots(ControllerId, ControllerId)
  // A controller, and the line that it feeds, which its parent doesn't have.
  | no_such_line(ControllerId, Input)

Problem is Shown {
  fn text(self) -> Text {
    match self {
      :parent_loop(ids) => "the parent chain loops through controllers {ids}"
      :no_snapshot(id) => "controller {id} has no snapshot"
      :unknown_parent(id, parent) => "controller {id} feeds controller {parent}, which isn't listed"
      :two_roots(first, second) => "neither controller {first} nor controller {second} has a parent"
      :no_such_line(id, link) =>
        "controller {id} feeds line {link.line}, which controller {link.controller} doesn't have"
    }
  }
}

pub spec fn has_snapshots(ids: [ControllerId], board: Board) -> Bool {
  every id in ids { board.has(id) }
}

pub spec fn is_first_missing(ids: [ControllerId], board: Board, id: ControllerId) -> Bool {
  ids.find_where(listed => not board.has(listed)) is some(at) and ids[at] == id
}

pub spec fn is_listed_loop(ids: [ControllerId], board: Board, chain: [ControllerId]) -> Bool {
  is_loop(board, chain) and every id in chain { ids.has(id) }
}

pub spec fn has_no_loop(ids: [ControllerId], board: Board) -> Bool {
  every chain: List<ControllerId> { not is_listed_loop(ids, board, chain) }
}

pub spec fn lists_parents(ids: [ControllerId], board: Board) -> Bool {
  every id in ids {
    if parent_of(board, id) is some(parent) { ids.has(parent) }
  }
}

pub spec fn has_no_second_root(ids: [ControllerId], board: Board) -> Bool {
  every a in ids {
    every b in ids {
      if is_root(board, a) and is_root(board, b) { a == b }
    }
  }
}

pub spec fn feeds_real_lines(ids: [ControllerId], board: Board) -> Bool {
  every id in ids {
    if board.get(id)?.parent is some(link) { has_line(board, link) }
  }
}

// The listed controllers form one tree, or there are none.
pub spec fn is_sound(ids: [ControllerId], board: Board) -> Bool {
  has_snapshots(ids, board)
    and has_no_loop(ids, board)
    and lists_parents(ids, board)
    and has_no_second_root(ids, board)
    and feeds_real_lines(ids, board)
}

// The listed controllers really have the problem, and no fault of a kind that's reported before it.
pub spec fn is_first_fault(ids: [ControllerId], board: Board, problem: Problem) -> Bool {
  match problem {
    :parent_loop(chain) => is_listed_loop(ids, board, chain) and chain.all_distinct(id => id)
    :no_snapshot(id) => has_no_loop(ids, board) and is_first_missing(ids, board, id)
    :unknown_parent(id, parent) => has_snapshots(ids, board)
      and has_no_loop(ids, board)
      and ids.has(id)
      and parent_of(board, id) == parent
      and not ids.has(parent)
    :two_roots(a, b) => has_snapshots(ids, board)
      and has_no_loop(ids, board)
      and lists_parents(ids, board)
      and a != b
      and ids.has(a)
      and ids.has(b)
      and is_root(board, a)
      and is_root(board, b)
    :no_such_line(id, link) => has_snapshots(ids, board)
      and has_no_loop(ids, board)
      and lists_parents(ids, board)
      and has_no_second_root(ids, board)
      and ids.has(id)
      and board.get(id)?.parent == link
      and not has_line(board, link)
  }
}

// Whether the snapshots really have the problem.
pub spec fn has_fault(listed: [ControllerId], snapshots: Board, problem: Problem) -> Bool {
  match problem {
    :parent_loop(ids) => is_one_lap(snapshots, ids)
    :no_snapshot(id) =>
      listed.find_where(other => not snapshots.has(other)) is some(at) and listed[at] == id
    :unknown_parent(id, parent) => parent_of(snapshots, id) == parent and not snapshots.has(parent)
    :two_roots(a, b) => a != b and is_root(snapshots, a) and is_root(snapshots, b)
    :no_such_line(id, link) => snapshots.get(id)?.parent == link and not has_line(snapshots, link)
  }
}

pub spec fn has_all_parents(snapshots: Board) -> Bool {
  every _, snapshot in snapshots {
    if snapshot.parent is some(link) { snapshots.has(link.controller) }
  }
}

pub spec fn has_all_fed_lines(snapshots: Board) -> Bool {
  every _, snapshot in snapshots {
    if snapshot.parent is some(link) { has_line(snapshots, link) }
  }
}

pub spec fn has_one_root_at_most(snapshots: Board) -> Bool {
  every a, _ in snapshots {
    every b, _ in snapshots {
      if is_root(snapshots, a) and is_root(snapshots, b) { a == b }
    }
  }
}
