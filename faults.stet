// The ways that controllers can fail to form one tree, with a check and a term for each.

part proofs/faults

import ./boards { Board, has_line, is_listed_part, is_loop, is_root, parent_of }
import ./ordering { is_parents_first }
import ./registers { ControllerId, Input }

// Why a set of controllers doesn't form a tree. Of several faults, the first kind here is reported.
pub type Problem =
  // Each of these controllers is named once. It feeds the next, and the last feeds the first.
  | parent_loop(List<ControllerId>)
  // The first listed controller that has no snapshot.
  | no_snapshot(ControllerId)
  // A controller, and its parent, which wasn't listed.
  | unknown_parent(ControllerId, ControllerId)
  // Two controllers that have no parent. The processor sees only one.
  | two_roots(ControllerId, ControllerId)
  // A controller, and the line that it feeds, which its parent doesn't have.
  | no_such_line(ControllerId, Input)

Problem is Shown {
  fn text(self) -> Text {
    match self {
      :parent_loop(ids) => "the parent chain loops through controllers {ids}"
      :no_snapshot(id) => "controller {id} has no snapshot"
      :unknown_parent(id, parent) => "controller {id} feeds controller {parent}, which isn't listed"
      :two_roots(first, second) => "neither controller {first} nor controller {second} has a parent"
      :no_such_line(id, link) =>
        "controller {id} feeds line {link.line}, which controller {link.controller} doesn't have"
    }
  }
}

// Fails with the first fault that there is, and otherwise returns the controllers with each parent
// before its children. snapshots has an entry for each listed controller that has a snapshot.
pub fn check(ids: [ControllerId], snapshots: Board) -> List<ControllerId> fails Problem {
  proved require every id, _ in snapshots { ids.has(id) }
  claim if fails problem { is_first_fault(ids, snapshots, problem) }
  claim if succeeds {
    is_sound(ids, snapshots) and is_parents_first(snapshots, result)
  }

  claim if succeeds {
    every id: ControllerId { result.has(id) == snapshots.has(id) }
  }

  order = ordering.parents_first(snapshots) catch found { fail :parent_loop(found.controllers) }
  prove every chain: List<ControllerId> { not is_loop(snapshots, chain) } by {
    ordering.order_rules_out_loop(snapshots, order, chain)
  }

  if ids.find_where(id => not snapshots.has(id)) is some(at) { fail :no_snapshot(ids[at]) }
  check_parents(snapshots)
  check_roots(snapshots)
  check_fed_lines(snapshots)
  order
}

fn check_parents(board: Board) fails Problem {
  claim if succeeds { lists_parents(board.keys(), board) }
  claim if fails problem {
    problem is :unknown_parent(id, parent) and is_unknown_parent(board.keys(), board, id, parent)
  }

  for id, snapshot in board {
    link = snapshot.parent else continue
    if not board.has(link.controller) { fail :unknown_parent(id, link.controller) }
  }
}

fn check_roots(board: Board) fails Problem {
  claim if succeeds { has_no_second_root(board.keys(), board) }
  claim if fails problem {
    problem is :two_roots(a, b) and are_two_roots(board.keys(), board, a, b)
  }

  var root: ControllerId? = none
  for id, snapshot in board {
    invariant if root is some(first) { is_root(board, first) and not _rest.has(first) }
    invariant every other, _ in board {
      if is_root(board, other) { _rest.has(other) or root == other }
    }

    if snapshot.parent is not none { continue }
    if root is some(first) { fail :two_roots(first, id) }
    root = id
  }
}

fn check_fed_lines(board: Board) fails Problem {
  claim if succeeds { feeds_real_lines(board.keys(), board) }
  claim if fails problem {
    problem is :no_such_line(id, link) and feeds_absent_line(board.keys(), board, id, link)
  }

  for id, snapshot in board {
    link = snapshot.parent else continue
    is_real = board.get(link.controller) is some(parent) and parent.has_line(link.line)
    if not is_real { fail :no_such_line(id, link) }
  }
}

// The listed controllers form one tree, or there are none.
pub spec fn is_sound(ids: [ControllerId], board: Board) -> Bool {
  has_snapshots(ids, board)
    and has_no_loop(ids, board)
    and lists_parents(ids, board)
    and has_no_second_root(ids, board)
    and feeds_real_lines(ids, board)
}

// The listed controllers really have the problem, and no fault of a kind that's reported before it.
pub spec fn is_first_fault(ids: [ControllerId], board: Board, problem: Problem) -> Bool {
  match problem {
    :parent_loop(chain) => is_listed_loop(ids, board, chain) and chain.all_distinct(id => id)
    :no_snapshot(id) => has_no_loop(ids, board) and is_first_missing(ids, board, id)
    :unknown_parent(id, parent) => has_snapshots(ids, board)
      and has_no_loop(ids, board)
      and is_unknown_parent(ids, board, id, parent)
    :two_roots(a, b) => has_snapshots(ids, board)
      and has_no_loop(ids, board)
      and lists_parents(ids, board)
      and are_two_roots(ids, board, a, b)
    :no_such_line(id, link) => has_snapshots(ids, board)
      and has_no_loop(ids, board)
      and lists_parents(ids, board)
      and has_no_second_root(ids, board)
      and feeds_absent_line(ids, board, id, link)
  }
}

// The rest are in pairs, in Problem's order: what a fault is, and what it is to have none of that
// kind. They look only at the listed controllers, so they suit both the fetched snapshots and the
// caller's whole board.

pub spec fn is_listed_loop(ids: [ControllerId], board: Board, chain: [ControllerId]) -> Bool {
  is_loop(board, chain) and every id in chain { ids.has(id) }
}

spec fn has_no_loop(ids: [ControllerId], board: Board) -> Bool {
  every chain: List<ControllerId> { not is_listed_loop(ids, board, chain) }
}

spec fn is_first_missing(ids: [ControllerId], board: Board, id: ControllerId) -> Bool {
  ids.find_where(listed => not board.has(listed)) is some(at) and ids[at] == id
}

pub spec fn has_snapshots(ids: [ControllerId], board: Board) -> Bool {
  every id in ids { board.has(id) }
}

spec fn is_unknown_parent(
  ids: [ControllerId],
  board: Board,
  id: ControllerId,
  parent: ControllerId,
) -> Bool {
  ids.has(id) and parent_of(board, id) == parent and not ids.has(parent)
}

pub spec fn lists_parents(ids: [ControllerId], board: Board) -> Bool {
  every id in ids {
    if parent_of(board, id) is some(parent) { ids.has(parent) }
  }
}

spec fn are_two_roots(ids: [ControllerId], board: Board, a: ControllerId, b: ControllerId) -> Bool {
  a != b and ids.has(a) and ids.has(b) and is_root(board, a) and is_root(board, b)
}

pub spec fn has_no_second_root(ids: [ControllerId], board: Board) -> Bool {
  every a in ids {
    every b in ids {
      if is_root(board, a) and is_root(board, b) { a == b }
    }
  }
}

spec fn feeds_absent_line(
  ids: [ControllerId],
  board: Board,
  id: ControllerId,
  link: Input,
) -> Bool {
  ids.has(id) and board.get(id)?.parent == link and not has_line(board, link)
}

pub spec fn feeds_real_lines(ids: [ControllerId], board: Board) -> Bool {
  every id in ids {
    if board.get(id)?.parent is some(link) { has_line(board, link) }
  }
}
