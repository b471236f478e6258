// A set of snapshots that is known to form one tree, and the paths through it.

import ./ordering { is_loop, is_parents_first, parent_of }
import ./registers { ControllerId, Input, Snapshot }

// Why a set of controllers doesn't form a tree.
pub type Problem =
  | no_snapshot(ControllerId)
  // Each of these controllers feeds the next, and the last feeds the first.
  | parent_loop(List<ControllerId>)
  // A controller, and its parent, which wasn't listed.
  | unknown_parent(ControllerId, ControllerId)
  // Two controllers that have no parent. The processor sees only one.
  | two_roots(ControllerId, ControllerId)

Problem is Shown {
  fn text(self) -> Text {
    match self {
      :no_snapshot(id) => "controller {id} has no snapshot"
      :parent_loop(ids) => "the parent chain loops through controllers {ids}"
      :unknown_parent(id, parent) => "controller {id} feeds controller {parent}, which isn't listed"
      :two_roots(first, second) => "neither controller {first} nor controller {second} has a parent"
    }
  }
}

pub type Wiring { pub readonly snapshots: Map<ControllerId, Snapshot>, order: List<ControllerId> }
  claim is_parents_first(@snapshots, @order)
  claim every id: ControllerId { @order.has(id) == @snapshots.has(id) }
  claim every _, snapshot in @snapshots {
    if snapshot.parent is some(link) { @snapshots.has(link.controller) }
  }

  claim every a, _ in @snapshots {
    every b, _ in @snapshots {
      if is_root(@snapshots, a) and is_root(@snapshots, b) { a == b }
    }
  }

pub fn Wiring.new(snapshots: Map<ControllerId, Snapshot>) -> Wiring fails Problem {
  claim if succeeds { identical(result.snapshots, snapshots) }
  claim if fails problem { has_fault(snapshots, problem) }
  claim every ids: List<ControllerId> {
    if is_loop(snapshots, ids) { fails :parent_loop(_) }
  }

  order = ordering.parents_first(snapshots) catch found { fail :parent_loop(found.controllers) }
  prove every ids: List<ControllerId> { not is_loop(snapshots, ids) } by {
    ordering.order_rules_out_loop(snapshots, order, ids)
  }

  for id, snapshot in snapshots {
    if snapshot.parent is some(link) and not snapshots.has(link.controller) {
      fail :unknown_parent(id, link.controller)
    }
  }

  var root: ControllerId? = none
  for id, snapshot in snapshots {
    invariant if root is some(first) { is_root(snapshots, first) and not _rest.has(first) }
    invariant every other, _ in snapshots {
      if is_root(snapshots, other) { _rest.has(other) or root == other }
    }

    if snapshot.parent is not none { continue }
    if root is some(first) { fail :two_roots(first, id) }
    root = id
  }

  Wiring { snapshots, order }
}

// Whether the snapshots really have the problem.
pub spec fn has_fault(snapshots: Map<ControllerId, Snapshot>, problem: Problem) -> Bool {
  match problem {
    :no_snapshot(_) => false
    :parent_loop(ids) => is_loop(snapshots, ids)
    :unknown_parent(id, parent) => parent_of(snapshots, id) == parent and not snapshots.has(parent)
    :two_roots(a, b) => a != b and is_root(snapshots, a) and is_root(snapshots, b)
  }
}

pub spec fn is_root(snapshots: Map<ControllerId, Snapshot>, id: ControllerId) -> Bool {
  snapshots.get(id) is some(snapshot) and snapshot.parent is none
}
