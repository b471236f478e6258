// Why an order with parents first makes each climb end, and rules out a loop.

part of ordering

pub proof fn parent_ranks_lower(snapshots: Board, order: [ControllerId], child: ControllerId) {
  require is_parents_first(snapshots, order), order.has(child)
  claim if parent_of(snapshots, child) is some(parent) and snapshots.has(parent) {
    0 <= rank(order, parent) < rank(order, child)
  }
}

// Ranks fall all the way along a chain, so it can't come back to where it started.
pub proof fn order_rules_out_loop(snapshots: Board, order: [ControllerId], ids: [ControllerId]) {
  require is_parents_first(snapshots, order), every id, _ in snapshots { order.has(id) }
  claim not is_loop(snapshots, ids)

  if is_loop(snapshots, ids) {
    ranks_fall(snapshots, order, ids, ids.size - 1)
    parent_ranks_lower(snapshots, order, ids[ids.size - 1])
  }
}

proof fn ranks_fall(snapshots: Board, order: [ControllerId], ids: [ControllerId], at: Int) {
  require is_parents_first(snapshots, order), every id, _ in snapshots { order.has(id) }
  require is_chain(snapshots, ids), 0 <= at < ids.size, snapshots.has(ids[at])
  claim rank(order, ids[at]) <= rank(order, ids[0])

  if at > 0 {
    ranks_fall(snapshots, order, ids, at - 1)
    parent_ranks_lower(snapshots, order, ids[at - 1])  // The last link lowers the rank again.
  }
}
