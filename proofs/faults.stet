// Why a fault in the fetched snapshots is a fault of the caller's board.

part of faults

// A fault in the fetched snapshots is one of the caller's own board.
pub proof fn fault_carries_over(
  snapshots: Board,
  ids: [ControllerId],
  board: Board,
  problem: Problem,
) {
  require is_listed_part(snapshots, ids, board), has_fault(ids, snapshots, problem)
  require problem is :parent_loop(_)
    or every chain: List<ControllerId> { not is_loop(snapshots, chain) }
  require problem is :parent_loop(_) | :no_snapshot(_) or every id in ids { snapshots.has(id) }
  require if problem is :two_roots(_, _) { has_all_parents(snapshots) }
  require if problem is :no_such_line(_, _) {
    has_all_parents(snapshots) and has_one_root_at_most(snapshots)
  }

  claim is_first_fault(ids, board, problem)

  prove every chain: List<ControllerId> {
    is_loop(snapshots, chain) == is_listed_loop(ids, board, chain)
  }
}
