// Why the fetched snapshots have the same faults as the caller's own board.

part of faults

pub proof fn faults_carry_over(snapshots: Board, ids: [ControllerId], board: Board) {
  require is_listed_part(snapshots, ids, board)
  claim if is_sound(ids, snapshots) { is_sound(ids, board) }
  claim every problem: Problem {
    if is_first_fault(ids, snapshots, problem) { is_first_fault(ids, board, problem) }
  }

  prove every chain: List<ControllerId> {
    is_listed_loop(ids, snapshots, chain) == is_listed_loop(ids, board, chain)
  }
}
