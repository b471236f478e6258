// Why a route through the tree's snapshots is one through the caller's own board.

part of proved

proof fn route_follows_board(tree: Tree, ids: [ControllerId], board: Board, route: Route) {
  require tree.is_built_from(ids, board), tree.is_right(route)
  claim route.path.first() == route.source
  claim boards.is_path(board, route.path)
  claim if vector_of(route) is not none {
    every hop in route.path { is_bit_clear(board, hop) }
  }

  claim if route.outcome is :masked(blocker) {
    route.path.find_where(hop => not is_bit_clear(board, hop)) is some(at)
      and route.path[at] == blocker
  }

  prove every hop in route.path { ids.has(hop.controller) }
  prove every hop in route.path {
    is_bit_clear(board, hop) == not boards.is_masked(board, hop)
  } by {
    clear_means_not_masked(board, hop)
  }
}

proof fn clear_means_not_masked(board: Board, hop: Input) {
  claim if board.has(hop.controller) {
    is_bit_clear(board, hop) == not boards.is_masked(board, hop)
  }
}
