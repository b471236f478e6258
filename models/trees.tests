// A slow model of build and of a tree's answers. It's written from the spec, and shares only types
// with the package.
import /boards { Board }
import /cascade { ControllerId, Input, Outcome, Problem, Route, Vector }
import /helpers { input }

// Returns one lap of the loop that a controller is on, or none if it isn't on one.
fn lap_from(board: Board, start: ControllerId) -> List<ControllerId>? {
  var lap = List<ControllerId>(), id = start
  for _ in 0..board.size {
    lap.push(id)
    id = try board.get(id)?.parent?.controller
    if id == start { return lap }
  }

  none
}

fn has_loop(board: Board) -> Bool { board.any((id, _) => lap_from(board, id) is not none) }

// Returns the first fault of a board that has no loop. The board is the listed controllers that
// have snapshots, in their order.
fn first_fault(ids: [ControllerId], board: Board) -> Problem? {
  for id in ids {
    if not board.has(id) { return :no_snapshot(id) }
  }

  links = board.entry_list().filter_map(entry => entry.value.parent.map(link => (entry.key, link)))
  for (id, link) in links {
    if not ids.has(link.controller) { return :unknown_parent(id, link.controller) }
  }

  if board.keys().filter(id => board[id].parent is none) is [a, b, ..] { return :two_roots(a, b) }
  for (id, link) in links {
    if link.line >= board[link.controller].line_count { return :no_such_line(id, link) }
  }

  none
}

pub fn is_tree(ids: [ControllerId], board: Board) -> Bool {
  not has_loop(board) and first_fault(ids, board) is none
}

// A lap of any loop will do, and it may start anywhere.
pub fn is_right_rejection(ids: [ControllerId], board: Board, problem: Problem) -> Bool {
  if not has_loop(board) { return first_fault(ids, board) == problem }
  problem is :parent_loop(lap) and lap.first() is some(first) and lap_from(board, first) == lap
}

pub fn path_of(board: Board, source: Input) -> List<Input> {
  var path: List<Input> = [source]
  while board.get(path[path.size - 1].controller)?.parent is some(up) { path.push(up) }
  path
}

// The routes as they'd be if vectors couldn't clash.
fn lone_routes(board: Board) -> List<Route> {
  var routes = List<Route>()
  for id, own in board {
    for line in 0..own.line_count {
      source = input(id, line)
      if board.any((_, other) => other.parent == source) { continue }
      path = path_of(board, source)
      var outcome: Outcome = :delivered(Int(own.vector_base) + line)
      for hop in reverse path {
        if Int(board[hop.controller].mask) / 2.pow(hop.line) % 2 == 1 { outcome = :masked(hop) }
      }

      routes.push(Route { source, path, outcome })
    }
  }

  routes
}

pub fn sources(board: Board) -> List<Input> { lone_routes(board).map(route => route.source) }

pub fn live_sources(board: Board) -> List<Input> {
  lone_routes(board).filter(route => route.outcome is not :masked(_)).map(route => route.source)
}

pub fn routes_and_clashes(board: Board) -> (List<Route>, Map<Vector, List<Input>>) {
  lone = lone_routes(board)
  var routes = copy lone, clashes = Map<Vector, List<Input>>()
  for edit route in routes {
    :delivered(vector) = route.outcome else continue
    sharers = lone.filter(other => other.outcome == :delivered(vector)).map(other => other.source)
    if sharers.size > 1 {
      clashes[vector] = sharers
      route.outcome = :clashing(vector)
    }
  }

  (routes, clashes)
}
