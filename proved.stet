// The harms that must never happen, stated from a caller's side. Each function makes the calls that
// a user would, and its claims read the caller's own snapshots. Users can't import this file.
import ./cascade { ControllerId, Input, Problem, Route, Snapshot, Tree, Vector }
import ./ordering

pub fn build_from(ids: [ControllerId], board: Map<ControllerId, Snapshot>) -> Tree fails Problem {
  // A controller is never blamed for a snapshot that it has.
  claim if fails :no_snapshot(id) { ids.has(id) and not board.has(id) }

  // Nobody is sent to look for a loop that isn't there.
  claim if fails :parent_loop(chain) { ordering.is_loop(board, chain) }

  // Nor are they told to check the same controller twice.
  claim if fails :parent_loop(chain) {
    every i, id in chain { not chain[..i].has(id) }
  }

  // A loop never gets into a tree.
  claim every chain: List<ControllerId> {
    if ordering.is_loop(board, chain) and (every id in chain { ids.has(id) }) { fails }
  }

  cascade.build(ids, id => board.get(id))
}

// Nobody is told that an interrupt arrives when a mask on its way would stop it.
pub fn route_from(
  ids: [ControllerId],
  board: Map<ControllerId, Snapshot>,
  source: Input,
) -> Route? {
  claim if succeeds and result is some(route) and vector_of(route) is not none {
    route.path.first() == source and every i, hop in route.path {
      board.get(hop.controller) is some(snapshot)
        and (snapshot.mask & (u32(1) << hop.line)) == 0
        and snapshot.parent == route.path.get(i + 1)
    }
  }

  cascade.build(ids, id => board.get(id)).route(source)
}

// A handler never gets a second device's interrupts without both devices being warned.
pub fn two_routes(tree: Tree, a: Input, b: Input) -> (Route, Route)? {
  claim if a != b and result is some((first, second)) {
    if vector_of(first) is some(vector) and vector_of(second) == vector {
      first.outcome is :clashing(_)
        and second.outcome is :clashing(_)
        and tree.clashes.get(vector) is some(group)
        and group.has(a)
        and group.has(b)
    }
  }

  (try tree.route(a), try tree.route(b))
}

spec fn vector_of(route: Route) -> Vector? {
  match route.outcome {
    :delivered(vector) | :clashing(vector) => vector
    :masked(_) => none
  }
}
