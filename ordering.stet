// Puts controllers in an order that has every parent before its children, or else finds the loop
// that makes that impossible.

part proofs/ordering

import ./boards { Board, is_chain, is_loop, parent_of }
import ./registers { ControllerId }

// Each controller is named once. It feeds the next, and the last feeds the first.
pub data Loop { controllers: List<ControllerId> }

// A parent that has no snapshot just ends its chain, so that it can't hide a loop elsewhere. Each
// controller is visited once, however deep the chains are.
pub fn parents_first(snapshots: Board) -> List<ControllerId> fails Loop {
  claim if fails found { is_one_lap(snapshots, found.controllers) }
  claim if succeeds { is_parents_first(snapshots, result) }
  claim if succeeds {
    every id: ControllerId { result.has(id) == snapshots.has(id) }
  }

  var order = List<ControllerId>(), unvisited = Set.of(snapshots.keys())
  for start, _ in snapshots {
    invariant is_parents_first(snapshots, order)
    invariant every id: ControllerId { snapshots.has(id) == (order.has(id) or unvisited.has(id)) }
    invariant every id in unvisited { _rest.has(id) }

    // Climb until the chain ends, or reaches a controller that has been visited.
    var chain = List<ControllerId>(), next: ControllerId? = start
    while next is some(id) and unvisited.has(id) {
      decreases unvisited.size
      invariant is_chain(snapshots, chain)
      invariant chain.all_distinct(other => other)
      invariant every other in chain { not unvisited.has(other) }
      invariant if chain.is_empty() {
        next == start
      } else {
        next == parent_of(snapshots, chain[chain.size - 1]) and not unvisited.has(start)
      }

      invariant every other: ControllerId {
        snapshots.has(other) == (order.has(other) or chain.has(other) or unvisited.has(other))
      }

      _ = unvisited.swap_remove(id)
      chain.push(id)
      next = snapshots[id].parent?.controller
    }

    if next is some(id) and chain.find(id) is some(at) { fail Loop { controllers: chain[at..] } }
    order.append(chain.reversed())
  }

  order
}

// A loop that's gone round just once.
pub spec fn is_one_lap(snapshots: Board, ids: [ControllerId]) -> Bool {
  is_loop(snapshots, ids) and ids.all_distinct(id => id)
}

pub spec fn is_parents_first(snapshots: Board, order: [ControllerId]) -> Bool {
  every i, id in order {
    if parent_of(snapshots, id) is some(parent) and snapshots.has(parent) { order[..i].has(parent) }
  }
}

// A controller's place in an order. It falls at each step toward the processor.
pub spec fn rank(order: [ControllerId], id: ControllerId) -> Int { order.find(id) else order.size }
