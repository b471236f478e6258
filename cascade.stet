// Builds a tree of cascaded interrupt controllers from register snapshots, and works out where each
// source's interrupt goes.

pub module

must be proved
must only panic explicitly
must terminate

import ./ordering
import ./registers
import ./wiring { Wiring }

pub type ControllerId = registers.ControllerId
pub type Line = registers.Line
pub type Vector = registers.Vector
pub type Input = registers.Input
pub type Snapshot = registers.Snapshot
pub type Problem = wiring.Problem

// The controllers as they were when their snapshots were fetched.
pub type Tree { wiring: Wiring }

// Fetches each listed controller's snapshot, once, and builds their tree. fetch returns none for a
// controller that it doesn't know, and a failure of its own passes through to the caller.
pub fn build<E>(ids: [ControllerId], fetch: readonly fn(ControllerId) -> Snapshot? fails E) -> Tree
    fails Problem | E {
  claim if fetch_all(ids, fetch) returns snapshots {
    if succeeds { identical(result.wiring.snapshots, snapshots) }
  }

  claim if fetch_all(ids, fetch) returns snapshots {
    if fails Problem(problem) { wiring.has_fault(snapshots, problem) }
  }

  claim if fetch_all(ids, fetch) returns snapshots {
    every chain: List<ControllerId> {
      if ordering.is_loop(snapshots, chain) { fails Problem(:parent_loop(_)) }
    }
  }

  Tree { wiring: Wiring(fetch_all(ids, fetch)) }
}

fn fetch_all<E>(
  ids: [ControllerId],
  fetch: readonly fn(ControllerId) -> Snapshot? fails E,
) -> Map<ControllerId, Snapshot> fails Problem | E {
  claim succeeds == every id in ids { fetch(id) returns some(_) }
  claim if succeeds {
    every id: ControllerId { result.has(id) == ids.has(id) }
  }

  claim if succeeds {
    every id, snapshot in result { fetch(id) == snapshot }
  }

  var snapshots = Map<ControllerId, Snapshot>()
  for id in ids {
    if snapshots.has(id) { continue }
    snapshots[id] = fetch(id) else fail Problem.no_snapshot(id)
  }

  snapshots
}
