// Why two passes down the tree are enough to find the controllers that are in time, and why a
// source can't come on before its opening.

part of folding

spec fn opening_above(
  wiring: Wiring,
  candidates: [ControllerId],
  folded: Set<ControllerId>,
  id: ControllerId,
) -> Int {
  link = wiring.snapshots.get(id)?.parent else return 0
  opening_of(wiring, candidates, folded, link)
}

// The controller has a slot, and it's in time for each of its duties.
spec fn can_fold(
  wiring: Wiring,
  candidates: [ControllerId],
  duties: Duties,
  first_on: Int,
  folded: Set<ControllerId>,
  id: ControllerId,
) -> Bool {
  candidates.has(id)
    and (if duties.gating.has(id) {
      rank(candidates, id) <= opening_above(wiring, candidates, folded, id)
    })
    and if duties.turning_off.has(id) { rank(candidates, id) <= first_on }
}

spec fn folds_those_in_time(
  wiring: Wiring,
  candidates: [ControllerId],
  duties: Duties,
  first_on: Int,
  folded: Set<ControllerId>,
) -> Bool {
  every id: ControllerId {
    folded.has(id) == can_fold(wiring, candidates, duties, first_on, folded, id)
  }
}

// So folding a controller doesn't move the deadline of one that's already been decided.
proof fn only_those_above_matter(
  wiring: Wiring,
  candidates: [ControllerId],
  a: Set<ControllerId>,
  b: Set<ControllerId>,
  id: ControllerId,
) {
  require every other: ControllerId {
    if rank(wiring.order, other) < rank(wiring.order, id) { a.has(other) == b.has(other) }
  }

  decreases rank(wiring.order, id)
  claim opening_above(wiring, candidates, a, id) == opening_above(wiring, candidates, b, id)

  if wiring.snapshots.get(id)?.parent is some(link) {
    only_those_above_matter(wiring, candidates, a, b, link.controller)
  }
}

// A path that opens by the slot first_on, whether in the trial or in the end, opens at the same
// slot in both.
proof fn trial_is_right_until(
  wiring: Wiring,
  candidates: [ControllerId],
  duties: Duties,
  first_on: Int,
  trial: Set<ControllerId>,
  folded: Set<ControllerId>,
  line: Input,
) {
  require folds_those_in_time(wiring, candidates, duties, candidates.size, trial)
  require folds_those_in_time(wiring, candidates, duties, first_on, folded)
  decreases rank(wiring.order, line.controller)
  claim min(opening_of(wiring, candidates, trial, line), first_on + 1)
    == min(opening_of(wiring, candidates, folded, line), first_on + 1)

  if wiring.snapshots.get(line.controller)?.parent is some(link) {
    ordering.parent_ranks_lower(wiring.snapshots, wiring.order, line.controller)
    trial_is_right_until(wiring, candidates, duties, first_on, trial, folded, link)
  }
}

// Once each masked line on a path has had its slot, every line on it has reached its opening.
pub proof fn path_has_opened(wiring: Wiring, folds: Folds, input: Input, slot: Int) {
  require slot >= 0,
    every hop in wiring.path_from(input) {
      if is_masked(wiring.snapshots, hop) { folds.clearing_slot(hop.controller) <= slot }
    }

  decreases rank(wiring.order, input.controller)
  claim every hop in wiring.path_from(input) { folds.opening(wiring, hop) <= slot }

  if wiring.snapshots.get(input.controller)?.parent is some(link) {
    path_has_opened(wiring, folds, link, slot)
  }
}
