// Why two passes down the tree are enough to find the controllers that are in time, and why a
// source can't come on before its opening.

part of folding

spec fn opening_above(
  wiring: Wiring,
  twice: [ControllerId],
  folded: Set<ControllerId>,
  id: ControllerId,
) -> Int {
  link = wiring.snapshots.get(id)?.parent else return 0
  opening_of(wiring, twice, folded, link)
}

// The controller has a turn, and it's in time for each of its duties.
spec fn can_fold(
  wiring: Wiring,
  twice: [ControllerId],
  duties: Duties,
  first_start: Int,
  folded: Set<ControllerId>,
  id: ControllerId,
) -> Bool {
  twice.has(id)
    and (if duties.gating.has(id) { rank(twice, id) <= opening_above(wiring, twice, folded, id) })
    and if duties.turning_off.has(id) { rank(twice, id) <= first_start }
}

spec fn folds_those_in_time(
  wiring: Wiring,
  twice: [ControllerId],
  duties: Duties,
  first_start: Int,
  folded: Set<ControllerId>,
) -> Bool {
  every id: ControllerId {
    folded.has(id) == can_fold(wiring, twice, duties, first_start, folded, id)
  }
}

// So folding a controller doesn't move the deadline of one that's already been decided.
proof fn only_those_above_matter(
  wiring: Wiring,
  twice: [ControllerId],
  a: Set<ControllerId>,
  b: Set<ControllerId>,
  id: ControllerId,
) {
  require every other: ControllerId {
    if rank(wiring.order, other) < rank(wiring.order, id) { a.has(other) == b.has(other) }
  }

  decreases rank(wiring.order, id)
  claim opening_above(wiring, twice, a, id) == opening_above(wiring, twice, b, id)

  if wiring.snapshots.get(id)?.parent is some(link) {
    only_those_above_matter(wiring, twice, a, b, link.controller)
  }
}

// A path that opens by the turn first_start, whether in the trial or in the end, opens at the same
// turn in both.
proof fn trial_is_right_until(
  wiring: Wiring,
  twice: [ControllerId],
  duties: Duties,
  first_start: Int,
  trial: Set<ControllerId>,
  folded: Set<ControllerId>,
  line: Input,
) {
  require folds_those_in_time(wiring, twice, duties, twice.size, trial)
  require folds_those_in_time(wiring, twice, duties, first_start, folded)
  decreases rank(wiring.order, line.controller)
  claim min(opening_of(wiring, twice, trial, line), first_start + 1)
    == min(opening_of(wiring, twice, folded, line), first_start + 1)

  if wiring.snapshots.get(line.controller)?.parent is some(link) {
    ordering.parent_ranks_lower(wiring.snapshots, wiring.order, line.controller)
    trial_is_right_until(wiring, twice, duties, first_start, trial, folded, link)
  }
}

// Once each masked line on a path has had its turn, every line on it has reached its opening.
pub proof fn path_has_opened(
  wiring: Wiring,
  twice: [ControllerId],
  folded: Set<ControllerId>,
  input: Input,
  turn: Int,
) {
  require turn >= 0,
    every hop in wiring.path_from(input) {
      if is_masked(wiring.snapshots, hop) {
        clearing_turn_of(twice, folded, hop.controller) <= turn
      }
    }

  decreases rank(wiring.order, input.controller)
  claim every hop in wiring.path_from(input) { opening_of(wiring, twice, folded, hop) <= turn }

  if wiring.snapshots.get(input.controller)?.parent is some(link) {
    ordering.parent_ranks_lower(wiring.snapshots, wiring.order, input.controller)
    path_has_opened(wiring, twice, folded, link, turn)
  }
}
