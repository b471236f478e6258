// Works out which controllers can have their bits set and cleared in one write.
//
// Each controller that has bits both to set and to clear is a candidate, and has a slot among the
// folded writes, counted from 0. The slots come after the other bits are set, and before the other
// bits are cleared. So one folded write may let a source through before a later one has set a bit
// that had to be set by then. That later candidate is late, and is written twice. Its bits are then
// cleared after all of the slots, so the sources that it masks wait, and others may be in time.

part proofs/folding

import ./boards { is_masked }
import ./ordering { rank }
import ./picking { Change }
import ./registers { ControllerId, Input }
import ./wiring { Wiring }

pub type Folds {
  // In the order of their slots.
  pub readonly candidates: List<ControllerId>,
  // The candidates that aren't late.
  pub readonly folded: Set<ControllerId>,
}
  claim every id in @folded { @candidates.has(id) }
  claim @candidates.all_distinct(id => id)

pub fn Folds.new(change: Change) -> Folds {
  claim result.is_safe_for(change)

  candidates = fold_candidates(change)
  folded = safe_to_fold(change, candidates)
  Folds { candidates, folded }
}

// Returns the controllers that have bits both to set and to clear, in the order of the listed ids.
fn fold_candidates(change: Change) -> List<ControllerId> {
  claim result.all_distinct(id => id)
  claim every id in result { change.before.snapshots.has(id) }

  change.before.snapshots.keys().filter(id => {
    mask = change.halfway.snapshots[id].mask
    mask != change.before.snapshots[id].mask and mask != change.after.snapshots[id].mask
  })
}

// Returns the candidates that aren't late.
fn safe_to_fold(change: Change, candidates: [ControllerId]) -> Set<ControllerId> {
  proved require candidates.all_distinct(id => id),
    every id in candidates { change.before.snapshots.has(id) }
  claim every id in result { candidates.has(id) }
  claim every line in change.to_set {
    if result.has(line.controller) { is_in_time(change, candidates, result, line) }
  }

  wiring = change.before
  if candidates.is_empty() { return Set() }

  var duties = Duties { turning_off: Set(), gating: Set() }
  for line in change.to_set {
    invariant every done in change.to_set {
      _rest.has(done)
        or if change.was_live.has(done) {
          duties.turning_off.has(done.controller)
        } else {
          duties.gating.has(done.controller)
        }
    }

    if change.was_live.has(line) {
      duties.turning_off.add(line.controller)
    } else {
      duties.gating.add(line.controller)
    }
  }

  // Nobody is late to turn a source off until one has come on. So a trial that sets no deadline for
  // that is right up to the slot at which the first one does.
  trial = Schedule(wiring, candidates, duties, candidates.size)
  var first_on = candidates.size
  for at, source in change.turn_on {
    invariant every done in change.turn_on[..at] {
      wiring.is_live(done) or first_on <= opening_of(wiring, candidates, trial.folded, done)
    }

    if not change.was_live.has(source) { first_on = min(first_on, trial.opening(wiring, source)) }
  }

  folded = Schedule(wiring, candidates, duties, first_on).folded
  prove every source in change.turn_on {
    wiring.is_live(source) or first_on <= opening_of(wiring, candidates, folded, source)
  } by {
    trial_is_right_until(wiring, candidates, duties, first_on, trial.folded, folded, source)
  }

  folded
}

// Why controllers have bits to set.
data Duties {
  // These have a live source to turn off, which is due by the slot at which the first comes on.
  turning_off: Set<ControllerId>,
  // These have a bystander's gate to shut, which is due by the slot at which the path above opens.
  gating: Set<ControllerId>,
}

// Which controllers are folded, and when each path opens as a result.
type Schedule {
  slots: Map<ControllerId, Int>,
  folded: Set<ControllerId>,
  // The opening of the line that each controller feeds.
  openings_above: Map<ControllerId, Int>,
}

// Folds each controller that's in time, if the first source comes on at the slot first_on. It
// goes down from the processor, since a gate's deadline depends only on the controllers above it.
fn Schedule.new(
  wiring: Wiring,
  candidates: [ControllerId],
  duties: Duties,
  first_on: Int,
) -> Schedule {
  proved require candidates.all_distinct(id => id),
    every id in candidates { wiring.snapshots.has(id) }
  claim folds_those_in_time(wiring, candidates, duties, first_on, result.folded)
  claim result.slots.size == candidates.size
  claim every id: ControllerId { result.slots.get(id) == candidates.find(id) }
  claim every id: ControllerId {
    (result.openings_above.get(id) else 0) == opening_above(wiring, candidates, result.folded, id)
  }

  var slots = Map<ControllerId, Int>()
  for slot, id in candidates {
    invariant slots.size == slot
    invariant every other: ControllerId { slots.get(other) == candidates[..slot].find(other) }

    slots[id] = slot
  }

  var schedule = Schedule { slots, folded: Set(), openings_above: Map() }
  for at, id in wiring.order {
    invariant every other: ControllerId {
      schedule.openings_above.get(other)
        == if wiring.order[..at].has(other) {
          opening_above(wiring, candidates, schedule.folded, other)
        } else {
          none
        }
    }

    invariant every other: ControllerId {
      schedule.folded.has(other)
        == (wiring.order[..at].has(other)
          and can_fold(wiring, candidates, duties, first_on, schedule.folded, other))
    }

    above = wiring.snapshots[id].parent.map(link => schedule.opening(wiring, link)) else 0
    schedule.openings_above[id] = above
    slot = schedule.slots.get(id) else continue
    if duties.gating.has(id) and slot > above { continue }
    if duties.turning_off.has(id) and slot > first_on { continue }

    spec earlier = schedule.folded
    schedule.folded.add(id)
    prove every other in wiring.order[..at + 1] {
      opening_above(wiring, candidates, schedule.folded, other)
        == opening_above(wiring, candidates, earlier, other)
    } by {
      only_those_above_matter(wiring, candidates, earlier, schedule.folded, other)
    }
  }

  schedule
}

// A controller that isn't folded has its bits cleared after all of the slots.
fn Schedule.clearing_slot(self, id: ControllerId) -> Int {
  if @folded.has(id) and @slots.get(id) is some(slot) { slot } else { @slots.size }
}

// Returns the last slot that a masked line on this one's path waits for, or 0 if none is masked.
fn Schedule.opening(self, wiring: Wiring, line: Input) -> Int {
  proved require wiring.snapshots.has(line.controller)

  above = @openings_above.get(line.controller) else 0
  if wiring.masks(line) { max(above, @clearing_slot(line.controller)) } else { above }
}

// The candidates are the change's controllers, and each folded one sets its bits in time.
pub spec fn Folds.is_safe_for(self, change: Change) -> Bool {
  (every id in @candidates { change.before.snapshots.has(id) }) and every line in change.to_set {
    if @folded.has(line.controller) { is_in_time(change, @candidates, @folded, line) }
  }
}

pub spec fn Folds.slot(self, id: ControllerId) -> Int { rank(@candidates, id) }

pub spec fn Folds.clearing_slot(self, id: ControllerId) -> Int {
  clearing_slot_of(@candidates, @folded, id)
}

pub spec fn Folds.opening(self, wiring: Wiring, line: Input) -> Int {
  opening_of(wiring, @candidates, @folded, line)
}

// The line's controller has its slot by the line's deadline. This and the terms below take the two
// parts of a Folds, since they also describe one that's still being worked out.
spec fn is_in_time(
  change: Change,
  candidates: [ControllerId],
  folded: Set<ControllerId>,
  line: Input,
) -> Bool {
  wiring = change.before
  slot = rank(candidates, line.controller)
  if wiring.is_live(line) {
    every source in change.turn_on {
      wiring.is_live(source) or slot <= opening_of(wiring, candidates, folded, source)
    }
  } else {
    slot <= opening_of(wiring, candidates, folded, line)
  }
}

spec fn clearing_slot_of(
  candidates: [ControllerId],
  folded: Set<ControllerId>,
  id: ControllerId,
) -> Int {
  if folded.has(id) { rank(candidates, id) } else { candidates.size }
}

// A line's opening is the slot at which its path opens, or 0 if that's open already.
spec fn opening_of(
  wiring: Wiring,
  candidates: [ControllerId],
  folded: Set<ControllerId>,
  line: Input,
) -> Int {
  decreases rank(wiring.order, line.controller)
  claim result >= 0

  id = line.controller
  own = if is_masked(wiring.snapshots, line) { clearing_slot_of(candidates, folded, id) } else { 0 }
  link = wiring.snapshots.get(id)?.parent else return own
  proof ordering.parent_ranks_lower(wiring.snapshots, wiring.order, id)
  max(own, opening_of(wiring, candidates, folded, link))
}
