// Works out which controllers can have their bits set and cleared in one write.
//
// The folded writes take turns, counted from 0, after the other bits are set and before the other
// bits are cleared. So one of them may let a source through before a later one has set a bit that
// had to be set by then. That later controller is late, and keeps its two writes. Its bits are then
// cleared after all of the turns, so the sources that it masks wait, and others may be in time.

part proofs/folding

import ./boards { is_masked }
import ./ordering { rank }
import ./registers { ControllerId, Input }
import ./wiring { Wiring }

// twice is the controllers that have bits both to set and to clear, in the order of their turns.
// Returns those that aren't late. live is the sources that nothing masks.
pub fn safe_to_fold(
  wiring: Wiring,
  live: Set<Input>,
  twice: [ControllerId],
  turn_on: [Input],
  to_set: Set<Input>,
) -> Set<ControllerId> {
  proved require every input: Input { live.has(input) == wiring.is_live(input) }
  proved require twice.all_distinct(id => id), every id in twice { wiring.snapshots.has(id) }
  proved require every source in turn_on { wiring.snapshots.has(source.controller) }
  claim every id in result { twice.has(id) }
  claim every line in to_set {
    if result.has(line.controller) { is_in_time(wiring, twice, result, turn_on, line) }
  }

  if twice.is_empty() { return Set() }

  var duties = Duties { turning_off: Set(), gating: Set() }
  for line in to_set {
    invariant every done in to_set {
      _rest.has(done)
        or if live.has(done) {
          duties.turning_off.has(done.controller)
        } else {
          duties.gating.has(done.controller)
        }
    }

    if live.has(line) {
      duties.turning_off.add(line.controller)
    } else {
      duties.gating.add(line.controller)
    }
  }

  // Nobody is late to turn a source off until one has come on. So a trial that sets no deadline for
  // that is right up to the turn at which the first one does.
  trial = Schedule(wiring, twice, duties, twice.size)
  var first_start = twice.size
  for at, source in turn_on {
    invariant every done in turn_on[..at] {
      wiring.is_live(done) or first_start <= opening_of(wiring, twice, trial.folded, done)
    }

    if not live.has(source) {
      first_start = min(first_start, trial.opening(wiring, source))
    }
  }

  folded = Schedule(wiring, twice, duties, first_start).folded
  prove every source in turn_on {
    wiring.is_live(source) or first_start <= opening_of(wiring, twice, folded, source)
  } by {
    trial_is_right_until(wiring, twice, duties, first_start, trial.folded, folded, source)
  }

  folded
}

// Why controllers have bits to set.
data Duties {
  // These have a live source to turn off, which is due by the turn at which the first comes on.
  turning_off: Set<ControllerId>,
  // These have a bystander's gate to shut, which is due by the turn at which the path above opens.
  gating: Set<ControllerId>,
}

// Which controllers are folded, and when each path opens as a result.
type Schedule {
  turns: Map<ControllerId, Int>,
  folded: Set<ControllerId>,
  // The opening of the line that each controller feeds.
  openings_above: Map<ControllerId, Int>,
}

// Folds each controller that's in time, if the first source comes on at the turn first_start. It
// goes down from the processor, since a gate's deadline depends only on the controllers above it.
fn Schedule.new(
  wiring: Wiring,
  twice: [ControllerId],
  duties: Duties,
  first_start: Int,
) -> Schedule {
  proved require twice.all_distinct(id => id), every id in twice { wiring.snapshots.has(id) }
  claim folds_those_in_time(wiring, twice, duties, first_start, result.folded)
  claim result.turns.size == twice.size
  claim every id: ControllerId { result.turns.get(id) == twice.find(id) }
  claim every id: ControllerId {
    (result.openings_above.get(id) else 0) == opening_above(wiring, twice, result.folded, id)
  }

  var turns = Map<ControllerId, Int>()
  for turn, id in twice {
    invariant turns.size == turn
    invariant every other: ControllerId { turns.get(other) == twice[..turn].find(other) }

    turns[id] = turn
  }

  var schedule = Schedule { turns, folded: Set(), openings_above: Map() }
  for at, id in wiring.order {
    invariant every other: ControllerId {
      schedule.openings_above.get(other)
        == if wiring.order[..at].has(other) {
          opening_above(wiring, twice, schedule.folded, other)
        } else {
          none
        }
    }

    invariant every other: ControllerId {
      schedule.folded.has(other)
        == (wiring.order[..at].has(other)
          and can_fold(wiring, twice, duties, first_start, schedule.folded, other))
    }

    above = wiring.snapshots[id].parent.map(link => schedule.opening(wiring, link)) else 0
    schedule.openings_above[id] = above
    turn = schedule.turns.get(id) else continue
    if duties.gating.has(id) and turn > above { continue }
    if duties.turning_off.has(id) and turn > first_start { continue }

    spec earlier = schedule.folded
    schedule.folded.add(id)
    prove every other in wiring.order[..at + 1] {
      opening_above(wiring, twice, schedule.folded, other)
        == opening_above(wiring, twice, earlier, other)
    } by {
      only_those_above_matter(wiring, twice, earlier, schedule.folded, other)
    }
  }

  schedule
}

// A controller that isn't folded has its bits cleared after all of the turns.
fn Schedule.clearing_turn(self, id: ControllerId) -> Int {
  if @folded.has(id) and @turns.get(id) is some(turn) { turn } else { @turns.size }
}

// Returns the last turn that a masked line on this one's path waits for, or 0 if none is masked.
fn Schedule.opening(self, wiring: Wiring, line: Input) -> Int {
  proved require wiring.snapshots.has(line.controller)

  above = @openings_above.get(line.controller) else 0
  if wiring.masks(line) { max(above, @clearing_turn(line.controller)) } else { above }
}

// The line's controller has its turn by the line's deadline.
pub spec fn is_in_time(
  wiring: Wiring,
  twice: [ControllerId],
  folded: Set<ControllerId>,
  turn_on: [Input],
  line: Input,
) -> Bool {
  turn = rank(twice, line.controller)
  if wiring.is_live(line) {
    every source in turn_on {
      wiring.is_live(source) or turn <= opening_of(wiring, twice, folded, source)
    }
  } else {
    turn <= opening_of(wiring, twice, folded, line)
  }
}

pub spec fn clearing_turn_of(
  twice: [ControllerId],
  folded: Set<ControllerId>,
  id: ControllerId,
) -> Int {
  if folded.has(id) { rank(twice, id) } else { twice.size }
}

pub spec fn opening_of(
  wiring: Wiring,
  twice: [ControllerId],
  folded: Set<ControllerId>,
  line: Input,
) -> Int {
  decreases rank(wiring.order, line.controller)
  claim result >= 0

  id = line.controller
  own = if is_masked(wiring.snapshots, line) { clearing_turn_of(twice, folded, id) } else { 0 }
  link = wiring.snapshots.get(id)?.parent else return own
  proof ordering.parent_ranks_lower(wiring.snapshots, wiring.order, id)
  max(own, opening_of(wiring, twice, folded, link))
}
