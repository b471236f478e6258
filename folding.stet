// Works out which controllers can have their bits set and cleared in one write.
//
// The folded writes take turns, counted from 0, after the other bits are set and before the other
// bits are cleared. So one of them may let a source through before a later one has set a bit that
// had to be set by then. That later controller keeps its two writes. Its bits are then set sooner
// and cleared later, which can't make any other controller late.

import ./ordering { rank }
import ./registers { ControllerId, Input }
import ./wiring { Wiring, is_masked }

// twice is the controllers that have bits both to set and to clear, in the order of their turns.
// Returns those that aren't late. live is the sources that nothing masks.
pub fn safe_to_fold(
  wiring: Wiring,
  live: Set<Input>,
  twice: [ControllerId],
  turn_on: [Input],
  to_set: Set<Input>,
) -> Set<ControllerId> {
  proved require every input: Input { live.has(input) == wiring.is_live(input) }
  proved require twice.all_distinct(id => id)
  proved require every source in turn_on { wiring.snapshots.has(source.controller) }
  proved require every line in to_set { wiring.snapshots.has(line.controller) }
  claim every id in result { twice.has(id) }
  claim every line in to_set {
    if result.has(line.controller) { is_in_time(wiring, twice, turn_on, line) }
  }

  var folded = Set.of(twice)
  if twice.is_empty() { return folded }

  schedule = Schedule(wiring, twice)
  var first_start = twice.size
  for at, source in turn_on {
    invariant every done in turn_on[..at] {
      wiring.is_live(done) or first_start <= opening_of(wiring, twice, done)
    }

    if not live.has(source) {
      first_start = min(first_start, schedule.opening(wiring, source))
    }
  }

  for line in to_set {
    invariant every id in folded { twice.has(id) }
    invariant every done in to_set {
      if folded.has(done.controller) and not _rest.has(done) {
        is_in_time(wiring, twice, turn_on, done)
      }
    }

    // A live source has to be off by the time that the first one comes on. Any other line is a
    // bystander's gate, which has to be shut by the time that the path above it opens.
    deadline = if live.has(line) { first_start } else { schedule.opening(wiring, line) }
    if schedule.turn(line.controller) > deadline { _ = folded.swap_remove(line.controller) }
  }

  folded
}

// When things would happen if every controller's two writes were folded.
type Schedule {
  turns: Map<ControllerId, Int>,
  // The opening of the line that each controller feeds.
  openings_above: Map<ControllerId, Int>,
}

// It goes down from the processor, since walking each path would take quadratic time.
fn Schedule.new(wiring: Wiring, twice: [ControllerId]) -> Schedule {
  proved require twice.all_distinct(id => id)
  claim every id: ControllerId { result.turn(id) == rank(twice, id) }
  claim every id: ControllerId {
    result.openings_above.get(id) == opening_above(wiring, twice, id)
  }

  var schedule = Schedule { turns: Map(), openings_above: Map() }
  for turn, id in twice {
    invariant schedule.turns.size == turn and schedule.openings_above.is_empty()
    invariant every other: ControllerId { schedule.turns.get(other) == twice[..turn].find(other) }

    schedule.turns[id] = turn
  }

  for at, id in wiring.order {
    invariant every other: ControllerId { schedule.turn(other) == rank(twice, other) }
    invariant every other: ControllerId {
      schedule.openings_above.get(other)
        == if wiring.order[..at].has(other) { opening_above(wiring, twice, other) } else { none }
    }

    link = wiring.snapshots[id].parent else continue
    schedule.openings_above[id] = schedule.opening(wiring, link)
  }

  schedule
}

// A controller that has no turn has its bits cleared after all of the turns.
fn Schedule.turn(self, id: ControllerId) -> Int { @turns.get(id) else @turns.size }

// Returns the last turn that a masked line on this one's path waits for, or 0 if none is masked.
fn Schedule.opening(self, wiring: Wiring, line: Input) -> Int {
  proved require wiring.snapshots.has(line.controller)

  above = @openings_above.get(line.controller) else 0
  if wiring.masks(line) { max(above, @turn(line.controller)) } else { above }
}

// The line's controller has its turn by the line's deadline.
pub spec fn is_in_time(
  wiring: Wiring,
  twice: [ControllerId],
  turn_on: [Input],
  line: Input,
) -> Bool {
  turn = rank(twice, line.controller)
  if wiring.is_live(line) {
    every source in turn_on {
      wiring.is_live(source) or turn <= opening_of(wiring, twice, source)
    }
  } else {
    turn <= opening_of(wiring, twice, line)
  }
}

pub spec fn opening_of(wiring: Wiring, twice: [ControllerId], line: Input) -> Int {
  decreases rank(wiring.order, line.controller)
  claim result >= 0

  own = if is_masked(wiring.snapshots, line) { rank(twice, line.controller) } else { 0 }
  link = wiring.snapshots.get(line.controller)?.parent else return own
  proof ordering.parent_ranks_lower(wiring.snapshots, wiring.order, line.controller)
  max(own, opening_of(wiring, twice, link))
}

spec fn opening_above(wiring: Wiring, twice: [ControllerId], id: ControllerId) -> Int? {
  link = wiring.snapshots.get(id)?.parent else return none
  opening_of(wiring, twice, link)
}

// Once each masked line on a path has had its turn, every line on it has reached its opening.
pub proof fn path_has_opened(wiring: Wiring, twice: [ControllerId], input: Input, turn: Int) {
  require turn >= 0,
    every hop in wiring.path_from(input) {
      if is_masked(wiring.snapshots, hop) { rank(twice, hop.controller) <= turn }
    }

  decreases rank(wiring.order, input.controller)
  claim every hop in wiring.path_from(input) { opening_of(wiring, twice, hop) <= turn }

  if wiring.snapshots.get(input.controller)?.parent is some(link) {
    ordering.parent_ranks_lower(wiring.snapshots, wiring.order, input.controller)
    path_has_opened(wiring, twice, link, turn)
  }
}
