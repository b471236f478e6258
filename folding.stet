// Works out which controllers can have their bits set and cleared in one write.
//
// The folded writes take turns, counted from 0, after the other bits are set and before the other
// bits are cleared. So one of them may let a source through before a later one has set a bit that
// had to be set by then. That later controller keeps its two writes. Its bits are then set sooner
// and cleared later, which can't make any other controller late.

import ./registers { ControllerId, Input }
import ./wiring { Wiring }

// twice is the controllers that have bits both to set and to clear, in the order of their turns.
// Returns those that aren't late. live is the sources that nothing masks.
pub fn safe_to_fold(
  wiring: Wiring,
  live: Set<Input>,
  twice: [ControllerId],
  turn_on: [Input],
  to_set: Set<Input>,
) -> Set<ControllerId> {
  var folded = Set.of(twice)
  if twice.is_empty() { return folded }

  schedule = Schedule(wiring, twice)
  var first_start = twice.size
  for source in turn_on {
    if not live.has(source) {
      first_start = min(first_start, schedule.opening(wiring, source))
    }
  }

  for line in to_set {
    // A live source has to be off by the time that the first one comes on. Any other line is a
    // bystander's gate, which has to be shut by the time that the path above it opens.
    deadline = if live.has(line) { first_start } else { schedule.opening(wiring, line) }
    if schedule.turn(line.controller) > deadline { _ = folded.swap_remove(line.controller) }
  }

  folded
}

// When things would happen if every controller's two writes were folded.
type Schedule {
  turns: Map<ControllerId, Int>,
  // The opening of the line that each controller feeds.
  openings_above: Map<ControllerId, Int>,
}

// It goes down from the processor, since walking each path would take quadratic time.
fn Schedule.new(wiring: Wiring, twice: [ControllerId]) -> Schedule {
  var schedule = Schedule { turns: Map(), openings_above: Map() }
  for turn, id in twice { schedule.turns[id] = turn }
  for id in wiring.order {
    link = wiring.snapshots[id].parent else continue
    schedule.openings_above[id] = schedule.opening(wiring, link)
  }

  schedule
}

// A controller that has no turn has its bits cleared after all of the turns.
fn Schedule.turn(self, id: ControllerId) -> Int { @turns.get(id) else @turns.size }

// Returns the last turn that a masked line on this one's path waits for, or 0 if none is masked.
fn Schedule.opening(self, wiring: Wiring, line: Input) -> Int {
  above = @openings_above.get(line.controller) else 0
  if wiring.masks(line) { max(above, @turn(line.controller)) } else { above }
}
