// Makes a plan's writes from its checked lists. picking.stet chooses the bits, folding.stet decides
// which controllers need only one write, and grouping.stet lays the writes out.

part proofs/planning

import ./boards { is_masked }
import ./folding { Folds }
import ./grouping
import ./picking { Change }
import ./registers { Input, Write }
import ./replay
import ./requests { can_plan, is_fulfilled }
import ./wiring { Wiring }

// Returns the writes, and the wiring that they leave.
pub fn plan_writes(
  before: Wiring,
  was_live: Set<Input>,
  turn_on: [Input],
  turn_off: [Input],
) -> (List<Write>, Wiring) {
  proved require can_plan(before, turn_on, turn_off)
  proved require every input: Input { was_live.has(input) == before.is_live(input) }
  claim is_fulfilled(before, turn_on, turn_off, result.1)
  claim replay.produces(before.snapshots, result.0, result.1.snapshots)
  claim replay.each_changes_its_word(before.snapshots, result.0)
  claim every count in 0..=result.0.size {
    is_safe_stop(before, result.0[..count], turn_off, result.1)
  }

  change = Change(before, was_live, turn_on, turn_off)
  folds = Folds(change)
  writes = grouping.writes_in_groups(change, folds)
  prove every count in 0..=writes.size {
    is_safe_stop(before, writes[..count], turn_off, change.after)
  } by {
    stop_is_safe(change, folds, writes[..count])
  }

  (writes, change.after)
}

// It's safe to stop with just these writes made.
pub spec fn is_safe_stop(before: Wiring, made: [Write], turn_off: [Input], after: Wiring) -> Bool {
  // A source that ends as it began, whether live or masked, is like that now.
  (every input: Input {
    if after.is_live(input) == before.is_live(input) {
      replay.is_live_after(before, made, input) == before.is_live(input)
    }
  })
    // If a source that wasn't live is live now, every source to turn off is already off.
    and every input: Input {
      if replay.is_live_after(before, made, input) and not before.is_live(input) {
        every source in turn_off { not replay.is_live_after(before, made, source) }
      }
    }
}
