// Works out which mask bits to change, and the writes that change them.

part proofs/planning

import ./boards { Board, differ_only_in_masks, is_masked }
import ./folding
import ./ordering { rank }
import ./picking { Change }
import ./registers { ControllerId, Input, Write }
import ./replay
import ./requests { can_plan, is_fulfilled }
import ./wiring { Wiring }

// Returns the writes, and the wiring that they leave.
pub fn plan_writes(
  before: Wiring,
  was_live: Set<Input>,
  turn_on: [Input],
  turn_off: [Input],
) -> (List<Write>, Wiring) {
  proved require can_plan(before, turn_on, turn_off)
  proved require every input: Input { was_live.has(input) == before.is_live(input) }
  claim is_fulfilled(before, turn_on, turn_off, result.1)
  claim replay.produces(before.snapshots, result.0, result.1.snapshots)
  claim replay.each_changes_its_word(before.snapshots, result.0)
  claim every count in 0..=result.0.size {
    is_safe_stop(before, result.0[..count], turn_off, result.1)
  }

  change = Change(before, was_live, turn_on, turn_off)
  candidates = fold_candidates(change)
  folded = folding.safe_to_fold(change, candidates)
  writes = writes_in_groups(change, candidates, folded)
  prove every count in 0..=writes.size {
    is_safe_stop(before, writes[..count], turn_off, change.after)
  } by {
    stop_is_safe(change, candidates, folded, writes[..count])
  }

  (writes, change.after)
}

// Returns the controllers that have bits both to set and to clear, in the order of the listed ids.
fn fold_candidates(change: Change) -> List<ControllerId> {
  claim result.all_distinct(id => id)
  claim every id in result { change.before.snapshots.has(id) }

  change.before.snapshots.keys().filter(id => {
    mask = change.halfway.snapshots[id].mask
    mask != change.before.snapshots[id].mask and mask != change.after.snapshots[id].mask
  })
}

// Returns the writes that only set bits, then the folded ones, and then those that only clear bits.
fn writes_in_groups(
  change: Change,
  candidates: [ControllerId],
  folded: Set<ControllerId>,
) -> List<Write> {
  proved require candidates.all_distinct(id => id),
    every id in candidates { change.before.snapshots.has(id) }
  proved require every id in folded { candidates.has(id) }
  claim replay.produces(change.before.snapshots, result, change.after.snapshots)
  claim replay.each_changes_its_word(change.before.snapshots, result)
  claim every count in 0..=result.size { is_stage(change, candidates, folded, result[..count]) }

  // What the controllers hold just before the folded writes, and just after them.
  before_folds = with_snapshots(change.halfway.snapshots, folded, change.before.snapshots)
  after_folds = with_snapshots(change.halfway.snapshots, folded, change.after.snapshots)

  ids = change.before.snapshots.keys()
  setting = writes_between(ids, change.before.snapshots, before_folds)
  folded_writes = writes_between(candidates, before_folds, after_folds)
  clearing = writes_between(ids, after_folds, change.after.snapshots)
  proof replay.pass_produces(change.before.snapshots, setting, before_folds)
  proof replay.pass_produces(before_folds, folded_writes, after_folds)
  proof replay.pass_produces(after_folds, clearing, change.after.snapshots)
  proof replay.passes_join(
    change.before.snapshots, setting, before_folds, folded_writes, after_folds,
  )
  proof replay.passes_join(
    change.before.snapshots,
    setting + folded_writes,
    after_folds,
    clearing,
    change.after.snapshots,
  )
  prove every count in 0..=setting.size + folded_writes.size + clearing.size {
    is_stage(change, candidates, folded, (setting + folded_writes + clearing)[..count])
  } by {
    stop_is_stage(
      change, candidates, folded, setting, before_folds, folded_writes, after_folds, clearing,
      count,
    )
  }

  setting + folded_writes + clearing
}

// Returns the board, with these controllers as the other board has them.
fn with_snapshots(board: Board, ids: Set<ControllerId>, other: Board) -> Board {
  proved require every id in ids { other.has(id) }
  claim is_mix(board, ids, other, result)

  var mixed = board
  for id in ids {
    invariant every any_id: ControllerId {
      mixed.get(any_id)
        == if ids.has(any_id) and not _rest.has(any_id) {
          other.get(any_id)
        } else {
          board.get(any_id)
        }
    }

    mixed[id] = other[id]
  }

  mixed
}

// Returns a write for each controller whose mask word differs, in the order of these ids.
fn writes_between(ids: [ControllerId], earlier: Board, later: Board) -> List<Write> {
  proved require differ_only_in_masks(earlier, later)
  proved require ids.all_distinct(id => id), every id in ids { earlier.has(id) }
  proved require every id: ControllerId {
    ids.has(id) or earlier.get(id)?.mask == later.get(id)?.mask
  }

  claim replay.is_one_pass(earlier, result, later)
  claim is_in_order(ids, result)

  var writes = List<Write>()
  for at, controller in ids {
    invariant every write in writes {
      earlier.get(write.controller)?.mask == write.before
        and later.get(write.controller)?.mask == write.after
        and write.after != write.before
        and rank(ids, write.controller) < at
    }

    invariant every id in ids[..at] {
      earlier.get(id)?.mask == later.get(id)?.mask or replay.has_write(writes, id)
    }

    prove rank(ids, controller) == at
    before = earlier[controller].mask
    after = later[controller].mask
    if after != before { writes.push(Write { controller, before, after }) }
  }

  writes
}

// It's safe to stop with just these writes made.
pub spec fn is_safe_stop(before: Wiring, made: [Write], turn_off: [Input], after: Wiring) -> Bool {
  // A source that ends as it began, whether live or masked, is like that now.
  (every input: Input {
    if after.is_live(input) == before.is_live(input) {
      replay.is_live_after(before, made, input) == before.is_live(input)
    }
  })
    // If a source that wasn't live is live now, every source to turn off is already off.
    and every input: Input {
      if replay.is_live_after(before, made, input) and not before.is_live(input) {
        every source in turn_off { not replay.is_live_after(before, made, source) }
      }
    }
}
