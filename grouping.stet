// Lays out a change as writes, in three groups.

part proofs/grouping

import ./boards { Board, differ_only_in_masks }
import ./folding { Folds }
import ./ordering { rank }
import ./picking { Change }
import ./registers { ControllerId, Write }
import ./replay

// The three groups of writes, and what the controllers hold between them.
data Groups {
  setting: List<Write>,
  before_folds: Board,
  folded: List<Write>,
  after_folds: Board,
  clearing: List<Write>,
}

// Returns the writes that only set bits, then the folded ones, and then those that only clear bits.
pub fn writes_in_groups(change: Change, folds: Folds) -> List<Write> {
  proved require folds.is_safe_for(change)
  claim replay.produces(change.before.snapshots, result, change.after.snapshots)
  claim replay.each_changes_its_word(change.before.snapshots, result)
  claim every count in 0..=result.size { is_stage(change, folds, result[..count]) }

  groups = Groups(change, folds)
  proof groups_produce(change, folds, groups)
  prove every count in 0..=groups.writes().size {
    is_stage(change, folds, groups.writes()[..count])
  } by {
    stop_is_stage(change, folds, groups, count)
  }

  groups.setting + groups.folded + groups.clearing
}

fn Groups.new(change: Change, folds: Folds) -> Groups {
  proved require folds.is_safe_for(change)
  claim result.lays_out(change, folds)

  before_folds = with_snapshots(change.halfway.snapshots, folds.folded, change.before.snapshots)
  after_folds = with_snapshots(change.halfway.snapshots, folds.folded, change.after.snapshots)

  ids = change.before.snapshots.keys()
  setting = writes_between(ids, change.before.snapshots, before_folds)
  folded = writes_between(folds.candidates, before_folds, after_folds)
  clearing = writes_between(ids, after_folds, change.after.snapshots)
  Groups { setting, before_folds, folded, after_folds, clearing }
}

// Returns the board, with these controllers as the other board has them.
fn with_snapshots(board: Board, ids: Set<ControllerId>, other: Board) -> Board {
  proved require every id in ids { other.has(id) }
  claim is_mix(board, ids, other, result)

  var mixed = board
  for id in ids {
    invariant every any_id: ControllerId {
      mixed.get(any_id)
        == if ids.has(any_id) and not _rest.has(any_id) {
          other.get(any_id)
        } else {
          board.get(any_id)
        }
    }

    mixed[id] = other[id]
  }

  mixed
}

// Returns a write for each controller whose mask word differs, in the order of these ids.
fn writes_between(ids: [ControllerId], earlier: Board, later: Board) -> List<Write> {
  proved require differ_only_in_masks(earlier, later)
  proved require ids.all_distinct(id => id), every id in ids { earlier.has(id) }
  proved require every id: ControllerId {
    ids.has(id) or earlier.get(id)?.mask == later.get(id)?.mask
  }

  claim replay.is_one_pass(earlier, result, later)
  claim is_in_order(ids, result)

  var writes = List<Write>()
  for at, controller in ids {
    invariant every done in writes {
      earlier.get(done.controller)?.mask == done.before
        and later.get(done.controller)?.mask == done.after
        and done.after != done.before
        and rank(ids, done.controller) < at
    }

    invariant every id in ids[..at] {
      earlier.get(id)?.mask == later.get(id)?.mask or replay.has_write(writes, id)
    }

    prove rank(ids, controller) == at
    write = Write { controller, before: earlier[controller].mask, after: later[controller].mask }
    if write.after != write.before { writes.push(write) }
  }

  writes
}

// Wherever a plan is stopped, it's either still setting bits or at one of the slots.
pub spec fn is_stage(change: Change, folds: Folds, made: [Write]) -> Bool {
  is_still_setting(change, made) or any slot: Int { is_at_slot(change, folds, made, slot) }
}

// Some of the bits are set, and none is cleared.
pub spec fn is_still_setting(change: Change, made: [Write]) -> Bool {
  every id: ControllerId {
    word = replay.mask_after(change.before.snapshots, made, id)
    word == change.before.snapshots.get(id)?.mask or word == change.halfway.snapshots.get(id)?.mask
  }
}

// Only folded controllers with a later slot have bits left to set, and only those that have had
// their slot have cleared any. The writes that only clear bits count as one more slot.
pub spec fn is_at_slot(change: Change, folds: Folds, made: [Write], slot: Int) -> Bool {
  slot >= 0 and every id: ControllerId {
    word = replay.mask_after(change.before.snapshots, made, id)
    word == change.halfway.snapshots.get(id)?.mask
      or (word == change.after.snapshots.get(id)?.mask and folds.clearing_slot(id) <= slot)
      or (word == change.before.snapshots.get(id)?.mask
        and folds.folded.has(id)
        and folds.slot(id) > slot)
  }
}
