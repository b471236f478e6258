// Why it's safe to stop after any of a plan's writes.

part of planning

spec fn is_mix(board: Board, ids: Set<ControllerId>, other: Board, mixed: Board) -> Bool {
  every id: ControllerId {
    mixed.get(id) == if ids.has(id) { other.get(id) } else { board.get(id) }
  }
}

spec fn is_in_order(ids: [ControllerId], writes: [Write]) -> Bool {
  every i, a in writes {
    every j, b in writes {
      if i < j { rank(ids, a.controller) < rank(ids, b.controller) }
    }
  }
}

// Some of the bits are set, and none is cleared.
spec fn is_still_setting(change: Change, made: [Write]) -> Bool {
  every id: ControllerId {
    word = replay.mask_after(change.before.snapshots, made, id)
    word == change.before.snapshots.get(id)?.mask or word == change.halfway.snapshots.get(id)?.mask
  }
}

// Only folded controllers with a later slot have bits left to set, and only those that have had
// their slot have cleared any. The writes that only clear bits count as one more slot.
spec fn is_at_slot(
  change: Change,
  candidates: [ControllerId],
  folded: Set<ControllerId>,
  made: [Write],
  slot: Int,
) -> Bool {
  slot >= 0 and every id: ControllerId {
    word = replay.mask_after(change.before.snapshots, made, id)
    word == change.halfway.snapshots.get(id)?.mask
      or (word == change.after.snapshots.get(id)?.mask
        and folding.clearing_slot_of(candidates, folded, id) <= slot)
      or (word == change.before.snapshots.get(id)?.mask
        and folded.has(id)
        and rank(candidates, id) > slot)
  }
}

// Each state that a plan goes through is one of those two kinds.
spec fn is_stage(
  change: Change,
  candidates: [ControllerId],
  folded: Set<ControllerId>,
  made: [Write],
) -> Bool {
  is_still_setting(change, made)
    or any slot: Int { is_at_slot(change, candidates, folded, made, slot) }
}

proof fn stop_is_stage(
  change: Change,
  candidates: [ControllerId],
  folded: Set<ControllerId>,
  setting: [Write],
  before_folds: Board,
  folded_writes: [Write],
  after_folds: Board,
  clearing: [Write],
  count: Int,
) {
  require is_mix(change.halfway.snapshots, folded, change.before.snapshots, before_folds),
    is_mix(change.halfway.snapshots, folded, change.after.snapshots, after_folds)
  require replay.is_one_pass(change.before.snapshots, setting, before_folds),
    replay.produces(change.before.snapshots, setting, before_folds)
  require replay.is_one_pass(before_folds, folded_writes, after_folds),
    replay.produces(change.before.snapshots, setting + folded_writes, after_folds)
  require replay.is_one_pass(after_folds, clearing, change.after.snapshots),
    is_in_order(candidates, folded_writes)
  require every id in folded { candidates.has(id) }
  require 0 <= count <= setting.size + folded_writes.size + clearing.size

  spec made = (setting + folded_writes + clearing)[..count]
  claim is_stage(change, candidates, folded, made)

  if count <= setting.size {
    prove every id: ControllerId {
      word = replay.mask_after(change.before.snapshots, made, id)
      word == change.before.snapshots.get(id)?.mask or word == before_folds.get(id)?.mask
    } by {
      replay.partway(change.before.snapshots, setting, before_folds, count, id)
    }
  } else if count <= setting.size + folded_writes.size {
    done = count - setting.size
    slot = rank(candidates, folded_writes[done - 1].controller)
    prove every id: ControllerId {
      word = replay.mask_after(change.before.snapshots, made, id)
      word
        == if rank(candidates, id) <= slot {
          after_folds.get(id)?.mask
        } else {
          before_folds.get(id)?.mask
        }
    } by {
      replay.partway_after(
        change.before.snapshots, setting, before_folds, folded_writes, after_folds, done, id,
      )
    }

    prove is_at_slot(change, candidates, folded, made, slot)
  } else {
    done = count - setting.size - folded_writes.size
    prove every id: ControllerId {
      word = replay.mask_after(change.before.snapshots, made, id)
      word == after_folds.get(id)?.mask or word == change.after.snapshots.get(id)?.mask
    } by {
      replay.partway_after(
        change.before.snapshots,
        setting + folded_writes,
        after_folds,
        clearing,
        change.after.snapshots,
        done,
        id,
      )
    }

    prove is_at_slot(change, candidates, folded, made, candidates.size)
  }
}

// If a masked source has come on, its path has opened, so any bit that was due by then is set. That
// includes its own gate, so it's no bystander, and the bit of each live source to turn off.
proof fn coming_on_is_safe(
  change: Change,
  candidates: [ControllerId],
  folded: Set<ControllerId>,
  made: [Write],
  input: Input,
) {
  require folding.are_in_time(change, candidates, folded)
  require is_stage(change, candidates, folded, made)
  require replay.is_live_after(change.before, made, input), not change.before.is_live(input)
  claim change.turn_on.has(input)
  claim every source in change.turn_off {
    not (change.before.is_live(source) and replay.is_live_after(change.before, made, source))
  }

  prove not is_still_setting(change, made)
  prove every slot: Int {
    if is_at_slot(change, candidates, folded, made, slot) {
      change.turn_on.has(input) and every source in change.turn_off {
        not (change.before.is_live(source) and replay.is_live_after(change.before, made, source))
      }
    }
  } by {
    prove every line: Input {
      if replay.is_bit_clear_after(change.before.snapshots, made, line)
          and is_masked(change.before.snapshots, line) {
        change.to_clear.has(line)
          and folding.clearing_slot_of(candidates, folded, line.controller) <= slot
      }
    }

    prove every line in change.to_set { not change.to_clear.has(line) }
    prove every line in change.to_set {
      if replay.is_bit_clear_after(change.before.snapshots, made, line) {
        folded.has(line.controller) and rank(candidates, line.controller) > slot
      }
    }

    folding.path_has_opened(change.before, candidates, folded, input, slot)
    if picking.is_bystander(change.before, change.to_clear, input) {
      picking.gate_is_harmless(change.before, change.to_clear, input)
    }

    prove not picking.is_bystander(change.before, change.to_clear, input)
    prove change.turn_on.has(input)
    prove folding.opening_of(change.before, candidates, folded, input) <= slot
  }
}

// What's live halfway is live throughout, and any other source comes on only when it's safe to.
proof fn stop_is_safe(
  change: Change,
  candidates: [ControllerId],
  folded: Set<ControllerId>,
  made: [Write],
) {
  require folding.are_in_time(change, candidates, folded)
  require is_stage(change, candidates, folded, made)
  require is_fulfilled(change.before, change.turn_on, change.turn_off, change.after)
  claim is_safe_stop(change.before, made, change.turn_off, change.after)

  prove every line: Input {
    if change.before.snapshots.has(line.controller)
        and not is_masked(change.halfway.snapshots, line) {
      replay.is_bit_clear_after(change.before.snapshots, made, line)
    }
  }

  prove every input: Input {
    if change.before.is_live(input) and not change.turn_off.has(input) {
      replay.is_live_after(change.before, made, input)
    }
  } by {
    picking.live_after_setting(change, input)
  }

  prove every input: Input {
    if replay.is_live_after(change.before, made, input) and not change.before.is_live(input) {
      change.turn_on.has(input) and every source in change.turn_off {
        not (change.before.is_live(source) and replay.is_live_after(change.before, made, source))
      }
    }
  } by {
    coming_on_is_safe(change, candidates, folded, made, input)
  }
}
