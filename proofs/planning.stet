// Why it's safe to stop after any of a plan's writes.

part of planning

// Each source that was live, and is to be turned off, is off once these writes are made.
spec fn has_turned_off(change: Change, made: [Write]) -> Bool {
  every source in change.turn_off {
    not (change.before.is_live(source) and replay.is_live_after(change.before, made, source))
  }
}

// If a masked source has come on, its path has opened, so any bit that was due by then is set. That
// includes its own gate, so it's no bystander, and the bit of each live source to turn off.
proof fn coming_on_is_safe(change: Change, folds: Folds, made: [Write], input: Input) {
  require folds.is_safe_for(change), grouping.is_stage(change, folds, made)
  require replay.is_live_after(change.before, made, input), not change.before.is_live(input)
  claim change.turn_on.has(input), has_turned_off(change, made)

  spec before = change.before
  prove not grouping.is_still_setting(change, made)
  prove every slot: Int {
    if grouping.is_at_slot(change, folds, made, slot) {
      change.turn_on.has(input) and has_turned_off(change, made)
    }
  } by {
    prove every line: Input {
      if replay.is_bit_clear_after(before.snapshots, made, line)
          and is_masked(before.snapshots, line) {
        change.to_clear.has(line) and folds.clearing_slot(line.controller) <= slot
      }
    }

    prove every line in change.to_set { not change.to_clear.has(line) }
    prove every line in change.to_set {
      if replay.is_bit_clear_after(before.snapshots, made, line) {
        folds.folded.has(line.controller) and folds.slot(line.controller) > slot
      }
    }

    folding.path_has_opened(before, folds, input, slot)
    if picking.is_bystander(before, change.to_clear, input) {
      picking.gate_is_harmless(before, change.to_clear, input)
    }

    prove not picking.is_bystander(before, change.to_clear, input)
    prove change.turn_on.has(input)
    prove folds.opening(before, input) <= slot
  }
}

// What's live halfway is live throughout, and any other source comes on only when it's safe to.
proof fn stop_is_safe(change: Change, folds: Folds, made: [Write]) {
  require folds.is_safe_for(change), grouping.is_stage(change, folds, made)
  require is_fulfilled(change.before, change.turn_on, change.turn_off, change.after)
  claim is_safe_stop(change.before, made, change.turn_off, change.after)

  spec before = change.before
  prove every line: Input {
    if before.snapshots.has(line.controller) and not is_masked(change.halfway.snapshots, line) {
      replay.is_bit_clear_after(before.snapshots, made, line)
    }
  }

  prove every input: Input {
    if before.is_live(input) and not change.turn_off.has(input) {
      replay.is_live_after(before, made, input)
    }
  } by {
    picking.live_after_setting(change, input)
  }

  prove every input: Input {
    if replay.is_live_after(before, made, input) and not before.is_live(input) {
      change.turn_on.has(input) and has_turned_off(change, made)
    }
  } by {
    coming_on_is_safe(change, folds, made, input)
  }
}
