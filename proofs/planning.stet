// Why the bits that a plan changes leave just the right sources live, and why it's safe to stop
// after any of its writes.

part of planning

// The lines include these sources and no others, and everything on the way up from any of them.
spec fn covers_paths(wiring: Wiring, sources: [Input], lines: Set<Input>) -> Bool {
  (every source in sources { lines.has(source) }) and every line in lines {
    wiring.snapshots.has(line.controller)
      and (sources.has(line) or not wiring.is_source(line))
      and if wiring.snapshots[line.controller].parent is some(link) { lines.has(link) }
  }
}

// Once these lines are cleared, nothing on the input's path is masked.
spec fn would_open(wiring: Wiring, to_clear: Set<Input>, input: Input) -> Bool {
  every hop in wiring.path_from(input) { to_clear.has(hop) or not is_masked(wiring.snapshots, hop) }
}

spec fn is_bystander(wiring: Wiring, to_clear: Set<Input>, input: Input) -> Bool {
  wiring.is_source(input)
    and not wiring.has_open_path(input)
    and not to_clear.has(input)
    and would_open(wiring, to_clear, input)
}

spec fn gate_of(wiring: Wiring, to_clear: Set<Input>, input: Input) -> Input {
  decreases rank(wiring.order, input.controller)
  claim wiring.path_from(input).has(result)

  link = wiring.snapshots.get(input.controller)?.parent else return input
  proof ordering.parent_ranks_lower(wiring.snapshots, wiring.order, input.controller)
  if to_clear.has(link) { input } else { gate_of(wiring, to_clear, link) }
}

spec fn gate_above(wiring: Wiring, to_clear: Set<Input>, id: ControllerId) -> Input? {
  link = wiring.snapshots.get(id)?.parent else return none
  if to_clear.has(link) { none } else { gate_of(wiring, to_clear, link) }
}

// Setting this line's bit stops no source that's live, and none that's to be turned on.
spec fn is_harmless_gate(wiring: Wiring, to_clear: Set<Input>, gate: Input) -> Bool {
  has_line(wiring.snapshots, gate) and not to_clear.has(gate) and not wiring.has_open_path(gate)
}

// A bystander is masked only by lines that are to be cleared, and those are all above its gate.
proof fn gate_is_harmless(wiring: Wiring, to_clear: Set<Input>, input: Input) {
  require is_harmless_gate(wiring, to_clear, input), would_open(wiring, to_clear, input)
  decreases rank(wiring.order, input.controller)
  claim is_harmless_gate(wiring, to_clear, gate_of(wiring, to_clear, input))

  if wiring.snapshots[input.controller].parent is some(link) and not to_clear.has(link) {
    ordering.parent_ranks_lower(wiring.snapshots, wiring.order, input.controller)
    gate_is_harmless(wiring, to_clear, link)
  }
}

// All that the proofs need to know of the lines that a plan picks.
spec fn are_right_lines(
  wiring: Wiring,
  turn_on: [Input],
  turn_off: [Input],
  to_clear: Set<Input>,
  to_set: Set<Input>,
) -> Bool {
  can_plan(wiring, turn_on, turn_off)
    and covers_paths(wiring, turn_on, to_clear)
    and (every line in to_set {
      turn_off.has(line) or is_harmless_gate(wiring, to_clear, line)
    })
    and (every source in turn_off {
      if wiring.has_open_path(source) { to_set.has(source) }
    })
    and every input: Input {
      if is_bystander(wiring, to_clear, input) { to_set.has(gate_of(wiring, to_clear, input)) }
    }
}

proof fn path_is_covered(wiring: Wiring, sources: [Input], lines: Set<Input>, input: Input) {
  require covers_paths(wiring, sources, lines), lines.has(input)
  decreases rank(wiring.order, input.controller)
  claim every hop in wiring.path_from(input) { lines.has(hop) }

  if wiring.snapshots[input.controller].parent is some(link) {
    path_is_covered(wiring, sources, lines, link)
  }
}

// So neither a gate nor another source is on the path of a live source.
proof fn hops_of_open_path(wiring: Wiring, input: Input) {
  require wiring.has_open_path(input)
  decreases rank(wiring.order, input.controller)
  claim every hop in wiring.path_from(input) {
    wiring.has_open_path(hop) and (hop == input or not wiring.is_source(hop))
  }

  if wiring.snapshots.get(input.controller)?.parent is some(link) {
    hops_of_open_path(wiring, link)
  }
}

// Setting the bits turns off what's to be turned off, and nothing else.
proof fn live_after_setting(
  before: Wiring,
  halfway: Wiring,
  turn_on: [Input],
  turn_off: [Input],
  to_clear: Set<Input>,
  to_set: Set<Input>,
  input: Input,
) {
  require are_right_lines(before, turn_on, turn_off, to_clear, to_set)
  require before.changes_to(halfway, to_set, true)
  claim halfway.is_live(input) == (before.is_live(input) and not turn_off.has(input))

  if before.is_live(input) { hops_of_open_path(before, input) }
}

proof fn live_after_clearing(
  before: Wiring,
  halfway: Wiring,
  after: Wiring,
  turn_on: [Input],
  turn_off: [Input],
  to_clear: Set<Input>,
  to_set: Set<Input>,
  input: Input,
) {
  require are_right_lines(before, turn_on, turn_off, to_clear, to_set)
  require before.changes_to(halfway, to_set, true), halfway.changes_to(after, to_clear, false)
  claim after.is_live(input) == should_be_live(before, turn_on, turn_off, input)

  live_after_setting(before, halfway, turn_on, turn_off, to_clear, to_set, input)
  prove after.path_from(input) == before.path_from(input)
  prove after.is_source(input) == before.is_source(input)
  if turn_on.has(input) {
    path_is_covered(before, turn_on, to_clear, input)
    prove after.is_live(input)  // Its whole path is cleared.
  } else if before.is_live(input) {
    prove not to_clear.has(input)
    prove after.is_live(input) == not turn_off.has(input)  // Only its own bit can have been set.
  } else if is_bystander(before, to_clear, input) {
    gate_is_harmless(before, to_clear, input)
    prove is_masked(after.snapshots, gate_of(before, to_clear, input))
    prove not after.is_live(input)
  } else {
    prove not after.is_live(input)  // It's no source, or has a mask that isn't cleared.
  }
}

spec fn is_mix(board: Board, ids: Set<ControllerId>, other: Board, mixed: Board) -> Bool {
  every id: ControllerId {
    mixed.get(id) == if ids.has(id) { other.get(id) } else { board.get(id) }
  }
}

spec fn is_in_order(ids: [ControllerId], writes: [Write]) -> Bool {
  every i, a in writes {
    every j, b in writes {
      if i < j { rank(ids, a.controller) < rank(ids, b.controller) }
    }
  }
}

// Some of the bits are set, and none is cleared.
spec fn is_still_setting(before: Board, halfway: Board, made: [Write]) -> Bool {
  every id: ControllerId {
    word = replay.mask_after(before, made, id)
    word == before.get(id)?.mask or word == halfway.get(id)?.mask
  }
}

// Only folded controllers with a later slot have bits left to set, and only those that have had
// their slot have cleared any. The writes that only clear bits count as one more slot.
spec fn is_at_slot(
  before: Board,
  halfway: Board,
  after: Board,
  candidates: [ControllerId],
  folded: Set<ControllerId>,
  made: [Write],
  slot: Int,
) -> Bool {
  slot >= 0 and every id: ControllerId {
    word = replay.mask_after(before, made, id)
    word == halfway.get(id)?.mask
      or (word == after.get(id)?.mask and folding.clearing_slot_of(candidates, folded, id) <= slot)
      or (word == before.get(id)?.mask and folded.has(id) and rank(candidates, id) > slot)
  }
}

// Each state that a plan goes through is one of those two kinds.
spec fn is_stage(
  before: Board,
  halfway: Board,
  after: Board,
  candidates: [ControllerId],
  folded: Set<ControllerId>,
  made: [Write],
) -> Bool {
  is_still_setting(before, halfway, made) or any slot: Int {
    is_at_slot(before, halfway, after, candidates, folded, made, slot)
  }
}

proof fn stop_is_stage(
  before: Board,
  halfway: Board,
  after: Board,
  candidates: [ControllerId],
  folded: Set<ControllerId>,
  setting: [Write],
  before_folds: Board,
  folded_writes: [Write],
  after_folds: Board,
  clearing: [Write],
  count: Int,
) {
  require is_mix(halfway, folded, before, before_folds), is_mix(halfway, folded, after, after_folds)
  require replay.is_one_pass(before, setting, before_folds),
    replay.produces(before, setting, before_folds)
  require replay.is_one_pass(before_folds, folded_writes, after_folds),
    replay.produces(before, setting + folded_writes, after_folds)
  require replay.is_one_pass(after_folds, clearing, after), is_in_order(candidates, folded_writes)
  require every id in folded { candidates.has(id) }
  require 0 <= count <= setting.size + folded_writes.size + clearing.size

  spec made = (setting + folded_writes + clearing)[..count]
  claim is_stage(before, halfway, after, candidates, folded, made)

  if count <= setting.size {
    prove every id: ControllerId {
      word = replay.mask_after(before, made, id)
      word == before.get(id)?.mask or word == before_folds.get(id)?.mask
    } by {
      replay.partway(before, setting, before_folds, count, id)
    }
  } else if count <= setting.size + folded_writes.size {
    done = count - setting.size
    slot = rank(candidates, folded_writes[done - 1].controller)
    prove every id: ControllerId {
      word = replay.mask_after(before, made, id)
      word
        == if rank(candidates, id) <= slot {
          after_folds.get(id)?.mask
        } else {
          before_folds.get(id)?.mask
        }
    } by {
      replay.partway_after(before, setting, before_folds, folded_writes, after_folds, done, id)
    }

    prove is_at_slot(before, halfway, after, candidates, folded, made, slot)
  } else {
    done = count - setting.size - folded_writes.size
    prove every id: ControllerId {
      word = replay.mask_after(before, made, id)
      word == after_folds.get(id)?.mask or word == after.get(id)?.mask
    } by {
      replay.partway_after(before, setting + folded_writes, after_folds, clearing, after, done, id)
    }

    prove is_at_slot(before, halfway, after, candidates, folded, made, candidates.size)
  }
}

// The plan's lines are the right ones, and each folded controller sets its bits in time.
spec fn is_right_plan(
  before: Wiring,
  halfway: Wiring,
  after: Wiring,
  turn_on: [Input],
  turn_off: [Input],
  to_clear: Set<Input>,
  to_set: Set<Input>,
  candidates: [ControllerId],
  folded: Set<ControllerId>,
) -> Bool {
  are_right_lines(before, turn_on, turn_off, to_clear, to_set)
    and before.changes_to(halfway, to_set, true)
    and halfway.changes_to(after, to_clear, false)
    and every line in to_set {
      if folded.has(line.controller) {
        folding.is_in_time(before, candidates, folded, turn_on, line)
      }
    }
}

// If a masked source has come on, its path has opened, so any bit that was due by then is set. That
// includes its own gate, so it's no bystander, and the bit of each live source to turn off.
proof fn coming_on_is_safe(
  before: Wiring,
  halfway: Wiring,
  after: Wiring,
  turn_on: [Input],
  turn_off: [Input],
  to_clear: Set<Input>,
  to_set: Set<Input>,
  candidates: [ControllerId],
  folded: Set<ControllerId>,
  made: [Write],
  input: Input,
) {
  require is_right_plan(
    before, halfway, after, turn_on, turn_off, to_clear, to_set, candidates, folded,
  )
  require is_stage(before.snapshots, halfway.snapshots, after.snapshots, candidates, folded, made)
  require replay.is_live_after(before, made, input), not before.is_live(input)
  claim turn_on.has(input)
  claim every source in turn_off {
    not (before.is_live(source) and replay.is_live_after(before, made, source))
  }

  prove not is_still_setting(before.snapshots, halfway.snapshots, made)
  prove every slot: Int {
    if is_at_slot(
      before.snapshots, halfway.snapshots, after.snapshots, candidates, folded, made, slot,
    ) {
      turn_on.has(input) and every source in turn_off {
        not (before.is_live(source) and replay.is_live_after(before, made, source))
      }
    }
  } by {
    prove every line: Input {
      if replay.is_bit_clear_after(before.snapshots, made, line)
          and is_masked(before.snapshots, line) {
        to_clear.has(line) and folding.clearing_slot_of(candidates, folded, line.controller) <= slot
      }
    }

    prove every line in to_set { not to_clear.has(line) }
    prove every line in to_set {
      if replay.is_bit_clear_after(before.snapshots, made, line) {
        folded.has(line.controller) and rank(candidates, line.controller) > slot
      }
    }

    folding.path_has_opened(before, candidates, folded, input, slot)
    if is_bystander(before, to_clear, input) { gate_is_harmless(before, to_clear, input) }
    prove not is_bystander(before, to_clear, input)
    prove turn_on.has(input)
    prove folding.opening_of(before, candidates, folded, input) <= slot
  }
}

// What's live halfway is live throughout, and any other source comes on only when it's safe to.
proof fn stop_is_safe(
  before: Wiring,
  halfway: Wiring,
  after: Wiring,
  turn_on: [Input],
  turn_off: [Input],
  to_clear: Set<Input>,
  to_set: Set<Input>,
  candidates: [ControllerId],
  folded: Set<ControllerId>,
  made: [Write],
) {
  require is_right_plan(
    before, halfway, after, turn_on, turn_off, to_clear, to_set, candidates, folded,
  )
  require is_stage(before.snapshots, halfway.snapshots, after.snapshots, candidates, folded, made)
  require is_fulfilled(before, turn_on, turn_off, after)
  claim is_safe_stop(before, made, turn_off, after)

  prove every line: Input {
    if before.snapshots.has(line.controller) and not is_masked(halfway.snapshots, line) {
      replay.is_bit_clear_after(before.snapshots, made, line)
    }
  }

  prove every input: Input {
    if before.is_live(input) and not turn_off.has(input) {
      replay.is_live_after(before, made, input)
    }
  } by {
    live_after_setting(before, halfway, turn_on, turn_off, to_clear, to_set, input)
  }

  prove every input: Input {
    if replay.is_live_after(before, made, input) and not before.is_live(input) {
      turn_on.has(input) and every source in turn_off {
        not (before.is_live(source) and replay.is_live_after(before, made, source))
      }
    }
  } by {
    coming_on_is_safe(
      before, halfway, after, turn_on, turn_off, to_clear, to_set, candidates, folded, made, input,
    )
  }
}
