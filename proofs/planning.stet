// Why the bits that a plan changes leave just the right sources live.

part of planning

// The lines include these sources and no others, and everything on the way up from any of them.
spec fn covers_paths(wiring: Wiring, sources: [Input], lines: Set<Input>) -> Bool {
  (every source in sources { lines.has(source) }) and every line in lines {
    wiring.snapshots.has(line.controller)
      and (sources.has(line) or not wiring.is_source(line))
      and if wiring.snapshots[line.controller].parent is some(link) { lines.has(link) }
  }
}

// Once these lines are cleared, nothing on the input's path is masked.
spec fn is_freed(wiring: Wiring, to_clear: Set<Input>, input: Input) -> Bool {
  every hop in wiring.path_from(input) { to_clear.has(hop) or not is_masked(wiring.snapshots, hop) }
}

spec fn is_bystander(wiring: Wiring, to_clear: Set<Input>, input: Input) -> Bool {
  wiring.is_source(input)
    and not wiring.is_clear(input)
    and not to_clear.has(input)
    and is_freed(wiring, to_clear, input)
}

spec fn gate_of(wiring: Wiring, to_clear: Set<Input>, input: Input) -> Input {
  decreases rank(wiring.order, input.controller)
  claim wiring.path_from(input).has(result)

  link = wiring.snapshots.get(input.controller)?.parent else return input
  proof ordering.parent_ranks_lower(wiring.snapshots, wiring.order, input.controller)
  if to_clear.has(link) { input } else { gate_of(wiring, to_clear, link) }
}

spec fn gate_above(wiring: Wiring, to_clear: Set<Input>, id: ControllerId) -> Input? {
  link = wiring.snapshots.get(id)?.parent else return none
  if to_clear.has(link) { none } else { gate_of(wiring, to_clear, link) }
}

// Setting this line's bit stops no source that's live, and none that's to be turned on.
spec fn is_harmless_gate(wiring: Wiring, to_clear: Set<Input>, gate: Input) -> Bool {
  has_line(wiring.snapshots, gate) and not to_clear.has(gate) and not wiring.is_clear(gate)
}

// A bystander is masked only by lines that are to be cleared, and those are all above its gate.
proof fn gate_is_harmless(wiring: Wiring, to_clear: Set<Input>, input: Input) {
  require is_harmless_gate(wiring, to_clear, input), is_freed(wiring, to_clear, input)
  decreases rank(wiring.order, input.controller)
  claim is_harmless_gate(wiring, to_clear, gate_of(wiring, to_clear, input))

  if wiring.snapshots[input.controller].parent is some(link) and not to_clear.has(link) {
    ordering.parent_ranks_lower(wiring.snapshots, wiring.order, input.controller)
    gate_is_harmless(wiring, to_clear, link)
  }
}

// All that the proofs need to know of the lines that a plan picks.
spec fn are_right_lines(
  wiring: Wiring,
  turn_on: [Input],
  turn_off: [Input],
  to_clear: Set<Input>,
  to_set: Set<Input>,
) -> Bool {
  can_plan(wiring, turn_on, turn_off)
    and covers_paths(wiring, turn_on, to_clear)
    and (every line in to_set {
      turn_off.has(line) or is_harmless_gate(wiring, to_clear, line)
    })
    and (every source in turn_off {
      if wiring.is_clear(source) { to_set.has(source) }
    })
    and every input: Input {
      if is_bystander(wiring, to_clear, input) { to_set.has(gate_of(wiring, to_clear, input)) }
    }
}

proof fn path_is_covered(wiring: Wiring, sources: [Input], lines: Set<Input>, input: Input) {
  require covers_paths(wiring, sources, lines), lines.has(input)
  decreases rank(wiring.order, input.controller)
  claim every hop in wiring.path_from(input) { lines.has(hop) }

  if wiring.snapshots[input.controller].parent is some(link) {
    path_is_covered(wiring, sources, lines, link)
  }
}

// So neither a gate nor another source is on the path of a live source.
proof fn hops_of_clear_path(wiring: Wiring, input: Input) {
  require wiring.is_clear(input)
  decreases rank(wiring.order, input.controller)
  claim every hop in wiring.path_from(input) {
    wiring.is_clear(hop) and (hop == input or not wiring.is_source(hop))
  }

  if wiring.snapshots.get(input.controller)?.parent is some(link) {
    hops_of_clear_path(wiring, link)
  }
}

// Setting the bits turns off what's to be turned off, and nothing else.
proof fn live_after_setting(
  before: Wiring,
  halfway: Wiring,
  turn_on: [Input],
  turn_off: [Input],
  to_clear: Set<Input>,
  to_set: Set<Input>,
  input: Input,
) {
  require are_right_lines(before, turn_on, turn_off, to_clear, to_set)
  require before.changes_to(halfway, to_set, true)
  claim halfway.is_live(input) == (before.is_live(input) and not turn_off.has(input))

  if before.is_live(input) { hops_of_clear_path(before, input) }
}

proof fn live_after_both(
  before: Wiring,
  halfway: Wiring,
  after: Wiring,
  turn_on: [Input],
  turn_off: [Input],
  to_clear: Set<Input>,
  to_set: Set<Input>,
  input: Input,
) {
  require are_right_lines(before, turn_on, turn_off, to_clear, to_set)
  require before.changes_to(halfway, to_set, true), halfway.changes_to(after, to_clear, false)
  claim after.is_live(input)
    == ((before.is_live(input) or turn_on.has(input)) and not turn_off.has(input))

  live_after_setting(before, halfway, turn_on, turn_off, to_clear, to_set, input)
  prove after.path_from(input) == before.path_from(input)
  prove after.is_source(input) == before.is_source(input)
  if turn_on.has(input) {
    path_is_covered(before, turn_on, to_clear, input)
    prove after.is_live(input)  // Its whole path is cleared.
  } else if before.is_live(input) {
    prove not to_clear.has(input)
    prove after.is_live(input) == not turn_off.has(input)  // Only its own bit can have been set.
  } else if is_bystander(before, to_clear, input) {
    gate_is_harmless(before, to_clear, input)
    prove is_masked(after.snapshots, gate_of(before, to_clear, input))
    prove not after.is_live(input)
  } else {
    prove not after.is_live(input)  // It's no source, or has a mask that isn't cleared.
  }
}

// What stays live halfway is live throughout. Until then nothing else is live but what was before,
// and from then on nothing but what will be after.
proof fn stop_is_safe(
  before: Wiring,
  setting: [Write],
  halfway: Wiring,
  clearing: [Write],
  after: Wiring,
  turn_on: [Input],
  turn_off: [Input],
  to_clear: Set<Input>,
  to_set: Set<Input>,
  count: Int,
) {
  require are_right_lines(before, turn_on, turn_off, to_clear, to_set)
  require before.changes_to(halfway, to_set, true), halfway.changes_to(after, to_clear, false)
  require replay.is_one_pass(before.snapshots, setting, halfway.snapshots)
  require replay.is_one_pass(halfway.snapshots, clearing, after.snapshots)
  require turns(before, turn_on, turn_off, after), 0 <= count <= setting.size + clearing.size

  spec made = (setting + clearing)[..count]
  claim is_safe_stop(before, made, turn_off, after)

  prove every input: Input {
    halfway.is_live(input) == (before.is_live(input) and not turn_off.has(input))
  } by {
    live_after_setting(before, halfway, turn_on, turn_off, to_clear, to_set, input)
  }

  prove every input: Input {
    (if halfway.is_live(input) { replay.is_live_after(before, made, input) })
      and if replay.is_live_after(before, made, input) {
        if count <= setting.size { before.is_live(input) } else { after.is_live(input) }
      }
  } by {
    if count <= setting.size {
      replay.live_partway(before, setting, halfway, to_set, true, count, input)
    } else {
      replay.pass_produces(before.snapshots, setting, halfway.snapshots)
      replay.live_carries_on(before, setting, halfway, clearing[..count - setting.size], input)
      replay.live_partway(halfway, clearing, after, to_clear, false, count - setting.size, input)
    }
  }
}
