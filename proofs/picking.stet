// Why the bits that a plan changes leave just the right sources live.

part of picking

spec fn gate_above(wiring: Wiring, to_clear: Set<Input>, id: ControllerId) -> Input? {
  link = wiring.snapshots.get(id)?.parent else return none
  if to_clear.has(link) { none } else { gate_of(wiring, to_clear, link) }
}

// A bystander is masked only by lines that are to be cleared, and those are all above its gate.
pub proof fn gate_is_harmless(wiring: Wiring, to_clear: Set<Input>, input: Input) {
  require is_harmless_gate(wiring, to_clear, input), would_open(wiring, to_clear, input)
  decreases rank(wiring.order, input.controller)
  claim is_harmless_gate(wiring, to_clear, gate_of(wiring, to_clear, input))

  if wiring.snapshots[input.controller].parent is some(link) and not to_clear.has(link) {
    ordering.parent_ranks_lower(wiring.snapshots, wiring.order, input.controller)
    gate_is_harmless(wiring, to_clear, link)
  }
}

proof fn path_is_covered(wiring: Wiring, sources: [Input], lines: Set<Input>, input: Input) {
  require covers_paths(wiring, sources, lines), lines.has(input)
  decreases rank(wiring.order, input.controller)
  claim every hop in wiring.path_from(input) { lines.has(hop) }

  if wiring.snapshots[input.controller].parent is some(link) {
    path_is_covered(wiring, sources, lines, link)
  }
}

// So neither a gate nor another source is on the path of a live source.
proof fn hops_of_open_path(wiring: Wiring, input: Input) {
  require wiring.has_open_path(input)
  decreases rank(wiring.order, input.controller)
  claim every hop in wiring.path_from(input) {
    wiring.has_open_path(hop) and (hop == input or not wiring.is_source(hop))
  }

  if wiring.snapshots.get(input.controller)?.parent is some(link) {
    hops_of_open_path(wiring, link)
  }
}

// Setting the bits turns off what's to be turned off, and nothing else.
pub proof fn live_after_setting(change: Change, input: Input) {
  claim change.halfway.is_live(input)
    == (change.before.is_live(input) and not change.turn_off.has(input))

  spec path = change.before.path_from(input)
  prove change.halfway.path_from(input) == path
  prove change.halfway.is_source(input) == change.before.is_source(input)
  if change.before.is_live(input) {
    hops_of_open_path(change.before, input)
    prove every hop in path {
      change.to_set.has(hop) == (hop == input and change.turn_off.has(input))
    }
  }
}

// Clearing the bits then turns on what's to be turned on, and nothing else.
proof fn live_after_clearing(change: Change, input: Input) {
  spec before = change.before
  spec after = change.after
  claim after.is_live(input) == should_be_live(before, change.turn_on, change.turn_off, input)

  live_after_setting(change, input)
  prove after.path_from(input) == before.path_from(input)
  prove after.is_source(input) == before.is_source(input)
  if change.turn_on.has(input) {
    path_is_covered(before, change.turn_on, change.to_clear, input)
    prove after.is_live(input)  // Its whole path is cleared.
  } else if before.is_live(input) {
    prove not change.to_clear.has(input)

    // Only its own bit can have been set.
    prove after.is_live(input) == not change.turn_off.has(input)
  } else if is_bystander(before, change.to_clear, input) {
    gate_is_harmless(before, change.to_clear, input)

    // Its gate's bit is set, and isn't then cleared.
    prove is_masked(after.snapshots, gate_of(before, change.to_clear, input))
    prove not after.is_live(input)
  } else {
    prove not after.is_live(input)  // It's no source, or has a mask that isn't cleared.
  }
}
