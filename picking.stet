// Picks the mask bits that a plan sets and clears.

part proofs/picking

import ./boards { has_line, is_masked }
import ./ordering { rank }
import ./registers { ControllerId, Input }
import ./requests { can_plan, is_fulfilled, should_be_live }
import ./wiring { Wiring }

// What a plan was asked for, the bits that it changes, and the wirings that those lead through.
pub type Change {
  pub readonly turn_on: [Input],
  pub readonly turn_off: [Input],
  pub readonly to_set: Set<Input>,
  pub readonly to_clear: Set<Input>,
  pub readonly before: read Wiring,
  pub readonly was_live: read Set<Input>,
  // With every bit set, and none yet cleared.
  pub readonly halfway: Wiring,
  pub readonly after: Wiring,
}
  claim can_plan(@before, @turn_on, @turn_off)
  claim every input: Input { @was_live.has(input) == @before.is_live(input) }
  claim @before.changes_to(@halfway, @to_set, true)
  claim @halfway.changes_to(@after, @to_clear, false)
  // The bits to clear are those on the paths of the sources to turn on.
  claim covers_paths(@before, @turn_on, @to_clear)
  // The bits to set stop each live source to turn off and each bystander, and harm no other.
  claim every source in @turn_off {
    if @before.has_open_path(source) { @to_set.has(source) }
  }

  claim every input: Input {
    if is_bystander(@before, @to_clear, input) { @to_set.has(gate_of(@before, @to_clear, input)) }
  }

  claim every line in @to_set {
    @turn_off.has(line) or is_harmless_gate(@before, @to_clear, line)
  }

pub fn Change.new(
  before: Wiring,
  was_live: Set<Input>,
  turn_on: [Input],
  turn_off: [Input],
) -> Change {
  proved require can_plan(before, turn_on, turn_off)
  proved require every input: Input { was_live.has(input) == before.is_live(input) }
  claim identical(result.before, before), result.turn_on == turn_on, result.turn_off == turn_off
  claim is_fulfilled(before, turn_on, turn_off, result.after)

  to_clear = lines_on_paths(before, turn_on)
  var to_set = bystander_gates(before, was_live, to_clear)
  to_set.extend(turn_off.filter(source => was_live.has(source)))

  prove every input: Input {
    if is_bystander(before, to_clear, input) { to_set.has(gate_of(before, to_clear, input)) }
  }

  halfway = before.with_bits(to_set, true)
  after = halfway.with_bits(to_clear, false)
  change = Change { turn_on, turn_off, to_set, to_clear, before, was_live, halfway, after }
  prove every input: Input {
    change.after.is_live(input) == should_be_live(before, turn_on, turn_off, input)
  } by {
    live_after_clearing(change, input)
  }

  change
}

// A climb stops where it meets an earlier one. Whole paths would take quadratic time on a deep
// chain.
fn lines_on_paths(wiring: Wiring, sources: [Input]) -> Set<Input> {
  proved require every source in sources { wiring.is_source(source) }
  claim covers_paths(wiring, sources, result)

  var lines = Set<Input>()
  for at, source in sources {
    // Each earlier climb got to the processor, so a later one loses nothing by stopping at it.
    invariant covers_paths(wiring, sources[..at], lines)

    var next: Input? = source
    while next is some(hop) and not lines.has(hop) {
      decreases if next is some(left) { rank(wiring.order, left.controller) + 1 } else { 0 }
      invariant every done in sources[..at] { lines.has(done) }
      invariant lines.has(source) or next == source
      invariant if next is some(line) {
        wiring.snapshots.has(line.controller) and (line == source or not wiring.is_source(line))
      }

      invariant every line in lines {
        wiring.snapshots.has(line.controller)
          and (sources[..at + 1].has(line) or not wiring.is_source(line))
          and if wiring.snapshots[line.controller].parent is some(link) {
            lines.has(link) or next == link
          }
      }

      proof ordering.parent_ranks_lower(wiring.snapshots, wiring.order, hop.controller)
      lines.add(hop)
      next = wiring.snapshots[hop.controller].parent
    }
  }

  lines
}

// Returns the lines that hold back the bystanders, which are their gates.
fn bystander_gates(before: Wiring, was_live: Set<Input>, to_clear: Set<Input>) -> Set<Input> {
  proved require every line in to_clear { before.snapshots.has(line.controller) }
  proved require every input: Input { was_live.has(input) == before.is_live(input) }
  claim every gate in result { is_harmless_gate(before, to_clear, gate) }
  claim every input: Input {
    if is_bystander(before, to_clear, input) { result.has(gate_of(before, to_clear, input)) }
  }

  above = gates_above(before, to_clear)
  live_if_cleared = before.with_bits(to_clear, false).live_sources()
  prove every input: Input {
    live_if_cleared.has(input) == (before.is_source(input) and would_open(before, to_clear, input))
  }

  var gates = Set<Input>()
  for at, source in live_if_cleared {
    invariant every gate in gates { is_harmless_gate(before, to_clear, gate) }
    invariant every input in live_if_cleared[..at] {
      if is_bystander(before, to_clear, input) { gates.has(gate_of(before, to_clear, input)) }
    }

    if was_live.has(source) or to_clear.has(source) { continue }
    prove (above.get(source.controller) else source) == gate_of(before, to_clear, source)
    proof gate_is_harmless(before, to_clear, source)
    gates.add(above.get(source.controller) else source)
  }

  gates
}

// Returns the gate of each controller's output. One that feeds the processor, or a line that's to
// be cleared, has none.
fn gates_above(wiring: Wiring, to_clear: Set<Input>) -> Map<ControllerId, Input> {
  claim every id: ControllerId { result.get(id) == gate_above(wiring, to_clear, id) }

  var gates = Map<ControllerId, Input>()
  for at, id in wiring.order {
    invariant every other: ControllerId {
      gates.get(other)
        == if wiring.order[..at].has(other) { gate_above(wiring, to_clear, other) } else { none }
    }

    link = wiring.snapshots[id].parent else continue
    if not to_clear.has(link) { gates[id] = gates.get(link.controller) else link }
  }

  gates
}

// The lines include these sources and no others, and everything on the way up from any of them.
spec fn covers_paths(wiring: Wiring, sources: [Input], lines: Set<Input>) -> Bool {
  (every source in sources { lines.has(source) }) and every line in lines {
    wiring.snapshots.has(line.controller)
      and (sources.has(line) or not wiring.is_source(line))
      and if wiring.snapshots[line.controller].parent is some(link) { lines.has(link) }
  }
}

// Once these lines are cleared, nothing on the input's path is masked.
spec fn would_open(wiring: Wiring, to_clear: Set<Input>, input: Input) -> Bool {
  every hop in wiring.path_from(input) { to_clear.has(hop) or not is_masked(wiring.snapshots, hop) }
}

// A bystander is a masked source that the clearing would make live, though it isn't to be turned
// on.
pub spec fn is_bystander(wiring: Wiring, to_clear: Set<Input>, input: Input) -> Bool {
  wiring.is_source(input)
    and not wiring.has_open_path(input)
    and not to_clear.has(input)
    and would_open(wiring, to_clear, input)
}

// Of the lines on a path that aren't to be cleared, its gate is the one nearest the processor.
spec fn gate_of(wiring: Wiring, to_clear: Set<Input>, input: Input) -> Input {
  decreases rank(wiring.order, input.controller)
  claim wiring.path_from(input).has(result)

  link = wiring.snapshots.get(input.controller)?.parent else return input
  proof ordering.parent_ranks_lower(wiring.snapshots, wiring.order, input.controller)
  if to_clear.has(link) { input } else { gate_of(wiring, to_clear, link) }
}

// Setting this line's bit stops no source that's live, and none that's to be turned on.
spec fn is_harmless_gate(wiring: Wiring, to_clear: Set<Input>, gate: Input) -> Bool {
  has_line(wiring.snapshots, gate) and not to_clear.has(gate) and not wiring.has_open_path(gate)
}
