// Works out which mask bits to change, and the writes that change them.

part proofs/planning

import ./boards { Board, differ_only_in_masks, has_line, is_masked }
import ./folding
import ./ordering { rank }
import ./registers { ControllerId, Input, Write }
import ./replay
import ./requests { can_plan, is_fulfilled, should_be_live }
import ./wiring { Wiring }

// Returns the writes, and the wiring that they leave. live is the sources that are live before.
pub fn plan_writes(
  before: Wiring,
  live: Set<Input>,
  turn_on: [Input],
  turn_off: [Input],
) -> (List<Write>, Wiring) {
  proved require can_plan(before, turn_on, turn_off)
  proved require every input: Input { live.has(input) == before.is_live(input) }
  claim is_fulfilled(before, turn_on, turn_off, result.1)
  claim replay.produces(before.snapshots, result.0, result.1.snapshots)
  claim replay.each_changes_its_word(before.snapshots, result.0)
  claim every count in 0..=result.0.size {
    is_safe_stop(before, result.0[..count], turn_off, result.1)
  }

  to_clear = lines_on_paths(before, turn_on)
  var to_set = bystander_gates(before, live, to_clear)
  to_set.extend(turn_off.filter(source => live.has(source)))

  halfway = before.with_bits(to_set, true)
  after = halfway.with_bits(to_clear, false)
  prove are_right_lines(before, turn_on, turn_off, to_clear, to_set)
  prove every input: Input {
    after.is_live(input) == should_be_live(before, turn_on, turn_off, input)
  } by {
    live_after_clearing(before, halfway, after, turn_on, turn_off, to_clear, to_set, input)
  }

  candidates = fold_candidates(before.snapshots, halfway.snapshots, after.snapshots)
  folded = folding.safe_to_fold(before, live, candidates, turn_on, to_set)
  writes =
    writes_in_groups(before.snapshots, halfway.snapshots, after.snapshots, candidates, folded)
  prove every count in 0..=writes.size {
    is_safe_stop(before, writes[..count], turn_off, after)
  } by {
    stop_is_safe(
      before,
      halfway,
      after,
      turn_on,
      turn_off,
      to_clear,
      to_set,
      candidates,
      folded,
      writes[..count],
    )
  }

  (writes, after)
}

// A climb stops where it meets an earlier one. Whole paths would take quadratic time on a deep
// chain.
fn lines_on_paths(wiring: Wiring, sources: [Input]) -> Set<Input> {
  proved require every source in sources { wiring.is_source(source) }
  claim covers_paths(wiring, sources, result)

  var lines = Set<Input>()
  for at, source in sources {
    // Each earlier climb got to the processor, so a later one loses nothing by stopping at it.
    invariant covers_paths(wiring, sources[..at], lines)

    var next: Input? = source
    while next is some(hop) and not lines.has(hop) {
      decreases if next is some(left) { rank(wiring.order, left.controller) + 1 } else { 0 }
      invariant every done in sources[..at] { lines.has(done) }
      invariant lines.has(source) or next == source
      invariant if next is some(line) {
        wiring.snapshots.has(line.controller) and (line == source or not wiring.is_source(line))
      }

      invariant every line in lines {
        wiring.snapshots.has(line.controller)
          and (sources[..at + 1].has(line) or not wiring.is_source(line))
          and if wiring.snapshots[line.controller].parent is some(link) {
            lines.has(link) or next == link
          }
      }

      proof ordering.parent_ranks_lower(wiring.snapshots, wiring.order, hop.controller)
      lines.add(hop)
      next = wiring.snapshots[hop.controller].parent
    }
  }

  lines
}

// Returns the gate of each source that clearing these lines would make live, though it isn't one of
// them. A source's gate is the line on its path that's nearest the processor and isn't to be
// cleared.
fn bystander_gates(before: Wiring, live: Set<Input>, to_clear: Set<Input>) -> Set<Input> {
  proved require every line in to_clear { before.snapshots.has(line.controller) }
  proved require every input: Input { live.has(input) == before.is_live(input) }
  claim every gate in result { is_harmless_gate(before, to_clear, gate) }
  claim every input: Input {
    if is_bystander(before, to_clear, input) { result.has(gate_of(before, to_clear, input)) }
  }

  above = gates_above(before, to_clear)
  live_if_cleared = before.with_bits(to_clear, false).live_sources()
  prove every input: Input {
    live_if_cleared.has(input) == (before.is_source(input) and would_open(before, to_clear, input))
  }

  var gates = Set<Input>()
  for at, source in live_if_cleared {
    invariant every gate in gates { is_harmless_gate(before, to_clear, gate) }
    invariant every input in live_if_cleared[..at] {
      if is_bystander(before, to_clear, input) { gates.has(gate_of(before, to_clear, input)) }
    }

    if live.has(source) or to_clear.has(source) { continue }
    prove (above.get(source.controller) else source) == gate_of(before, to_clear, source)
    proof gate_is_harmless(before, to_clear, source)
    gates.add(above.get(source.controller) else source)
  }

  gates
}

// Returns the gate of each controller's output. One that feeds the processor, or a line that's to
// be cleared, has none.
fn gates_above(wiring: Wiring, to_clear: Set<Input>) -> Map<ControllerId, Input> {
  claim every id: ControllerId { result.get(id) == gate_above(wiring, to_clear, id) }

  var gates = Map<ControllerId, Input>()
  for at, id in wiring.order {
    invariant every other: ControllerId {
      gates.get(other)
        == if wiring.order[..at].has(other) { gate_above(wiring, to_clear, other) } else { none }
    }

    link = wiring.snapshots[id].parent else continue
    if not to_clear.has(link) { gates[id] = gates.get(link.controller) else link }
  }

  gates
}

// Returns the controllers that have bits both to set and to clear, in the order of the listed ids.
fn fold_candidates(before: Board, halfway: Board, after: Board) -> List<ControllerId> {
  proved require differ_only_in_masks(before, halfway), differ_only_in_masks(halfway, after)
  claim result.all_distinct(id => id)
  claim every id in result { before.has(id) }

  before.keys()
    .filter(id => halfway[id].mask != before[id].mask and halfway[id].mask != after[id].mask)
}

// Returns the writes that only set bits, then the folded ones, and then those that only clear bits.
// halfway has every bit set, and none cleared.
fn writes_in_groups(
  before: Board,
  halfway: Board,
  after: Board,
  candidates: [ControllerId],
  folded: Set<ControllerId>,
) -> List<Write> {
  proved require differ_only_in_masks(before, halfway), differ_only_in_masks(halfway, after)
  proved require candidates.all_distinct(id => id), every id in candidates { before.has(id) }
  proved require every id in folded { candidates.has(id) }
  claim replay.produces(before, result, after)
  claim replay.each_changes_its_word(before, result)
  claim every count in 0..=result.size {
    is_stage(before, halfway, after, candidates, folded, result[..count])
  }

  // What the controllers hold just before the folded writes, and just after them.
  before_folds = with_snapshots(halfway, folded, before)
  after_folds = with_snapshots(halfway, folded, after)

  ids = before.keys()
  setting = writes_between(ids, before, before_folds)
  folded_writes = writes_between(candidates, before_folds, after_folds)
  clearing = writes_between(ids, after_folds, after)
  proof replay.pass_produces(before, setting, before_folds)
  proof replay.pass_produces(before_folds, folded_writes, after_folds)
  proof replay.pass_produces(after_folds, clearing, after)
  proof replay.passes_join(before, setting, before_folds, folded_writes, after_folds)
  proof replay.passes_join(before, setting + folded_writes, after_folds, clearing, after)
  prove every count in 0..=setting.size + folded_writes.size + clearing.size {
    is_stage(
      before,
      halfway,
      after,
      candidates,
      folded,
      (setting + folded_writes + clearing)[..count],
    )
  } by {
    stop_is_stage(
      before, halfway, after, candidates, folded, setting, before_folds, folded_writes, after_folds,
      clearing, count,
    )
  }

  setting + folded_writes + clearing
}

// Returns the board, with these controllers as the other board has them.
fn with_snapshots(board: Board, ids: Set<ControllerId>, other: Board) -> Board {
  proved require every id in ids { other.has(id) }
  claim is_mix(board, ids, other, result)

  var mixed = board
  for id in ids {
    invariant every any_id: ControllerId {
      mixed.get(any_id)
        == if ids.has(any_id) and not _rest.has(any_id) {
          other.get(any_id)
        } else {
          board.get(any_id)
        }
    }

    mixed[id] = other[id]
  }

  mixed
}

// Returns a write for each controller whose mask word differs, in the order of these ids.
fn writes_between(ids: [ControllerId], earlier: Board, later: Board) -> List<Write> {
  proved require differ_only_in_masks(earlier, later)
  proved require ids.all_distinct(id => id), every id in ids { earlier.has(id) }
  proved require every id: ControllerId {
    ids.has(id) or earlier.get(id)?.mask == later.get(id)?.mask
  }

  claim replay.is_one_pass(earlier, result, later)
  claim is_in_order(ids, result)

  var writes = List<Write>()
  for at, controller in ids {
    invariant every write in writes {
      earlier.get(write.controller)?.mask == write.before
        and later.get(write.controller)?.mask == write.after
        and write.after != write.before
        and rank(ids, write.controller) < at
    }

    invariant every id in ids[..at] {
      earlier.get(id)?.mask == later.get(id)?.mask or replay.has_write(writes, id)
    }

    prove rank(ids, controller) == at
    before = earlier[controller].mask
    after = later[controller].mask
    if after != before { writes.push(Write { controller, before, after }) }
  }

  writes
}

// It's safe to stop with just these writes made.
pub spec fn is_safe_stop(before: Wiring, made: [Write], turn_off: [Input], after: Wiring) -> Bool {
  // A source that ends as it began, whether live or masked, is like that now.
  (every input: Input {
    if after.is_live(input) == before.is_live(input) {
      replay.is_live_after(before, made, input) == before.is_live(input)
    }
  })
    // If a source that wasn't live is live now, every source to turn off is already off.
    and every input: Input {
      if replay.is_live_after(before, made, input) and not before.is_live(input) {
        every source in turn_off { not replay.is_live_after(before, made, source) }
      }
    }
}
