// Why the three groups produce the change, and go only through its stages.

part of grouping

spec fn is_mix(board: Board, ids: Set<ControllerId>, other: Board, mixed: Board) -> Bool {
  every id: ControllerId {
    mixed.get(id) == if ids.has(id) { other.get(id) } else { board.get(id) }
  }
}

spec fn is_in_order(ids: [ControllerId], writes: [Write]) -> Bool {
  every i, a in writes {
    every j, b in writes {
      if i < j { rank(ids, a.controller) < rank(ids, b.controller) }
    }
  }
}

spec fn Groups.writes(self) -> [Write] { @setting + @folded + @clearing }

// Each group is one pass from a board to the next. Between the groups, the controllers that aren't
// folded are halfway.
spec fn Groups.lays_out(self, change: Change, folds: Folds) -> Bool {
  is_mix(change.halfway.snapshots, folds.folded, change.before.snapshots, @before_folds)
    and is_mix(change.halfway.snapshots, folds.folded, change.after.snapshots, @after_folds)
    and replay.is_one_pass(change.before.snapshots, @setting, @before_folds)
    and replay.is_one_pass(@before_folds, @folded, @after_folds)
    and replay.is_one_pass(@after_folds, @clearing, change.after.snapshots)
    and is_in_order(folds.candidates, @folded)
}

proof fn groups_produce(change: Change, folds: Folds, groups: Groups) {
  require groups.lays_out(change, folds)

  spec first = change.before.snapshots
  spec last = change.after.snapshots
  claim replay.produces(first, groups.setting, groups.before_folds)
  claim replay.produces(first, groups.setting + groups.folded, groups.after_folds)
  claim replay.produces(first, groups.writes(), last)
  claim replay.each_changes_its_word(first, groups.writes())

  Groups { setting, before_folds, folded, after_folds, clearing } = groups
  replay.pass_produces(first, setting, before_folds)
  replay.pass_produces(before_folds, folded, after_folds)
  replay.pass_produces(after_folds, clearing, last)
  replay.passes_join(first, setting, before_folds, folded, after_folds)
  replay.passes_join(first, setting + folded, after_folds, clearing, last)
}

proof fn stop_is_stage(change: Change, folds: Folds, groups: Groups, count: Int) {
  require groups.lays_out(change, folds), 0 <= count <= groups.writes().size

  spec made = groups.writes()[..count]
  claim is_stage(change, folds, made)

  spec first = change.before.snapshots
  spec last = change.after.snapshots
  Groups { setting, before_folds, folded, after_folds, clearing } = groups
  groups_produce(change, folds, groups)
  if count <= setting.size {
    prove every id: ControllerId {
      word = replay.mask_after(first, made, id)
      word == first.get(id)?.mask or word == before_folds.get(id)?.mask
    } by {
      replay.partway(first, setting, before_folds, count, id)
    }
  } else if count <= setting.size + folded.size {
    done = count - setting.size
    slot = folds.slot(folded[done - 1].controller)
    prove every id: ControllerId {
      replay.mask_after(first, made, id)
        == if folds.slot(id) <= slot {
          after_folds.get(id)?.mask
        } else {
          before_folds.get(id)?.mask
        }
    } by {
      replay.partway_after(first, setting, before_folds, folded, after_folds, done, id)
    }

    prove is_at_slot(change, folds, made, slot)
  } else {
    done = count - setting.size - folded.size
    prove every id: ControllerId {
      word = replay.mask_after(first, made, id)
      word == after_folds.get(id)?.mask or word == last.get(id)?.mask
    } by {
      replay.partway_after(first, setting + folded, after_folds, clearing, last, done, id)
    }

    prove is_at_slot(change, folds, made, folds.candidates.size)
  }
}
