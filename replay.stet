// Terms and lemmas for the claims about what a list of writes does to the controllers.

import ./boards { Board }
import ./registers { ControllerId, Input, Write }
import ./wiring { Wiring, differ_only_in_masks, is_masked }

// The word that a controller holds once these writes are made.
pub spec fn mask_after(board: Board, writes: [Write], id: ControllerId) -> u32? {
  last = writes.last() else return board.get(id)?.mask
  if last.controller == id { last.after } else { mask_after(board, writes[..writes.size - 1], id) }
}

// Whether a line is a source that nothing masks once these writes are made.
pub spec fn is_live_after(wiring: Wiring, writes: [Write], input: Input) -> Bool {
  wiring.is_source(input) and every hop in wiring.path_from(input) {
    mask_after(wiring.snapshots, writes, hop.controller) is some(mask)
      and (mask >> hop.line) % 2 == 0
  }
}

// Making the writes turns the first board into the second.
pub spec fn produces(board: Board, writes: [Write], later: Board) -> Bool {
  differ_only_in_masks(board, later)
    and every id: ControllerId { later.get(id)?.mask == mask_after(board, writes, id) }
}

// Each write is to a controller that's there, has the word that it then holds, and changes it.
pub spec fn each_changes_its_word(board: Board, writes: [Write]) -> Bool {
  every at, write in writes {
    mask_after(board, writes[..at], write.controller) == write.before
      and write.after != write.before
  }
}

// There's one write for each controller whose word differs, and no other.
pub spec fn is_one_pass(earlier: Board, writes: [Write], later: Board) -> Bool {
  (every write in writes {
    earlier.get(write.controller)?.mask == write.before
      and later.get(write.controller)?.mask == write.after
      and write.after != write.before
  })
    and writes.all_distinct(write => write.controller)
    and every id: ControllerId {
      earlier.get(id)?.mask == later.get(id)?.mask or has_write(writes, id)
    }
}

pub spec fn has_write(writes: [Write], id: ControllerId) -> Bool {
  any write in writes { write.controller == id }
}

// A controller's word doesn't depend on what the others hold.
proof fn own_word_decides(a: Board, b: Board, writes: [Write], id: ControllerId) {
  about mask_after(a, writes, id), mask_after(b, writes, id)
  claim if a.get(id) == b.get(id) { mask_after(a, writes, id) == mask_after(b, writes, id) }
}

// Partway through a pass, each controller holds either its earlier word or its later one.
proof fn partway(earlier: Board, writes: [Write], later: Board, count: Int, id: ControllerId) {
  require is_one_pass(earlier, writes, later), 0 <= count <= writes.size
  claim mask_after(earlier, writes[..count], id)
    == if has_write(writes[..count], id) { later.get(id)?.mask } else { earlier.get(id)?.mask }

  if count > 0 { partway(earlier, writes, later, count - 1, id) }
}

pub proof fn pass_produces(earlier: Board, writes: [Write], later: Board) {
  require is_one_pass(earlier, writes, later), differ_only_in_masks(earlier, later)
  claim produces(earlier, writes, later)
  claim each_changes_its_word(earlier, writes)

  prove every id: ControllerId { later.get(id)?.mask == mask_after(earlier, writes, id) } by {
    partway(earlier, writes, later, writes.size, id)
  }
}

pub proof fn passes_join(
  board: Board,
  first: [Write],
  halfway: Board,
  second: [Write],
  later: Board,
) {
  require produces(board, first, halfway), each_changes_its_word(board, first)
  require produces(halfway, second, later), each_changes_its_word(halfway, second)
  claim produces(board, first + second, later)
  claim each_changes_its_word(board, first + second)
}

// A pass that sets bits only takes sources away, and one that clears bits only adds them.
pub proof fn live_partway(
  earlier: Wiring,
  writes: [Write],
  later: Wiring,
  lines: Set<Input>,
  is_set: Bool,
  count: Int,
  input: Input,
) {
  require earlier.changes_to(later, lines, is_set)
  require is_one_pass(earlier.snapshots, writes, later.snapshots), 0 <= count <= writes.size

  spec is_live = is_live_after(earlier, writes[..count], input)
  claim if earlier.is_live(input) and later.is_live(input) { is_live }
  claim if is_live {
    if is_set { earlier.is_live(input) } else { later.is_live(input) }
  }

  if earlier.is_source(input) {
    prove later.path_from(input) == earlier.path_from(input) and later.is_source(input)
    prove every hop in earlier.path_from(input) {
      mask_after(earlier.snapshots, writes[..count], hop.controller) is some(mask)
        and (((mask >> hop.line) % 2 == 0) == not is_masked(earlier.snapshots, hop)
          or ((mask >> hop.line) % 2 == 0) == not is_masked(later.snapshots, hop))
    } by {
      partway(earlier.snapshots, writes, later.snapshots, count, hop.controller)
    }
  }
}

pub proof fn live_carries_on(
  wiring: Wiring,
  first: [Write],
  halfway: Wiring,
  second: [Write],
  input: Input,
) {
  require wiring.has_same_wires(halfway), produces(wiring.snapshots, first, halfway.snapshots)
  claim is_live_after(wiring, first + second, input) == is_live_after(halfway, second, input)

  prove every id: ControllerId {
    mask_after(wiring.snapshots, first + second, id) == mask_after(halfway.snapshots, second, id)
  }
}
