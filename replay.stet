// Terms for the claims about what a list of writes does to the controllers.

part proofs/replay

import ./boards { Board, differ_only_in_masks }
import ./registers { ControllerId, Input, Write }
import ./wiring { Wiring }

// The word that a controller holds once these writes are made.
pub spec fn mask_after(board: Board, writes: [Write], id: ControllerId) -> u32? {
  last = writes.last() else return board.get(id)?.mask
  if last.controller == id { last.after } else { mask_after(board, writes[..writes.size - 1], id) }
}

// Whether a line is a live source once these writes are made.
pub spec fn is_live_after(wiring: Wiring, writes: [Write], input: Input) -> Bool {
  wiring.is_source(input)
    and every hop in wiring.path_from(input) { is_bit_clear_after(wiring.snapshots, writes, hop) }
}

// Whether a line's own bit is clear once these writes are made.
pub spec fn is_bit_clear_after(board: Board, writes: [Write], line: Input) -> Bool {
  mask_after(board, writes, line.controller) is some(mask) and (mask >> line.line) % 2 == 0
}

// Making the writes turns the first board into the second.
pub spec fn produces(board: Board, writes: [Write], later: Board) -> Bool {
  differ_only_in_masks(board, later)
    and every id: ControllerId { later.get(id)?.mask == mask_after(board, writes, id) }
}

// Each write is to a controller that's there, has the word that it then holds, and changes it.
pub spec fn each_changes_its_word(board: Board, writes: [Write]) -> Bool {
  every at, write in writes {
    mask_after(board, writes[..at], write.controller) == write.before
      and write.after != write.before
  }
}

// There's one write for each controller whose word differs, and no other.
pub spec fn is_one_pass(earlier: Board, writes: [Write], later: Board) -> Bool {
  (every write in writes {
    earlier.get(write.controller)?.mask == write.before
      and later.get(write.controller)?.mask == write.after
      and write.after != write.before
  })
    and writes.all_distinct(write => write.controller)
    and every id: ControllerId {
      earlier.get(id)?.mask == later.get(id)?.mask or has_write(writes, id)
    }
}

pub spec fn has_write(writes: [Write], id: ControllerId) -> Bool {
  any write in writes { write.controller == id }
}
