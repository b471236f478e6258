// What the controllers hold partway through a pass of writes, and after several passes.

part of replay

// A controller's word doesn't depend on what the others hold.
proof fn own_word_decides(a: Board, b: Board, writes: [Write], id: ControllerId) {
  about mask_after(a, writes, id), mask_after(b, writes, id)
  claim if a.get(id) == b.get(id) { mask_after(a, writes, id) == mask_after(b, writes, id) }
}

// Partway through a pass, each controller holds either its earlier word or its later one.
pub proof fn partway(earlier: Board, writes: [Write], later: Board, count: Int, id: ControllerId) {
  require is_one_pass(earlier, writes, later), 0 <= count <= writes.size
  claim mask_after(earlier, writes[..count], id)
    == if has_write(writes[..count], id) { later.get(id)?.mask } else { earlier.get(id)?.mask }

  if count > 0 { partway(earlier, writes, later, count - 1, id) }
}

pub proof fn pass_produces(earlier: Board, writes: [Write], later: Board) {
  require is_one_pass(earlier, writes, later), differ_only_in_masks(earlier, later)
  claim produces(earlier, writes, later)
  claim each_changes_its_word(earlier, writes)

  prove every id: ControllerId { later.get(id)?.mask == mask_after(earlier, writes, id) } by {
    partway(earlier, writes, later, writes.size, id)
  }
}

pub proof fn passes_join(
  board: Board,
  first: [Write],
  halfway: Board,
  second: [Write],
  later: Board,
) {
  require produces(board, first, halfway), each_changes_its_word(board, first)
  require produces(halfway, second, later), each_changes_its_word(halfway, second)
  claim produces(board, first + second, later)
  claim each_changes_its_word(board, first + second)
}

// It's the same partway through a pass that follows other writes.
pub proof fn partway_after(
  board: Board,
  first: [Write],
  earlier: Board,
  writes: [Write],
  later: Board,
  count: Int,
  id: ControllerId,
) {
  require produces(board, first, earlier)
  require is_one_pass(earlier, writes, later), 0 <= count <= writes.size
  claim mask_after(board, first + writes[..count], id)
    == if has_write(writes[..count], id) { later.get(id)?.mask } else { earlier.get(id)?.mask }

  prove mask_after(board, first + writes[..count], id) == mask_after(earlier, writes[..count], id)

  partway(earlier, writes, later, count, id)
}
