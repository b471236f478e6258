// Why changing mask bits leaves the wires and the paths as they were.

part of wiring

proof fn masks_leave_wires(ids: [ControllerId], a: Board, b: Board) {
  require differ_only_in_masks(a, b)
  claim every id: ControllerId { b.has(id) == a.has(id) }
  claim every id: ControllerId { parent_of(b, id) == parent_of(a, id) }
  claim every input: Input { is_fed(b, input) == is_fed(a, input) }
  claim every input: Input { has_line(b, input) == has_line(a, input) }
  claim if lists_parents(ids, a) { lists_parents(ids, b) }
  claim if has_no_second_root(ids, a) { has_no_second_root(ids, b) }
  claim if feeds_real_lines(ids, a) { feeds_real_lines(ids, b) }
}

proof fn masks_leave_path(a: Wiring, b: Wiring, input: Input) {
  require differ_only_in_masks(a.snapshots, b.snapshots)
  decreases rank(a.order, input.controller)
  claim b.path_from(input) == a.path_from(input)

  if a.snapshots.get(input.controller)?.parent is some(link) {
    ordering.parent_ranks_lower(a.snapshots, a.order, input.controller)
    masks_leave_path(a, b, link)
  }
}
