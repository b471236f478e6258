import ./helpers { Bus, FakeBus, chain, child, input, numbered, read_tree, root, tree_of }

test "a loop is rejected, even beside a sound tree" {
  expect tree_of(Map.of_pairs([(1, child(1, 0))])) fails :parent_loop([1])
  board = numbered([root(), child(2, 0), child(3, 5), child(2, 1)])
  expect tree_of(board) fails :parent_loop([2, 3])
}

test "a loop is reported ahead of the other faults in the wiring" {
  board = numbered([root(), root(), child(99, 0), child(4, 0), child(3, 0)])
  expect tree_of(board) fails :parent_loop([3, 4])
  expect tree_of(board, ids: [0, 1, 2]) fails :unknown_parent(2, 99)
  expect tree_of(board, ids: [0, 1]) fails :two_roots(0, 1)
}

test "a parent has to be listed, even if the lookup knows it" {
  expect build([1], id => if id == 0 { root() } else { child(0, 2) }) fails :unknown_parent(1, 0)
}

test "a listed controller has to have a snapshot" {
  expect build([0, 5], id => if id == 0 { root() } else { none }) fails :no_snapshot(5)
}

data Unreadable { id: ControllerId }

test "the lookup's own failure reaches the caller" {
  expect build([0, 5], id => if id == 0 {
    root()
  } else {
    fail Unreadable { id }
  }) fails Unreadable { id: 5 }
}

// Controller 1's first vector is controller 0's last, and its line 1 is masked.
fn overlapping_bus() -> FakeBus {
  FakeBus { board: numbered([root(base: 0x20), child(0, 2, mask: 0b10, base: 0x3f)]) }
}

test "each listed controller is fetched once" with Bus = overlapping_bus() {
  _ = read_tree([1, 0, 1, 0, 0])
  expect Bus.registers_of.calls.map(call => call.args.id) == [1, 0]
}

test "registers that are read through a port give their routes" with Bus = overlapping_bus() {
  tree = read_tree([1, 0])
  expect tree.route(input(1, 0))?.outcome == :clashing(0x3f)
  expect tree.route(input(1, 1))?.outcome == :masked(input(1, 1))
  expect tree.route(input(1, 2))
    == Route { source: input(1, 2), path: [input(1, 2), input(0, 2)], outcome: :delivered(0x41) }
  expect tree.clashes == Map.of_pairs([(0x3f, [input(1, 0), input(0, 31)])])
}

test "a tree keeps the registers that were read, even if they then change"
    with Bus = overlapping_bus() {
  Bus.registers_of.answer_next(root(mask: 0b100))
  earlier = read_tree([0, 1, 0])
  later = read_tree([0, 1])
  expect earlier.route(input(1, 2))?.outcome == :masked(input(0, 2))
  expect later.route(input(1, 2))?.outcome == :delivered(0x41)
}

test "reading goes on past a missing snapshot, and doesn't ask for it again"
    with Bus = overlapping_bus() {
  expect read_tree([0, 7, 8, 7, 1]) fails :no_snapshot(7)
  expect Bus.registers_of.calls.map(call => call.args.id) == [0, 7, 8, 1]
}

// Controller 1 feeds a line that controller 2 lacks.
fn miswired_bus(second: Snapshot) -> FakeBus {
  FakeBus { board: Map.of_pairs([(1, child(2, 20, lines: 8)), (2, second)]) }
}

test "a loop is named even if another controller has no snapshot"
    with Bus = miswired_bus(child(1, 20, lines: 8)) {
  expect read_tree(each([9, 1, 2], [1, 9, 2], [1, 2, 9])) fails :parent_loop([1, 2])
}

test "the first missing snapshot is named, ahead of a line that a parent lacks"
    with Bus = miswired_bus(root(lines: 8)) {
  expect read_tree([1, 9, 8, 2]) fails :no_snapshot(9)
  expect Bus.registers_of.calls.map(call => call.args.id) == [1, 9, 8, 2]
  expect read_tree([1, 2]) fails :no_such_line(1, Input { controller: 2, line: 20 })
}

test "a listed parent that has no snapshot counts as a missing snapshot" {
  expect build([1, 0], id => if id == 1 { child(0, 2) } else { none }) fails :no_snapshot(0)
}

port FaultyBus {
  registers_of(id: ControllerId) readonly -> Snapshot? fails Unreadable
}

data BrokenAt { id: ControllerId, board: Board }

BrokenAt is FaultyBus {
  fn registers_of(self, id: ControllerId) -> Snapshot? fails Unreadable {
    if id == @id { fail Unreadable { id } }
    @board.get(id)
  }
}

test "a failed read ends the build at once, even after a missing snapshot"
    with FaultyBus = BrokenAt { id: 1, board: Map.of_pairs([(2, root())]) } {
  expect build([9, 1, 2], id => FaultyBus.registers_of(id)) fails Unreadable { id: 1 }
  expect FaultyBus.registers_of.calls.map(call => call.args.id) == [9, 1]
}

test "a rejection names the controllers" {
  expect "{Problem.no_snapshot(5)}" == "controller 5 has no snapshot"
  expect "{Problem.parent_loop([2, 3])}" == "the parent chain loops through controllers [2, 3]"
  expect "{Problem.unknown_parent(2, 9)}" == "controller 2 feeds controller 9, which isn't listed"
  expect "{Problem.two_roots(0, 1)}" == "neither controller 0 nor controller 1 has a parent"
  expect "{Problem.no_such_line(1, input(0, 8))}"
    == "controller 1 feeds line 8, which controller 0 doesn't have"
}

// Three controllers of 32 lines. Controller 2 feeds 1:5, and controller 1 feeds 0:31.
fn wide_chain(top_mask: u32, middle_mask: u32, bottom_mask: u32) -> Tree {
  board = numbered([
    root(mask: top_mask, base: 0x20),
    child(0, 31, mask: middle_mask, base: 0x40),
    child(1, 5, mask: bottom_mask, base: 0x80),
  ])

  tree_of(board, ids: [2, 0, 1])
}

test "a source's vector comes from its own controller" {
  path: List<Input> = [input(2, 3), input(1, 5), input(0, 31)]
  expect wide_chain(0, 0, 0).route(input(2, 3))
    == Route { source: input(2, 3), path, outcome: :delivered(0x83) }
}

test "the mask nearest the source is the one reported, with the whole path" {
  (tree, blocker) = each(
    (wide_chain(1 << 31, 1 << 5, 1 << 3), input(2, 3)),
    (wide_chain(1 << 31, 1 << 5, 0), input(1, 5)),
    (wide_chain(1 << 31, 0, 0), input(0, 31)),
  )

  path: List<Input> = [input(2, 3), input(1, 5), input(0, 31)]
  expect tree.route(input(2, 3)) == Route { source: input(2, 3), path, outcome: :masked(blocker) }
}

test "masks on other lines don't block a source" {
  tree = wide_chain(~(u32(1) << 31), ~(u32(1) << 5), ~(u32(1) << 3))
  expect tree.route(input(2, 3))?.outcome == :delivered(0x83)
}

test "a line that a child feeds isn't a source, and nor is an unlisted controller's" {
  tree = wide_chain(0, 0, 0)
  expect tree.route(input(1, 5)) is none and tree.route(input(9, 0)) is none
  expect tree.sources().size == 3 * 32 - 2
  expect tree.routes().map(route => route.source) == tree.sources()
  expect tree.sources()[31..33] == [input(2, 31), input(0, 0)]
}

test "controllers that share a parent's line are blocked together" {
  tree = tree_of(numbered([root(mask: 0b100), child(0, 2), child(0, 2)]))
  expect tree.route(input(each(1, 2), 0))?.outcome == :masked(input(0, 2))
}

test "no controllers give no routes" { expect tree_of(Map()).routes().is_empty() }

test "a route prints as one line" {
  routes = wide_chain(0, 0, 0b10).routes()
  expect "{routes[0]}" == "2:0 -> 1:5 -> 0:31, vector 0x80"
  expect "{routes[1]}" == "2:1 -> 1:5 -> 0:31, masked by controller 2 at line 1"
}

test "overlapping bases clash on just the vectors that they share" {
  tree = tree_of(numbered([root(base: 0x20), child(0, 2, base: 0x3f)]))
  expect tree.clashes.keys() == [0x3f] and tree.clashes[0x3f] == [input(0, 31), input(1, 0)]
  expect tree.route(input(0, 31))?.outcome == :clashing(0x3f)
  expect tree.route(input(1, 1))?.outcome == :delivered(0x40)
  expect "{tree.routes()[31]}" == "1:0 -> 0:2, vector 0x3f, which clashes"
}

test "a clash names all of its sources" {
  tree = tree_of(numbered([root(), child(0, 2), child(0, 2)]))
  expect tree.clashes[7] == [input(0, 7), input(1, 7), input(2, 7)]
  expect tree.clashes[2] == [input(1, 2), input(2, 2)]  // The line that they feed has no vector.
}

test "a source that is masked at any level can't clash" {
  (top_mask, middle_mask, bottom_mask) = each((4, 0, 0), (0, 8, 0), (0, 0, 1))
  board = numbered([
    root(mask: u32(top_mask), base: 0x20),
    child(0, 2, mask: u32(middle_mask), base: 0x100),
    child(1, 3, mask: u32(bottom_mask), base: 0x3f),
  ])

  tree = tree_of(board, ids: [2, 1, 0])
  expect tree.clashes.is_empty()
  expect tree.route(input(0, 31))?.outcome == :delivered(0x3f)
}

test "vectors past the largest base don't wrap around into a clash" {
  tree = tree_of(numbered([root(), child(0, 31, base: 0xffff_ffff)]))
  expect tree.clashes.is_empty()
  expect tree.route(input(1, 1))?.outcome == :delivered(0x1_0000_0000)
}

test "a line count runs from 1 to 32, and is 32 if it's left out" {
  expect LineCount.of(1) == 1 and LineCount.of(32) == 32
  expect LineCount.of(each(-1, 0, 33)) is none
  expect Snapshot { parent: none, mask: 0, vector_base: 0 }.line_count == 32
}

test "a PC's pair has 15 sources and no clash, whatever its spare mask bits hold" {
  mask = u32(each(0, 0xffff_ff00))
  tree = tree_of(chain([mask, mask]))
  first = [0, 1, 3, 4, 5, 6, 7].map(line => input(0, line))
  expect tree.sources() == first + List.filled_by(8, line => input(1, line))
  expect tree.routes().all(route => route.outcome is :delivered(_)) and tree.clashes.is_empty()
  expect tree.routes() == tree_of(chain([0, 0])).routes()
  expect tree.route(input(1, 4))
    == Route { source: input(1, 4), path: [input(1, 4), input(0, 2)], outcome: :delivered(0x2c) }
  expect tree.route(input(0, 8)) is none and tree.route(input(1, 31)) is none
}

test "narrow controllers clash on just the lines that they have" {
  expect tree_of(chain([0, 0], base_step: 7)).clashes
    == Map.of_pairs([(0x27, [input(0, 7), input(1, 0)])])
}

test "a pair whose line counts are left out has 32 lines each" {
  tree = tree_of(numbered([
    Snapshot { parent: none, mask: 0, vector_base: 0x20 },
    Snapshot { parent: input(0, 2), mask: 0, vector_base: 0x28 },
  ]))

  expect tree.sources().size == 63 and tree.clashes.size == 24
}

test "a child may feed its parent's last line, but none past it" {
  expect tree_of(chain([0, 0], fed_line: 8)) fails :no_such_line(1, Input {
    controller: 0,
    line: 8,
  })

  tree = tree_of(chain([0, 0], fed_line: 7))
  expect tree.route(input(0, 2))?.outcome == :delivered(0x22)
  expect tree.route(input(0, 7)) is none
}

test "a line that the parent lacks is the last fault to be reported, even if it's masked" {
  board = numbered([root(0xffff_ffff, lines: 8), child(0, 12), root(), child(99, 0)])
  expect tree_of(board) fails :unknown_parent(3, 99)
  expect tree_of(board, ids: [0, 1, 2]) fails :two_roots(0, 2)
  expect tree_of(board, ids: [0, 1]) fails :no_such_line(1, Input { controller: 0, line: 12 })
}

test "a controller with one line has one source" {
  expect tree_of(Map.of_pairs([(5, root(mask: 0b10, base: 9, lines: 1))])).routes()
    == [Route { source: input(5, 0), path: [input(5, 0)], outcome: :delivered(9) }]
}
