// The sources, routes and clashes of a tree that build accepts.
import ./helpers { chain, child, input, numbered, root, tree_of }

// Three controllers of 32 lines. Controller 2 feeds 1:5, and controller 1 feeds 0:31.
fn wide_chain(top_mask: u32, middle_mask: u32, bottom_mask: u32) -> Tree {
  board = numbered([
    root(mask: top_mask, base: 0x20),
    child(0, 31, mask: middle_mask, base: 0x40),
    child(1, 5, mask: bottom_mask, base: 0x80),
  ])

  tree_of(board, ids: [2, 0, 1])
}

// Sources

test "a line that a child feeds isn't a source, and nor is an unlisted controller's" {
  tree = wide_chain(0, 0, 0)
  expect tree.route(input(1, 5)) is none and tree.route(input(9, 0)) is none
  expect tree.sources().size == 3 * 32 - 2
  expect tree.routes().map(route => route.source) == tree.sources()
  expect tree.sources()[31..33] == [input(2, 31), input(0, 0)]
}

test "no controllers give no routes" { expect tree_of(Map()).routes().is_empty() }

test "a line count runs from 1 to 32, and is 32 if it's left out" {
  expect LineCount.of(1) == 1 and LineCount.of(32) == 32
  expect LineCount.of(each(-1, 0, 33)) is none
  expect Snapshot { parent: none, mask: 0, vector_base: 0 }.line_count == 32
}

test "a PC's pair has 15 sources and no clash, whatever its spare mask bits hold" {
  mask = u32(each(0, 0xffff_ff00))
  tree = tree_of(chain([mask, mask]))
  first = [0, 1, 3, 4, 5, 6, 7].map(line => input(0, line))
  expect tree.sources() == first + List.filled_by(8, line => input(1, line))
  expect tree.routes().all(route => route.outcome is :delivered(_)) and tree.clashes.is_empty()
  expect tree.routes() == tree_of(chain([0, 0])).routes()
  expect tree.route(input(1, 4))
    == Route { source: input(1, 4), path: [input(1, 4), input(0, 2)], outcome: :delivered(0x2c) }
  expect tree.route(input(0, 8)) is none and tree.route(input(1, 31)) is none
}

test "a pair whose line counts are left out has 32 lines each" {
  tree = tree_of(numbered([
    Snapshot { parent: none, mask: 0, vector_base: 0x20 },
    Snapshot { parent: input(0, 2), mask: 0, vector_base: 0x28 },
  ]))

  expect tree.sources().size == 63 and tree.clashes.size == 24
}

test "a controller with one line has one source" {
  expect tree_of(Map.of_pairs([(5, root(mask: 0b10, base: 9, lines: 1))])).routes()
    == [Route { source: input(5, 0), path: [input(5, 0)], outcome: :delivered(9) }]
}

// Routes

test "a source's vector comes from its own controller" {
  path: List<Input> = [input(2, 3), input(1, 5), input(0, 31)]
  expect wide_chain(0, 0, 0).route(input(2, 3))
    == Route { source: input(2, 3), path, outcome: :delivered(0x83) }
}

test "the mask nearest the source is the one reported, with the whole path" {
  (tree, blocker) = each(
    (wide_chain(1 << 31, 1 << 5, 1 << 3), input(2, 3)),
    (wide_chain(1 << 31, 1 << 5, 0), input(1, 5)),
    (wide_chain(1 << 31, 0, 0), input(0, 31)),
  )

  path: List<Input> = [input(2, 3), input(1, 5), input(0, 31)]
  expect tree.route(input(2, 3)) == Route { source: input(2, 3), path, outcome: :masked(blocker) }
}

test "masks on other lines don't block a source" {
  tree = wide_chain(~(u32(1) << 31), ~(u32(1) << 5), ~(u32(1) << 3))
  expect tree.route(input(2, 3))?.outcome == :delivered(0x83)
}

test "controllers that share a parent's line are blocked together" {
  tree = tree_of(numbered([root(mask: 0b100), child(0, 2), child(0, 2)]))
  expect tree.route(input(each(1, 2), 0))?.outcome == :masked(input(0, 2))
}

test "a route prints as one line" {
  routes = wide_chain(0, 0, 0b10).routes()
  expect "{routes[0]}" == "2:0 -> 1:5 -> 0:31, vector 0x80"
  expect "{routes[1]}" == "2:1 -> 1:5 -> 0:31, masked by controller 2 at line 1"
}

// Clashes

test "overlapping bases clash on just the vectors that they share" {
  tree = tree_of(numbered([root(base: 0x20), child(0, 2, base: 0x3f)]))
  expect tree.clashes.keys() == [0x3f] and tree.clashes[0x3f] == [input(0, 31), input(1, 0)]
  expect tree.route(input(0, 31))?.outcome == :clashing(0x3f)
  expect tree.route(input(1, 1))?.outcome == :delivered(0x40)
  expect "{tree.routes()[31]}" == "1:0 -> 0:2, vector 0x3f, which clashes"
}

test "narrow controllers clash on just the lines that they have" {
  expect tree_of(chain([0, 0], base_step: 7)).clashes
    == Map.of_pairs([(0x27, [input(0, 7), input(1, 0)])])
}

test "a clash names all of its sources" {
  tree = tree_of(numbered([root(), child(0, 2), child(0, 2)]))
  expect tree.clashes[7] == [input(0, 7), input(1, 7), input(2, 7)]
  expect tree.clashes[2] == [input(1, 2), input(2, 2)]  // The line that they feed has no vector.
}

test "a source that is masked at any level can't clash" {
  (top_mask, middle_mask, bottom_mask) = each((4, 0, 0), (0, 8, 0), (0, 0, 1))
  board = numbered([
    root(mask: u32(top_mask), base: 0x20),
    child(0, 2, mask: u32(middle_mask), base: 0x100),
    child(1, 3, mask: u32(bottom_mask), base: 0x3f),
  ])

  tree = tree_of(board, ids: [2, 1, 0])
  expect tree.clashes.is_empty()
  expect tree.route(input(0, 31))?.outcome == :delivered(0x3f)
}

test "vectors past the largest base don't wrap around into a clash" {
  tree = tree_of(numbered([root(), child(0, 31, base: 0xffff_ffff)]))
  expect tree.clashes.is_empty()
  expect tree.route(input(1, 1))?.outcome == :delivered(0x1_0000_0000)
}
