import ./registers { Input, Snapshot }

// Each pair is a controller and its parent.
fn wired(links: [(ControllerId, ControllerId?)]) -> Board {
  Map.of(links, ((id, parent)) => {
    link = parent.map(controller => Input { controller, line: 0 })
    (id, Snapshot { parent: link, mask: 0, vector_base: 0 })
  })
}

test "parents come first, whatever order they were listed in" {
  expect parents_first(wired([(3, 2), (4, 2), (2, 1), (1, none)])) == [1, 2, 3, 4]
  expect parents_first(wired([])).is_empty()
}

test "a controller that is its own parent is a loop" {
  expect parents_first(wired([(1, none), (7, 7)])) fails Loop { controllers: [7] }
}

test "a controller that only leads into a loop isn't named" {
  snapshots = wired([(1, 2), (2, 3), (3, 4), (4, 5), (5, 3)])
  expect parents_first(snapshots) fails Loop { controllers: [3, 4, 5] }
}

test "a parent that has no snapshot ends its chain" {
  expect parents_first(wired([(2, 1), (1, 9)])) == [1, 2]
}
