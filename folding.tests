// Which controllers get one folded write, and which are written twice.
import ./helpers { chain, fork, input, mouse, numbered, root, tree_of, write }

test "two sources of one controller change places in one write" {
  plan = tree_of(chain([0x00, 0xef])).plan([input(1, 5)], [mouse])
  expect plan.writes == [write(1, 0xef, 0xdf)]
  expect plan.tree.plan([mouse], [input(1, 5)]).writes == [write(1, 0xdf, 0xef)]
}

test "the first and last of 32 lines change places in one write" {
  plan = tree_of(numbered([root(0x8000_0000, 0x20)])).plan([input(0, 31)], [input(0, 0)])
  expect plan.writes.map(made => "{made}") == ["0: 0x80000000 to 0x01"]
}

test "a controller keeps two writes if a source would come on before it turned its own off" {
  expect tree_of(chain([0x01, 0xef])).plan([input(0, 0), input(1, 5)], [input(0, 1), mouse]).writes
    == [write(1, 0xef, 0xff), write(0, 0x01, 0x02), write(1, 0xff, 0xdf)]
}

test "a controller keeps two writes if its bystanders would get through before it masked them" {
  expect tree_of(chain([0x04, 0x10])).plan([mouse], [input(0, 0)]).writes
    == [write(1, 0x10, 0xff), write(0, 0x04, 0x01), write(1, 0xff, 0xef)]

  // With the second controller listed first, its folded write is in time.
  expect tree_of(chain([0x04, 0x10]), ids: [1, 0]).plan([mouse], [input(0, 0)]).writes
    == [write(1, 0x10, 0xef), write(0, 0x04, 0x01)]
}

test "a controller keeps two writes if the one above it only sets bits, and so holds nothing back" {
  expect tree_of(chain([0x04, 0x00, 0x10])).plan([input(2, 4)], [input(0, 0)]).writes
    == [write(1, 0x00, 0xfb), write(2, 0x10, 0xff), write(0, 0x04, 0x01), write(2, 0xff, 0xef)]
}

test "a controller that keeps two writes doesn't stop the others from being folded" {
  plan = tree_of(fork([0x0c, 0x10, 0x01]), ids: [2, 0, 1]).plan([mouse, input(2, 0)], [input(0, 0)])
  expect plan.writes
    == [write(1, 0x10, 0xff), write(2, 0x01, 0xfe), write(0, 0x0c, 0x01), write(1, 0xff, 0xef)]
}

test "a controller is folded if one above it keeps its path shut until the last group" {
  board = chain([0x04, 0x04, 0x10])
  expect tree_of(board).plan([input(2, 4)], [input(0, 0)]).writes
    == [write(1, 0x04, 0xff), write(0, 0x04, 0x01), write(2, 0x10, 0xef), write(1, 0xff, 0xfb)]
  expect tree_of(board, ids: [2, 1, 0]).plan([input(2, 4)], [input(0, 0)]).writes
    == [write(2, 0x10, 0xef), write(1, 0x04, 0xfb), write(0, 0x04, 0x01)]
  expect tree_of(chain([0x04, 0x04, 0x04, 0x10])).plan([input(3, 4)], [input(0, 0)]).writes == [
    write(1, 0x04, 0xff),
    write(0, 0x04, 0x01),
    write(2, 0x04, 0xfb),
    write(3, 0x10, 0xef),
    write(1, 0xff, 0xfb),
  ]
}

test "a controller is folded if another's two writes keep a source from coming on before it" {
  tree = tree_of(fork([0x04, 0x10, 0xef]))
  expect tree.plan([mouse, input(2, 5)], [input(0, 0), input(2, 4)]).writes
    == [write(1, 0x10, 0xff), write(0, 0x04, 0x01), write(2, 0xef, 0xdf), write(1, 0xff, 0xef)]
}
