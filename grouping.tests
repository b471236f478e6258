// The order of a plan's writes.
import ./helpers { chain, fork, input, mouse, tree_of, write }

test "writes that only set bits are in the order of the ids, and each has all of its bits" {
  plan =
    tree_of(chain([0, 0]), ids: [1, 0]).plan(turn_off: [input(0, 0), mouse, input(0, 7), mouse])
  expect plan.writes == [write(1, 0x00, 0x10), write(0, 0x00, 0x81)]
}

test "a repeated id is written once, at its first place in the list" {
  expect tree_of(chain([0x00, 0x00]), ids: [1, 0, 1]).plan(turn_off: [input(0, 0), mouse]).writes
    == [write(1, 0x00, 0x10), write(0, 0x00, 0x01)]
}

test "a folded write comes after those that only set bits, and before those that only clear" {
  plan = tree_of(fork([0x01, 0xef, 0x00])).plan([input(0, 0), input(1, 5)], [mouse, input(2, 7)])
  expect plan.writes == [write(2, 0x00, 0x80), write(1, 0xef, 0xdf), write(0, 0x01, 0x00)]
}

test "folded writes are in the order of the ids" {
  expect tree_of(fork([0x0c, 0x10, 0x01]), ids: [0, 2, 1]).plan([mouse, input(2, 0)]).writes
    == [write(2, 0x01, 0xfe), write(1, 0x10, 0xef), write(0, 0x0c, 0x00)]
}
