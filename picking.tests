// Which bits a plan sets to hold back its bystanders, and which it leaves alone.
import ./cascade { Tree }
import ./helpers { chain, child, input, live_count, mouse, plus, tree_of, write }

test "one write masks the bystanders and turns the source on, whether or not they're listed" {
  tree = tree_of(chain([0x04, 0x10]))
  plan = tree.plan([mouse], if each(false, true) { [input(1, 0)] } else { [] })
  expect plan.writes == [write(1, 0x10, 0xef), write(0, 0x04, 0x00)]
  expect live_count(tree) == 7 and live_count(plan.tree) == 8
}

// A chain of two, with a third controller on 1:3.
fn with_branch(mask: u32) -> Tree {
  tree_of(plus(chain([0x04, 0xe7]), child(1, 3, mask, 0x30, lines: 8)))
}

test "one bit holds back a whole branch of bystanders" {
  expect with_branch(0x00).plan([mouse]).writes == [write(1, 0xe7, 0xef), write(0, 0x04, 0x00)]
  expect with_branch(0x00).plan([input(2, 0)]).writes
    == [write(1, 0xe7, 0xf7), write(2, 0x00, 0xfe), write(0, 0x04, 0x00)]
}

test "a branch that has no bystander is left open" {
  expect with_branch(0xff).plan([mouse]).writes == [write(0, 0x04, 0x00)]
}

test "a controller that shares the cleared line has its own bystanders masked" {
  tree = tree_of(plus(chain([0x04, 0xef]), child(0, 2, 0x01, 0x30, lines: 2)))
  expect tree.plan([mouse]).writes == [write(2, 0x01, 0x03), write(0, 0x04, 0x00)]
}

test "the bits of lines that a controller lacks are written back as they were read" {
  expect tree_of(chain([0xffff_ff04, 0xabcd_0000])).plan([mouse]).writes
    == [write(1, 0xabcd_0000, 0xabcd_00ef), write(0, 0xffff_ff04, 0xffff_ff00)]
  expect tree_of(chain([0xffff_ff04, 0xabcd_0010])).plan([mouse]).writes
    == [write(1, 0xabcd_0010, 0xabcd_00ef), write(0, 0xffff_ff04, 0xffff_ff00)]
}
