import ./helpers { chain, input, mouse, tree_of }

test "a line that's fed, absent or on an unlisted controller is refused" {
  line = each(input(0, 2), input(0, 8), input(9, 0))
  tree = tree_of(chain([0, 0]))
  expect tree.plan(turn_on: [mouse, line, input(1, 8)]) fails :not_a_source(named) and named == line
  expect tree.plan(turn_off: [mouse, line, input(1, 8)]) fails :not_a_source(named)
    and named == line
}

test "with no ids, no line is a source" {
  expect tree_of(Map()).plan(turn_on: [input(0, 0)]) fails refusal
    and "{refusal}" == "line 0:0 isn't a source"
}

test "a line that isn't a source is named first, and then a source that's in both lists" {
  tree = tree_of(chain([0, 0]))
  expect tree.plan([mouse, input(0, 2)], [mouse, input(0, 8)]) fails :not_a_source(Input {
    controller: 0,
    line: 2,
  })

  expect tree.plan([mouse], [mouse, input(0, 8)]) fails :not_a_source(Input {
    controller: 0,
    line: 8,
  })

  expect tree.plan([mouse, input(0, 1)], [input(0, 1), mouse]) fails :in_both_lists(Input {
    controller: 1,
    line: 4,
  })
}

test "a refusal names the line" {
  expect "{Refusal.not_a_source(input(0, 2))}" == "line 0:2 isn't a source"
  expect "{Refusal.in_both_lists(mouse)}" == "source 1:4 is to be turned both on and off"
}
