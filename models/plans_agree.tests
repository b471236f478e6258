// Compares plans with the model in plans.tests.
import random
import /boards { Board }
import /cascade { Input, Plan, Write }
import /helpers { child, input, root, tree_of }
import ./drawing { Attached, Children, drawn_tree, shuffled }
import ./plans
import ./trees

fn expect_right_plan(board: Board, turn_on: [Input], turn_off: [Input]) {
  plan = tree_of(board).plan(turn_on, turn_off)
  expect plans.is_safe_to_stop(board, plan.writes, turn_on, turn_off)
  expect_right_folds(board, plan.writes, turn_on, turn_off)
  expect plan.writes == plans.writes_for(board, turn_on, turn_off)
  expect_right_before_words(board, plan.writes)
  expect_right_ending(board, plan, turn_on, turn_off)
  expect_undoable(board, plan.writes)
}

// No second write is needless. Folding adds no write, and changes no controller's last word.
fn expect_right_folds(board: Board, writes: [Write], turn_on: [Input], turn_off: [Input]) {
  (setting, clearing) = plans.unfolded_writes(board, turn_on, turn_off)
  twice = plans.written_twice(writes)
  for id in twice {
    shorter = plans.fold(setting, clearing, twice.filter(other => other != id))
    expect not plans.is_safe_to_stop(board, shorter, turn_on, turn_off)
  }

  expect writes.size <= setting.size + clearing.size
  expect Map.of(writes, write => (write.controller, write.after))
    == Map.of(setting + clearing, write => (write.controller, write.after))
}

fn expect_right_before_words(board: Board, writes: [Write]) {
  boards = plans.boards_through(board, writes)
  for at, write in writes { expect boards[at][write.controller].mask == write.before }
}

// The writes leave the wanted sources live, and the plan has the tree and clashes of a fresh build.
fn expect_right_ending(board: Board, plan: Plan, turn_on: [Input], turn_off: [Input]) {
  was_live = Set.of(trees.live_sources(board))
  last = plans.board_after(board, plan.writes)
  expect Set.of(trees.live_sources(last)) == plans.wanted_sources(was_live, turn_on, turn_off)

  fresh = tree_of(last)
  expect plan.tree.routes() == fresh.routes()
  expect plan.tree.clashes.entry_list() == fresh.clashes.entry_list()
  expect plan.new_clashes.entry_list()
    == fresh.clashes.entry_list().filter(clash => not was_live.has_all(Set.of(clash.value)))
}

// Writing each earlier word, from last to first, undoes the plan.
fn expect_undoable(board: Board, writes: [Write]) {
  undoing =
    writes.reversed().map(write => Write { ..write, before: write.after, after: write.before })
  expect plans.board_after(board, writes + undoing) == board
}

test "any plan agrees with the model, and is safe to stop after any write" (
  top: Attached,
  children: Children,
  seed: u32,
  on_picks: List<u16>,
  off_picks: List<u16>,
) {
  board = drawn_tree(top, children, seed)
  sources = trees.sources(board)
  turn_on = on_picks.map(pick => sources[Int(pick) % sources.size])
  turn_off = off_picks.map(pick => sources[Int(pick) % sources.size])
  if turn_on.first_where(source => turn_off.has(source)) is some(first) {
    expect tree_of(board).plan(turn_on, turn_off) fails :in_both_lists(named) and named == first
  }

  expect_right_plan(board, turn_on, turn_off.filter(source => not turn_on.has(source)))
}

// Drawn boards seldom have a long branch that's open all the way, so this tries each state of a
// small one. Controllers 1, 2 and 3 are a chain below line 0 of the top, which 4 feeds too.
test "every plan for one or two sources of a small board agrees with the model" {
  first = each(0..5)
  for bits in 0..2.pow(8) {
    board = Map.of_pairs([
      (3, child(2, 0, u32(bits % 2), 3, lines: 1)),
      (1, child(0, 0, u32(bits / 2 % 4), 0, lines: 2)),
      (0, root(u32(bits / 8 % 4), 0, lines: 2)),
      (2, child(1, 0, u32(bits / 32 % 4), 2, lines: 2)),
      (4, child(0, 0, u32(bits / 128), 1, lines: 1)),
    ])

    sources = trees.sources(board)
    for second in sources {
      expect_right_plan(board, [sources[first], second], [])
      if second != sources[first] { expect_right_plan(board, [sources[first]], [second]) }
    }
  }
}

// Whether a fold is safe depends on the order of the ids, and on what the other controllers do. So
// this tries each order of a chain and of a fork, with their links open or masked. Each controller
// may turn its masked source on, and turn its other one on or off.
test "plans for three controllers in any order agree with the model" {
  last_link = each(input(1, 2), input(0, 2))
  order = each([0, 1, 2], [0, 2, 1], [1, 0, 2], [1, 2, 0], [2, 0, 1], [2, 1, 0])
  for links in 0..4 {
    // Each controller's line 0 is masked and its line 1 isn't. Line 2 is for its children.
    snapshots = [
      root(u32(1 + 4 * (links % 2)), 0, lines: 3),
      child(0, 2, u32(1 + 4 * (links / 2)), 3, lines: 3),
      child(last_link.controller, last_link.line, 1, 6, lines: 2),
    ]

    board = Map.of(order, id => (id, snapshots[id]))
    for code in 0..6.pow(3) {
      var turn_on = List<Input>(), turn_off = List<Input>()
      for id in 0..3 {
        choice = code / 6.pow(id) % 6
        if choice % 2 == 1 { turn_on.push(input(id, 0)) }
        if choice / 2 == 1 { turn_on.push(input(id, 1)) }
        if choice / 2 == 2 { turn_off.push(input(id, 1)) }
      }

      expect_right_plan(board, turn_on, turn_off)
    }
  }
}

// In a larger tree, one controller's two writes can decide another's, and that one a third's. Few
// drawn plans have that many bits to set and clear, so these boards are made to.
test "plans that keep many controllers busy agree with the model" (seed: u32) {
  var rng = random.new(seed)
  for _ in 0..10 {
    // Line 0 is masked and line 1 isn't. Children feed line 2, which is usually masked.
    var board: Board = Map(), turn_on = List<Input>(), turn_off = List<Input>()
    for id in 0..4 + rng.below(5) {
      mask: u32 = if rng.below(4) == 0 { 0b001 } else { 0b101 }
      parent = max(0, id - 1 - rng.below(3))
      board[id] = if id == 0 { root(mask, 0, 3) } else { child(parent, 2, mask, 0, 3) }
      if rng.below(2) == 0 { turn_on.push(input(id, 0)) }
      match rng.below(4) {
        0 => turn_on.push(input(id, 1))
        1 | 2 => turn_off.push(input(id, 1))
        else => {}
      }
    }

    expect_right_plan(shuffled(board, edit rng), turn_on, turn_off)
  }
}
