// Compares the package with a slow model, which is written from the spec and shares no code with
// it.
import random
import ./cascade {
  ControllerId, Input, Line, LineCount, Outcome, Problem, Route, Snapshot, Tree, Write,
}
import ./helpers { Bus, FakeBus, child, input, read_tree, root, tree_of }

type Board = List<(ControllerId, Snapshot)>

const unlisted = 4

fn snapshot_of(board: Board, id: ControllerId) -> Snapshot? {
  (try board.first_where(entry => entry.0 == id)).1
}

// Returns one lap of the loop that a controller is on, or none if it isn't on one.
fn lap_from(board: Board, start: ControllerId) -> List<ControllerId>? {
  var lap = List<ControllerId>(), id = start
  for _ in board {
    lap.push(id)
    id = try snapshot_of(board, id)?.parent?.controller
    if id == start { return lap }
  }

  none
}

fn path_of(board: Board, source: Input) -> List<Input> {
  var path: List<Input> = [source]
  while snapshot_of(board, path[path.size - 1].controller)?.parent is some(up) { path.push(up) }
  path
}

// The routes as they'd be if vectors couldn't clash.
fn lone_routes(board: Board) -> List<Route> {
  var routes = List<Route>()
  for (id, own) in board {
    for line in 0..own.line_count {
      source = input(id, line)
      if board.any(entry => entry.1.parent == source) { continue }
      path = path_of(board, source)
      var outcome: Outcome = :delivered(Int(own.vector_base) + line)
      for hop in reverse path {
        mask = snapshot_of(board, hop.controller)?.mask else panic("the board is a tree")
        if Int(mask) / 2.pow(hop.line) % 2 == 1 { outcome = :masked(hop) }
      }

      routes.push(Route { source, path, outcome })
    }
  }

  routes
}

// Reads the board through a port. Each id is listed twice, and the bus also has a controller that
// isn't listed. Neither should make any difference.
fn tree_over_bus(board: Board) -> Tree {
  ids = board.map(entry => entry.0)
  with Bus = FakeBus { board: Map.of_pairs(board + [(unlisted, root())]) } {
    read_tree(ids + ids.reversed())
  }
}

fn expect_agreement(board: Board) {
  lone = lone_routes(board)
  var routes = copy lone, clashes = Map<Int, List<Input>>()
  for edit route in routes {
    :delivered(vector) = route.outcome else continue
    sharers = lone.filter(other => other.outcome == :delivered(vector)).map(other => other.source)
    if sharers.size > 1 {
      clashes[vector] = sharers
      route.outcome = :clashing(vector)
    }
  }

  for tree in [tree_of(Map.of_pairs(board)), tree_over_bus(board)] {
    expect tree.routes() == routes
    expect tree.clashes == clashes
    for (id, _) in board {
      for line in 0..32 {
        source = input(id, line)
        expect tree.route(source) == routes.first_where(route => route.source == source)
      }
    }
  }
}

// Bases are close together, so that vectors often clash.
data Attached { parent_pick: u8, line: Line, mask: u32, base: u8, lines: LineCount }
type Children = List<Attached> where it.size <= 10

fn board_of(top: Attached, children: [Attached], seed: u32) -> Board {
  var board: Board = [(0, root(top.mask, top.base, top.lines))]
  for i, added in children {
    (parent, above) = board[Int(added.parent_pick) % board.size]
    line = added.line % above.line_count
    board.push((-7 * (i + 1), child(parent, line, added.mask, added.base, added.lines)))
  }

  var rng = random.new(seed)
  rng.shuffle(edit board)
  board
}

test "any tree agrees with the model" (top: Attached, children: Children, seed: u32) {
  expect_agreement(board_of(top, children, seed))
}

// A parent is one of the four, or 4, which isn't listed, or 5, which stands for having none.
// Controller n feeds line n. If they're narrow, that's also the last line that it has itself.
test "every way to wire four controllers is accepted or rejected as the model says" {
  are_narrow = each(false, true)
  for code in 0..6.pow(4) {
    parents = List.filled_by(4, id => code / 6.pow(id) % 6)
    board: Board = List.filled_by(4, id => {
      mask = ~u32(0b11 << id)
      lines = if are_narrow { id + 1 } else { 32 }
      (
        id,
        if parents[id] == 5 {
          root(mask, 0, lines)
        } else {
          child(parents[id], id, mask, 0, lines)
        },
      )
    })

    has_loop = board.any(entry => lap_from(board, entry.0) is not none)
    is_tree = not has_loop and not parents.has(4) and parents.count(parent => parent == 5) == 1
    miswired = [0, 1, 2, 3].first_where(id => are_narrow and parents[id] < id)
    _ = tree_of(Map.of_pairs(board)) catch problem {
      expect not is_tree or miswired is not none
      expect tree_over_bus(board) fails same and same == problem
      match problem {
        :parent_loop(ids) => expect ids.first() is some(first) and lap_from(board, first) == ids
        :unknown_parent(id, parent) => expect not has_loop and parents[id] == 4 and parent == 4
        :two_roots(a, b) => expect not has_loop and a != b and parents[a] == 5 and parents[b] == 5
        :no_such_line(id, link) =>
          expect is_tree and id == miswired and link == input(parents[id], id)
        :no_snapshot(_) => panic("every listed controller has a snapshot")
      }

      continue
    }

    expect is_tree and miswired is none
    expect_agreement(board)
  }
}

// Returns the first fault of a board that has no loop. The board is the listed controllers that
// have snapshots, in their order.
fn first_fault(ids: [ControllerId], board: Board) -> Problem? {
  for id in ids {
    if snapshot_of(board, id) is none { return :no_snapshot(id) }
  }

  links = board.filter_map(((id, own)) => own.parent.map(link => (id, link)))
  for (id, link) in links {
    if not ids.has(link.controller) { return :unknown_parent(id, link.controller) }
  }

  if board.filter(entry => entry.1.parent is none) is [a, b, ..] { return :two_roots(a.0, b.0) }
  for (id, link) in links {
    parent = snapshot_of(board, link.controller) else panic("each parent has a snapshot")
    if link.line >= parent.line_count { return :no_such_line(id, link) }
  }

  none
}

// There are few ids, so that repeats and loops are common, and so are several faults at once.
type FewIds = Int where 0 <= it < 5
data Wired { id: FewIds, parent: FewIds?, line: Line, lines: LineCount }

test "any ids on any board are each read once, and rejected for their first fault" (
  ids: List<FewIds>,
  wired: List<Wired>,
) {
  held = Map.of(wired, one => {
    snapshot = if one.parent is some(parent) {
      child(parent, one.line, lines: one.lines)
    } else {
      root(lines: one.lines)
    }

    (Int(one.id), snapshot)
  })

  listed = ids.map(id => Int(id))
  once_each = Set.of(listed).keys()
  board: Board = once_each.filter_map(id => held.get(id).map(snapshot => (id, snapshot)))
  with Bus = FakeBus { board: held } {
    if board.any(entry => lap_from(board, entry.0) is not none) {
      expect read_tree(listed) fails :parent_loop(lap)
        and lap.first() is some(first)
        and lap_from(board, first) == lap
    } else if first_fault(listed, board) is some(fault) {
      expect read_tree(listed) fails problem and problem == fault
    } else {
      expect read_tree(listed).sources() == lone_routes(board).map(route => route.source)
    }

    expect Bus.registers_of.calls.map(call => call.args.id) == once_each
  }
}

fn live_sources(board: Board) -> List<Input> {
  lone_routes(board).filter(route => route.outcome is not :masked(_)).map(route => route.source)
}

// Returns the writes that set or clear these lines' bits, and makes them.
fn change_bits(edit board: Board, lines: [Input], is_set: Bool) -> List<Write> {
  var writes = List<Write>()
  for edit entry in board {
    before = entry.1.mask
    for line in 0..32 {
      was_set = Int(before) / 2.pow(line) % 2 == 1
      if lines.has(input(entry.0, line)) and was_set != is_set { entry.1.mask ^= u32(2.pow(line)) }
    }

    after = entry.1.mask
    if after != before { writes.push(Write { controller: entry.0, before, after }) }
  }

  writes
}

// Returns the writes that set bits and those that clear bits, with nothing folded.
fn unfolded_writes(
  board: Board,
  turn_on: [Input],
  turn_off: [Input],
) -> (List<Write>, List<Write>) {
  live = live_sources(board)
  on_paths = turn_on.flat_map(source => path_of(board, source))
  var cleared = copy board, to_set = turn_off.filter(source => live.has(source))
  _ = change_bits(edit cleared, on_paths, false)
  for source in live_sources(cleared) {
    if live.has(source) or turn_on.has(source) { continue }
    apart = path_of(board, source).filter(hop => not on_paths.has(hop))
    to_set.push(apart[apart.size - 1])
  }

  var changed = copy board
  setting = change_bits(edit changed, to_set, true)
  (setting, change_bits(edit changed, on_paths, false))
}

// Returns the three groups of writes, with every controller's two folded, apart from these.
fn fold(setting: [Write], clearing: [Write], kept_apart: [ControllerId]) -> List<Write> {
  folded = setting.filter(write => not kept_apart.has(write.controller)).filter_map(first => {
    second = try clearing.first_where(write => write.controller == first.controller)
    Write { ..first, after: second.after }
  })

  ids = folded.map(write => write.controller)
  setting.filter(write => not ids.has(write.controller))
    + folded
    + clearing.filter(write => not ids.has(write.controller))
}

// Makes the writes one at a time, and looks at what's live after each.
fn is_safe_to_stop(board: Board, writes: [Write], turn_on: [Input], turn_off: [Input]) -> Bool {
  before = Set.of(live_sources(board))
  wanted = before.union(Set.of(turn_on)).difference(Set.of(turn_off))
  var now = copy board
  for write in writes {
    edit entry = now.first_where(entry => entry.0 == write.controller) else panic("it's listed")
    entry.1.mask = write.after

    live = Set.of(live_sources(now))
    if not before.union(wanted).has_all(live) { return false }
    if not live.has_all(before.intersection(wanted)) { return false }
    if live.has_any(Set.of(turn_off)) and live.has_any(wanted.difference(before)) { return false }
  }

  true
}

fn written_twice(writes: [Write]) -> List<ControllerId> {
  writes.group_by(write => write.controller).filter((_, own) => own.size > 1).keys()
}

// Tries folding each controller in turn, with the later ones still written twice.
fn writes_for(board: Board, turn_on: [Input], turn_off: [Input]) -> List<Write> {
  (setting, clearing) = unfolded_writes(board, turn_on, turn_off)
  var kept_apart = written_twice(setting + clearing)
  for (id, _) in board {
    if not kept_apart.has(id) { continue }
    others = kept_apart.filter(other => other != id)
    if is_safe_to_stop(board, fold(setting, clearing, others), turn_on, turn_off) {
      kept_apart = others
    }
  }

  fold(setting, clearing, kept_apart)
}

fn expect_safe_plan(board: Board, turn_on: [Input], turn_off: [Input]) {
  plan = tree_of(Map.of_pairs(board)).plan(turn_on, turn_off)
  expect is_safe_to_stop(board, plan.writes, turn_on, turn_off)

  // No second write is needless.
  (setting, clearing) = unfolded_writes(board, turn_on, turn_off)
  twice = written_twice(plan.writes)
  for id in twice {
    shorter = fold(setting, clearing, twice.filter(other => other != id))
    expect not is_safe_to_stop(board, shorter, turn_on, turn_off)
  }

  expect plan.writes == writes_for(board, turn_on, turn_off)

  // Folding adds no write, and changes no controller's last word.
  expect plan.writes.size <= setting.size + clearing.size
  expect Map.of(plan.writes, write => (write.controller, write.after))
    == Map.of(setting + clearing, write => (write.controller, write.after))

  var now = copy board
  for write in plan.writes {
    edit entry = now.first_where(entry => entry.0 == write.controller) else panic("it's listed")
    expect entry.1.mask == write.before
    entry.1.mask = write.after
  }

  before = Set.of(live_sources(board))
  wanted = before.union(Set.of(turn_on)).difference(Set.of(turn_off))
  expect Set.of(live_sources(now)) == wanted
  fresh = tree_of(Map.of_pairs(now))
  expect plan.tree.routes() == fresh.routes()
  expect plan.tree.clashes.entry_list() == fresh.clashes.entry_list()
  expect plan.new_clashes.entry_list()
    == fresh.clashes.entry_list().filter(clash => not before.has_all(Set.of(clash.value)))

  // Writing each earlier word, from last to first, undoes the plan.
  for write in reverse plan.writes {
    edit entry = now.first_where(entry => entry.0 == write.controller) else panic("it's listed")
    entry.1.mask = write.before
  }

  expect now == board
}

test "any plan agrees with the model, and is safe to stop after any write" (
  top: Attached,
  children: Children,
  seed: u32,
  on_picks: List<u16>,
  off_picks: List<u16>,
) {
  board = board_of(top, children, seed)
  sources = lone_routes(board).map(route => route.source)
  turn_on = on_picks.map(pick => sources[Int(pick) % sources.size])
  turn_off = off_picks.map(pick => sources[Int(pick) % sources.size])
  if turn_on.first_where(source => turn_off.has(source)) is some(first) {
    expect tree_of(Map.of_pairs(board)).plan(turn_on, turn_off) fails :in_both_lists(named)
      and named == first
  }

  expect_safe_plan(board, turn_on, turn_off.filter(source => not turn_on.has(source)))
}

// Drawn boards seldom have a long branch that's open all the way, so this tries each state of a
// small one. Controllers 1, 2 and 3 are a chain below line 0 of the top, which 4 feeds too.
test "every plan for one or two sources of a small board agrees with the model" {
  first = each(0..5)
  for bits in 0..2.pow(8) {
    board: Board = [
      (3, child(2, 0, u32(bits % 2), 3, lines: 1)),
      (1, child(0, 0, u32(bits / 2 % 4), 0, lines: 2)),
      (0, root(u32(bits / 8 % 4), 0, lines: 2)),
      (2, child(1, 0, u32(bits / 32 % 4), 2, lines: 2)),
      (4, child(0, 0, u32(bits / 128), 1, lines: 1)),
    ]

    sources = lone_routes(board).map(route => route.source)
    for second in sources {
      expect_safe_plan(board, [sources[first], second], [])
      if second != sources[first] { expect_safe_plan(board, [sources[first]], [second]) }
    }
  }
}

// Whether a fold is safe depends on the order of the ids, and on what the other controllers do. So
// this tries each order of a chain and of a fork, with their links open or masked. Each controller
// may turn its masked source on, and turn its other one on or off.
test "plans for three controllers in any order agree with the model" {
  last_link = each(input(1, 2), input(0, 2))
  order = each([0, 1, 2], [0, 2, 1], [1, 0, 2], [1, 2, 0], [2, 0, 1], [2, 1, 0])
  for links in 0..4 {
    // Each controller's line 0 is masked and its line 1 isn't. Line 2 is for its children.
    snapshots = [
      root(u32(1 + 4 * (links % 2)), 0, lines: 3),
      child(0, 2, u32(1 + 4 * (links / 2)), 3, lines: 3),
      child(last_link.controller, last_link.line, 1, 6, lines: 2),
    ]

    board: Board = order.map(id => (id, snapshots[id]))
    for code in 0..6.pow(3) {
      var turn_on = List<Input>(), turn_off = List<Input>()
      for id in 0..3 {
        choice = code / 6.pow(id) % 6
        if choice % 2 == 1 { turn_on.push(input(id, 0)) }
        if choice / 2 == 1 { turn_on.push(input(id, 1)) }
        if choice / 2 == 2 { turn_off.push(input(id, 1)) }
      }

      expect_safe_plan(board, turn_on, turn_off)
    }
  }
}

// In a larger tree, one controller's two writes can decide another's, and that one a third's. Few
// drawn plans have that many bits to set and clear, so these boards are made to.
test "plans that keep many controllers busy agree with the model" (seed: u32) {
  var rng = random.new(seed)
  for _ in 0..10 {
    // Line 0 is masked and line 1 isn't. Children feed line 2, which is usually masked.
    var board: Board = [], turn_on = List<Input>(), turn_off = List<Input>()
    for id in 0..4 + rng.below(5) {
      mask: u32 = if rng.below(4) == 0 { 0b001 } else { 0b101 }
      parent = max(0, id - 1 - rng.below(3))
      board.push((id, if id == 0 { root(mask, 0, 3) } else { child(parent, 2, mask, 0, 3) }))
      if rng.below(2) == 0 { turn_on.push(input(id, 0)) }
      match rng.below(4) {
        0 => turn_on.push(input(id, 1))
        1 | 2 => turn_off.push(input(id, 1))
        else => {}
      }
    }

    rng.shuffle(edit board)
    expect_safe_plan(board, turn_on, turn_off)
  }
}
