// A slow model of planning. It's written from the spec, and shares only types with the package.
import /boards { Board }
import /cascade { ControllerId, Input, Write }
import /helpers { input }
import ./trees { live_sources, path_of }

// Returns the board before any of the writes, and then after each of them.
pub fn boards_through(board: Board, writes: [Write]) -> List<Board> {
  var now = copy board, boards: List<Board> = [board]
  for write in writes {
    now[write.controller].mask = write.after
    boards.push(now)
  }

  boards
}

pub fn board_after(board: Board, writes: [Write]) -> Board {
  boards_through(board, writes)[writes.size]
}

// Returns the sources that should be live after a plan.
pub fn wanted_sources(was_live: Set<Input>, turn_on: [Input], turn_off: [Input]) -> Set<Input> {
  was_live.union(Set.of(turn_on)).difference(Set.of(turn_off))
}

// Looks at what's live after each write.
pub fn is_safe_to_stop(board: Board, writes: [Write], turn_on: [Input], turn_off: [Input]) -> Bool {
  was_live = Set.of(live_sources(board))
  wanted = wanted_sources(was_live, turn_on, turn_off)
  for stop in boards_through(board, writes)[1..] {
    live = Set.of(live_sources(stop))
    if not was_live.union(wanted).has_all(live) { return false }
    if not live.has_all(was_live.intersection(wanted)) { return false }
    if live.has_any(Set.of(turn_off)) and live.has_any(wanted.difference(was_live)) { return false }
  }

  true
}

// Returns the writes that set or clear these lines' bits.
fn writes_of_bits(board: Board, lines: [Input], is_set: Bool) -> List<Write> {
  var writes = List<Write>()
  for controller, snapshot in board {
    before = snapshot.mask
    var after = before
    for line in 0..32 {
      was_set = Int(before) / 2.pow(line) % 2 == 1
      if lines.has(input(controller, line)) and was_set != is_set { after ^= u32(2.pow(line)) }
    }

    if after != before { writes.push(Write { controller, before, after }) }
  }

  writes
}

// Returns the writes that set bits and those that clear bits, with nothing folded.
pub fn unfolded_writes(
  board: Board,
  turn_on: [Input],
  turn_off: [Input],
) -> (List<Write>, List<Write>) {
  live = live_sources(board)
  on_paths = turn_on.flat_map(source => path_of(board, source))
  cleared = board_after(board, writes_of_bits(board, on_paths, false))
  var to_set = turn_off.filter(source => live.has(source))
  for source in live_sources(cleared) {
    if live.has(source) or turn_on.has(source) { continue }
    apart = path_of(board, source).filter(hop => not on_paths.has(hop))
    to_set.push(apart[apart.size - 1])
  }

  setting = writes_of_bits(board, to_set, true)
  (setting, writes_of_bits(board_after(board, setting), on_paths, false))
}

// Returns the three groups of writes, with every controller's two folded, apart from these.
pub fn fold(setting: [Write], clearing: [Write], twice: [ControllerId]) -> List<Write> {
  folded = setting.filter(write => not twice.has(write.controller)).filter_map(first => {
    second = try clearing.first_where(write => write.controller == first.controller)
    Write { ..first, after: second.after }
  })

  ids = folded.map(write => write.controller)
  setting.filter(write => not ids.has(write.controller))
    + folded
    + clearing.filter(write => not ids.has(write.controller))
}

pub fn written_twice(writes: [Write]) -> List<ControllerId> {
  writes.group_by(write => write.controller).filter((_, own) => own.size > 1).keys()
}

// Tries folding each controller in turn, with the later ones still written twice.
pub fn writes_for(board: Board, turn_on: [Input], turn_off: [Input]) -> List<Write> {
  (setting, clearing) = unfolded_writes(board, turn_on, turn_off)
  var twice = written_twice(setting + clearing)
  for id, _ in board {
    if not twice.has(id) { continue }
    others = twice.filter(other => other != id)
    if is_safe_to_stop(board, fold(setting, clearing, others), turn_on, turn_off) { twice = others }
  }

  fold(setting, clearing, twice)
}
