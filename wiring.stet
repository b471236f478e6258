// A set of snapshots that is known to form one tree, and the paths through it.

part proofs/wiring

import ./boards { Board, differ_only_in_masks, has_line, is_fed, is_masked, is_path, parent_of }
import ./faults { Problem, feeds_real_lines, has_no_second_root, lists_parents }
import ./ordering { is_parents_first, rank }
import ./registers { ControllerId, Input, Vector }

pub type Wiring {
  pub readonly snapshots: Board,
  // The controllers, with each parent before its children.
  pub readonly order: List<ControllerId>,
  // The lines that a child's output feeds.
  fed_lines: Set<Input>,
}
  claim every input: Input { @fed_lines.has(input) == is_fed(@snapshots, input) }
  claim is_parents_first(@snapshots, @order)
  claim every id: ControllerId { @order.has(id) == @snapshots.has(id) }
  claim lists_parents(@order, @snapshots)
  claim has_no_second_root(@order, @snapshots)
  claim feeds_real_lines(@order, @snapshots)

// snapshots has an entry for each listed controller that has a snapshot.
pub fn Wiring.new(ids: [ControllerId], snapshots: Board) -> Wiring fails Problem {
  proved require every id, _ in snapshots { ids.has(id) }
  claim if succeeds {
    identical(result.snapshots, snapshots) and faults.is_sound(ids, snapshots)
  }

  claim if fails problem { faults.is_first_fault(ids, snapshots, problem) }

  order = faults.check(ids, snapshots)
  Wiring { snapshots, order, fed_lines: fed_lines_of(snapshots) }
}

fn fed_lines_of(snapshots: Board) -> Set<Input> {
  claim every input: Input { result.has(input) == is_fed(snapshots, input) }

  var lines = Set<Input>()
  for _, snapshot in snapshots {
    invariant every input in lines { is_fed(snapshots, input) }
    invariant every id, child in snapshots {
      if child.parent is some(link) and not _rest.has(id) { lines.has(link) }
    }

    if snapshot.parent is some(link) { lines.add(link) }
  }

  lines
}

// Returns the same wiring, with the mask bits of these lines set or cleared.
pub fn Wiring.with_bits(self, lines: Set<Input>, is_set: Bool) -> Wiring {
  proved require every input in lines { @snapshots.has(input.controller) }
  claim @changes_to(result, lines, is_set)

  var snapshots = @snapshots
  for input in lines {
    invariant every other: Input {
      is_masked(snapshots, other)
        == if lines.has(other) and not _rest.has(other) {
          is_set
        } else {
          is_masked(@snapshots, other)
        }
    }

    snapshots[input.controller] = snapshots[input.controller].with_bit(input.line, is_set)
  }

  proof masks_leave_wires(@order, @snapshots, snapshots)
  changed = Wiring { snapshots, order: @order, fed_lines: @fed_lines }
  prove every input: Input { changed.path_from(input) == @path_from(input) } by {
    masks_leave_path(self, changed, input)
  }

  changed
}

pub fn Wiring.has_source(self, input: Input) -> Bool {
  claim result == @is_source(input)

  snapshot = @snapshots.get(input.controller) else return false
  snapshot.has_line(input.line) and not @fed_lines.has(input)
}

pub fn Wiring.sources(self) -> List<Input> {
  claim every input: Input { result.has(input) == @is_source(input) }
  claim result.all_distinct(input => input)

  var sources = List<Input>()
  for controller, snapshot in @snapshots {
    invariant every input: Input {
      sources.has(input) == (@is_source(input) and not _rest.has(input.controller))
    }

    spec before = sources
    for line in 0..snapshot.line_count {
      invariant every input: Input {
        sources.has(input)
          == (before.has(input)
            or (@is_source(input) and input.controller == controller and input.line < line))
      }

      input = Input { controller, line }
      if @has_source(input) { sources.push(input) }
    }
  }

  sources
}

// Returns the input, and then each parent's line that it passes through.
pub fn Wiring.path(self, input: Input) -> List<Input> {
  require @snapshots.has(input.controller)
  claim result == @path_from(input)

  var path = List<Input>(), hop = input
  loop {
    decreases rank(@order, hop.controller)
    invariant @snapshots.has(hop.controller)
    invariant path + @path_from(hop) == @path_from(input)

    proof ordering.parent_ranks_lower(@snapshots, @order, hop.controller)
    path.push(hop)
    hop = @snapshots[hop.controller].parent else return path
  }
}

// Returns the live sources. It doesn't walk their paths, which would take quadratic
// time on a deep chain.
pub fn Wiring.live_sources(self) -> List<Input> {
  claim every input: Input { result.has(input) == @is_live(input) }

  claim result.all_distinct(input => input)

  cut_off = @cut_off_controllers()
  @sources().filter(source => not @masks(source) and not cut_off.has(source.controller))
}

// Returns the controllers whose output is masked somewhere above them.
fn Wiring.cut_off_controllers(self) -> Set<ControllerId> {
  claim every id: ControllerId { result.has(id) == @is_cut_off(id) }

  var cut_off = Set<ControllerId>()
  for at, id in @order {
    invariant every other: ControllerId {
      cut_off.has(other) == (@order[..at].has(other) and @is_cut_off(other))
    }

    link = @snapshots[id].parent else continue
    if @masks(link) or cut_off.has(link.controller) { cut_off.add(id) }
  }

  cut_off
}

pub fn Wiring.masks(self, input: Input) -> Bool {
  require @snapshots.has(input.controller)
  claim result == is_masked(@snapshots, input)

  @snapshots[input.controller].masks(input.line)
}

// Returns the vector that a line has if nothing masks it.
pub fn Wiring.vector(self, input: Input) -> Vector {
  require @snapshots.has(input.controller)

  @snapshots[input.controller].vector(input.line)
}

// Claims use this, and code uses has_source. If a `proved require` reached the package's own code,
// its proof would suppose that the code returns. A user's `must not panic` or `must terminate`
// then couldn't be proved, as test/strict.sh would show.
pub spec fn Wiring.is_source(self, input: Input) -> Bool {
  has_line(@snapshots, input) and not is_fed(@snapshots, input)
}

// Whether a line is a live source that has this vector.
pub spec fn Wiring.delivers(self, input: Input, vector: Int) -> Bool {
  @is_live(input) and vector == @snapshots[input.controller].vector_base + input.line
}

pub spec fn Wiring.is_live(self, input: Input) -> Bool {
  @is_source(input) and @has_open_path(input)
}

// Nothing on the line's path is masked. Unlike is_live, it also suits a line that a child feeds.
pub spec fn Wiring.has_open_path(self, input: Input) -> Bool {
  every hop in @path_from(input) { not is_masked(@snapshots, hop) }
}

spec fn Wiring.is_cut_off(self, id: ControllerId) -> Bool {
  @snapshots.get(id) is some(snapshot)
    and snapshot.parent is some(link)
    and not @has_open_path(link)
}

pub spec fn Wiring.path_from(self, input: Input) -> [Input] {
  decreases rank(@order, input.controller)
  claim result.size > 0 and result[0] == input
  claim if has_line(@snapshots, input) { is_path(@snapshots, result) }

  snapshot = @snapshots.get(input.controller) else return [input]
  link = snapshot.parent else return [input]
  proof ordering.parent_ranks_lower(@snapshots, @order, input.controller)
  [input] + @path_from(link)
}

// The other wiring has these lines' bits set or cleared, and is otherwise the same.
pub spec fn Wiring.changes_to(self, other: Wiring, lines: Set<Input>, is_set: Bool) -> Bool {
  @has_same_wires(other) and every input: Input {
    is_masked(other.snapshots, input)
      == if lines.has(input) { is_set } else { is_masked(@snapshots, input) }
  }
}

pub spec fn Wiring.has_same_wires(self, other: Wiring) -> Bool {
  differ_only_in_masks(@snapshots, other.snapshots)
    and (every input: Input { other.is_source(input) == @is_source(input) })
    and every input: Input { other.path_from(input) == @path_from(input) }
}
