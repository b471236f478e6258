// A set of snapshots that is known to form one tree, and the paths through it.

import ./ordering { is_loop, is_one_lap, is_parents_first, parent_of, rank }
import ./registers { ControllerId, Input, Snapshot, Vector }

// Why a set of controllers doesn't form a tree. Of several faults, the first kind here is reported.
pub type Problem =
  // Each of these controllers is named once. It feeds the next, and the last feeds the first.
  | parent_loop(List<ControllerId>)
  // The first listed controller that has no snapshot.
  | no_snapshot(ControllerId)
  // A controller, and its parent, which wasn't listed.
  | unknown_parent(ControllerId, ControllerId)
  // Two controllers that have no parent. The processor sees only one.
  | two_roots(ControllerId, ControllerId)
  // A controller, and the line that it feeds, which its parent doesn't have.
  | no_such_line(ControllerId, Input)

Problem is Shown {
  fn text(self) -> Text {
    match self {
      :parent_loop(ids) => "the parent chain loops through controllers {ids}"
      :no_snapshot(id) => "controller {id} has no snapshot"
      :unknown_parent(id, parent) => "controller {id} feeds controller {parent}, which isn't listed"
      :two_roots(first, second) => "neither controller {first} nor controller {second} has a parent"
      :no_such_line(id, link) =>
        "controller {id} feeds line {link.line}, which controller {link.controller} doesn't have"
    }
  }
}

pub type Wiring {
  pub readonly snapshots: Map<ControllerId, Snapshot>,
  pub readonly order: List<ControllerId>,
  // The lines that a child's output feeds.
  cascade_lines: Set<Input>,
}
  claim every input: Input { @cascade_lines.has(input) == is_fed(@snapshots, input) }
  claim is_parents_first(@snapshots, @order)
  claim every id: ControllerId { @order.has(id) == @snapshots.has(id) }
  claim has_all_parents(@snapshots)
  claim has_one_root_at_most(@snapshots)
  claim has_all_fed_lines(@snapshots)

// snapshots has an entry for each listed controller that has a snapshot.
pub fn Wiring.new(listed: [ControllerId], snapshots: Map<ControllerId, Snapshot>) -> Wiring
    fails Problem {
  claim if succeeds { identical(result.snapshots, snapshots) }
  claim if fails problem { has_fault(listed, snapshots, problem) }
  claim (every id in listed { snapshots.has(id) }) or fails :parent_loop(_) | :no_snapshot(_)
  claim if fails :two_roots(_, _) { has_all_parents(snapshots) }
  claim if fails :no_such_line(_, _) {
    has_all_parents(snapshots) and has_one_root_at_most(snapshots)
  }

  claim every ids: List<ControllerId> {
    if is_loop(snapshots, ids) { fails :parent_loop(_) }
  }

  order = ordering.parents_first(snapshots) catch found { fail :parent_loop(found.controllers) }
  prove every ids: List<ControllerId> { not is_loop(snapshots, ids) } by {
    ordering.order_rules_out_loop(snapshots, order, ids)
  }

  if listed.find_where(id => not snapshots.has(id)) is some(at) { fail :no_snapshot(listed[at]) }

  var cascade_lines = Set<Input>()
  for id, snapshot in snapshots {
    invariant every input in cascade_lines { is_fed(snapshots, input) }
    invariant every other, child in snapshots {
      if child.parent is some(link) and not _rest.has(other) {
        snapshots.has(link.controller) and cascade_lines.has(link)
      }
    }

    link = snapshot.parent else continue
    if not snapshots.has(link.controller) { fail :unknown_parent(id, link.controller) }
    cascade_lines.add(link)
  }

  var root: ControllerId? = none
  for id, snapshot in snapshots {
    invariant if root is some(first) { is_root(snapshots, first) and not _rest.has(first) }
    invariant every other, _ in snapshots {
      if is_root(snapshots, other) { _rest.has(other) or root == other }
    }

    if snapshot.parent is not none { continue }
    if root is some(first) { fail :two_roots(first, id) }
    root = id
  }

  for id, snapshot in snapshots {
    link = snapshot.parent else continue
    if not snapshots[link.controller].has_line(link.line) { fail :no_such_line(id, link) }
  }

  Wiring { snapshots, order, cascade_lines }
}

// Returns the same wiring, with the mask bits of these lines set or cleared.
pub fn Wiring.with_bits(self, lines: Set<Input>, is_set: Bool) -> Wiring {
  proved require every input in lines { @snapshots.has(input.controller) }
  claim @changes_to(result, lines, is_set)

  var snapshots = @snapshots
  for input in lines {
    invariant every other: Input {
      is_masked(snapshots, other)
        == if lines.has(other) and not _rest.has(other) {
          is_set
        } else {
          is_masked(@snapshots, other)
        }
    }

    snapshots[input.controller] = snapshots[input.controller].with_bit(input.line, is_set)
  }

  proof masks_leave_wires(@snapshots, snapshots)
  changed = Wiring { snapshots, order: @order, cascade_lines: @cascade_lines }
  prove every input: Input { changed.path_from(input) == @path_from(input) } by {
    masks_leave_path(self, changed, input)
  }

  changed
}

pub fn Wiring.has_source(self, input: Input) -> Bool {
  claim result == @is_source(input)

  snapshot = @snapshots.get(input.controller) else return false
  snapshot.has_line(input.line) and not @cascade_lines.has(input)
}

pub fn Wiring.sources(self) -> List<Input> {
  claim every input: Input { result.has(input) == @is_source(input) }
  claim result.all_distinct(input => input)

  var sources = List<Input>()
  for controller, snapshot in @snapshots {
    invariant every input: Input {
      sources.has(input) == (@is_source(input) and not _rest.has(input.controller))
    }

    spec before = sources
    for line in 0..snapshot.line_count {
      invariant every input: Input {
        sources.has(input)
          == (before.has(input)
            or (@is_source(input) and input.controller == controller and input.line < line))
      }

      input = Input { controller, line }
      if @has_source(input) { sources.push(input) }
    }
  }

  sources
}

// Returns the input, and then each parent's line that it passes through.
pub fn Wiring.path(self, input: Input) -> List<Input> {
  require @snapshots.has(input.controller)
  claim result == @path_from(input)

  var path = List<Input>(), hop = input
  loop {
    decreases rank(@order, hop.controller)
    invariant @snapshots.has(hop.controller)
    invariant path + @path_from(hop) == @path_from(input)

    proof ordering.parent_ranks_lower(@snapshots, @order, hop.controller)
    path.push(hop)
    hop = @snapshots[hop.controller].parent else return path
  }
}

// Returns the sources that nothing masks. It doesn't walk their paths, which would take quadratic
// time on a deep chain.
pub fn Wiring.unmasked_sources(self) -> List<Input> {
  claim every input: Input {
    result.has(input) == (@is_source(input) and @is_clear(input))
  }

  claim result.all_distinct(input => input)

  cut_off = @cut_off_controllers()
  @sources().filter(source => not @masks(source) and not cut_off.has(source.controller))
}

// Returns the controllers whose output is masked somewhere above them.
fn Wiring.cut_off_controllers(self) -> Set<ControllerId> {
  claim every id: ControllerId { result.has(id) == @is_cut_off(id) }

  var cut_off = Set<ControllerId>()
  for at, id in @order {
    invariant every other: ControllerId {
      cut_off.has(other) == (@order[..at].has(other) and @is_cut_off(other))
    }

    link = @snapshots[id].parent else continue
    if @masks(link) or cut_off.has(link.controller) { cut_off.add(id) }
  }

  cut_off
}

pub fn Wiring.masks(self, input: Input) -> Bool {
  require @snapshots.has(input.controller)
  claim result == is_masked(@snapshots, input)

  @snapshots[input.controller].masks(input.line)
}

// Returns the vector that a line has if nothing masks it.
pub fn Wiring.vector(self, input: Input) -> Vector {
  require @snapshots.has(input.controller)

  @snapshots[input.controller].vector(input.line)
}

// Claims use this, and code uses has_source. If a `proved require` reached the package's own code,
// its proof would suppose that the code returns. A user's `must not panic` or `must terminate`
// then couldn't be proved, as test/strict.sh would show.
pub spec fn Wiring.is_source(self, input: Input) -> Bool {
  has_line(@snapshots, input) and not is_fed(@snapshots, input)
}

// Whether a line is a source that reaches the processor with this vector.
pub spec fn Wiring.delivers(self, input: Input, vector: Int) -> Bool {
  @is_source(input)
    and @is_clear(input)
    and vector == @snapshots[input.controller].vector_base + input.line
}

pub spec fn Wiring.is_live(self, input: Input) -> Bool { @is_source(input) and @is_clear(input) }

pub spec fn Wiring.is_clear(self, input: Input) -> Bool {
  every hop in @path_from(input) { not is_masked(@snapshots, hop) }
}

spec fn Wiring.is_cut_off(self, id: ControllerId) -> Bool {
  @snapshots.get(id) is some(snapshot) and snapshot.parent is some(link) and not @is_clear(link)
}

pub spec fn Wiring.path_from(self, input: Input) -> [Input] {
  decreases rank(@order, input.controller)
  claim result.size > 0 and result[0] == input
  claim if has_line(@snapshots, input) { is_path(@snapshots, result) }

  snapshot = @snapshots.get(input.controller) else return [input]
  link = snapshot.parent else return [input]
  proof ordering.parent_ranks_lower(@snapshots, @order, input.controller)
  [input] + @path_from(link)
}

// The other wiring has these lines' bits set or cleared, and is otherwise the same.
pub spec fn Wiring.changes_to(self, other: Wiring, lines: Set<Input>, is_set: Bool) -> Bool {
  @has_same_wires(other) and every input: Input {
    is_masked(other.snapshots, input)
      == if lines.has(input) { is_set } else { is_masked(@snapshots, input) }
  }
}

pub spec fn Wiring.has_same_wires(self, other: Wiring) -> Bool {
  differ_only_in_masks(@snapshots, other.snapshots)
    and (every input: Input { other.is_source(input) == @is_source(input) })
    and every input: Input { other.path_from(input) == @path_from(input) }
}

pub spec fn differ_only_in_masks(
  a: Map<ControllerId, Snapshot>,
  b: Map<ControllerId, Snapshot>,
) -> Bool {
  every id: ControllerId {
    if a.get(id) is some(snapshot) {
      b.get(id) is some(other) and other == Snapshot { ..snapshot, mask: other.mask }
    } else {
      not b.has(id)
    }
  }
}

proof fn masks_leave_wires(a: Map<ControllerId, Snapshot>, b: Map<ControllerId, Snapshot>) {
  require differ_only_in_masks(a, b)
  claim every id: ControllerId { b.has(id) == a.has(id) }
  claim every id: ControllerId { parent_of(b, id) == parent_of(a, id) }
  claim every input: Input { is_fed(b, input) == is_fed(a, input) }
  claim every input: Input { has_line(b, input) == has_line(a, input) }
  claim if has_all_parents(a) { has_all_parents(b) }
  claim if has_one_root_at_most(a) { has_one_root_at_most(b) }
  claim if has_all_fed_lines(a) { has_all_fed_lines(b) }
}

proof fn masks_leave_path(a: Wiring, b: Wiring, input: Input) {
  require differ_only_in_masks(a.snapshots, b.snapshots)
  decreases rank(a.order, input.controller)
  claim b.path_from(input) == a.path_from(input)

  if a.snapshots.get(input.controller)?.parent is some(link) {
    ordering.parent_ranks_lower(a.snapshots, a.order, input.controller)
    masks_leave_path(a, b, link)
  }
}

// Each hop is a line that its controller has. That controller feeds the next hop, and the last is
// the one that the processor sees.
pub spec fn is_path(snapshots: Map<ControllerId, Snapshot>, hops: [Input]) -> Bool {
  every i, hop in hops {
    snapshots.get(hop.controller) is some(snapshot)
      and hop.line < snapshot.line_count
      and snapshot.parent == hops.get(i + 1)
  }
}

pub spec fn has_line(snapshots: Map<ControllerId, Snapshot>, input: Input) -> Bool {
  snapshots.get(input.controller) is some(snapshot) and input.line < snapshot.line_count
}

// Whether a line's own bit is set in its controller's mask word.
pub spec fn is_masked(snapshots: Map<ControllerId, Snapshot>, input: Input) -> Bool {
  snapshots.get(input.controller) is some(snapshot) and (snapshot.mask >> input.line) % 2 == 1
}

pub spec fn is_fed(snapshots: Map<ControllerId, Snapshot>, input: Input) -> Bool {
  any _, snapshot in snapshots { snapshot.parent == input }
}

// Whether the snapshots really have the problem.
pub spec fn has_fault(
  listed: [ControllerId],
  snapshots: Map<ControllerId, Snapshot>,
  problem: Problem,
) -> Bool {
  match problem {
    :parent_loop(ids) => is_one_lap(snapshots, ids)
    :no_snapshot(id) =>
      listed.find_where(other => not snapshots.has(other)) is some(at) and listed[at] == id
    :unknown_parent(id, parent) => parent_of(snapshots, id) == parent and not snapshots.has(parent)
    :two_roots(a, b) => a != b and is_root(snapshots, a) and is_root(snapshots, b)
    :no_such_line(id, link) => snapshots.get(id)?.parent == link and not has_line(snapshots, link)
  }
}

pub spec fn has_all_parents(snapshots: Map<ControllerId, Snapshot>) -> Bool {
  every _, snapshot in snapshots {
    if snapshot.parent is some(link) { snapshots.has(link.controller) }
  }
}

pub spec fn has_all_fed_lines(snapshots: Map<ControllerId, Snapshot>) -> Bool {
  every _, snapshot in snapshots {
    if snapshot.parent is some(link) { has_line(snapshots, link) }
  }
}

pub spec fn has_one_root_at_most(snapshots: Map<ControllerId, Snapshot>) -> Bool {
  every a, _ in snapshots {
    every b, _ in snapshots {
      if is_root(snapshots, a) and is_root(snapshots, b) { a == b }
    }
  }
}

pub spec fn is_root(snapshots: Map<ControllerId, Snapshot>, id: ControllerId) -> Bool {
  snapshots.get(id) is some(snapshot) and snapshot.parent is none
}
