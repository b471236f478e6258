// Builds a tree of cascaded interrupt controllers from register snapshots, and works out where each
// source's interrupt goes. It also plans the mask writes that turn sources on and off.

pub module

must be proved
must not panic
must terminate

import ./boards { Board, is_masked, is_path }
import ./faults
import ./planning
import ./registers
import ./replay
import ./requests
import ./wiring { Wiring }

pub type ControllerId = registers.ControllerId
pub type Line = registers.Line
pub type LineCount = registers.LineCount
pub type Vector = registers.Vector
pub type Input = registers.Input
pub type Snapshot = registers.Snapshot
pub type Problem = faults.Problem
pub type Write = registers.Write
pub type Refusal = requests.Refusal

pub type Outcome =
  // It reaches the processor, and no other source does with this vector.
  | delivered(Vector)
  // It reaches the processor, but shares this vector. The tree's clashes say with which sources.
  | clashing(Vector)
  // It has no vector. This is the first line on its path whose mask bit is set.
  | masked(Input)

Outcome is Shown {
  fn text(self) -> Text {
    match self {
      :delivered(vector) => "vector 0x{vector.hex(2)}"
      :clashing(vector) => "vector 0x{vector.hex(2)}, which clashes"
      :masked(at) => "masked by controller {at.controller} at line {at.line}"
    }
  }
}

pub data Route {
  source: Input,
  // The source, and then each parent's line, up to the controller that the processor sees. It goes
  // all the way even if the source is masked.
  path: List<Input>,
  outcome: Outcome,
}

Route is Shown {
  fn text(self) -> Text { "{@path.map(hop => "{hop}").join(" -> ")}, {@outcome}" }
}

// The controllers as they were when their snapshots were fetched.
pub type Tree {
  wiring: Wiring,
  // Each vector that several live sources share, with all of those sources. A source is live if
  // nothing on its path is masked.
  pub readonly clashes: Map<Vector, List<Input>>,
}
  claim lists_clashes(@wiring, @clashes)

// What to write to turn some sources on and others off, and what comes of it.
pub data Plan {
  // Make these in order.
  writes: List<Write>,
  // The tree once all of the writes are made.
  tree: Tree,
  // Each of that tree's clashes that includes a source which wasn't live before, with all of its
  // sources.
  new_clashes: Map<Vector, List<Input>>,
}

// Fetches each listed controller's snapshot, once, and builds their tree. fetch returns none for a
// controller that it doesn't know, and a failure of its own passes through to the caller.
pub fn build<E>(ids: [ControllerId], fetch: readonly fn(ControllerId) -> Snapshot? fails E) -> Tree
    fails Problem | E {
  // These go by the answers that fetch gave. A claim that called fetch itself wouldn't cover a
  // lookup that reads a port or fails.
  claim before ask(id, _) { ids.has(id) and not ask(id) called }
  claim if succeeds {
    every board: Board {
      if answers_match(board) {
        result.is_built_from(ids, board) and faults.is_sound(ids, board)
      }
    }
  }

  claim if fails Problem(problem) {
    every board: Board {
      if answers_match(board) { faults.is_first_fault(ids, board, problem) }
    }
  }

  snapshots = fetch_all(ids, fetch)
  prove every board: Board {
    if answers_match(board) { boards.is_listed_part(snapshots, ids, board) }
  }

  checked = Wiring(ids, snapshots) catch problem {
    prove every board: Board {
      if answers_match(board) { faults.is_first_fault(ids, board, problem) }
    } by {
      faults.faults_carry_over(snapshots, ids, board)
    }

    fail problem
  }

  // Soundness carries over from the fetched snapshots to the board, as a fault does.
  prove every board: Board {
    if answers_match(board) { faults.is_sound(ids, board) }
  } by {
    faults.faults_carry_over(snapshots, ids, board)
  }

  Tree { clashes: find_clashes(checked), wiring: checked }
}

// Returns the snapshots that there are. It reads on past a missing one, since the rest may hold a
// loop.
fn fetch_all<E>(ids: [ControllerId], fetch: readonly fn(ControllerId) -> Snapshot? fails E) -> Board
    fails E {
  claim if succeeds {
    every id, snapshot in result { ids.has(id) and ask(id) returned some(snapshot) }
  }

  claim if succeeds {
    every id in ids { result.has(id) or ask(id) returned none }
  }

  var snapshots = Board(), missing = Set<ControllerId>()
  for id in ids {
    if snapshots.has(id) or missing.has(id) { continue }
    if ask(id, fetch) is some(snapshot) { snapshots[id] = snapshot } else { missing.add(id) }
  }

  snapshots
}

// A claim can't name the calls of a parameter, so every call of fetch goes through here.
fn ask<E>(id: ControllerId, fetch: readonly fn(ControllerId) -> Snapshot? fails E) -> Snapshot?
    fails E {
  fetch(id)
}

// Each answer that fetch has given is what the board has. No id is fetched twice, so there's always
// such a board, even if the registers change while they're being read.
pub spec fn answers_match(board: Board) -> Bool {
  every ask(id, _) returned answer { answer == board.get(id) }
}

fn find_clashes(checked: Wiring) -> Map<Vector, List<Input>> {
  claim lists_clashes(checked, result)

  live = checked.live_sources()
  var groups = live.group_by(source => checked.vector(source))
  prove every _, group in groups { group.all_distinct(source => source) }
  prove every vector, group in groups {
    every source: Input { group.has(source) == checked.delivers(source, vector) }
  }

  prove every vector: Vector {
    every source: Input {
      if checked.delivers(source, vector) { groups.has(vector) and groups[vector].has(source) }
    }
  }

  groups.retain((_, sources) => sources.size > 1)

  groups
}

// Returns every line that no controller feeds, in the order of the listed ids, and then by line.
pub fn Tree.sources(self) -> List<Input> {
  claim every input: Input { result.has(input) == @wiring.is_source(input) }
  claim result.all_distinct(input => input)

  @wiring.sources()
}

// Returns the route of each of the sources, in their order.
pub fn Tree.routes(self) -> List<Route> {
  claim if @sources() returns sources {
    result.size == sources.size
      and every i, route in result { route.source == sources[i] and @is_right(route) }
  }

  @sources().map(source => @trace(source))
}

// Returns none if the line isn't a source: a child feeds it, or its controller doesn't have it or
// wasn't listed.
pub fn Tree.route(self, source: Input) -> Route? {
  claim (result is not none) == @wiring.is_source(source)
  claim if result is some(route) { route.source == source and @is_right(route) }

  if @wiring.has_source(source) { @trace(source) } else { none }
}

fn Tree.trace(self, source: Input) -> Route {
  require @wiring.has_source(source)
  claim result.source == source and @is_right(result)

  path = @wiring.path(source)
  if path.find_where(hop => @wiring.masks(hop)) is some(at) {
    return Route { source, outcome: :masked(path[at]), path }
  }

  vector = @wiring.vector(source)
  Route {
    source,
    path,
    outcome: if @clashes.has(vector) { :clashing(vector) } else { :delivered(vector) },
  }
}

// Plans the writes that turn these sources on and off, and leave every other source live or masked
// as it is. A source is live if nothing on its path is masked. It writes nothing itself.
pub fn Tree.plan(self, turn_on: [Input] = [], turn_off: [Input] = []) -> Plan fails Refusal {
  claim succeeds == requests.can_plan(@wiring, turn_on, turn_off)
  claim if fails refusal {
    requests.is_first_refusal(@wiring, turn_on, turn_off, refusal)
  }

  claim if succeeds {
    requests.is_fulfilled(@wiring, turn_on, turn_off, result.tree.wiring)
  }

  claim if succeeds {
    replay.produces(@wiring.snapshots, result.writes, result.tree.wiring.snapshots)
      and replay.each_changes_its_word(@wiring.snapshots, result.writes)
  }

  claim if succeeds { @lists_new_clashes(result) }
  claim if succeeds {
    every count in 0..=result.writes.size {
      planning.is_safe_stop(@wiring, result.writes[..count], turn_off, result.tree.wiring)
    }
  }

  requests.check_lists(@wiring, turn_on, turn_off)
  was_live = Set.of(@wiring.live_sources())
  (writes, after) = planning.plan_writes(@wiring, was_live, turn_on, turn_off)
  clashes = find_clashes(after)
  new_clashes = find_new_clashes(clashes, was_live)
  Plan { writes, tree: Tree { wiring: after, clashes }, new_clashes }
}

fn find_new_clashes(
  clashes: Map<Vector, List<Input>>,
  was_live: Set<Input>,
) -> Map<Vector, List<Input>> {
  claim every vector: Vector {
    if clashes.get(vector) is some(group) and (any source in group { not was_live.has(source) }) {
      result.get(vector) == group
    } else {
      not result.has(vector)
    }
  }

  clashes.filter((_, sources) => sources.any(source => not was_live.has(source)))
}

// The tree has the snapshot of each listed controller, unchanged, and no others.
pub spec fn Tree.is_built_from(self, ids: [ControllerId], board: Board) -> Bool {
  faults.has_snapshots(ids, board) and boards.is_listed_part(@wiring.snapshots, ids, board)
}

// What the package promises of a route.
pub spec fn Tree.is_right(self, route: Route) -> Bool {
  snapshots = @wiring.snapshots
  path = route.path
  own = snapshots.get(route.source.controller) else return false
  if path.first() != route.source or not is_path(snapshots, path) { return false }
  own_vector = own.vector_base + route.source.line
  first_masked = path.find_where(hop => is_masked(snapshots, hop))
  match route.outcome {
    :masked(blocker) => first_masked is some(at) and blocker == path[at]
    :delivered(vector) => first_masked is none and vector == own_vector and not @clashes.has(vector)
    :clashing(vector) => first_masked is none
      and vector == own_vector
      and @clashes.get(vector) is some(group)
      and group.has(route.source)
  }
}

// The new clashes are just those of the plan's tree that have a source which isn't live in this
// one.
spec fn Tree.lists_new_clashes(self, plan: Plan) -> Bool {
  every vector: Vector {
    if plan.tree.clashes.get(vector) is some(group)
        and (any source in group { not @wiring.is_live(source) }) {
      plan.new_clashes.get(vector) == group
    } else {
      not plan.new_clashes.has(vector)
    }
  }
}

// Each group is exactly the sources that deliver its vector, and there's a group for just those
// vectors that two sources deliver.
spec fn lists_clashes(checked: Wiring, clashes: Map<Vector, List<Input>>) -> Bool {
  (every vector, group in clashes {
    group.size > 1
      and group.all_distinct(source => source)
      and every source: Input { group.has(source) == checked.delivers(source, vector) }
  })
    and every vector: Vector {
      every a: Input {
        every b: Input {
          if a != b and checked.delivers(a, vector) and checked.delivers(b, vector) {
            clashes.has(vector)
          }
        }
      }
    }
}
