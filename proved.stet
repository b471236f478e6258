// The harms that must never happen, stated from a caller's side. Each function makes the calls that
// a user would, and its claims read the caller's own snapshots. Users can't import this file.
//
// Some claims here spell out a rule that others state through a term of boards.stet or faults.stet.
// That's on purpose: a slip in such a term could match a slip in the code, and these would catch
// it.

part proofs/proved

import ./boards { Board }
import ./cascade { ControllerId, Input, Plan, Problem, Refusal, Route, Snapshot, Tree, Vector }
import ./faults
import ./replay

// build's claims go by its lookup's answers, and this ties those to the Map.
fn look_up(ids: [ControllerId], board: Board) -> Tree fails Problem {
  claim cascade.answers_match(board)

  cascade.build(ids, id => board.get(id))
}

pub fn build_from(ids: [ControllerId], board: Board) -> Tree fails Problem {
  // The tree is of the caller's own snapshots, and a rejection is of a fault that they have.
  claim if succeeds { result.is_built_from(ids, board) }
  claim if fails problem { faults.is_first_fault(ids, board, problem) }

  // Sound wiring is never rejected, and nothing else is accepted.
  claim succeeds == faults.is_sound(ids, board)

  // A loop never gets into a tree, and is reported as one whatever else is wrong. This spells out
  // is_listed_loop.
  claim every chain: List<ControllerId> {
    if boards.is_loop(board, chain) and (every id in chain { ids.has(id) }) {
      fails :parent_loop(_)
    }
  }

  // The next three spell out parts of is_first_fault. A controller is never blamed for a snapshot
  // that it has.
  claim if fails :no_snapshot(id) { ids.has(id) and not board.has(id) }

  // Nobody is sent to look for a loop that isn't there.
  claim if fails :parent_loop(chain) { boards.is_loop(board, chain) }

  // Nor are they told to check the same controller twice.
  claim if fails :parent_loop(chain) {
    every i, id in chain { not chain[..i].has(id) }
  }

  look_up(ids, board)
}

// Real registers. The proofs assume nothing of the answers, so a read may fail, and two reads of
// one controller may differ.
pub port Bus {
  registers_of(id: ControllerId) readonly -> Snapshot? fails BusError
}

pub data BusError { code: Int }

// Each read so far gave what the board has.
spec fn bus_holds(board: Board) -> Bool {
  every Bus.registers_of(id) returned answer { answer == board.get(id) }
}

// As look_up does for a Map, this ties the lookup's answers to the bus.
fn read_bus(ids: [ControllerId], board: ProofOnly<Board>) -> Tree fails Problem | BusError
    uses Bus {
  claim if bus_holds(board) { cascade.answers_match(board) }

  cascade.build(ids, id => Bus.registers_of(id))
}

// board is only for the claims, which hold whichever one is passed. No controller is read twice, so
// every run has a board that the bus holds.
pub fn build_over_bus(ids: [ControllerId], board: ProofOnly<Board>) -> Tree fails Problem | BusError
    uses Bus {
  // Only listed controllers are read, none of them twice, and none after a read has failed.
  claim before Bus.registers_of(id) {
    ids.has(id) and Bus.registers_of(id) never called and Bus.registers_of never failed _
  }

  // Nothing is made up about a controller that wasn't read.
  claim if succeeds {
    every id in ids { Bus.registers_of(id) returned some(_) }
  }

  // Only a failed read keeps a listed controller from being read, so no fault can hide behind
  // another.
  claim if Bus.registers_of never failed _ {
    every id in ids { Bus.registers_of(id) returned _ }
  }

  // A loop among the registers that were read is reported as one, whatever else is wrong.
  claim if bus_holds(board) and Bus.registers_of never failed _ {
    every chain: List<ControllerId> {
      if faults.is_listed_loop(ids, board, chain) { fails Problem(:parent_loop(_)) }
    }
  }

  // The tree is of the registers that were read, and a rejection is of a fault that they have.
  claim if succeeds and bus_holds(board) { result.is_built_from(ids, board) }
  claim if fails Problem(problem) and bus_holds(board) {
    faults.is_first_fault(ids, board, problem)
  }

  // Sound wiring is never rejected, and nothing else is accepted.
  claim if bus_holds(board) and Bus.registers_of never failed _ {
    succeeds == faults.is_sound(ids, board)
  }

  // A failed read is never hidden, blamed on the wiring or made up.
  claim every Bus.registers_of failed error { fails BusError(passed_on) and passed_on == error }
  claim if fails BusError(error) { Bus.registers_of failed error }

  read_bus(ids, board)
}

// These hold however the snapshots were fetched, since each kind of lookup gives is_built_from.
pub proof fn answers_follow_board(tree: Tree, ids: [ControllerId], board: Board, source: Input) {
  require tree.is_built_from(ids, board)

  // No device is left out, and a line that's absent, or that a controller feeds, is never taken for
  // one.
  claim (tree.route(source) is not none)
    == (ids.has(source.controller)
      and is_real(board, source)
      and every id in ids { board.get(id)?.parent != source })
  claim tree.sources().has(source) == (tree.route(source) is not none)

  // Nobody is sent along a wire that isn't there. This and the next claim spell out is_path.
  claim if tree.route(source) is some(route) {
    route.path.first() == source and every i, hop in route.path {
      board.get(hop.controller) is some(snapshot) and snapshot.parent == route.path.get(i + 1)
    }
  }

  // Nor to a line that its controller doesn't have, whether by a path or by a clash.
  claim if tree.route(source) is some(route) {
    every hop in route.path { is_real(board, hop) }
  }

  claim every _, group in tree.clashes {
    if group.has(source) { is_real(board, source) }
  }

  // A device that works is never called masked, and nobody is sent to the wrong mask bit.
  claim if tree.route(source) is some(route) and route.outcome is :masked(blocker) {
    route.path.find_where(hop => not is_bit_clear(board, hop)) is some(at)
      and route.path[at] == blocker
  }

  // Nobody is told that an interrupt arrives when a mask on its way would stop it, or is given the
  // wrong vector.
  claim if tree.route(source) is some(route) and vector_of(route) is some(vector) {
    board.get(source.controller) is some(own)
      and vector == own.vector_base + source.line
      and every hop in route.path { is_bit_clear(board, hop) }
  }

  if tree.route(source) is some(route) { route_follows_board(tree, ids, board, route) }
}

// This spells out has_line.
spec fn is_real(board: Board, input: Input) -> Bool {
  board.get(input.controller) is some(snapshot) and 0 <= input.line < snapshot.line_count
}

// This spells out the opposite of is_masked, with other arithmetic.
spec fn is_bit_clear(board: Board, hop: Input) -> Bool {
  board.get(hop.controller) is some(snapshot) and (snapshot.mask & (u32(1) << hop.line)) == 0
}

// A handler never gets a second device's interrupts without both devices being warned.
pub fn two_routes(tree: Tree, a: Input, b: Input) -> (Route, Route)? {
  claim if a != b and result is some((first, second)) {
    if vector_of(first) is some(vector) and vector_of(second) == vector {
      first.outcome is :clashing(_)
        and second.outcome is :clashing(_)
        and tree.clashes.get(vector) is some(group)
        and group.has(a)
        and group.has(b)
    }
  }

  (try tree.route(a), try tree.route(b))
}

// Nobody is sent to move a vector that no other device is using.
pub proof fn clashes_are_real(tree: Tree, vector: Vector, source: Input) {
  claim if tree.clashes.get(vector) is some(group) { group.size > 1 and group[0] != group[1] }
  claim (tree.clashes.get(vector) is some(group) and group.has(source))
    == (tree.route(source) is some(route) and route.outcome == :clashing(vector))
}

// Returns a source's routes before and after a plan.
pub fn routes_around_plan(
  tree: Tree,
  turn_on: [Input],
  turn_off: [Input],
  source: Input,
) -> (Route?, Route?) fails Refusal {
  // No device vanishes or appears.
  claim if succeeds { (result.0 is none) == (result.1 is none) }

  // A device that nobody asked about neither goes quiet nor starts to interrupt, and keeps its
  // vector.
  claim if succeeds and result is (some(before), some(after)) {
    if turn_on.has(source) {
      vector_of(after) is not none
    } else if turn_off.has(source) {
      vector_of(after) is none
    } else {
      vector_of(after) == vector_of(before)
    }
  }

  (tree.route(source), tree.plan(turn_on, turn_off).tree.route(source))
}

// A plan never sends a second device's interrupts to a handler without warning of both devices.
// It returns the plan, and the two sources' routes in its tree, if the first was masked before.
pub fn plan_with_routes(
  tree: Tree,
  turn_on: [Input],
  turn_off: [Input],
  a: Input,
  b: Input,
) -> (Plan, Route, Route)? fails Refusal {
  claim if a != b and succeeds and result is some((plan, first, second)) {
    if vector_of(first) is some(vector) and vector_of(second) == vector {
      plan.new_clashes.get(vector) is some(group) and group.has(a) and group.has(b)
    }
  }

  if (try tree.route(a)).outcome is not :masked(_) { return none }
  plan = tree.plan(turn_on, turn_off)
  (first, second) = try two_routes(plan.tree, a, b)
  (plan, first, second)
}

// Once the caller has made the writes, the plan's tree is of the caller's own registers, so
// answers_follow_board holds of it as it would of a fresh build.
pub proof fn plan_follows_board(
  tree: Tree,
  ids: [ControllerId],
  board: Board,
  turn_on: [Input],
  turn_off: [Input],
  later: Board,
) {
  require tree.is_built_from(ids, board)
  claim if tree.plan(turn_on, turn_off) returns plan {
    if replay.produces(board, plan.writes, later) { plan.tree.is_built_from(ids, later) }
  }
}

spec fn vector_of(route: Route) -> Vector? {
  match route.outcome {
    :delivered(vector) | :clashing(vector) => vector
    :masked(_) => none
  }
}
