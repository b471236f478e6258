// Runs the package on boards far larger than real ones. Work that was quadratic in the depth, or a
// recursion along a chain, wouldn't get through these.
import cascade { ControllerId, Input, Problem, Snapshot }
import ./large_checks { check, size }

fn feeding(parent: ControllerId, vector_base: u32) -> Snapshot {
  Snapshot { parent: Input { controller: parent, line: 0 }, mask: 0, vector_base }
}

fn rejection(ids: [ControllerId], fetch: readonly fn(ControllerId) -> Snapshot?) -> Problem {
  _ = cascade.build(ids, fetch) catch problem { return problem }
  panic("expected a rejection")
}

fn main() {
  ids = List.filled_by(size, id => id)
  top = Snapshot { parent: none, mask: 0, vector_base: 0 }

  chain =
    cascade.build(ids, id => if id == size - 1 { top } else { feeding(id + 1, u32(32 * (id + 1))) })
  deepest = chain.route(Input { controller: 0, line: 5 }) else panic("expected a source")
  check(deepest.path.size == size and deepest.outcome == :delivered(37), "the whole chain")
  check(chain.clashes.is_empty(), "no clash in the chain")

  star = cascade.build(ids, id => if id == 0 { top } else { feeding(0, 0) })
  check(star.clashes.size == 32 and star.clashes[1].size == size, "every controller to clash")
  check(star.routes().size == 32 * size - 1, "a route for every source")

  ring = rejection(ids, id => feeding((id + 1) % size, 0))
  check(ring == :parent_loop(ids), "the whole ring to be named")

  // As many ids again have no snapshot, and they're listed first.
  absent = List.filled_by(size, id => size + id)
  hidden = rejection(absent + ids, id => if id < size { feeding((id + 1) % size, 0) } else { none })
  check(hidden == ring, "the ring to be named ahead of the missing snapshots")

  past_end = Input { controller: size - 2, line: 1 }
  narrow = rejection(ids, id => {
    if id == 0 { return Snapshot { ..top, line_count: 1 } }
    if id == size - 1 { return Snapshot { ..top, parent: past_end } }
    Snapshot { ..feeding(id - 1, 0), line_count: 1 }
  })

  check(narrow == :no_such_line(size - 1, past_end), "the last link of a narrow chain to be named")
}
