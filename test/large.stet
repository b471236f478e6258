// Runs the package on boards far larger than real ones. Work that was quadratic in the depth, or a
// recursion along a chain, wouldn't get through these.
import cascade { ControllerId, Input, Snapshot }

const size = 100_000

fn feeding(parent: ControllerId, vector_base: u32) -> Snapshot {
  Snapshot { parent: Input { controller: parent, line: 0 }, mask: 0, vector_base }
}

fn check(holds: Bool, what: Str) {
  if not holds { panic("expected {what}") }
}

fn main() {
  ids = List.filled_by(size, id => id)
  top = Snapshot { parent: none, mask: 0, vector_base: 0 }

  chain =
    cascade.build(ids, id => if id == size - 1 { top } else { feeding(id + 1, u32(32 * (id + 1))) })
  deepest = chain.route(Input { controller: 0, line: 5 }) else panic("expected a source")
  check(deepest.path.size == size and deepest.outcome == :delivered(37), "the whole chain")
  check(chain.clashes.is_empty(), "no clash in the chain")

  star = cascade.build(ids, id => if id == 0 { top } else { feeding(0, 0) })
  check(star.clashes.size == 32 and star.clashes[1].size == size, "every controller to clash")
  check(star.routes().size == 32 * size - 1, "a route for every source")

  _ = cascade.build(ids, id => feeding((id + 1) % size, 0)) catch :parent_loop(members) {
    check(members == ids, "the whole ring to be named")
    return
  }

  panic("expected the ring to be rejected")
}
