// Plans for boards far larger than real ones. Walking each source's whole path, or searching one
// list for each item of the other, wouldn't get through these.
import cascade { ControllerId, Input, Snapshot, Tree, Write }
import ./large_checks { check, size }

// Each controller feeds line 0 of the next, so controller 0 is the deepest. No vector is shared.
fn chain(mask_of: readonly fn(ControllerId) -> u32, is_top_first: Bool = false) -> Tree {
  ids = List.filled_by(size, at => if is_top_first { size - 1 - at } else { at })
  cascade.build(ids, id => Snapshot {
    parent: if id == size - 1 { none } else { Input { controller: id + 1, line: 0 } },
    mask: mask_of(id),
    vector_base: u32(32 * id),
  })
}

fn turn_on_everything() {
  tree = chain(_ => 0xffff_ffff)
  plan = tree.plan(turn_on: tree.sources())
  check(
    plan.writes
      == List.filled_by(size, id => Write { controller: id, before: 0xffff_ffff, after: 0 }),
    "every mask to be cleared",
  )
  check(plan.new_clashes.is_empty(), "no clash in the chain")
}

fn swap_halves() {
  tree = chain(_ => 0xaaaa_aaaa)
  sources = tree.sources()
  plan = tree.plan(sources.filter(s => s.line % 2 == 1), sources.filter(s => s.line % 2 == 0))

  // The first folded write turns sources on, so every other controller has to turn its own off
  // before that.
  check(plan.writes.size == 2 * size - 1, "two writes for each controller but the first")
  check(plan.writes[size - 1].controller == 0, "the folded write to be in the middle")
  check(plan.writes[2 * size - 2].after == 0x5555_5554, "the cascade line to stay open")
}

fn hold_back_a_chain() {
  tree = chain(id => if id == size - 1 { 1 } else { 0 })
  plan = tree.plan(turn_on: [Input { controller: size - 2, line: 1 }])
  check(
    plan.writes == [
      Write { controller: size - 2, before: 0, after: 0xffff_fffd },
      Write { controller: size - 1, before: 1, after: 0 },
    ],
    "one write to hold back the rest of the chain",
  )
}

// Each controller has bystanders to mask, and a bit to clear. Children are listed before their
// parents, so each folded write is in time.
fn fold_a_chain() {
  plan = chain(_ => 1).plan(turn_on: [Input { controller: 0, line: 0 }])
  check(
    plan.writes == List.filled_by(size, id => Write {
      controller: id,
      before: 1,
      after: if id == size - 1 { 0 } else { 0xffff_fffe },
    }),
    "one write for each controller",
  )
}

// Every controller has bystanders to mask, and a source to turn on. The top's folded write opens
// the upper half of the chain, which is too soon for that half. Its last controller then keeps the
// lower half shut, so all of those are folded.
fn fold_half_a_chain() {
  half = size / 2
  tree = chain(id => if id == size - 1 or id == half { 0b11 } else { 0b10 }, is_top_first: true)
  plan = tree.plan(
    turn_on: List.filled_by(size, id => Input { controller: id, line: 1 }),
    turn_off: [Input { controller: size - 1, line: 2 }],
  )

  written_twice = List.filled_by(half - 1, at => size - 2 - at)
  folded = [size - 1] + List.filled_by(half, at => half - 1 - at)
  check(
    plan.writes.map(write => write.controller) == written_twice + folded + written_twice,
    "two writes for each controller of the upper half but the top, and one for the rest",
  )
}

fn clash_everywhere() {
  star = cascade.build(List.filled_by(size, id => id), id => Snapshot {
    parent: if id == 0 { none } else { Input { controller: 0, line: 0 } },
    mask: 0xffff_ffff,
    vector_base: 0,
  })

  plan = star.plan(turn_on: star.sources())
  check(plan.new_clashes.size == 32 and plan.new_clashes[1].size == size, "every source to clash")
}

fn main() {
  turn_on_everything()
  swap_halves()
  hold_back_a_chain()
  fold_a_chain()
  fold_half_a_chain()
  clash_everywhere()
}
