// Works out which mask bits to change, and the writes that change them.

import ./registers { Input, Write }
import ./wiring { Wiring }

// Why there's no plan.
pub type Refusal =
  // The first line that isn't a source.
  | not_a_source(Input)

Refusal is Shown {
  fn text(self) -> Text {
    match self {
      :not_a_source(input) => "line {input} isn't a source"
    }
  }
}

pub fn check_lists(wiring: Wiring, turn_off: [Input]) fails Refusal {
  for input in turn_off {
    if not wiring.is_source(input) { fail :not_a_source(input) }
  }
}

// Returns the writes, and the wiring that they leave. live is the sources that nothing masks.
pub fn plan_writes(before: Wiring, live: Set<Input>, turn_off: [Input]) -> (List<Write>, Wiring) {
  to_set = Set.of(turn_off.filter(source => live.has(source)))
  after = before.with_bits(to_set, true)
  (writes_between(before, after), after)
}

// Returns a write for each controller whose mask word differs, in the order of the listed ids.
fn writes_between(earlier: Wiring, later: Wiring) -> List<Write> {
  var writes = List<Write>()
  for controller, snapshot in earlier.snapshots {
    after = later.snapshots[controller].mask
    if after != snapshot.mask {
      writes.push(Write { controller, before: snapshot.mask, after })
    }
  }

  writes
}
