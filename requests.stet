// Checks the two lists that a plan is asked for, and says what they ask.

import ./registers { Input }
import ./wiring { Wiring }

// Why there's no plan. Of several faults, the first kind here is reported.
pub type Refusal =
  // The first line that isn't a source, taking the list to turn on first.
  | not_a_source(Input)
  // The first source to turn on that's also to be turned off.
  | in_both_lists(Input)

Refusal is Shown {
  fn text(self) -> Text {
    match self {
      :not_a_source(input) => "line {input} isn't a source"
      :in_both_lists(source) => "source {source} is to be turned both on and off"
    }
  }
}

pub fn check_lists(wiring: Wiring, turn_on: [Input], turn_off: [Input]) fails Refusal {
  claim succeeds == can_plan(wiring, turn_on, turn_off)
  claim if fails refusal { is_first_refusal(wiring, turn_on, turn_off, refusal) }

  if turn_on.find_where(input => not wiring.has_source(input)) is some(at) {
    fail :not_a_source(turn_on[at])
  }

  if turn_off.find_where(input => not wiring.has_source(input)) is some(at) {
    fail :not_a_source(turn_off[at])
  }

  unwanted = Set.of(turn_off)
  if turn_on.find_where(source => unwanted.has(source)) is some(at) {
    fail :in_both_lists(turn_on[at])
  }
}

// Both lists hold only sources, and no source is in both.
pub spec fn can_plan(wiring: Wiring, turn_on: [Input], turn_off: [Input]) -> Bool {
  (every input in turn_on { wiring.is_source(input) and not turn_off.has(input) })
    and every input in turn_off { wiring.is_source(input) }
}

// The refusal names the first line at fault, and the lists have no fault that's reported before it.
pub spec fn is_first_refusal(
  wiring: Wiring,
  turn_on: [Input],
  turn_off: [Input],
  refusal: Refusal,
) -> Bool {
  lines = turn_on + turn_off
  match refusal {
    :not_a_source(named) =>
      lines.find_where(input => not wiring.is_source(input)) is some(at) and lines[at] == named
    :in_both_lists(named) => (every input in lines { wiring.is_source(input) })
      and turn_on.find_where(source => turn_off.has(source)) is some(at)
      and turn_on[at] == named
  }
}

// The sources that should be live are those that were, with those turned on and without those
// turned off.
pub spec fn should_be_live(
  before: Wiring,
  turn_on: [Input],
  turn_off: [Input],
  input: Input,
) -> Bool {
  (before.is_live(input) or turn_on.has(input)) and not turn_off.has(input)
}

pub spec fn is_fulfilled(
  before: Wiring,
  turn_on: [Input],
  turn_off: [Input],
  after: Wiring,
) -> Bool {
  every input: Input {
    after.is_live(input) == should_be_live(before, turn_on, turn_off, input)
  }
}
