// What the two large scripts share. It has no main, so it isn't run as a script itself.

// The number of controllers on each board.
pub const size = 100_000

pub fn check(holds: Bool, what: Str) {
  if not holds { panic("expected {what}") }
}
