// The controller format: what one controller's registers hold, and what they mean for its lines.

// A controller can have one input line for each bit of its mask word.
pub const max_lines = 32

pub type ControllerId = Int
pub type Line = Int where 0 <= it < max_lines
pub type LineCount = Int where 1 <= it <= max_lines

// This is wider than a vector base, so that adding a line to one never wraps.
pub type Vector = Int

// One input line of one controller.
pub data Input { controller: ControllerId, line: Line }

Input is Shown {
  fn text(self) -> Text { "{@controller}:{@line}" }
}

pub data Snapshot {
  // The parent and the parent's line that this controller's output feeds. It's none for the
  // controller that the processor sees.
  parent: Input?,
  // If bit n is set, line n is blocked. Bit 0 is the least significant.
  mask: u32,
  // The vector of line 0.
  vector_base: u32,
  // The controller has only the lines below this. The other bits of its mask mean nothing.
  line_count: LineCount = max_lines,
}

pub fn Snapshot.has_line(self, line: Line) -> Bool { line < @line_count }

pub fn Snapshot.masks(self, line: Line) -> Bool {
  claim result == ((@mask >> line) % 2 == 1)

  (@mask & (u32(1) << line)) != 0
}

// Returns the snapshot with one line's mask bit set or cleared.
pub fn Snapshot.with_bit(self, line: Line, is_set: Bool) -> Snapshot {
  claim result == Snapshot { ..self, mask: result.mask }
  claim every other: Line {
    ((result.mask >> other) % 2 == 1)
      == if other == line { is_set } else { (@mask >> other) % 2 == 1 }
  }

  bit = u32(1) << line
  Snapshot { ..self, mask: if is_set { @mask | bit } else { @mask & ~bit } }
}

pub fn Snapshot.vector(self, line: Line) -> Vector {
  claim result == @vector_base + line

  Int(@vector_base) + line
}

// A write of one controller's whole mask word.
pub data Write {
  controller: ControllerId,
  // The word that the controller holds just before the write.
  before: u32,
  // The word to write.
  after: u32,
}

Write is Shown {
  fn text(self) -> Text { "{@controller}: 0x{@before.hex(2)} to 0x{@after.hex(2)}" }
}
