// Finds out why a PC's mouse has gone quiet. The board has two 8-line controllers, and the second
// feeds line 2 of the first.
import cascade { ControllerId, Input, Snapshot }

const primary = 0
const secondary = 1

const devices: List<(Text, Input)> = [
  ("timer", Input { controller: primary, line: 0 }),
  ("serial port", Input { controller: primary, line: 4 }),
  ("mouse", Input { controller: secondary, line: 4 }),
]

fn report(title: Str, board: Map<ControllerId, Snapshot>) {
  Console.print(title)
  tree = cascade.build(board.keys(), id => board.get(id)) catch problem {
    Console.print("  rejected: {problem}")
    return
  }

  for (name, source) in devices {
    route = tree.route(source) else panic("each device is on a line that no controller feeds")
    Console.print("  {name}: {route}")
  }

  for vector, sources in tree.clashes {
    Console.print("  vector 0x{vector.hex(2)} is shared by {sources}")
  }
}

fn main() {
  var board = Map<ControllerId, Snapshot>()
  board[primary] = Snapshot { parent: none, mask: 0b0000_0100, vector_base: 0x20, line_count: 8 }
  board[secondary] = Snapshot {
    parent: Input { controller: primary, line: 2 },
    mask: 0b1110_1111,
    vector_base: 0x20,
    line_count: 8,
  }

  report("As the firmware left it", board)

  board[primary].mask = 0
  report("With the cascade line unmasked", board)

  board[secondary].vector_base = 0x28
  report("With the second controller's vectors moved", board)

  board[secondary].parent = Input { controller: primary, line: 12 }
  report("With the second controller wired to a line that the first lacks", board)

  board[primary].parent = Input { controller: secondary, line: 0 }
  report("With the first controller wired back into the second", board)
}
