// Finds out why a PC's mouse has gone quiet, and brings it back. The board has two 8-line
// controllers, and the second feeds line 2 of the first.
import cascade { ControllerId, Input, Snapshot }

const primary = 0
const secondary = 1
const mouse = Input { controller: secondary, line: 4 }

const devices: List<(Text, Input)> = [
  ("timer", Input { controller: primary, line: 0 }),
  ("serial port", Input { controller: primary, line: 4 }),
  ("mouse", mouse),
]

fn report(title: Str, board: Map<ControllerId, Snapshot>) {
  Console.print(title)
  tree = cascade.build(board.keys(), id => board.get(id)) catch problem {
    Console.print("  rejected: {problem}")
    return
  }

  for (name, source) in devices {
    route = tree.route(source) else panic("each device is on a line that no controller feeds")
    Console.print("  {name}: {route}")
  }

  for vector, sources in tree.clashes {
    Console.print("  vector 0x{vector.hex(2)} is shared by {sources}")
  }
}

fn turn_on_mouse(edit board: Map<ControllerId, Snapshot>) {
  Console.print("The plan to turn the mouse on")
  plan = cascade.build(board.keys(), id => board.get(id)).plan(turn_on: [mouse])
  for write in plan.writes {
    Console.print("  write to controller {write}")
    board[write.controller].mask = write.after
  }

  for vector, sources in plan.new_clashes {
    Console.print("  vector 0x{vector.hex(2)} will be shared by {sources}")
  }
}

fn main() {
  var board = Map<ControllerId, Snapshot>()
  board[primary] = Snapshot { parent: none, mask: 0b0000_0100, vector_base: 0x20, line_count: 8 }
  board[secondary] = Snapshot {
    parent: Input { controller: primary, line: 2 },
    mask: 0b0001_0000,
    vector_base: 0x20,
    line_count: 8,
  }

  report("As the firmware left it", board)

  turn_on_mouse(edit board)
  report("After the plan's writes", board)

  board[secondary].vector_base = 0x28
  report("With the second controller's vectors moved", board)

  board[secondary].parent = Input { controller: primary, line: 12 }
  report("With the second controller wired to a line that the first lacks", board)

  board[primary].parent = Input { controller: secondary, line: 0 }
  report("With the first controller wired back into the second", board)
}
