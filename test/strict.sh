#!/bin/sh
# Checks that a user's program can be released when it forbids panics and endless loops. Its release
# does its own proofs, which can fail though the package's pass. It runs in the package's folder.
set -eu

package=$PWD
folder=$(mktemp -d)
trap 'rm -r "$folder"' EXIT

stet new "$folder/user" tool empty
cd "$folder/user"
stet add "$package" local/cascade

# Releases the program in the given file, under the given lines.
release() {
  program=$1
  shift
  echo "Releasing $program under: $*"
  { printf '%s\n' "$@" ''; cat "$program"; } > src/main.stet
  stet release
}

# Prints README.md's first block in the given language.
readme_block() {
  awk -v fence="\`\`\`$1" '/^```/ { on = $0 == fence && !seen++; next } on' "$package/README.md"
}

expect_readme_output() {
  out/main > ../printed.txt
  readme_block text | diff - ../printed.txt && return
  echo "The README's example should print what the README shows."
  exit 1
}

readme_block stet > ../readme.stet
release ../readme.stet 'must not panic'
expect_readme_output
release ../readme.stet 'must terminate'
expect_readme_output
release ../readme.stet 'must not panic' 'must terminate'
expect_readme_output

# A release only proves the code that its program reaches. So this one makes every public call and
# prints every public type, with both kinds of lookup. A new call belongs here too.
cat > ../every_call.stet <<'END'
import local/cascade { ControllerId, Input, Line, LineCount, Snapshot, Tree }

data BusError {}

port Bus {
  registers_of(id: ControllerId) readonly -> Snapshot? fails BusError
}

type Simulator { board: Map<ControllerId, Snapshot> }

Simulator is Bus {
  fn registers_of(self, id: ControllerId) -> Snapshot? fails BusError {
    if id < 0 { fail BusError {} }
    @board.get(id)
  }
}

fn use_tree(tree: Tree, lines: [Input]) {
  Console.print("{tree.sources()} {tree.routes()} {tree.clashes}")
  for line in lines {
    if tree.route(line) is some(route) { Console.print("{route}") }
  }

  plan = tree.plan(lines, tree.sources().filter(source => source.line == 0)) catch refusal {
    Console.print("{refusal}")
    return
  }

  Console.print("{plan.writes} {plan.new_clashes} {plan.tree.plan(turn_off: lines).writes}")
}

fn main() {
  // The prover can assume nothing of the board or the lists, since they come from outside.
  numbers = Env.args().filter_map(arg => arg.to_int())
  lines = numbers.filter_map(n => Line.of(n).map(line => Input { controller: n / 2, line }))
  var board = Map<ControllerId, Snapshot>()
  for at, id in numbers {
    line_count = LineCount.of(id) else continue
    board[id] = Snapshot { parent: lines.get(at), mask: u32.wrap(id), vector_base: 0, line_count }
  }

  tree = cascade.build(numbers, id => board.get(id)) catch problem {
    Console.print("{problem}")
    return
  }

  use_tree(tree, lines)
  with Bus = Simulator { board } {
    use_tree(cascade.build(numbers, id => Bus.registers_of(id)), lines)
  }
}
END
release ../every_call.stet 'must not panic' 'must terminate'
