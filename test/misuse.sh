#!/bin/sh
# Checks that the compiler refuses a user's program if its lookup could change the snapshots, or if
# it writes an impossible line count. No claim or ordinary test can show that, since each has to
# compile. It runs in the package's folder.
set -eu

mkdir -p tmp
folder=$(mktemp -d tmp/misuse.XXXXXX)
trap 'rm -r "$folder"' EXIT

# Checks a program that has the given statement, and leaves the compiler's words in $report. A call
# of a port is only judged once its provider is known, so the statement is in an export.
check() {
  cat > "$folder/user.stet" <<END
import cascade { ControllerId, Problem, Snapshot }

pub port Bus {
  peek(id: ControllerId) readonly -> Snapshot?
  read_and_clear(id: ControllerId) -> Snapshot?
}

pub fn acknowledge(id: ControllerId) -> Snapshot? { Bus.read_and_clear(id) }

type Simulator { board: Map<ControllerId, Snapshot> }

Simulator is Bus {
  fn peek(self, id: ControllerId) -> Snapshot? { @board.get(id) }
  fn read_and_clear(edit self, id: ControllerId) -> Snapshot? { @board.swap_remove(id) }
}

export fn inspect() fails Problem {
  var simulator = Simulator { board: Map() }
  $1
}
END
  report=$(stet check "$folder/user.stet" 2>&1)
}

accepted() {
  check "$1" && return
  printf 'This should be accepted: %s\n%s\n' "$1" "$report"
  exit 1
}

# It has to be refused with the given error, so that a slip in the program above can't pass.
refused() {
  ! check "$2" && printf '%s' "$report" | grep -q "error: $1:" && return
  printf 'This should be refused with %s: %s\n%s\n' "$1" "$2" "$report"
  exit 1
}

# A lookup in the caller's own Map.
accepted '_ = cascade.build([0], id => simulator.board.get(id))'
refused capture-edited '_ = cascade.build([0], id => simulator.board.swap_remove(id))'

# A port that the host answers, as real hardware would.
accepted '_ = cascade.build([0], id => Bus.peek(id))'
refused effect-not-allowed '_ = cascade.build([0], id => Bus.read_and_clear(id))'
refused effect-not-allowed '_ = cascade.build([0], acknowledge)'

# A port that the program answers itself.
accepted 'with Bus = edit simulator { _ = cascade.build([0], id => Bus.peek(id)) }'
refused effect-not-allowed 'with Bus = edit simulator { _ = cascade.build([0], acknowledge) }'

# A snapshot's line count.
fields='parent: none, mask: 0, vector_base: 0'
accepted "_ = Snapshot { $fields, line_count: cascade.LineCount.of(simulator.board.size) else 32 }"
refused literal-range "_ = Snapshot { $fields, line_count: 0 }"
refused literal-range "_ = Snapshot { $fields, line_count: 33 }"
