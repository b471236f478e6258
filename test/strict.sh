#!/bin/sh
# Checks that a user's program can be released when it forbids panics and endless loops. Its release
# does its own proofs, which can fail though the package's pass. It runs in the package's folder.
set -eu

package=$PWD
folder=$(mktemp -d)
trap 'rm -r "$folder"' EXIT

stet new "$folder/user" tool empty
cd "$folder/user"
stet add "$package" local/cascade

# Releases the program in the given file, under the given lines.
release() {
  program=$1
  shift
  echo "Releasing $program under: $*"
  { printf '%s\n' "$@" ''; cat "$program"; } > src/main.stet
  stet release
}

# Prints the nth block of Stet in README.md.
readme_block() {
  awk -v n="$1" '/^```/ { on = $0 == "```stet" && ++seen == n; next } on' "$package/README.md"
}

expect_readme_plan() {
  output=$(out/main)
  [ "$(echo "$output" | tail -n 2)" = '1: 0x00 to 0xffffffef
0: 0x04 to 0x00' ] && return
  printf "This should end with the README's two writes:\n%s\n" "$output"
  exit 1
}

# The README's first example, with its plan put before main's closing brace.
{ readme_block 1 | sed '$d'; readme_block 2 | sed 's/^/  /'; echo '}'; } > ../readme.stet
release ../readme.stet 'must not panic'
expect_readme_plan
release ../readme.stet 'must terminate'
expect_readme_plan
release ../readme.stet 'must not panic' 'must terminate'
expect_readme_plan
