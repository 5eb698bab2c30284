#!/bin/sh
# Adds the package to a new project, as a user would, and tries programs there: the README's
# example, one with and without a tag, and one that uses every public name.
set -eu

package=$PWD
project=$(mktemp -d)
trap 'rm -rf "$project"' EXIT
cd "$project"

# Prints the README's block of this kind.
readme_block() {
  sed -n '/^```'"$1"'$/,/^```$/p' "$package/README.md" | grep -v '^```'
}

# The README's commands make the project, and move into it.
ln -s "$package" tinyheaps
eval "$(readme_block sh)"
readme_block stet > src/main.stet
printed=$(stet run)
[ "$printed" = "$(readme_block text)" ]

write_program_that_calls() {
  cat > src/main.stet <<END
import local/tinyheaps { Heaps }

fn main() {
  heaps = $1
  Console.print("{heaps.session_count} sessions")
}
END
}

write_program_that_calls 'Heaps.new(idle_time: 5s, tag: 0)'
[ "$(stet run)" = "0 sessions" ]

write_program_that_calls 'Heaps.new(idle_time: 5s)'
if report=$(stet build 2>&1); then
  echo "a program builds without choosing a tag" >&2
  exit 1
fi

echo "$report" | grep 'error: arg-count: `Heaps.new`'

sed 's|^import tinyheaps|import local/tinyheaps|' "$package/test/every_name.stet" > src/main.stet
stet run

# A `proved require` on a `pub fn` would make every user's release prove the package's claims again,
# which takes minutes. Such a function has to be `internal`.
report=$(stet prove --time-limit 30 2>&1)
if echo "$report" | grep '^Proved'; then
  echo "a user has to prove some of the package's claims" >&2
  exit 1
fi
