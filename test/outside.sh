#!/bin/sh
# Adds the package to a new project, as a user would, and runs two programs there: the README's
# example, and one that uses every public name.
set -eu

package=$PWD
project=$(mktemp -d)
trap 'rm -rf "$project"' EXIT
cd "$project"

mkdir src
head -n 1 "$package/package.stet" > package.stet
stet add "$package" local/tinyheaps

sed -n '/^```stet$/,/^```$/p' "$package/README.md" | grep -v '^```' > src/main.stet
[ "$(stet run)" = "1. ቀሪ ሂሳብ  2. ጥቅል ይግዙ" ]

sed 's|^import tinyheaps|import local/tinyheaps|' "$package/test/every_name.stet" > src/main.stet
stet run

# A `proved require` on a `pub fn` would make every user's release prove the package's claims again,
# which takes minutes. Such a function has to be `internal`.
report=$(stet prove --time-limit 30 2>&1)
if echo "$report" | grep '^Proved'; then
  echo "a user has to prove some of the package's claims" >&2
  exit 1
fi
