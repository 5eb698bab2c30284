#!/bin/sh
# Measures the whole process, so it sees extra bytes wherever in the package they're kept.
set -eu

folder=$(mktemp -d)
trap 'rm -rf "$folder"' EXIT
stet build bench/memory.stet -o "$folder/memory"

status=0

expect_at_most() {
  growth=$("$folder/memory" "$1")
  if [ "$growth" -le "$2" ]; then
    echo "$1: $growth bytes"
  else
    echo "$1: the process grew by $growth bytes, and the limit is $2" >&2
    status=1
  fi
}

# Each of 100,000 paused sessions may cost 140 bytes, of which 64 are its live objects.
paused_limit=$((100000 * 140))
expect_at_most silent_callers $paused_limit
expect_at_most pressing_callers $paused_limit
expect_at_most once_large_callers $paused_limit

# Millions of calls should leave nothing behind. This allows for the pages that the program first
# touches meanwhile, and is less than one bit for each call.
ended_limit=$((256 * 1024))
expect_at_most brief_calls $ended_limit
expect_at_most overlapping_calls $ended_limit
expect_at_most calls_without_upkeep $ended_limit

exit $status
