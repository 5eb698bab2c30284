#!/bin/sh
# Measures the whole process, so it sees extra bytes wherever in the package they're kept.
set -eu

folder=$(mktemp -d)
trap 'rm -rf "$folder"' EXIT
stet build bench/memory.stet -o "$folder/memory"

status=0

# It takes the limit, and then the program's arguments.
expect_at_most() {
  limit=$1
  shift
  growth=$("$folder/memory" "$@")
  if [ "$growth" -le "$limit" ]; then
    echo "$*: $growth bytes"
  else
    echo "$*: the process grew by $growth bytes, and the limit is $limit" >&2
    status=1
  fi
}

# Each of 100,000 paused sessions may cost 140 bytes, of which 64 are its live objects, or 180 if it
# has a deadline. These all wait to be packed in the smallest busy block, and
# packing.sh has other loads.
for load in silent_callers pressing_callers once_large_callers once_huge_callers \
    redialing_callers; do
  expect_at_most $((100000 * 140)) $load
  expect_at_most $((100000 * 180)) $load timed
done

# Millions of calls should leave nothing behind. This allows for the pages that the program first
# touches meanwhile, and is less than one bit for each call.
ended_limit=$((256 * 1024))
for load in brief_calls overlapping_calls calls_without_upkeep endless_redials; do
  expect_at_most $ended_limit $load
  expect_at_most $ended_limit $load timed
done

# The texts take 400 KB, and the rest allows for the 1 MB that each was cut from.
expect_at_most 8000000 shortened_texts

# This would take minutes if a call looked through all the sessions. The limit is on the processor's
# time, so a busy machine doesn't fail it.
ulimit -t 10
expect_at_most $ended_limit vanishing_callers timed

exit $status
