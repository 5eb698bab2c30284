#!/bin/sh
# Measures the whole process, so it sees extra bytes wherever in the package they're kept.
set -eu

folder=$(mktemp -d)
trap 'rm -rf "$folder"' EXIT
stet build bench/memory/main.stet -o "$folder/memory"

callers=100000
status=0

# Runs the program with these arguments, and sets a variable for each number that it prints.
measure() {
  measured=$*
  unset growth last_total highest_total allowed_growth
  numbers=$("$folder/memory" "$@")
  eval "$numbers"
  echo "$measured: $growth bytes"
}

# It takes what's being checked, and then a comparison of two numbers.
expect() {
  if ! [ "$2" "$3" "$4" ]; then
    echo "$measured: expected $2 $3 $4, for $1" >&2
    status=1
  fi
}

# It takes the limit, and then the program's arguments.
expect_at_most() {
  limit=$1
  shift
  measure "$@"
  expect "the growth" "$growth" -le "$limit"
}

expect_live_objects_counted() {
  expect "a growth that includes the live objects" "$growth" -ge "$last_total"
}

# It takes what a session may cost, and then the program's arguments.
expect_quiet() {
  cost=$1
  shift
  expect_at_most $((callers * cost)) "$@"
  expect_live_objects_counted
  expect "the live bytes" "$last_total" -eq $((callers * 64))
}

# The process may only grow by a little more than its heaps take.
expect_within_bound() {
  measure "$@"
  expect "the growth" "$growth" -le "$allowed_growth"
  expect_live_objects_counted
}

# This checks the bound too. It takes a session's bound without limits, its live bytes, and then the
# program's arguments.
expect_known_bound() {
  bound=$1
  live_bytes=$2
  shift 2
  expect_within_bound "$@"
  expect "the bound" $((allowed_growth / callers)) -eq "$bound"
  expect_within_bound "$@" timed
  expect "the bound" $((allowed_growth / callers)) -eq $((bound + 40))
  expect "the live bytes" "$last_total" -eq $((callers * live_bytes))
}

# These all wait to be packed in the smallest busy block.
for load in silent_callers pressing_callers once_medium_callers once_large_callers \
    redialing_callers; do
  expect_quiet 140 $load
  expect_quiet 180 $load timed
done

expect_known_bound 252 132 equal 132 100
expect "the highest total" "$highest_total" -eq 13832400
expect_known_bound 421 260 equal 260 100
expect_known_bound 857 600 equal 600 100
expect_known_bound 1871 1400 equal 1400 100
expect_known_bound 2775 2052 equal 2052 100

# Callers with 64 live bytes, who drop a blob in one turn, or in each of five.
expect_known_bound 188 64 garbage 1 200 1
for dropped_bytes in 40 300 1000; do
  for pack_every_ms in 1 1000; do
    expect_within_bound garbage 5 $dropped_bytes $pack_every_ms
    expect_within_bound garbage 5 $dropped_bytes $pack_every_ms timed
  done
done

# Waves of callers, each with its own mix of sizes. Set SEEDS to try more.
for seed in $(seq "${SEEDS:-40}"); do
  if [ $((seed % 2)) = 0 ]; then
    expect_within_bound drawn "$seed"
  else
    expect_within_bound drawn "$seed" timed
  fi
done

# What packing frees has to serve larger heaps too, wherever the arena's limit is.
for block_bytes in 256 512 1024 2048 4096 8192 16384 32768; do
  expect_within_bound rising $block_bytes
done

# Millions of calls should leave nothing behind. This allows for the pages that the program first
# touches meanwhile, and is less than one bit for each call.
ended_limit=$((256 * 1024))
for load in brief_calls overlapping_calls calls_without_upkeep endless_redials; do
  expect_at_most $ended_limit $load
  expect_at_most $ended_limit $load timed
done

# The texts take 400 KB, and the rest allows for the 1 MB that each was cut from.
expect_at_most 8000000 shortened_texts

# This would take minutes if a call looked through all the sessions. The limit is on the processor's
# time, so a busy machine doesn't fail it.
ulimit -t 10
expect_at_most $ended_limit vanishing_callers timed

exit $status
