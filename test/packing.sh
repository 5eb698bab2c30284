#!/bin/sh
# Checks that packing saves memory: the process may only grow by a little more than its heaps take.
set -eu

folder=$(mktemp -d)
trap 'rm -rf "$folder"' EXIT
stet build bench/packing.stet -o "$folder/packing"

status=0

# It takes the program's arguments. The program fails if the load costs too much.
run() {
  if report=$("$folder/packing" "$@"); then
    echo "$*: $report"
  else
    echo "$* costs too much: $report" >&2
    status=1
  fi
}

expect_in_report() {
  case $report in
    *"$1"*) ;;
    *) echo "expected \"$1\" in: $report" >&2; status=1 ;;
  esac
}

# It takes what a session may cost without limits, its live bytes, and the program's arguments.
expect_at_most() {
  limit=$1
  live_bytes=$2
  shift 2
  run "$@"
  expect_in_report "of $limit allowed"
  run "$@" timed
  expect_in_report "of $((limit + 40)) allowed"
  expect_in_report "and $((100000 * live_bytes)) at last"
}

expect_at_most 252 132 equal 132 100
expect_in_report "took 13832400 at most"
expect_at_most 421 260 equal 260 100
expect_at_most 857 600 equal 600 100
expect_at_most 1871 1400 equal 1400 100
expect_at_most 2775 2052 equal 2052 100

# Callers with 64 live bytes, who drop a blob in one turn, or in each of five.
expect_at_most 188 64 garbage 1 200 1
for dropped_bytes in 40 300 1000; do
  for pack_every_ms in 1 1000; do
    run garbage 5 $dropped_bytes $pack_every_ms
    run garbage 5 $dropped_bytes $pack_every_ms timed
  done
done

# Waves of callers, each with its own mix of sizes. Set SEEDS to try more.
for seed in $(seq "${SEEDS:-40}"); do
  if [ $((seed % 2)) = 0 ]; then run drawn "$seed"; else run drawn "$seed" timed; fi
done

# What packing frees has to serve larger heaps too, wherever the arena's limit is.
for block_bytes in 256 512 1024 2048 4096 8192 16384 32768; do
  run rising $block_bytes
done

exit $status
