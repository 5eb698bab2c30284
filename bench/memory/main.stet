// Runs one load, and prints what it cost, with a line such as `growth=1234` for each number of
// bytes. Each load needs a process of its own, or it would reuse what an earlier one had freed.
// test/memory.sh has the limits.
//
// Pass the load's name and any numbers that it takes. With `timed` after those, its sessions have a
// silence limit and a call limit.
import ./harness { Cost, Harness, large_bytes, medium_bytes }
import ./leftovers
import ./mixes
import ./quiet

// Only the vanishing callers reach their deadlines.
table Load             | silence_limit: Duration | call_limit: Duration {
  silent_callers       | 120s                    | 180s
  one_key_callers      | 120s                    | 180s
  pressing_callers     | 120s                    | 180s
  once_medium_callers  | 120s                    | 180s
  once_large_callers   | 120s                    | 180s
  redialing_callers    | 120s                    | 180s
  equal                | 120s                    | 180s
  garbage              | 120s                    | 180s
  rising               | 120s                    | 180s
  drawn                | 120s                    | 180s
  brief_calls          | 12h                     | 24h
  overlapping_calls    | 12h                     | 24h
  calls_without_upkeep | 12h                     | 24h
  endless_redials      | 12h                     | 24h
  vanishing_callers    | 60s                     | 180s
  shortened_texts      | 120s                    | 180s
}

fn cost_of(load: Load, numbers: [Int], edit rig: Harness) -> Cost {
  menu = rig.heaps.publish("menu")
  match (load, numbers) {
    (:silent_callers, []) => quiet.silent_callers(edit rig)
    (:one_key_callers, []) => quiet.one_key_callers(edit rig)
    (:pressing_callers, []) => quiet.pressing_callers(edit rig, menu, 1)
    (:once_medium_callers, []) => quiet.pressing_callers(edit rig, menu, medium_bytes)
    (:once_large_callers, []) => quiet.pressing_callers(edit rig, menu, large_bytes)
    (:redialing_callers, []) => quiet.redialing_callers(edit rig, menu)
    (:equal, [live_bytes, pack_every_ms]) => mixes.equal(live_bytes, pack_every_ms).cost(edit rig)
    (:garbage, [turns, dropped_bytes, pack_every_ms]) =>
      mixes.garbage(turns, dropped_bytes, pack_every_ms).cost(edit rig)
    (:rising, [block_bytes]) => mixes.rising(block_bytes).cost(edit rig)
    (:drawn, [seed]) => mixes.drawn(seed).cost(edit rig)
    (:brief_calls, []) => leftovers.brief_calls(edit rig)
    (:overlapping_calls, []) => leftovers.overlapping_calls(edit rig, has_upkeep: true)
    (:calls_without_upkeep, []) => leftovers.overlapping_calls(edit rig, has_upkeep: false)
    (:endless_redials, []) => leftovers.endless_redials(edit rig, menu)
    (:vanishing_callers, []) => leftovers.vanishing_callers(edit rig)
    (:shortened_texts, []) => leftovers.shortened_texts(edit rig)
    else => panic("that load takes other numbers")
  }
}

fn main() {
  args = Env.args()
  [name, ..] = args else panic("pass the name of a load")
  load = Load.from_name(name) else panic("there's no load with that name")
  is_timed = args is [.., "timed"]
  var rig = if is_timed { Harness.new(load.silence_limit, load.call_limit) } else { Harness.new() }
  cost = cost_of(load, args.filter_map(arg => arg.to_int()), edit rig)
  Console.print("growth={cost.growth}")
  Console.print("peak_growth={cost.peak_growth}")
  Console.print("last_total={cost.last_total}")
  if cost.bound is some(bound) {
    Console.print("highest_total={bound.highest_total}")
    Console.print("allowed_growth={bound.allowed_growth}")
  }
}
