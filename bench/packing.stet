// Starts 100,000 callers a millisecond apart and packs them, and fails if the process grew by more
// than rule 9 of NOTES.md allows. Each load needs a process of its own, so test/packing.sh runs
// this once for each.
//
// With `timed` as the last argument, the sessions have a silence limit and a call limit.
import tinyheaps { Heaps }
import ./calls { callers }
import ./resident { resident_bytes }

data Load { live_bytes: Size, pack_every_ms: Size }

data Cost { growth: Int = 0, highest_total: Int = 0, last_total: Int = 0, largest_heap: Int = 0 }

fn Cost.allowed_growth(self, is_timed: Bool) -> Int {
  spare = @highest_total / if @largest_heap > 4096 { 2 } else { 4 }
  @highest_total + spare + callers * if is_timed { 120 } else { 80 }
}

fn cost_of(load: Load, take heaps: Heaps) -> Cost {
  var cost = Cost {}, now = Clock.monotonic()
  before = resident_bytes()
  for ms in 1..=callers {
    now += 1ms
    session = heaps.start(load.live_bytes / 4 - 1, now)
    cost.largest_heap = max(cost.largest_heap, heaps.heap_size(session).capacity)

    // The total looks at every session. Missing its peak only makes the limit stricter.
    if ms % 100 == 0 {
      cost.highest_total = max(cost.highest_total, heaps.heap_bytes())
    }

    if ms % load.pack_every_ms == 0 { heaps.pack_idle(now) }
  }

  heaps.pack_idle(now + 5s)
  cost.growth = resident_bytes() - before
  cost.last_total = heaps.heap_bytes()
  if cost.growth < cost.last_total { panic("the measurement has missed some of the live objects") }
  cost
}

fn load_for(name: Str, numbers: [Int]) -> Load {
  match (name, numbers) {
    ("equal", [live_bytes, pack_every_ms]) => Load { live_bytes, pack_every_ms }
    else => panic("there's no such load")
  }
}

fn main() -> u8 {
  args = Env.args()
  [name, ..] = args else panic("pass the name of a load")
  is_timed = args is [.., "timed"]
  heaps = if is_timed { Heaps.new(5s, 0, 120s, 180s) } else { Heaps.new(5s, tag: 0) }
  cost = cost_of(load_for(name, args.filter_map(arg => arg.to_int())), heaps)
  allowed = cost.allowed_growth(is_timed)
  Console.print(
    "{cost.growth / callers} bytes a session, of {allowed / callers} allowed. "
      + "The heaps took {cost.highest_total} at most, and {cost.last_total} at last."
  )

  if cost.growth <= allowed { 0 } else { 1 }
}
