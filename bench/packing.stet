// Starts 100,000 callers a millisecond apart and packs them, and fails if the process grew by more
// than rule 9 of NOTES.md allows. Each load needs a process of its own, so test/packing.sh runs
// this once for each.
//
// With `timed` as the last argument, the sessions have a silence limit and a call limit.
import random
import tinyheaps { Heaps, SessionId }
import ./calls { callers }
import ./resident { resident_bytes }

const ms_between_turns = 8000

// Each caller of this kind has between `least` and `most` live bytes, in its root or in a blob.
data Kind { least: Size, most: Size, is_in_blob: Bool = false }

// Callers who start one after another. Their kinds come in turn, or else at random.
data Wave { count: Size, kinds: List<Kind>, is_in_turn: Bool = true }

// Each caller takes `turns` turns that each drop a blob, and the first comes right after its start.
data Load { waves: List<Wave>, pack_every_ms: Size, turns: Size = 0, dropped_bytes: Size = 0 }

data Cost { growth: Int = 0, highest_total: Int = 0, last_total: Int = 0, largest_heap: Int = 0 }

fn Cost.allowed_growth(self, is_timed: Bool) -> Int {
  spare = @highest_total / if @largest_heap > 4096 { 2 } else { 4 }
  @highest_total + spare + callers * if is_timed { 120 } else { 80 }
}

fn Load.kind_of(self, caller: Int, edit rng: random.Rng) -> Kind {
  var end = 0
  for wave in @waves {
    end += wave.count
    if caller >= end { continue }
    n = if wave.is_in_turn { caller % wave.kinds.size } else { rng.below(wave.kinds.size) }
    return wave.kinds[n]
  }

  panic("every caller is in a wave")
}

fn dial(edit heaps: Heaps, kind: Kind, now: MonotonicTime, edit rng: random.Rng) -> SessionId {
  live_bytes = rng.between(kind.least, kind.most)
  if not kind.is_in_blob { return heaps.start(live_bytes / 4 - 1, now) }

  session = heaps.start(1, now)
  typed = "1".repeat(live_bytes - 12)
  heaps.turn(session, now, (edit turn) => turn.set(turn.root(), 0, :blob(turn.new_blob(typed))))
  session
}

fn cost_of(load: Load, take heaps: Heaps) -> Cost {
  var cost = Cost {}, now = Clock.monotonic(), rng = random.new(1)
  dropped = "1".repeat(load.dropped_bytes)

  // The list of ids isn't the package's cost, so it's filled before the measurement.
  var stand_ins = Heaps.new(5s, tag: 1)
  var sessions = List.filled(callers, stand_ins.start(0, now))
  before = resident_bytes()
  for ms in 1..=callers + max(load.turns - 1, 0) * ms_between_turns {
    now += 1ms
    if ms <= callers {
      sessions[ms - 1] = dial(edit heaps, load.kind_of(ms - 1, edit rng), now, edit rng)
      cost.largest_heap = max(cost.largest_heap, heaps.heap_size(sessions[ms - 1]).capacity)
    }

    for turns_taken in 0..load.turns {
      session = sessions.get(ms - 1 - turns_taken * ms_between_turns) else continue
      heaps.turn(session, now, (edit turn) => { _ = turn.new_blob(dropped) })
    }

    // The total looks at every session. Missing its peak only makes the limit stricter.
    if ms % 100 == 0 {
      cost.highest_total = max(cost.highest_total, heaps.heap_bytes())
    }

    if ms % load.pack_every_ms == 0 { heaps.pack_idle(now) }
  }

  heaps.pack_idle(now + 5s)
  cost.growth = resident_bytes() - before
  cost.last_total = heaps.heap_bytes()
  if cost.growth < cost.last_total { panic("the measurement has missed some of the live objects") }
  cost
}

// Many of these just outgrow a busy block, fill one, or leave much of one over.
fn drawn_size(largest_power: Int, edit rng: random.Rng) -> Size {
  block = 1 << rng.between(if rng.chance(0.25) { 5 } else { 8 }, largest_power)
  match rng.below(5) {
    0 => block / 2 + 4
    1 => block * 2 / 3 + 8
    2 => block
    else => rng.between(block / 2, block)
  }
}

fn drawn_kind(largest_power: Int, edit rng: random.Rng) -> Kind {
  size = drawn_size(largest_power, edit rng)
  other = if rng.chance(0.25) { drawn_size(largest_power, edit rng) } else { size }
  Kind { least: min(size, other), most: max(size, other), is_in_blob: rng.chance(0.5) }
}

fn drawn_wave(count: Size, largest_power: Int, edit rng: random.Rng) -> Wave {
  kind_count = if rng.chance(0.5) { 1 } else { rng.between(2, 4) }
  kinds = List.filled_by(kind_count, _ => drawn_kind(largest_power, edit rng))
  Wave { count, kinds, is_in_turn: rng.chance(0.5) }
}

// One long wave, and up to four short ones. Most loads have no heap above 4 KB, since the limit is
// then tighter.
fn drawn_load(seed: Int) -> Load {
  var rng = random.new(seed)
  largest_power = if rng.chance(0.8) { 12 } else { 15 }
  short = List.filled_by(rng.between(0, 4), _ => rng.between(1000, 10_000))
  counts = short + [callers - short.sum()]
  var waves = counts.map(count => drawn_wave(count, largest_power, edit rng))
  rng.shuffle(edit waves)
  Load { waves, pack_every_ms: 10.pow(rng.between(0, 3)) }
}

fn equal_wave(count: Size, live_bytes: Size) -> Wave {
  Wave { count, kinds: [Kind { least: live_bytes, most: live_bytes }] }
}

// Two bursts among tiny callers. The first has busy blocks of this size, and packing frees half of
// that room. The second has blocks twice as large, and needs just as much.
fn rising_load(block_bytes: Size) -> Load {
  larger = Wave { count: 1500, kinds: [Kind { least: block_bytes + 4, most: 2 * block_bytes }] }
  smaller = equal_wave(6000, block_bytes / 2 + 4)
  Load { waves: [smaller, equal_wave(6000, 8), larger, equal_wave(86_500, 8)], pack_every_ms: 1000 }
}

fn load_for(name: Str, numbers: [Int]) -> Load {
  match (name, numbers) {
    ("equal", [live_bytes, pack_every_ms]) => Load {
      waves: [equal_wave(callers, live_bytes)],
      pack_every_ms,
    }
    ("garbage", [turns, dropped_bytes, pack_every_ms]) => Load {
      waves: [equal_wave(callers, 64)],
      pack_every_ms,
      turns,
      dropped_bytes,
    }
    ("rising", [block_bytes]) => rising_load(block_bytes)
    ("drawn", [seed]) => drawn_load(seed)
    else => panic("there's no such load")
  }
}

fn main() -> u8 {
  args = Env.args()
  [name, ..] = args else panic("pass the name of a load")
  is_timed = args is [.., "timed"]
  heaps = if is_timed { Heaps.new(5s, 0, 120s, 180s) } else { Heaps.new(5s, tag: 0) }
  cost = cost_of(load_for(name, args.filter_map(arg => arg.to_int())), heaps)
  allowed = cost.allowed_growth(is_timed)
  Console.print(
    "{cost.growth / callers} bytes a session, of {allowed / callers} allowed. "
      + "The heaps took {cost.highest_total} at most, and {cost.last_total} at last."
  )

  if cost.growth <= allowed { 0 } else { 1 }
}
