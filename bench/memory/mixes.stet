// Mixs of 100,000 callers with equal or mixed sizes, and the bound on what each may cost.

import random
import tinyheaps { Heaps, SessionId }
import ../calls { callers }
import ./harness { Bound, Cost, Harness }

const ms_between_turns = 8000

// Each caller of this kind has between `least` and `most` live bytes, in its root or in a blob.
data Kind { least: Size, most: Size, is_in_blob: Bool = false }

// Callers who start one after another. Their kinds come in turn, or else at random.
data Wave { count: Size, kinds: List<Kind>, is_in_turn: Bool = true }

// Each caller takes `turns` turns that each drop a blob, and the first comes right after its start.
pub type Mix { waves: List<Wave>, pack_every_ms: Size, turns: Size = 0, dropped_bytes: Size = 0 }

fn bound_for(highest_total: Int, largest_heap: Int, is_timed: Bool) -> Bound {
  spare = highest_total / if largest_heap > 4096 { 2 } else { 4 }
  overhead = callers * if is_timed { 120 } else { 80 }
  Bound { highest_total, allowed_growth: highest_total + spare + overhead }
}

fn Mix.kind_of(self, caller: Int, edit rng: random.Rng) -> Kind {
  var end = 0
  for wave in @waves {
    end += wave.count
    if caller >= end { continue }
    n = if wave.is_in_turn { caller % wave.kinds.size } else { rng.below(wave.kinds.size) }
    return wave.kinds[n]
  }

  panic("every caller is in a wave")
}

fn dial(edit heaps: Heaps, kind: Kind, now: MonotonicTime, edit rng: random.Rng) -> SessionId {
  live_bytes = rng.between(kind.least, kind.most)
  if not kind.is_in_blob { return heaps.start(live_bytes / 4 - 1, now) }

  session = heaps.start(1, now)
  typed = "1".repeat(live_bytes - 12)
  heaps.turn(session, now, (edit turn) => turn.set(turn.root(), 0, :blob(turn.new_blob(typed))))
  session
}

pub fn Mix.cost(self, edit rig: Harness) -> Cost {
  var highest_total = 0, largest_heap = 0, rng = random.new(1)
  dropped = "1".repeat(@dropped_bytes)

  // The list of ids isn't the package's cost, so it's filled before the measurement.
  var stand_ins = Heaps.new(5s, tag: 1)
  var sessions = List.filled(callers, stand_ins.start(0, rig.now))

  // It goes on after the last caller has started, until that one has taken all its turns.
  rig.run(callers + max(@turns - 1, 0) * ms_between_turns, (edit heaps, caller, now) => {
    if caller < callers {
      sessions[caller] = dial(edit heaps, @kind_of(caller, edit rng), now, edit rng)
      largest_heap = max(largest_heap, heaps.heap_size(sessions[caller]).capacity)
    }

    for turns_taken in 0..@turns {
      session = sessions.get(caller - turns_taken * ms_between_turns) else continue
      heaps.turn(session, now, (edit turn) => { _ = turn.new_blob(dropped) })
    }

    // The total looks at every session. Missing its peak only makes the limit stricter.
    ms = caller + 1
    if ms % 100 == 0 { highest_total = max(highest_total, heaps.heap_bytes()) }
    if ms % @pack_every_ms == 0 { heaps.pack_idle(now) }
  })

  rig.pack_all()
  Cost { ..rig.cost(), bound: bound_for(highest_total, largest_heap, rig.is_timed) }
}

// Many of these just outgrow a busy block, fill one, or leave much of one over.
fn drawn_size(largest_power: Int, edit rng: random.Rng) -> Size {
  block = 1 << rng.between(if rng.chance(0.25) { 5 } else { 8 }, largest_power)
  match rng.below(5) {
    0 => block / 2 + 4
    1 => block * 2 / 3 + 8
    2 => block
    else => rng.between(block / 2, block)
  }
}

fn drawn_kind(largest_power: Int, edit rng: random.Rng) -> Kind {
  size = drawn_size(largest_power, edit rng)
  other = if rng.chance(0.25) { drawn_size(largest_power, edit rng) } else { size }
  Kind { least: min(size, other), most: max(size, other), is_in_blob: rng.chance(0.5) }
}

fn drawn_wave(count: Size, largest_power: Int, edit rng: random.Rng) -> Wave {
  kind_count = if rng.chance(0.5) { 1 } else { rng.between(2, 4) }
  kinds = List.filled_by(kind_count, _ => drawn_kind(largest_power, edit rng))
  Wave { count, kinds, is_in_turn: rng.chance(0.5) }
}

// One long wave, and up to four short ones. Most loads have no heap above 4 KB, since the limit is
// then tighter.
pub fn drawn(seed: Int) -> Mix {
  var rng = random.new(seed)
  largest_power = if rng.chance(0.8) { 12 } else { 15 }
  short = List.filled_by(rng.between(0, 4), _ => rng.between(1000, 10_000))
  counts = short + [callers - short.sum()]
  var waves = counts.map(count => drawn_wave(count, largest_power, edit rng))
  rng.shuffle(edit waves)
  Mix { waves, pack_every_ms: 10.pow(rng.between(0, 3)) }
}

fn equal_wave(count: Size, live_bytes: Size) -> Wave {
  Wave { count, kinds: [Kind { least: live_bytes, most: live_bytes }] }
}

// Two bursts among tiny callers. The first has busy blocks of this size, and packing frees half of
// that room. The second has blocks twice as large, and needs just as much.
pub fn rising(block_bytes: Size) -> Mix {
  larger = Wave { count: 1500, kinds: [Kind { least: block_bytes + 4, most: 2 * block_bytes }] }
  smaller = equal_wave(6000, block_bytes / 2 + 4)
  Mix { waves: [smaller, equal_wave(6000, 8), larger, equal_wave(86_500, 8)], pack_every_ms: 1000 }
}

pub fn equal(live_bytes: Size, pack_every_ms: Size) -> Mix {
  Mix { waves: [equal_wave(callers, live_bytes)], pack_every_ms }
}

// Callers with 64 live bytes, who drop a blob in each of their turns.
pub fn garbage(turns: Size, dropped_bytes: Size, pack_every_ms: Size) -> Mix {
  Mix { ..equal(64, pack_every_ms), turns, dropped_bytes }
}
