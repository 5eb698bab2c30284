// Times loads that are unlike a phone menu, so that tuning for one doesn't slow the others unseen.
import random
import tinyheaps { Heaps, Refusal, Turn }

fn time(name: Str, count: Size, work: fn(Int) fails Refusal) {
  start = Clock.monotonic()
  for n in 0..count { work(n) }
  Console.print("{name.pad_end(36)} {(Clock.monotonic() - start).micros() * 1000 / count} ns")
}

// Builds a cycle from the inside out, and drops the last one.
fn replace_cycle(edit turn: Turn) {
  inner = turn.new_record(1)
  outer = turn.new_record(5)
  turn.set(inner, 0, :record(outer))
  turn.set(outer, 4, :record(inner))
  turn.set(turn.root(), 0, :record(outer))
}

// Every turn is at a different time, and nothing is ever packed.
fn time_turns(name: Str, callers: Size, root_fields: Size) {
  var heaps = Heaps.new(5s, tag: 0), rng = random.new(1)
  now = Clock.monotonic()
  sessions = List.filled_by(callers, _ => heaps.start(root_fields, now))
  time(name, 2_000_000, n => {
    heaps.turn(sessions[rng.below(callers)], now + n * 1us, (edit turn) => replace_cycle(edit turn))
  })
}

fn main() {
  now = Clock.monotonic()
  time("new heaps, one session, one turn", 200_000, _ => {
    var heaps = Heaps.new(5s, tag: 0)
    heaps.turn(heaps.start(1, now), now, (edit turn) => replace_cycle(edit turn))
  })

  time_turns("turn, the only session", 1, 1)
  time_turns("turn, 100,000 busy sessions", 100_000, 1)
  time_turns("turn, 2,000 heaps of 20 KB", 2000, 5000)

  var heaps = Heaps.new(0s, tag: 0), rng = random.new(1)
  sessions = List.filled_by(5000, _ => heaps.start(1, now))
  bytes = rng.bytes(6000)
  time("turn and pack, any size up to 6 KB", 500_000, _ => {
    typed = bytes[..rng.below(bytes.size)]
    heaps.turn(sessions[rng.below(sessions.size)], now, (edit turn) => {
      turn.set(turn.root(), 0, :blob(turn.new_blob(typed)))
    })

    heaps.pack_idle(now)
  })
}
