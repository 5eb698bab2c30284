// Times each operation on 100,000 sessions.
import random
import tinyheaps { Heaps, SessionId }
import ./calls { callers }

const presses = 5_000_000

// `work` returns how many operations it did.
fn time(name: Str, work: fn() -> Int fails tinyheaps.Refusal) {
  start = Clock.monotonic()
  count = work()
  micros = (Clock.monotonic() - start).micros()
  Console.print(
    "{name.pad_end(28)} {count.with_commas().pad_start(9)} x {micros * 1000 / count} ns"
  )
}

fn main() {
  var heaps = Heaps.new(5s, tag: 0), sessions = List<SessionId>(), rng = random.new(1)
  menus = calls.publish_menus(edit heaps)
  now = Clock.monotonic()

  time("start and first turn", () => {
    for caller in 0..callers { sessions.push(calls.dial(edit heaps, caller, now)) }
    callers
  })

  time("turn, same session", () => {
    for n in 0..presses {
      calls.press(edit heaps, sessions[0], "1", menus[n % menus.size], now)
    }

    presses
  })

  time("turn, random session", () => {
    for n in 0..presses {
      calls.press(edit heaps, sessions[rng.below(callers)], "1", menus[n % menus.size], now)
    }

    presses
  })

  time("begin a round of suspects", () => heaps.collect_suspects(limit: 1))
  time("collect a suspect", () => heaps.collect_suspects())
  time("pack", () => heaps.pack_idle(now + 5s))

  time("turn, packed session", () => {
    for session in sessions { calls.press(edit heaps, session, "1", menus[0], now + 5s) }
    callers
  })

  time("copy, and end the original", () => {
    for edit session in sessions {
      original = session
      session = heaps.start_copy(original, now + 5s)
      heaps.end(original)
    }

    callers
  })

  time("end", () => {
    for session in sessions { heaps.end(session) }
    callers
  })
}
