// Runs 100,000 sessions through their whole lives, and checks every one of them.
import tinyheaps { HeapSize, Heaps, TextId }
import ../bench/calls { Caller, callers }

const rounds = 8

fn check(is_true: Bool, what: Str) {
  if not is_true { panic("expected that {what}") }
}

fn total_claims(heaps: Heaps, menus: [TextId]) -> Int {
  menus.sum(menu => heaps.claim_count(menu) else 0)  // A freed text has none.
}

fn main() {
  var heaps = Heaps.new(5s, tag: 0)
  menus = calls.publish_menus(edit heaps)
  start = Clock.monotonic()
  sessions = List.filled_by(callers, caller => calls.dial(edit heaps, caller, start))

  for round in 1..=rounds {
    for caller, session in sessions {
      calls.press(
        edit heaps,
        session,
        "{round}",
        menus[(caller + round) % menus.size],
        start + round * 1s,
      )
    }

    check(heaps.pack_idle(start + round * 1s) == 0, "no busy session is packed")
  }

  check(heaps.heap_bytes() == callers * 256, "every busy heap stays at the smallest size")
  check(total_claims(heaps, menus) > callers, "there are dead claims to find")
  while heaps.collect_suspects(limit: 1000) == 1000 {}
  check(total_claims(heaps, menus) == callers, "just the live claims are left")

  idle_at = start + rounds * 1s + 5s
  check(heaps.pack_idle(idle_at - 1us) == 0, "no session is packed early")
  check(heaps.pack_idle(idle_at) == callers, "every idle session is packed")

  for menu in menus { heaps.retire(menu) }
  for caller, session in sessions {
    size = HeapSize { used: 64, capacity: 64, is_packed: true }
    check(heaps.heap_size(session) == size, "caller {caller} takes exactly its live size")

    menu = menus[(caller + rounds) % menus.size]
    state = Caller {
      phone: calls.phone_of(caller),
      presses: rounds,
      typed: copy "{rounds}".bytes,
      menu,
    }

    check(calls.read_back(edit heaps, session, idle_at) == state, "caller {caller} is intact")
  }

  for session in sessions { heaps.end(session) }
  check(heaps.heap_bytes() == 0 and heaps.text_bytes() == 0, "all the memory is freed")
}
