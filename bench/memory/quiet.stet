// The quiet loads: a caller arrives each millisecond, and then pauses with 64 live bytes.

import tinyheaps { Heaps, Refusal, TextId }
import ../calls { callers }
import ./harness { Cost, Harness, check_none_is_overdue }

pub fn silent_callers(edit rig: Harness) -> Cost {
  cost_of_pausing(edit rig, (edit heaps, _, now) => { _ = heaps.start(15, now) })
}

// These are the callers that bench/main.stet times.
pub fn one_key_callers(edit rig: Harness) -> Cost {
  menus = calls.publish_menus(edit rig.heaps)
  cost_of_pausing(edit rig, (edit heaps, caller, now) => {
    session = calls.dial(edit heaps, caller, now)
    calls.press(edit heaps, session, "1", menus[caller % menus.size], now)
  })
}

// Each is collected in both ways, and is left as a suspect with a dead claim.
pub fn pressing_callers(edit rig: Harness, menu: TextId, first_typed_bytes: Size) -> Cost {
  cost_of_pausing(edit rig, (edit heaps, _, now) => {
    session = calls.dial(edit heaps, 0, now)
    calls.press(edit heaps, session, "1".repeat(first_typed_bytes), menu, now)
    heaps.collect_suspects()
    calls.press(edit heaps, session, "1", menu, now)
    heaps.collect(session)
    calls.press(edit heaps, session, "2", menu, now)
  })
}

pub fn redialing_callers(edit rig: Harness, menu: TextId) -> Cost {
  cost_of_pausing(edit rig, (edit heaps, _, now) => {
    dropped = calls.dial(edit heaps, 0, now)
    for typed in ["1", "2"] { calls.press(edit heaps, dropped, typed, menu, now) }
    _ = heaps.start_copy(dropped, now)
    heaps.end(dropped)
  })
}

fn cost_of_pausing(
  edit rig: Harness,
  arrive: fn(edit Heaps, Size, MonotonicTime) fails Refusal,
) -> Cost {
  rig.run(callers, (edit heaps, caller, now) => {
    arrive(edit heaps, caller, now)
    heaps.pack_idle(now)
    heaps.time_out(now, (edit _turn, _, _) => {})
    check_none_is_overdue(heaps, now)
  })

  // The growth is measured while the last callers are still waiting to be packed.
  waiting = rig.cost()
  rig.pack_all()
  Cost { ..waiting, last_total: rig.heaps.heap_bytes() }
}
