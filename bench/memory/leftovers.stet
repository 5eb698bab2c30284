// Loads that could leave memory behind: callers who come and go, and texts that were cut down.

import tinyheaps { Heaps, Refusal, SessionId, TextId }
import ../calls
import ./harness { Cost, Harness, check_none_is_overdue, large_bytes, medium_bytes }

const call_count = 3_000_000

// One session stays, while the others start and end, one at a time.
pub fn brief_calls(edit rig: Harness) -> Cost {
  _ = rig.heaps.start(15, rig.now)
  rig.run(call_count, (edit heaps, _, now) => {
    heaps.end(heaps.start(15, now))
    heaps.pack_idle(now)
  })

  rig.cost()
}

// Each call claims a text of its own. Half end soon, and half last long enough to be packed.
pub fn overlapping_calls(edit rig: Harness, has_upkeep: Bool) -> Cost {
  cost_on_lines(edit rig, (edit heaps, edit lines, caller, now) => {
    line = if caller % 2 == 0 { caller % 10 } else { caller % lines.size }
    heaps.end(lines[line])
    lines[line] = calls.dial(edit heaps, caller, now)

    offer = heaps.publish("offer")
    calls.press(edit heaps, lines[line], typed_by(caller), offer, now)
    heaps.retire(offer)
    if has_upkeep and caller % 10 == 0 {
      heaps.pack_idle(now)
      heaps.collect_suspects(limit: 3)
      heaps.collect(lines[line])
    }
  })
}

// Each session is a copy of its line's last one.
pub fn endless_redials(edit rig: Harness, menu: TextId) -> Cost {
  cost_on_lines(edit rig, (edit heaps, edit lines, caller, now) => {
    line = caller % lines.size
    dropped = lines[line]
    lines[line] = heaps.start_copy(dropped, now)
    heaps.end(dropped)
    calls.press(edit heaps, lines[line], typed_by(line), menu, now)
  })
}

// A thousand lines each have a session, and `call` replaces one of those.
fn cost_on_lines(
  edit rig: Harness,
  call: fn(edit Heaps, edit [SessionId], Size, MonotonicTime) fails Refusal,
) -> Cost {
  var lines = List.filled_by(1000, caller => calls.dial(edit rig.heaps, caller, rig.now))
  rig.run(call_count, gap: 10ms, unmeasured: 500_000, (edit heaps, caller, now) => {
    call(edit heaps, edit lines, caller, now)
  })

  rig.cost()
}

// A few callers type enough to need a medium or a large heap.
fn typed_by(caller: Int) -> Text {
  size = match caller % 100 {
    0 | 25 | 50 | 75 => medium_bytes
    1 => large_bytes
    else => caller % 50
  }

  "1".repeat(size)
}

// Each caller is timed out a minute after it starts.
pub fn vanishing_callers(edit rig: Harness) -> Cost {
  var timed_out = 0, waiting = Deque<SessionId>()
  rig.run(call_count, unmeasured: 1_000_000, (edit heaps, _, now) => {
    waiting.push_back(heaps.start(15, now))
    heaps.pack_idle(now)
    timed_out += heaps.time_out(now, (edit _turn, session, _) => {
      if waiting.pop_front() != session { panic("they should go in the order that they started") }
    })

    check_none_is_overdue(heaps, now)
  })

  if timed_out != 2_940_000 or rig.heaps.session_count != 60_000 { panic("60,000 should be left") }
  rig.cost()
}

// Each of 200 texts is cut in place from 1,000,000 bytes to 2,000.
pub fn shortened_texts(edit rig: Harness) -> Cost {
  var texts = List<TextId>()
  reported_before = rig.heaps.text_bytes()
  rig.run(200, (edit heaps, _, _) => {
    var text = "1".repeat(1_000_000)
    text.truncate(2000)
    texts.push(heaps.publish(text))
  })

  cost = rig.cost()
  edit heaps = rig.heaps
  if heaps.text_bytes() - reported_before != 400_000 { panic("each should count as 2,000 bytes") }
  heaps.turn(heaps.start(0, rig.now), rig.now, (edit turn) => {
    for text in texts {
      held = turn.new_claim(text)
      if turn.text(held) != "1".repeat(2000) { panic("a text has changed") }
    }
  })

  cost
}
