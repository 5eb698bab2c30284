// Runs one load, and prints how many bytes the process grew by. Each load needs a process of its
// own, or it would reuse what an earlier one had freed. test/memory.sh has the limits.
//
// With `timed` after the load's name, its sessions have a silence limit and a call limit.
import tinyheaps { Heaps, Refusal, SessionId, TextId }
import ./calls { callers }
import ./resident { resident_bytes }

// A large heap is still in the arena, and a huge one has memory of its own.
const large_bytes = 5000
const huge_bytes = 20_000

type Load =
  | silent_callers
  | pressing_callers
  | once_large_callers
  | once_huge_callers
  | redialing_callers
  | brief_calls
  | overlapping_calls
  | calls_without_upkeep
  | endless_redials
  | vanishing_callers
  | shortened_texts

// A caller arrives each millisecond, and then pauses with 64 live bytes.
fn growth_from_pausing(
  edit heaps: Heaps,
  arrive: fn(edit Heaps, MonotonicTime) fails Refusal,
) -> Int {
  var now = Clock.monotonic()
  before = resident_bytes()
  for _ in 0..callers {
    now += 1ms
    arrive(edit heaps, now)
    heaps.pack_idle(now)
    heaps.time_out(now, (edit _turn, _, _) => {})
    check_none_is_overdue(heaps, now)
  }

  growth = resident_bytes() - before
  heaps.pack_idle(now + 5s)
  if heaps.heap_bytes() != callers * 64 { panic("each caller should have 64 live bytes") }
  if growth < heaps.heap_bytes() { panic("the measurement has missed some of the live objects") }
  growth
}

fn check_none_is_overdue(heaps: Heaps, now: MonotonicTime) {
  if heaps.next_deadline() is some(deadline) and deadline <= now { panic("a session is overdue") }
}

fn start_silently(edit heaps: Heaps, now: MonotonicTime) { _ = heaps.start(15, now) }

// The caller is collected in both ways, and is left as a suspect with a dead claim.
fn dial_and_press(edit heaps: Heaps, first_typed: Str, menu: TextId, now: MonotonicTime) {
  session = calls.dial(edit heaps, 0, now)
  calls.press(edit heaps, session, first_typed, menu, now)
  heaps.collect_suspects()
  calls.press(edit heaps, session, "1", menu, now)
  heaps.collect(session)
  calls.press(edit heaps, session, "2", menu, now)
}

fn dial_twice(edit heaps: Heaps, menu: TextId, now: MonotonicTime) {
  dropped = calls.dial(edit heaps, 0, now)
  for typed in ["1", "2"] { calls.press(edit heaps, dropped, typed, menu, now) }
  _ = heaps.start_copy(dropped, now)
  heaps.end(dropped)
}

fn typed_by(caller: Int) -> Text {
  size = match caller % 100 {
    0 | 25 | 50 | 75 => large_bytes
    1 => huge_bytes
    else => caller % 50
  }

  "1".repeat(size)
}

// One session stays, while 3,000,000 others start and end, one at a time.
fn growth_from_brief_calls(edit heaps: Heaps) -> Int {
  var now = Clock.monotonic()
  _ = heaps.start(15, now)
  before = resident_bytes()
  for _ in 0..3_000_000 {
    now += 1ms
    heaps.end(heaps.start(15, now))
    heaps.pack_idle(now)
  }

  resident_bytes() - before
}

// Each call claims a text of its own, and a few have large heaps. Half end soon, and half last long
// enough to be packed. The first calls fill the tables, so they aren't measured.
fn growth_from_overlapping_calls(edit heaps: Heaps, has_upkeep: Bool) -> Int {
  var now = Clock.monotonic(), before = 0
  var lines = List.filled_by(1000, caller => calls.dial(edit heaps, caller, now))
  for caller in 0..3_000_000 {
    if caller == 500_000 { before = resident_bytes() }
    now += 10ms
    line = if caller % 2 == 0 { caller % 10 } else { caller % lines.size }
    heaps.end(lines[line])
    lines[line] = calls.dial(edit heaps, caller, now)

    offer = heaps.publish("offer")
    typed = typed_by(caller)
    calls.press(edit heaps, lines[line], typed, offer, now)
    heaps.retire(offer)
    if has_upkeep and caller % 10 == 0 {
      heaps.pack_idle(now)
      heaps.collect_suspects(limit: 3)
      heaps.collect(lines[line])
    }
  }

  resident_bytes() - before
}

// Each session is a copy of its line's last one, and a few have large heaps. The first calls fill
// the tables, so they aren't measured.
fn growth_from_endless_redials(edit heaps: Heaps, menu: TextId) -> Int {
  var now = Clock.monotonic(), before = 0
  var lines = List.filled_by(1000, caller => calls.dial(edit heaps, caller, now))
  for caller in 0..3_000_000 {
    if caller == 500_000 { before = resident_bytes() }
    now += 10ms
    line = caller % lines.size
    dropped = lines[line]
    lines[line] = heaps.start_copy(dropped, now)
    heaps.end(dropped)

    typed = typed_by(line)
    calls.press(edit heaps, lines[line], typed, menu, now)
  }

  resident_bytes() - before
}

// A caller starts each millisecond, and is timed out a minute later. The first million aren't
// measured.
fn growth_from_vanishing_callers(edit heaps: Heaps) -> Int {
  var now = Clock.monotonic(), before = 0, timed_out = 0, waiting = Deque<SessionId>()
  for caller in 0..3_000_000 {
    if caller == 1_000_000 { before = resident_bytes() }
    now += 1ms
    waiting.push_back(heaps.start(15, now))
    heaps.pack_idle(now)
    timed_out += heaps.time_out(now, (edit _turn, session, _) => {
      if waiting.pop_front() != session { panic("they should go in the order that they started") }
    })

    check_none_is_overdue(heaps, now)
  }

  growth = resident_bytes() - before
  if timed_out != 2_940_000 or heaps.session_count != 60_000 { panic("60,000 should be left") }
  growth
}

// Each of 200 texts is cut in place from 1,000,000 bytes to 2,000.
fn growth_from_shortened_texts(edit heaps: Heaps) -> Int {
  (before, reported_before) = (resident_bytes(), heaps.text_bytes())
  texts = List.filled_by(200, _ => {
    var text = "1".repeat(1_000_000)
    text.truncate(2000)
    heaps.publish(text)
  })

  growth = resident_bytes() - before
  if heaps.text_bytes() - reported_before != 400_000 { panic("each should count as 2,000 bytes") }

  now = Clock.monotonic()
  heaps.turn(heaps.start(0, now), now, (edit turn) => {
    for text in texts {
      held = turn.new_claim(text)
      if turn.text(held) != "1".repeat(2000) { panic("a text has changed") }
    }
  })

  growth
}

// Only the vanishing callers reach their deadlines.
fn timed_heaps_for(load: Load) -> Heaps {
  (silence_limit, call_limit) = match load {
    :silent_callers | :pressing_callers | :redialing_callers => (120s, 180s)
    :once_large_callers | :once_huge_callers | :shortened_texts => (120s, 180s)
    :brief_calls | :overlapping_calls | :calls_without_upkeep | :endless_redials => (12h, 24h)
    :vanishing_callers => (60s, 180s)
  }

  Heaps.new(5s, 0, silence_limit, call_limit)
}

fn growth_from(load: Load, take measured: Heaps) -> Int {
  menu = measured.publish("menu")
  match load {
    :silent_callers => growth_from_pausing(edit measured, start_silently)
    :pressing_callers => growth_from_pausing(edit measured, (edit heaps, now) => {
      dial_and_press(edit heaps, "1", menu, now)
    })
    :once_large_callers => growth_from_pausing(edit measured, (edit heaps, now) => {
      dial_and_press(edit heaps, "1".repeat(large_bytes), menu, now)
    })
    :once_huge_callers => growth_from_pausing(edit measured, (edit heaps, now) => {
      dial_and_press(edit heaps, "1".repeat(huge_bytes), menu, now)
    })
    :redialing_callers =>
      growth_from_pausing(edit measured, (edit heaps, now) => { dial_twice(edit heaps, menu, now) })
    :brief_calls => growth_from_brief_calls(edit measured)
    :overlapping_calls => growth_from_overlapping_calls(edit measured, has_upkeep: true)
    :calls_without_upkeep => growth_from_overlapping_calls(edit measured, has_upkeep: false)
    :endless_redials => growth_from_endless_redials(edit measured, menu)
    :vanishing_callers => growth_from_vanishing_callers(edit measured)
    :shortened_texts => growth_from_shortened_texts(edit measured)
  }
}

fn main() {
  args = Env.args()
  [name, ..] = args else panic("pass the name of a load")
  load = Load.from_name(name) else panic("there's no load with that name")
  heaps = if args is [_, "timed"] { timed_heaps_for(load) } else { Heaps.new(5s, tag: 0) }
  Console.print("{growth_from(load, heaps)}")
}
