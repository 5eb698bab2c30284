import random
import sim
import tasks
import ./tests/helpers { at, show, shown }

test "ending a session releases its claims once, and nobody else's" {
  var heaps = Heaps.new(5s, tag: 0)
  menu = heaps.publish("ዋና ማውጫ")
  abebe = heaps.start(1, at(0s))
  chaltu = heaps.start(1, at(0s))
  show(edit heaps, abebe, menu)
  show(edit heaps, abebe, menu)
  show(edit heaps, chaltu, menu)
  heaps.retire(menu)
  expect heaps.claim_count(menu) == 3

  heaps.end(abebe)
  expect heaps.end(abebe) fails :no_such_session
  expect heaps.claim_count(menu) == 1 and shown(edit heaps, chaltu) == "ዋና ማውጫ"

  heaps.end(chaltu)
  expect heaps.claim_count(menu) is none
}

test "a claimed text outlasts another holder, and isn't replaced by a newer text" {
  var heaps = Heaps.new(5s, tag: 0)
  menu = heaps.publish("menu")
  abebe = heaps.start(1, at(0s))
  chaltu = heaps.start(1, at(0s))
  for session in [abebe, chaltu] { show(edit heaps, session, menu) }

  heaps.end(abebe)
  expect heaps.claim_count(menu) == 1

  heaps.retire(menu)
  _ = heaps.publish("other")
  expect shown(edit heaps, chaltu) == "menu"

  heaps.end(chaltu)
  expect heaps.claim_count(menu) is none and heaps.text_bytes() == 5
}

test "an ended session's id doesn't reach the session that takes its slot" {
  var heaps = Heaps.new(5s, tag: 0)
  ended = heaps.start(1, at(0s))
  heaps.end(ended)
  next = heaps.start(1, at(0s))
  expect next.slot == ended.slot and heaps.has(next) and not heaps.has(ended)
  expect shown(edit heaps, ended) fails :no_such_session
  expect heaps.collect(ended) fails :no_such_session
  expect heaps.heap_size(ended) fails :no_such_session
  expect heaps.end(ended) fails :no_such_session
}

test "three million callers, one after another, all use the same slot" {
  set_time_limit(120s)
  var heaps = Heaps.new(5s, tag: 0), first_and_last = List<SessionId>()
  _ = heaps.start(1, at(0s))
  for caller in 1..=3_000_000 {
    now = at(caller * 1ms)
    session = heaps.start(1, now)
    heaps.end(session)
    heaps.pack_idle(now)
    if caller is 1 | 3_000_000 { first_and_last.push(session) }
  }

  expect heaps.table.slot_count() == 2 and heaps.session_count == 1
  for session in first_and_last {
    expect not heaps.has(session)
    expect heaps.end(session) fails :no_such_session
  }
}

test "no id reaches a vacant slot, even one from another Heaps with the same tag" {
  var heaps = Heaps.new(5s, tag: 0), others = Heaps.new(5s, tag: 0)
  heaps.end(heaps.start(1, at(0s)))
  others.end(others.start(1, at(0s)))
  stranger = others.start(1, at(0s))
  expect not heaps.has(stranger)
  expect heaps.end(stranger) fails :no_such_session
}

test "a reference can't be carried to another session, or to a later turn" {
  var heaps = Heaps.new(5s, tag: 0)
  abebe = heaps.start(1, at(0s))
  chaltu = heaps.start(1, at(0s))
  pin = heaps.turn(abebe, at(0s), (edit turn) => turn.new_blob("1234"))
  session = each(abebe, chaltu)
  expect heaps.turn(
    session,
    at(0s),
    (edit turn) => turn.set(turn.root(), 0, :blob(pin)),
  ) fails :stale_reference
}

test "a key press that arrives after its session has ended can be caught" {
  var heaps = Heaps.new(5s, tag: 0), has_ended = false
  session = heaps.start(1, at(0s))
  heaps.end(session)
  heaps.turn(session, at(0s), (edit turn) => {
    turn.set(turn.root(), 0, :number(1))
  }) catch :no_such_session {
    has_ended = true
  }

  expect has_ended
}

data HungUp {}

test "a turn that fails keeps its changes and its claims" {
  var heaps = Heaps.new(5s, tag: 0)
  menu = heaps.publish("menu")
  session = heaps.start(1, at(0s))
  expect heaps.turn(session, at(0s), (edit turn) => {
    turn.set(turn.root(), 0, :text(turn.new_claim(menu)))
    if turn.field_count(turn.root()) == 1 { fail HungUp {} }
  }) fails HungUp {}

  expect heaps.claim_count(menu) == 1 and shown(edit heaps, session) == "menu"
}

test "a busy session that keeps little stays small" {
  var heaps = Heaps.new(5s, tag: 0)
  menu = heaps.publish("menu")
  session = heaps.start(1, at(0s))
  for _ in 0..1000 {
    show(edit heaps, session, menu)
    expect heaps.heap_size(session).capacity == 256
  }

  _ = heaps.turn(session, at(0s), (edit turn) => turn.new_record(10_000))
  expect heaps.heap_size(session) == HeapSize { used: 20, capacity: 256, is_packed: false }
  expect heaps.claim_count(menu) == 1
}

test "a heap is collected once it's more than three quarters full, and no sooner" {
  var heaps = Heaps.new(5s, tag: 0)
  a = heaps.start(1, at(0s))
  typed = "1".repeat(180)
  _ = heaps.turn(a, at(0s), (edit turn) => turn.new_blob(typed))
  expect heaps.heap_size(a) == HeapSize { used: 192, capacity: 256, is_packed: false }

  _ = heaps.turn(a, at(0s), (edit turn) => turn.new_record(0))
  expect heaps.heap_size(a) == HeapSize { used: 8, capacity: 256, is_packed: false }
}

test "a session that's too large to start takes no slot" {
  var heaps = Heaps.new(5s, tag: 0)
  expect heaps.start(1 << 27, at(0s)) fails :heap_full
  expect heaps.table.slot_count() == 0
}

test "a session is packed when its idle time has passed, and not a microsecond sooner" {
  var heaps = Heaps.new(5s, tag: 0)
  menu = heaps.publish("menu")
  session = heaps.start(1, at(0s))
  show(edit heaps, session, menu, 1s)
  show(edit heaps, session, menu, 2s)
  expect heaps.next_pack_time() == at(7s)
  expect heaps.pack_idle(at(7s - 1us)) == 0
  expect heaps.heap_size(session) == HeapSize { used: 32, capacity: 256, is_packed: false }

  expect heaps.pack_idle(at(7s)) == 1
  expect heaps.heap_size(session) == HeapSize { used: 20, capacity: 20, is_packed: true }
  expect heaps.claim_count(menu) == 1
  expect heaps.next_pack_time() is none and heaps.pack_idle(at(1h)) == 0
}

test "with an idle time of 0, a session can be packed as it starts" {
  var heaps = Heaps.new(0s, tag: 0)
  a = heaps.start(0, at(0s))
  expect heaps.next_pack_time() == at(0s) and heaps.pack_idle(at(0s)) == 1
  expect heaps.heap_size(a) == HeapSize { used: 4, capacity: 4, is_packed: true }
}

test "the idle time can't be negative" {
  sim.allow_panics(1)
  expect tasks.isolated(() => Heaps.new(-1us, tag: 0).session_count) fails tasks.StopReport { .. }
}

test "a packed session is read where it lies, and grows when it allocates" {
  var heaps = Heaps.new(5s, tag: 0)
  menu = heaps.publish("menu")
  session = heaps.start(1, at(0s))
  show(edit heaps, session, menu)
  heaps.pack_idle(at(5s))

  expect shown(edit heaps, session) == "menu"
  expect heaps.heap_size(session) == HeapSize { used: 20, capacity: 20, is_packed: false }
  show(edit heaps, session, menu)
  expect heaps.heap_size(session).capacity == 256
}

test "a heap that was packed keeps its size until a turn drops something" {
  var heaps = Heaps.new(5s, tag: 0)
  a = heaps.start(1, at(0s))
  typed = "1".repeat(1000)
  heaps.turn(a, at(0s), (edit turn) => turn.set(turn.root(), 0, :blob(turn.new_blob(typed))))
  heaps.pack_idle(at(5s))
  expect heaps.heap_size(a).capacity == 1012

  heaps.collect(a)
  _ = heaps.turn(a, at(6s), (edit turn) => turn.get(turn.root(), 0))
  heaps.collect(a)
  expect heaps.heap_size(a).capacity == 1012

  heaps.turn(a, at(7s), (edit turn) => turn.set(turn.root(), 0, :nothing))
  heaps.collect(a)
  expect heaps.heap_size(a) == HeapSize { used: 8, capacity: 256, is_packed: false }
  heaps.pack_idle(at(12s))
  expect heaps.heap_size(a).capacity == 8
}

test "until it allocates, a heap that was packed never grows, and only shrinks after a drop" (
  seed: u32,
) {
  var heaps = Heaps.new(5s, tag: 0), rng = random.new(seed), has_dropped = false
  session = heaps.start(4, at(0s))
  show(edit heaps, session, heaps.publish("menu"))
  heaps.turn(session, at(0s), (edit turn) => {
    for field in 1..3 {
      typed = rng.bytes(rng.below(1 << rng.between(1, 15)))
      turn.set(turn.root(), field, :blob(turn.new_blob(typed)))
    }
  })

  heaps.pack_idle(at(5s))
  for step in 2..20 {
    now = at(step * 3s)
    before = heaps.heap_size(session).capacity
    match rng.below(5) {
      0 => heaps.collect(session)
      1 => _ = heaps.collect_suspects()
      2 => _ = heaps.pack_idle(now)
      3 => heaps.turn(session, now, (edit turn) => turn.set(turn.root(), 3, :number(step)))
      else => {
        heaps.turn(session, now, (edit turn) => turn.set(turn.root(), rng.below(3), :nothing))
        has_dropped = true
      }
    }

    capacity = heaps.heap_size(session).capacity
    expect capacity == before or (has_dropped and capacity < before)
  }
}

test "the longest idle are packed first, and ended sessions aren't" {
  var heaps = Heaps.new(5s, tag: 0)
  menu = heaps.publish("menu")
  sessions = List.filled_by(4, _ => heaps.start(1, at(0s)))
  show(edit heaps, sessions[0], menu, 1s)
  heaps.end(sessions[1])

  expect heaps.pack_idle(at(1h), limit: 0) == 0
  expect heaps.pack_idle(at(1h), limit: 2) == 2
  expect [0, 2, 3].map(n => heaps.heap_size(sessions[n]).is_packed) == [false, true, true]
  expect heaps.pack_idle(at(1h)) == 1
}

test "a time that goes backward doesn't get a session packed early" {
  var heaps = Heaps.new(5s, tag: 0)
  menu = heaps.publish("menu")
  session = heaps.start(1, at(10s))
  show(edit heaps, session, menu, 2s)
  expect heaps.pack_idle(at(each(0s, 7s, 15s - 1us))) == 0
  expect heaps.pack_idle(at(15s)) == 1
}

test "the ends of the clock don't overflow the idle time" {
  var heaps = Heaps.new(5s, tag: 0)
  _ = heaps.start(1, MonotonicTime.distant_past())
  _ = heaps.start(1, MonotonicTime.distant_future())
  expect heaps.pack_idle(MonotonicTime.distant_past()) == 0
  expect heaps.pack_idle(MonotonicTime.distant_future()) == 1
}

test "a dead claim's session is picked, and the retired text is freed" {
  var heaps = Heaps.new(5s, tag: 0)
  offer = heaps.publish("offer")
  session = heaps.start(1, at(0s))
  heaps.turn(session, at(0s), (edit turn) => {
    page = turn.new_record(1)
    turn.set(page, 0, :text(turn.new_claim(offer)))
    turn.set(turn.root(), 0, :record(page))
  })

  heaps.retire(offer)
  expect heaps.collect_suspects() == 1
  expect heaps.text_bytes() == 5 and heaps.retired_text_bytes() == 5

  heaps.turn(session, at(0s), (edit turn) => turn.set(turn.root(), 0, :nothing))
  expect heaps.collect_suspects() == 1
  expect heaps.text_bytes() == 0 and heaps.retired_text_bytes() == 0
}

test "an empty text is claimed, retired and freed like any other, though it takes no bytes" {
  var heaps = Heaps.new(5s, tag: 0)
  empty = heaps.publish("")
  a = heaps.start(1, at(0s))
  show(edit heaps, a, empty)
  heaps.retire(empty)
  expect heaps.claim_count(empty) == 1 and shown(edit heaps, a) == ""
  expect heaps.text_bytes() == 0 and heaps.retired_text_bytes() == 0

  heaps.turn(a, at(0s), (edit turn) => turn.set(turn.root(), 0, :nothing))
  expect heaps.collect_suspects(limit: 1000) == 1 and heaps.claim_count(empty) is none
}

test "a session that can't have dropped a claim isn't picked" {
  var heaps = Heaps.new(5s, tag: 0)
  menu = heaps.publish("menu")
  [reader, packed, ended, claimless] = List.filled_by(4, _ => heaps.start(2, at(0s))) else return
  for session in [reader, packed, ended] { show(edit heaps, session, menu) }
  heaps.collect(reader)
  heaps.end(ended)

  heaps.turn(reader, at(9s), (edit turn) => {
    turn.set(turn.root(), 0, turn.get(turn.root(), 0))
    for digits in ["1", "12"] { turn.set(turn.root(), 1, :blob(turn.new_blob(digits))) }
  })

  heaps.turn(claimless, at(9s), (edit turn) => {
    for _ in 0..2 { turn.set(turn.root(), 0, :record(turn.new_record(0))) }
  })

  expect heaps.pack_idle(at(9s)) == 1
  expect heaps.collect_suspects() == 0
}

test "the heaviest suspect goes first, but can't keep the others waiting" {
  var heaps = Heaps.new(5s, tag: 0)
  texts = [10, 1000, 100].map(size => heaps.publish("a".repeat(size)))
  sessions = texts.map(_ => heaps.start(1, at(0s)))
  for n, session in sessions {
    for _ in 0..2 { show(edit heaps, session, texts[n]) }
  }

  expect heaps.collect_suspects(limit: 1) == 1
  expect texts.map(text => heaps.claim_count(text)) == [2, 1, 2]

  show(edit heaps, sessions[1], texts[1])
  expect heaps.collect_suspects(limit: 1) == 1
  expect texts.map(text => heaps.claim_count(text)) == [2, 2, 1]

  expect heaps.collect_suspects(limit: 1) == 1
  expect texts.map(text => heaps.claim_count(text)) == [1, 2, 1]
  expect heaps.collect_suspects(limit: 2) == 1
}

// Where a session's block is, and every byte of it, spare room included.
fn Heaps.snapshot(edit self, session: SessionId) -> (u32, List<u8>, heap.Tally) {
  edit opened = @current.heap
  @table.open(session.slot, edit opened)
  state = (opened.memory.offset, copy opened.memory.block(), opened.tally)
  @table.close(session.slot, edit opened)
  state
}

test "a call leaves every byte of the other sessions' heaps where it was" (seed: u32) {
  var heaps = Heaps.new(5s, tag: 0), rng = random.new(seed)
  menu = heaps.publish("menu")
  var callers = List.filled_by(6, _ => heaps.start(3, at(0s))), last_turns = List.filled(6, 0s)
  for step in 0..100 {
    time = step * 1s
    chosen = rng.below(6)
    var may_change = List.filled_by(6, n => n == chosen)
    before = callers.map(session => heaps.snapshot(session))
    match rng.below(9) {
      0 => heaps.collect(callers[chosen])
      1 | 2 => {
        heaps.pack_idle(at(time))
        may_change = last_turns.map(last => time - last >= 5s)
      }
      3 => {
        heaps.end(callers[chosen])
        callers[chosen] = heaps.start(3, at(time))
        last_turns[chosen] = time
      }
      4 => {
        original = rng.below(6)
        redialed = heaps.start_copy(callers[original], at(time))
        heaps.end(replace(edit callers[chosen], redialed))
        last_turns[chosen] = time
      }
      else => {
        typed = rng.bytes(rng.below(1 << rng.between(1, 15)))
        show(edit heaps, callers[chosen], menu, time)
        heaps.turn(callers[chosen], at(time), (edit turn) => {
          turn.set(turn.root(), rng.between(1, 2), :blob(turn.new_blob(typed)))
        })

        heaps.collect_suspects()
        last_turns[chosen] = time
      }
    }

    for n, session in callers { expect may_change[n] or heaps.snapshot(session) == before[n] }
  }
}

// The proofs say that other heaps aren't changed. This is about reading them.
test "what a collection leaves doesn't depend on the bytes of other heaps" {
  typed = "7".repeat(each(5, 200, 5000, 20_000))
  expect packed_between(0, typed) == packed_between(0xff, typed)
}

// Collects and packs a session whose neighbors' blocks have been overwritten with this byte.
fn packed_between(noise: u8, typed: Str) -> (u32, List<u8>, heap.Tally) {
  var heaps = Heaps.new(5s, tag: 0)
  menu = heaps.publish("menu")
  callers = List.filled_by(3, _ => heaps.start(2, at(0s)))
  for _ in 0..2 { show(edit heaps, callers[1], menu) }
  heaps.turn(
    callers[1],
    at(0s),
    (edit turn) => turn.set(turn.root(), 1, :blob(turn.new_blob(typed))),
  )
  for neighbor in [callers[0], callers[2]] {
    show(edit heaps, neighbor, menu, 1s)
    heaps.table.open(neighbor.slot, edit heaps.current.heap)
    heaps.current.heap.memory.block().fill(noise)
    heaps.table.close(neighbor.slot, edit heaps.current.heap)
  }

  heaps.collect(callers[1])
  expect heaps.pack_idle(at(5s)) == 1 and heaps.claim_count(menu) == 3
  heaps.snapshot(callers[1])
}

test "a large arena is let go with its last session, and no sooner" {
  var heaps = Heaps.new(5s, tag: 0)
  menu = heaps.publish("menu")
  callers = List.filled_by(300, _ => heaps.start(1, at(0s)))
  show(edit heaps, callers[299], menu)
  for session in callers[..299] { heaps.end(session) }
  expect shown(edit heaps, callers[299]) == "menu"

  // The old arena would have reused its last block, which is at its far end.
  heaps.end(callers[299])
  (offset, _, _) = heaps.snapshot(heaps.start(1, at(0s)))
  expect offset == 0
}
