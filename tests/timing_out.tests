import tinyheaps { Heaps, Record, SessionId, Value }
import ./helpers { at, partings_at, press, show, shown_in, with_usual_limits }

test "silent sessions are timed out in the order of their deadlines, even once packed" {
  var heaps = with_usual_limits()
  a = heaps.start(1, at(0s))
  b = heaps.start(1, at(10s))
  press(edit heaps, a, 20s)
  for (time, packed) in [(0s, 0), (30s, 2)] {
    expect heaps.pack_idle(at(time)) == packed
    expect heaps.deadline(a) == at(80s) and heaps.deadline(b) == at(70s)
    expect heaps.next_deadline() == at(70s)
  }

  expect partings_at(edit heaps, each(69.999s, 70s - 1us)) == []
  expect partings_at(edit heaps, 80s) == [(b, :silent), (a, :silent)]
  expect heaps.session_count == 0 and heaps.next_deadline() is none
  expect heaps.deadline(a) fails :no_such_session
}

test "a session is too long if its call limit runs out first, or both do together" {
  var heaps = with_usual_limits()
  a = heaps.start(1, at(0s))
  b = heaps.start(1, at(10s))
  c = heaps.start(1, at(20s))
  for (session, time) in [(a, 50s), (b, 60s), (a, 100s), (b, 110s), (b, 130s), (a, 150s)] {
    press(edit heaps, session, time)
  }

  expect [a, b, c].map(session => heaps.deadline(session)) == [at(180s), at(190s), at(80s)]
  expect partings_at(edit heaps, 300s) == [(c, :silent), (a, :too_long), (b, :too_long)]
}

test "a parting turn finds nothing of a late key press, and a session that's ended gets none" {
  var heaps = with_usual_limits(), found = List<(SessionId, Value)>()
  a = heaps.start(1, at(0s))
  b = heaps.start(1, at(0s))
  for session in [a, b] {
    heaps.turn(session, at(0s), (edit turn) => turn.set(turn.root(), 0, :number(7)))
  }

  expect heaps.turn(a, at(60s), (edit turn) => {
    turn.set(turn.root(), 0, :number(8))
  }) fails :timed_out

  expect heaps.has(a) and heaps.deadline(a) == at(60s)

  heaps.end(b)
  count = heaps.time_out(at(60s), (edit turn, id, _) => found.push((id, turn.get(turn.root(), 0))))
  expect count == 1 and found == [(a, :number(7))]
}

test "timing out releases a session's claims, including one from its parting turn" {
  var heaps = with_usual_limits(), kept = List<Record>()
  offer = heaps.publish("offer")
  menu = heaps.publish("menu")
  a = heaps.start(2, at(0s))
  b = heaps.start(2, at(0s))
  for session in [a, b] { show(edit heaps, session, offer) }

  press(edit heaps, b, 30s)
  heaps.retire(offer)
  expect heaps.pack_idle(at(40s)) == 2
  expect heaps.time_out(at(60s), (edit turn, id, _) => {
    expect id == a and shown_in(turn) == "offer"
    turn.set(turn.root(), 1, :text(turn.new_claim(menu)))
    kept.push(turn.root())
  }) == 1

  expect heaps.claim_count(offer) == 1 and heaps.claim_count(menu) == 0
  expect heaps.time_out(at(90s), (edit turn, id, _) => {
    expect id == b and shown_in(turn) == "offer"
    expect turn.get(kept[0], 0) fails :stale_reference
  }) == 1

  expect heaps.claim_count(offer) is none and heaps.text_bytes() == 4
}

test "timing out stops at its limit, or at a parting turn that fails" {
  var heaps = with_usual_limits()
  [a, b, c, d] = [0s, 1s, 2s, 3s].map(time => heaps.start(1, at(time))) else panic("there are four")
  expect partings_at(edit heaps, 100s, limit: 0) == []
  expect partings_at(edit heaps, 100s, limit: 1) == [(a, :silent)] and heaps.session_count == 3
  expect heaps.time_out(at(100s), (edit turn, id, _) => {
    expect id == b
    _ = turn.get(turn.root(), 1)
  }) fails :no_such_field

  expect not heaps.has(b) and heaps.has(c) and heaps.has(d) and heaps.next_deadline() == at(62s)
  expect partings_at(edit heaps, 100s) == [(c, :silent), (d, :silent)]
}

data BillingIsDown {}

test "a parting turn's own failure is passed on, and its session's claims are released once" {
  var heaps = with_usual_limits()
  menu = heaps.publish("menu")
  sessions = [0s, 1s].map(time => heaps.start(2, at(time)))
  for session in sessions { show(edit heaps, session, menu, 1s) }

  // The heap may have filled up, or outgrown the arena.
  typed = "1".repeat(each(1, 200, 5000, 20_000))
  expect heaps.time_out(at(100s), (edit turn, _, _) => {
    _ = turn.new_claim(menu)
    turn.set(turn.root(), 1, :blob(turn.new_blob(typed)))
    if shown_in(turn) == "menu" { fail BillingIsDown {} }
  }) fails BillingIsDown {}

  expect heaps.claim_count(menu) == 1 and heaps.heap_bytes() == 256
  expect heaps.time_out(at(100s), (edit turn, _, _) => { expect shown_in(turn) == "menu" }) == 1
  expect heaps.claim_count(menu) == 0 and heaps.collect_suspects() == 0
}

test "the time of a late key press, or of timing out, doesn't count as already given" {
  var heaps = with_usual_limits()
  a = heaps.start(1, at(100s))
  b = heaps.start(1, at(40s))
  expect heaps.deadline(b) == at(160s)

  expect press(edit heaps, a, 1000s) fails :timed_out
  c = heaps.start(1, at(110s))
  expect heaps.deadline(c) == at(170s)

  expect partings_at(edit heaps, 159s) == []
  expect Set.of(partings_at(edit heaps, 165s).map(parting => parting.0)) == Set.of([a, b])
  d = heaps.start(1, at(120s))
  expect heaps.deadline(d) == at(180s)
}

test "with neither limit, a session has no deadline" {
  var heaps = Heaps.new(5s, tag: 0)
  session = heaps.start(1, at(0s))
  expect heaps.deadline(session) is none and heaps.next_deadline() is none
  expect partings_at(edit heaps, 365 * 24h) == []
  press(edit heaps, session, 365 * 24h)
}

test "with only a call limit, a session may be silent until that runs out" {
  var heaps = Heaps.new(5s, tag: 0, call_limit: 180s)
  session = heaps.start(1, at(0s))
  press(edit heaps, session, 179s)
  expect press(edit heaps, session, 180s) fails :timed_out
  expect partings_at(edit heaps, 180s) == [(session, :too_long)]
}

test "a silence limit may be shorter than the idle time" {
  var heaps = Heaps.new(5s, tag: 0, silence_limit: 2s)
  session = heaps.start(1, at(0s))
  expect partings_at(edit heaps, 2s) == [(session, :silent)] and heaps.next_pack_time() is none
}

test "with a limit of 0, a session is overdue as it starts" {
  var heaps = if each(true, false) {
    Heaps.new(5s, tag: 0, silence_limit: 0s)
  } else {
    Heaps.new(5s, tag: 0, call_limit: 0s)
  }

  session = heaps.start(1, at(0s))
  expect press(edit heaps, session, 0s) fails :timed_out
}

test "the end of the clock doesn't get a session timed out early" {
  var heaps = with_usual_limits()
  end = MonotonicTime.distant_future()
  _ = heaps.start(1, MonotonicTime.distant_past())
  session = heaps.start(1, end - 1s)
  expect heaps.time_out(end, (edit _turn, _, _) => {}) == 1
  heaps.turn(session, end, (edit _turn) => {})
}
