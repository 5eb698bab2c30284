import sim
import tasks
import tinyheaps { Heaps }
import ./helpers { at, partings_at, press, with_usual_limits }

test "a deadline is when the first limit runs out, and a turn only restarts the silence limit" {
  var heaps = with_usual_limits()
  session = heaps.start(1, at(0s))
  expect heaps.deadline(session) == at(60s)

  for (time, deadline) in [(50s, 110s), (100s, 160s), (150s, 180s)] {
    press(edit heaps, session, time)
    expect heaps.deadline(session) == at(deadline) and heaps.next_deadline() == at(deadline)
  }
}

test "a turn whose work fails restarts the silence limit" {
  var heaps = with_usual_limits()
  session = heaps.start(1, at(0s))
  expect heaps.turn(session, at(20s), (edit turn) => turn.get(turn.root(), 1)) fails :no_such_field
  expect heaps.deadline(session) == at(80s)
}

test "packing, collecting and a refused start move no deadline, nor that of a later session" {
  var heaps = with_usual_limits()
  menu = heaps.publish("menu")
  session = heaps.start(1, at(0s))
  _ = heaps.turn(session, at(0s), (edit turn) => turn.new_claim(menu))

  expect heaps.collect_suspects() == 1 and heaps.pack_idle(at(30s)) == 1
  heaps.collect(session)
  expect heaps.start(1 << 27, at(40s)) fails :heap_full
  later = heaps.start(1, at(10s))
  expect heaps.deadline(session) == at(60s) and heaps.deadline(later) == at(70s)
}

test "a session doesn't inherit the deadline of the one that had its place" {
  var heaps = Heaps.new(5s, tag: 0, silence_limit: each(none, 60s), call_limit: 60s)
  ended = heaps.start(1, at(0s))
  heaps.end(ended)
  expect heaps.next_deadline() is none

  next = heaps.start(1, at(30s))
  expect heaps.deadline(next) == at(90s) and heaps.next_deadline() == at(90s)
  expect heaps.deadline(ended) fails :no_such_session
}

test "a limit that outlasts the clock gives no deadline, and the other limit still does" {
  forever = Duration.from_ms(Int.max_value())
  (silence_limit, call_limit) = each((forever, 60s), (60s, forever), (forever, forever))
  var heaps = Heaps.new(5s, 0, silence_limit, call_limit)
  session = heaps.start(1, at(0s))
  deadline = if silence_limit == call_limit { none } else { some(at(60s)) }
  expect heaps.deadline(session) == deadline and heaps.next_deadline() == deadline
}

test "a limit can't be negative" {
  sim.allow_panics(1)
  (silence_limit, call_limit) = each((-1us, 0s), (0s, -1us))
  expect tasks.isolated(() => {
    Heaps.new(5s, 0, silence_limit, call_limit).session_count
  }) fails tasks.StopReport { .. }
}

test "a turn is refused from the very moment of its deadline, and not a microsecond sooner" {
  (silence_limit, call_limit) = each((60s, 180s), (180s, 60s))
  var heaps = Heaps.new(5s, 0, silence_limit, call_limit)
  session = heaps.start(1, at(0s))
  expect press(edit heaps, session, 60s) fails :timed_out
  press(edit heaps, session, 60s - 1us)
}

test "a late key press isn't run, and leaves its session to be used as before" {
  var heaps = with_usual_limits(), has_run = false
  session = heaps.start(1, at(0s))
  expect heaps.turn(session, at(60s), (edit _turn) => { has_run = true }) fails :timed_out
  expect not has_run and heaps.deadline(session) == at(60s) and heaps.next_pack_time() == at(5s)

  expect heaps.pack_idle(at(60s)) == 1
  expect press(edit heaps, session, 61s) fails :timed_out
  expect heaps.heap_size(session).is_packed
  heaps.collect(session)
  heaps.end(session)
}

test "a turn is judged by its own time, and then counts as being at the latest" {
  var heaps = with_usual_limits()
  session = heaps.start(1, at(0s))
  _ = heaps.start(1, at(100s))
  press(edit heaps, session, 59s)
  expect heaps.deadline(session) == at(160s)
}

test "one time that's a day ahead delays a later session's packing and deadline by a day" {
  var heaps = with_usual_limits()
  heaps.end(heaps.start(1, at(24h)))
  b = heaps.start(1, at(0s))
  expect heaps.deadline(b) == at(24h + 60s) and heaps.next_pack_time() == at(24h + 5s)
  expect heaps.pack_idle(at(23h)) == 0 and partings_at(edit heaps, 23h) == []
  expect partings_at(edit heaps, 24h + 60s) == [(b, :silent)]
}
