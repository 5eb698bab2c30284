import tinyheaps { HeapSize, Heaps, Record, SessionId, Turn }
import ./helpers { at, drop_claim, partings_at, press, show, shown, with_usual_limits }

const phone = 251_900_000_001

fn record_in(turn: Turn, record: Record, field: Int) -> Record {
  :record(found) = turn.get(record, field) else panic("the field should hold a record")
  found
}

// The caller is halfway through buying bundle 7.
fn start_purchase(edit heaps: Heaps) -> SessionId {
  session = heaps.start(3, at(0s))
  heaps.turn(session, at(0s), (edit turn) => {
    turn.set(turn.root(), 0, :number(phone))
    turn.set(turn.root(), 1, :blob(turn.new_blob("0911")))
    turn.set(turn.root(), 2, :record(turn.new_record(2)))
    choose_bundle(edit turn, 7)
  })

  session
}

fn choose_bundle(edit turn: Turn, bundle: Int) {
  turn.set(record_in(turn, turn.root(), 2), 0, :number(bundle))
}

fn expect_purchase(edit heaps: Heaps, session: SessionId, time: Duration, bundle: Int) {
  heaps.turn(session, at(time), (edit turn) => {
    root = turn.root()
    expect turn.field_count(root) == 3 and turn.get(root, 0) == :number(phone)
    expect turn.get(root, 1) is :blob(typed) and turn.bytes(typed) == "0911".bytes

    page = record_in(turn, root, 2)
    expect turn.field_count(page) == 2
    expect turn.get(page, 0) == :number(bundle) and turn.get(page, 1) == :nothing
  })
}

test "a copy reads and measures as its original does" {
  var heaps = with_usual_limits()
  a = start_purchase(edit heaps)
  b = heaps.start_copy(a, at(1s))
  expect heaps.session_count == 2 and a != b
  for session in [a, b] {
    expect heaps.heap_size(session) == HeapSize { used: 48, capacity: 256, is_packed: false }
  }

  expect_purchase(edit heaps, b, 1s, bundle: 7)
}

test "a copy and its original are separate, and either may be changed or ended first" {
  var heaps = with_usual_limits()
  a = start_purchase(edit heaps)
  b = heaps.start_copy(a, at(1s))
  expect_purchase(edit heaps, b, 1s, bundle: 7)

  (changed, ended) = each((b, a), (a, b))
  heaps.turn(changed, at(2s), (edit turn) => choose_bundle(edit turn, 8))
  expect_purchase(edit heaps, ended, 2s, bundle: 7)

  heaps.end(ended)
  heaps.collect(changed)
  expect_purchase(edit heaps, changed, 3s, bundle: 8)
}

test "a copy keeps shared records and cycles" {
  var heaps = with_usual_limits()
  a = heaps.start(2, at(0s))
  heaps.turn(a, at(0s), (edit turn) => {
    shared = turn.new_record(1)
    for field in 0..2 { turn.set(turn.root(), field, :record(shared)) }
    turn.set(shared, 0, :record(turn.root()))
  })

  b = heaps.start_copy(a, at(1s))
  heaps.turn(b, at(1s), (edit turn) => {
    shared = record_in(turn, turn.root(), 0)
    expect record_in(turn, turn.root(), 1) == shared and record_in(turn, shared, 0) == turn.root()
  })
}

test "a copy's idle time and limits run from the copying, and the original's aren't restarted" {
  var heaps = with_usual_limits()
  a = heaps.start(1, at(0s))
  for time in [50s, 100s, 150s] { press(edit heaps, a, time) }
  b = heaps.start_copy(a, at(152s))
  expect heaps.deadline(a) == at(180s) and heaps.deadline(b) == at(212s)

  expect heaps.pack_idle(at(155s)) == 1 and heaps.heap_size(a).is_packed
  expect heaps.pack_idle(at(157s)) == 1 and heaps.heap_size(b).is_packed
  expect partings_at(edit heaps, 180s) == [(a, :too_long)]

  for time in [200s, 250s, 300s] { press(edit heaps, b, time) }
  expect heaps.deadline(b) == at(332s)
}

test "an overdue, ended or foreign original is refused, and that time doesn't count as given" {
  var heaps = with_usual_limits(), theirs = Heaps.new(5s, tag: 1)
  a = heaps.start(1, at(0s))
  expect heaps.start_copy(a, at(60s)) fails :timed_out
  expect heaps.session_count == 1
  c = heaps.start(1, at(10s))
  expect heaps.deadline(c) == at(70s)

  // Only its tag tells the stranger's id from c's.
  heaps.end(a)
  stranger = List.filled_by(2, _ => theirs.start(1, at(0s)))[1]
  for refused in [a, stranger] {
    expect heaps.start_copy(refused, at(11s)) fails :no_such_session
  }

  expect heaps.session_count == 1 and heaps.deadline(heaps.start(1, at(10s))) == at(70s)
}

test "a copy counts as starting at a later time that was already given" {
  var heaps = with_usual_limits()
  a = heaps.start(1, at(100s))
  b = heaps.start_copy(a, at(40s))
  expect heaps.deadline(b) == at(160s) and heaps.next_pack_time() == at(105s)
}

test "an original is judged by the copy's own time, even once a later one has been given" {
  var heaps = with_usual_limits()
  a = heaps.start(1, at(0s))
  _ = heaps.start(1, at(100s))
  b = heaps.start_copy(a, at(60s - 1us))
  expect heaps.deadline(a) == at(60s) and heaps.deadline(b) == at(160s)
}

test "a copy of a large heap's copy outlasts both, and gets its own parting turn" {
  var heaps = with_usual_limits()
  (fields, used, capacity) = each((2000, 8004, 8192), (5000, 20_004, 32_768))
  a = heaps.start(fields, at(0s))
  heaps.turn(a, at(0s), (edit turn) => {
    for field in 0..fields { turn.set(turn.root(), field, :number(field)) }
  })

  b = heaps.start_copy(a, at(1s))
  c = heaps.start_copy(b, at(2s))
  for session in [a, b] { heaps.end(session) }
  expect heaps.heap_size(c) == HeapSize { used, capacity, is_packed: false }
  expect heaps.time_out(at(62s), (edit turn, id, reason) => {
    expect id == c and reason == :silent
    for field in 0..fields { expect turn.get(turn.root(), field) == :number(field) }
  }) == 1
}

test "a packed session's copy is as small, but isn't packed until its own idle time has passed" {
  var heaps = with_usual_limits()
  (fields, size) = each((0, 4), (15, 64), (2000, 8004), (5000, 20_004))
  a = heaps.start(fields, at(0s))
  expect heaps.pack_idle(at(5s)) == 1
  packed = HeapSize { used: size, capacity: size, is_packed: true }

  b = heaps.start_copy(a, at(10s))
  expect heaps.heap_size(a) == packed
  expect heaps.heap_size(b) == HeapSize { ..packed, is_packed: false }
  expect heaps.pack_idle(at(15s - 1us)) == 0 and heaps.pack_idle(at(15s)) == 1
  expect heaps.heap_size(b) == packed
}

test "a copy of the arena's largest heap can outgrow the arena, and be packed to fit it again" {
  var heaps = Heaps.new(5s, tag: 0)
  a = heaps.start(4095, at(0s))
  heaps.turn(a, at(0s), (edit turn) => turn.set(turn.root(), 4094, :number(7)))
  expect heaps.heap_size(a) == HeapSize { used: 16_384, capacity: 16_384, is_packed: false }

  b = heaps.start_copy(a, at(1s))
  heaps.turn(b, at(1s), (edit turn) => turn.set(turn.root(), 0, :blob(turn.new_blob(""))))
  expect heaps.heap_size(b) == HeapSize { used: 16_388, capacity: 32_768, is_packed: false }
  expect heaps.pack_idle(at(6s)) == 2
  expect heaps.heap_size(a).capacity == 16_384 and heaps.heap_size(b).capacity == 16_388

  heaps.turn(b, at(7s), (edit turn) => turn.set(turn.root(), 0, :nothing))
  expect heaps.pack_idle(at(12s)) == 1 and heaps.heap_size(b).capacity == 16_384
  for session in [a, b] {
    expect heaps.turn(session, at(12s), (edit turn) => turn.get(turn.root(), 4094)) == :number(7)
  }
}

test "a copy has its own claim on a text, even a retired one" {
  var heaps = with_usual_limits()
  offer = heaps.publish("offer")
  a = heaps.start(1, at(0s))
  show(edit heaps, a, offer)
  heaps.retire(offer)
  b = heaps.start_copy(a, at(1s))
  expect heaps.claim_count(offer) == 2 and heaps.retired_text_bytes() == 5

  (ended, left) = each((a, b), (b, a))
  heaps.end(ended)
  _ = heaps.publish("other")
  expect shown(edit heaps, left, 2s) == "offer"

  heaps.end(left)
  expect heaps.claim_count(offer) is none and heaps.retired_text_bytes() == 0
}

test "a copy starts with its original's dead claim, and is then picked for it" {
  var heaps = if each(true, false) { with_usual_limits() } else { Heaps.new(5s, tag: 0) }
  offer = heaps.publish("offer")
  a = heaps.start(1, at(0s))
  was_stored = each(true, false)
  if was_stored {
    show(edit heaps, a, offer)
    heaps.turn(a, at(0s), (edit turn) => turn.set(turn.root(), 0, :nothing))
  } else {
    drop_claim(edit heaps, a, offer)
  }

  heaps.retire(offer)
  b = heaps.start_copy(a, at(1s))
  expect heaps.claim_count(offer) == 2 and heaps.heap_size(b) == heaps.heap_size(a)
  expect heaps.heap_size(b) == HeapSize { used: 20, capacity: 256, is_packed: false }

  holders = each(1, 2)
  if holders == 1 { heaps.end(a) }
  expect heaps.claim_count(offer) == holders
  expect heaps.collect_suspects(limit: 1000) == holders
  expect heaps.claim_count(offer) is none and heaps.text_bytes() == 0
  expect heaps.heap_size(b).used == 8
}

test "a copy isn't a suspect if its original isn't" {
  var heaps = with_usual_limits()
  a = heaps.start(1, at(0s))
  show(edit heaps, a, heaps.publish("menu"))
  heaps.collect(a)
  _ = heaps.start_copy(a, at(1s))
  expect heaps.collect_suspects() == 0
}

test "a reference from the original's last turn doesn't reach its copy" {
  var heaps = with_usual_limits()
  a = start_purchase(edit heaps)
  root = heaps.turn(a, at(0s), (edit turn) => turn.root())
  b = heaps.start_copy(a, at(1s))
  expect heaps.turn(b, at(1s), (edit turn) => turn.get(root, 0)) fails :stale_reference
}
