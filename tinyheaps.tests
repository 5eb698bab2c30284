// Replaces what the session's first field holds with a new claim.
fn Heaps.show(edit self, session: SessionId, text: TextId) {
  @turn(session, (edit turn) => turn.set(turn.root(), 0, :text(turn.new_claim(text))))
}

fn Heaps.shown(edit self, session: SessionId) -> Text? {
  @turn(session, (edit turn) => {
    if turn.get(turn.root(), 0) is :text(held) { some(Text(turn.text(held))) } else { none }
  })
}

test "ending a session releases its claims once, and nobody else's" {
  var heaps = Heaps.new()
  menu = heaps.publish("ዋና ማውጫ")
  abebe = heaps.start(1)
  chaltu = heaps.start(1)
  heaps.show(abebe, menu)
  heaps.show(abebe, menu)
  heaps.show(chaltu, menu)
  heaps.retire(menu)
  expect heaps.claim_count(menu) == 3

  heaps.end(abebe)
  expect heaps.end(abebe) fails :no_such_session
  expect heaps.claim_count(menu) == 1 and heaps.shown(chaltu) == "ዋና ማውጫ"

  heaps.end(chaltu)
  expect heaps.claim_count(menu) is none
}

test "an ended session's id doesn't reach the session that takes its slot" {
  var heaps = Heaps.new()
  ended = heaps.start(1)
  heaps.end(ended)
  next = heaps.start(1)
  expect next.slot == ended.slot and heaps.has(next) and not heaps.has(ended)
  expect heaps.shown(ended) fails :no_such_session
  expect heaps.collect(ended) fails :no_such_session
  expect heaps.heap_size(ended) fails :no_such_session
  expect heaps.end(ended) fails :no_such_session
}

test "a slot is given up before its generation can wrap around" {
  var heaps = Heaps.new()
  heaps.end(heaps.start(0))
  heaps.slots[0].generation = last_generation - 1
  heaps.end(heaps.start(0))
  expect heaps.start(0).slot == 1
}

test "a reference can't be carried to another session, or to a later turn" {
  var heaps = Heaps.new()
  abebe = heaps.start(1)
  chaltu = heaps.start(1)
  pin = heaps.turn(abebe, (edit turn) => turn.new_blob("1234"))
  session = each(abebe, chaltu)
  expect heaps.turn(
    session,
    (edit turn) => turn.set(turn.root(), 0, :blob(pin)),
  ) fails :stale_reference
}

data HungUp {}

test "a turn that fails keeps its changes and its claims" {
  var heaps = Heaps.new()
  menu = heaps.publish("menu")
  session = heaps.start(1)
  expect heaps.turn(session, (edit turn) => {
    turn.set(turn.root(), 0, :text(turn.new_claim(menu)))
    if turn.field_count(turn.root()) == 1 { fail HungUp {} }
  }) fails HungUp {}

  expect heaps.claim_count(menu) == 1 and heaps.shown(session) == "menu"
}

test "a busy session that keeps little stays small" {
  var heaps = Heaps.new()
  menu = heaps.publish("menu")
  session = heaps.start(1)
  for _ in 0..1000 {
    heaps.show(session, menu)
    expect heaps.heap_size(session).capacity == 256
  }

  _ = heaps.turn(session, (edit turn) => turn.new_record(10_000))
  expect heaps.heap_size(session) == HeapSize { used: 20, capacity: 256 }
  expect heaps.claim_count(menu) == 1
}

test "a session that's too large to start takes no slot" {
  var heaps = Heaps.new()
  expect heaps.start(1 << 27) fails :heap_full
  expect heaps.slots.is_empty()
}
