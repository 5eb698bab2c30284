fn first_turn(take store: TextStore = TextStore.new()) -> Turn {
  var turn = Turn { store }
  turn.heap.open_new(1)
  turn.begin()
  turn
}

test "a field gives back each kind of value" {
  var store = TextStore.new()
  menu = store.publish("1. ጥቅል ይግዙ")
  var turn = first_turn(store)
  record = turn.new_record(3)
  blob = turn.new_blob("0911")
  held = turn.new_claim(menu)

  values: List<Value> = [
    :number(-5),
    :number(251_911_234_567),
    :record(record),
    :blob(blob),
    :text(held),
    :nothing,
  ]

  for value in values {
    turn.set(turn.root(), 0, value)
    expect turn.get(turn.root(), 0) == value
  }

  expect turn.field_count(record) == 3 and turn.bytes(blob) == "0911".bytes
  expect turn.text(held) == "1. ጥቅል ይግዙ" and turn.text_id(held) == menu
}

test "every call refuses a reference from another turn" {
  var store = TextStore.new()
  menu = store.publish("menu")
  var turn = first_turn(store)
  record = turn.new_record(1)
  blob = turn.new_blob("1")
  held = turn.new_claim(menu)

  turn.begin()
  expect turn.field_count(record) fails :stale_reference
  expect turn.get(record, 0) fails :stale_reference
  expect turn.set(record, 0, :nothing) fails :stale_reference
  expect turn.bytes(blob) fails :stale_reference
  expect turn.text(held) fails :stale_reference
  expect turn.text_id(held) fails :stale_reference

  value = each(Value.record(record), Value.blob(blob), Value.text(held))
  expect turn.set(turn.root(), 0, value) fails :stale_reference
  expect turn.get(turn.root(), 0) == :nothing
}

test "a refused call allocates nothing" {
  var store = TextStore.new()
  menu = store.publish("menu")
  store.retire(menu)

  var turn = first_turn(store)
  expect turn.new_claim(menu) fails :no_such_text
  expect turn.set(turn.root(), 1, :number(1 << 40)) fails :no_such_field
  expect turn.heap.tally.used == 8
}
