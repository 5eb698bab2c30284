import ./collector { Collector }

fn first_turn(take store: TextStore = TextStore.new(tag: 0)) -> Turn {
  var turn = Turn.new(tag: 0)
  turn.store = store
  turn.heap.open_new(1)
  turn.begin()
  turn
}

test "a field gives back each kind of value" {
  var store = TextStore.new(tag: 0)
  menu = store.publish("1. ጥቅል ይግዙ")
  var turn = first_turn(store)
  record = turn.new_record(3)
  blob = turn.new_blob("0911")
  held = turn.new_claim(menu)

  values: List<Value> = [
    :number(-5),
    :number(251_911_234_567),
    :record(record),
    :blob(blob),
    :text(held),
    :nothing,
  ]

  for value in values {
    turn.set(turn.root(), 0, value)
    expect turn.get(turn.root(), 0) == value
  }

  expect turn.field_count(record) == 3 and turn.bytes(blob) == "0911".bytes
  expect turn.text(held) == "1. ጥቅል ይግዙ" and turn.text_id(held) == menu
}

test "every call refuses a reference from another turn" {
  var store = TextStore.new(tag: 0)
  menu = store.publish("menu")
  var turn = first_turn(store)
  record = turn.new_record(1)
  blob = turn.new_blob("1")
  held = turn.new_claim(menu)

  turn.begin()
  expect turn.field_count(record) fails :stale_reference
  expect turn.get(record, 0) fails :stale_reference
  expect turn.set(record, 0, :nothing) fails :stale_reference
  expect turn.bytes(blob) fails :stale_reference
  expect turn.text(held) fails :stale_reference
  expect turn.text_id(held) fails :stale_reference

  value = each(Value.record(record), Value.blob(blob), Value.text(held))
  expect turn.set(turn.root(), 0, value) fails :stale_reference
  expect turn.get(turn.root(), 0) == :nothing
}

test "a refused call allocates nothing" {
  var store = TextStore.new(tag: 0)
  menu = store.publish("menu")
  store.retire(menu)

  var turn = first_turn(store)
  expect turn.new_claim(menu) fails :no_such_text
  expect turn.set(turn.root(), 1, :number(1 << 40)) fails :no_such_field
  expect turn.heap.tally.used == 8
}

test "adding to a chain is seen to leave no garbage, in either order" {
  var turn = first_turn()
  is_linked_first = each(false, true)
  for _ in 0..100 {
    turn.begin()
    link = turn.new_record(2)
    earlier = turn.get(turn.root(), 0)
    if is_linked_first { turn.set(link, 1, earlier) }
    turn.set(turn.root(), 0, :record(link))
    turn.set(link, 1, earlier)
    turn.set(link, 0, :blob(turn.new_blob("1")))
    turn.finish()
    expect not turn.heap.tally.may_have_garbage
  }
}

test "garbage isn't mistaken for an object that shares its bit" {
  var turn = first_turn()
  _ = turn.new_record(each(60..66))
  turn.set(turn.root(), 0, :record(turn.new_record(0)))
  turn.finish()
  expect turn.heap.tally.may_have_garbage
}

// Ends the turn, and checks what it says about garbage against a real collection.
fn Turn.expect_garbage_noticed(edit self) {
  @finish()
  used = @heap.tally.used
  was_noticed = replace(edit @heap.tally.may_have_garbage, true)
  var collector = Collector.new()
  @heap.collect(edit collector, edit @store)
  expect was_noticed or @heap.tally.used == used
}

// Each write's digits choose a record, a field and a value, from two old records and two new ones.
fn Turn.try_writes(edit self, writes: [Int]) {
  @heap.memory.free()
  @heap.open_new(2)
  @begin()
  @set(@root(), 0, :record(@new_record(2)))
  @expect_garbage_noticed()

  @begin()
  :record(child) = @get(@root(), 0) else panic("the last turn stored it")
  records = [@root(), child, @new_record(2), @new_record(2)]
  for write in writes {
    value: Value = if records.get(write / 8 % 5) is some(record) {
      :record(record)
    } else {
      :nothing
    }

    @set(records[write % 4], write / 4 % 2, value)
  }

  @expect_garbage_noticed()
}

test "no three writes leave garbage that goes unnoticed" {
  set_time_limit(120s)
  var turn = first_turn()
  for n in 0..40 * 40 * 40 { turn.try_writes([n, n / 40, n / 1600]) }
}

test "no writes leave garbage that goes unnoticed" (writes: List<u8>) {
  var turn = first_turn()

  // The first two store the new records, which random writes seldom do.
  var all_writes: List<Int> = [20, 26]
  for write in writes { all_writes.push(write) }
  turn.try_writes(all_writes)
}
