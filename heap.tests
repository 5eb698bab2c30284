fn new_heap(root_fields: Size) -> SessionHeap {
  var heap = SessionHeap {}
  heap.open_new(root_fields)
  heap
}

// These tests change a heap with no turn to watch it.
fn SessionHeap.collect_fully(edit self, edit collector: Collector, edit store: TextStore) {
  @tally.may_have_garbage = true
  @collect(edit collector, edit store)
}

fn SessionHeap.pack_fully(edit self, edit collector: Collector, edit store: TextStore) {
  @tally.may_have_garbage = true
  @pack(edit collector, edit store)
}

fn SessionHeap.new_blob(edit self, bytes: [u8]) -> Word {
  layout.reference_to(:bytes, @new_bytes(bytes))
}

// The object that a field refers to.
fn SessionHeap.target(self, record: Address, index: Int) -> Address {
  layout.address_in(@field(record, index))
}

fn SessionHeap.number(self, word: Word) -> Int {
  if layout.is_number(word) { layout.number_in(word) } else { @big_number(layout.address_in(word)) }
}

test "a number reads back, and takes room only if it needs more than 31 bits" {
  (number, size) = each(
    (0, 0),
    (-1, 0),
    ((1 << 30) - 1, 0),
    (-(1 << 30), 0),
    (1 << 30, 12),
    (-(1 << 30) - 1, 12),
    (251_911_234_567, 12),
    (Int.max_value(), 12),
    (Int.min_value(), 12),
  )

  var heap = new_heap(0)
  word = heap.new_number(number)
  expect heap.number(word) == number
  expect heap.tally.used == 4 + size
}

test "a record has just the fields that it was made with" {
  var heap = new_heap(2)
  record = heap.new_record(1)
  heap.set_field(root, 1, record)
  expect heap.field(root, 0) == layout.nothing and heap.field(root, 1) == record

  index = each(-1, 2, Int.max_value(), Int.min_value())
  expect heap.field(root, index) fails :no_such_field
  expect heap.set_field(root, index, record) fails :no_such_field
}

test "objects keep their addresses as the heap grows" (contents: List<List<u8>>) {
  var heap = new_heap(0), objects = List<Address>()
  for bytes in contents { objects.push(heap.new_bytes(bytes)) }
  _ = heap.new_record(1000)

  expect heap.capacity() > 4000
  expect objects.map(object => copy heap.bytes(object)) == contents
}

test "an object that can't fit is refused, and changes nothing" {
  var heap = new_heap(1)
  expect heap.new_record(each((1 << 27) - 2, 1 << 27, 1 << 56)) fails :heap_full
  expect heap.tally.used == 8 and heap.capacity() == 256
}

test "a collection keeps shared records and cycles, and drops a dead cycle" {
  var heap = new_heap(2), collector = Collector.new(), store = TextStore.new(tag: 0)
  dead = heap.new_record(1)
  heap.set_field(dead, 0, dead)
  shared = heap.new_record(2)
  heap.set_field(shared, 0, root)
  heap.set_field(shared, 1, heap.new_blob("*804#"))
  heap.set_field(root, 0, shared)
  heap.set_field(root, 1, shared)

  heap.collect_fully(edit collector, edit store)
  moved = heap.field(root, 0)
  expect moved != shared and heap.field(root, 1) == moved and heap.field(moved, 0) == root
  expect heap.bytes(heap.target(moved, 1)) == "*804#".bytes
  expect heap.tally.used == 12 + 12 + 12
}

test "bytes and big numbers that look like addresses are left alone" {
  var heap = new_heap(2), collector = Collector.new(), store = TextStore.new(tag: 0)
  dead = heap.new_record(0)
  number = (Int(dead) << 32) + Int(dead)
  heap.set_field(root, 0, heap.new_blob(dead.le_bytes()))
  heap.set_field(root, 1, heap.new_number(number))

  heap.collect_fully(edit collector, edit store)
  expect heap.bytes(heap.target(root, 0)).load_le32(0) == dead
  expect heap.number(heap.field(root, 1)) == number
  expect heap.tally.used == 12 + 8 + 12
}

test "a new record shows nothing of the garbage that it replaces" {
  var heap = new_heap(0), collector = Collector.new(), store = TextStore.new(tag: 0)
  _ = heap.new_bytes("a secret PIN")
  heap.collect_fully(edit collector, edit store)
  record = heap.new_record(3)
  expect heap.field(record, each(0..3)) == layout.nothing
}

test "a packed heap is exactly its live size, and grows again" {
  var heap = new_heap(1), collector = Collector.new(), store = TextStore.new(tag: 0)
  _ = heap.new_record(500)
  heap.set_field(root, 0, heap.new_blob("12345"))
  heap.pack_fully(edit collector, edit store)
  expect heap.capacity() == 8 + 12 and not heap.needs_collecting()

  heap.collect_fully(edit collector, edit store)
  expect heap.capacity() == 8 + 12

  _ = heap.new_record(1)
  expect heap.capacity() == 256 and heap.bytes(heap.target(root, 0)) == "12345".bytes
}

test "a long chain is collected seldom as it grows, and its memory is freed when it dies" {
  var heap = new_heap(1)
  var collector = Collector.new()
  var store = TextStore.new(tag: 0)
  var collections = 0
  for _ in 0..100_000 {
    link = heap.new_record(1)
    heap.set_field(link, 0, heap.field(root, 0))
    heap.set_field(root, 0, link)
    if heap.needs_collecting() {
      heap.collect_fully(edit collector, edit store)
      collections += 1
    }
  }

  expect heap.tally.used == 8 + 100_000 * 8 and collections == 13

  heap.set_field(root, 0, layout.nothing)
  heap.collect_fully(edit collector, edit store)
  expect heap.capacity() == 256 and collector.capacity() == 0
}

test "a collection releases just the dead claims, and the end releases the rest" {
  var heap = new_heap(4), collector = Collector.new(), store = TextStore.new(tag: 0)
  menu = store.publish("1. Herrega")

  // Every pattern of dead and live links in a chain of four.
  var live = 0
  for field in 0..4 {
    held = heap.new_claim(edit store, store.published_slot(menu))
    if each(false, true) {
      heap.set_field(root, field, layout.reference_to(:text_claim, held))
      live += 1
    }
  }

  expect store.claim_count(menu) == 4 and heap.tally.claimed_bytes == 40
  for _ in 0..each(1, 2) { heap.collect_fully(edit collector, edit store) }
  expect store.claim_count(menu) == live and heap.tally.claimed_bytes == live * 10
  expect heap.has_claims() == (live > 0)

  _ = heap.new_claim(edit store, store.published_slot(menu))
  heap.release(edit store)
  expect store.claim_count(menu) == 0
}

test "a claim that two fields refer to is one claim" {
  var heap = new_heap(2), collector = Collector.new(), store = TextStore.new(tag: 0)
  menu = store.publish("ቀሪ ሂሳብ")
  held = heap.new_claim(edit store, store.published_slot(menu))
  heap.set_field(root, 0, layout.reference_to(:text_claim, held))
  heap.set_field(root, 1, layout.reference_to(:text_claim, held))
  store.retire(menu)

  heap.set_field(root, 0, layout.nothing)
  heap.pack_fully(edit collector, edit store)
  expect store.claim_count(menu) == 1
  expect store.text_in(heap.text_slot(heap.target(root, 1))) == "ቀሪ ሂሳብ"

  heap.set_field(root, 1, layout.nothing)
  heap.pack_fully(edit collector, edit store)
  expect store.claim_count(menu) is none
}

expect plus_text(u32.max_value() - 1, "abc") == u32.max_value()

test "a sum of claimed bytes that had stopped is exact again after a collection" {
  var heap = new_heap(2), collector = Collector.new(), store = TextStore.new(tag: 0)
  slot = store.published_slot(store.publish("menu"))
  for field in [0, 1, 1] {
    heap.set_field(root, field, layout.reference_to(:text_claim, heap.new_claim(edit store, slot)))
  }

  heap.tally.claimed_bytes = u32.max_value()
  heap.collect_fully(edit collector, edit store)
  expect heap.tally.claimed_bytes == 8
}

test "a collection keeps a block of twice the size that's needed, and shrinks a larger one" {
  (garbage_fields, capacity) = each((100, 512), (200, 256))
  var heap = new_heap(0), collector = Collector.new(), store = TextStore.new(tag: 0)
  _ = heap.new_record(garbage_fields)
  heap.collect_fully(edit collector, edit store)
  expect heap.capacity() == capacity
}

test "copying a heap's claims counts each once more, even if it's dead or its text is retired" {
  var heap = new_heap(1), store = TextStore.new(tag: 0)
  (menu, offer, unclaimed) = (store.publish("menu"), store.publish("offer"), store.publish("help"))
  held = [menu, offer, menu].map(text => heap.new_claim(edit store, store.published_slot(text)))
  heap.set_field(root, 0, layout.reference_to(:text_claim, held[0]))
  store.retire(offer)

  heap.copy_claims(edit store)
  expect [menu, offer, unclaimed].map(text => store.claim_count(text)) == [4, 2, 0]
  expect store.stored_bytes == 13 and store.retired_bytes == 5
}
