fn SessionHeap.number(self, word: Word) -> Int {
  if layout.is_number(word) { layout.number_in(word) } else { @big_number(word) }
}

test "a number reads back, and takes room only if it needs more than 31 bits" {
  (number, size) = each(
    (0, 0),
    (-1, 0),
    ((1 << 30) - 1, 0),
    (-(1 << 30), 0),
    (1 << 30, 12),
    (-(1 << 30) - 1, 12),
    (251_911_234_567, 12),
    (Int.max_value(), 12),
    (Int.min_value(), 12),
  )

  var heap = SessionHeap.new(0)
  word = heap.new_number(number)
  expect heap.number(word) == number
  expect heap.used == 4 + size
}

test "a record has just the fields that it was made with" {
  var heap = SessionHeap.new(2)
  record = heap.new_record(1)
  heap.set_field(root, 1, record)
  expect heap.field(root, 0) == layout.nothing and heap.field(root, 1) == record

  index = each(-1, 2, Int.max_value(), Int.min_value())
  expect heap.field(root, index) fails :no_such_field
  expect heap.set_field(root, index, record) fails :no_such_field
}

test "objects keep their addresses as the heap grows" (contents: List<List<u8>>) {
  var heap = SessionHeap.new(0), objects = List<Address>()
  for bytes in contents { objects.push(heap.new_bytes(bytes)) }
  _ = heap.new_record(1000)

  expect heap.capacity() > 4000
  expect objects.map(object => copy heap.bytes(object)) == contents
}

test "an object that can't fit is refused, and changes nothing" {
  var heap = SessionHeap.new(1)
  expect heap.new_record(each((1 << 27) - 2, 1 << 27, 1 << 56)) fails :heap_full
  expect heap.used == 8 and heap.capacity() == 256
}
