import ./texts { TextStore }

test "a slot is given up before its generation can wrap around" {
  var sessions = Sessions.new(tag: 0)
  sessions.remove(sessions.add().slot)
  sessions.slots[0].generation = last_generation - 2
  sessions.remove(sessions.add().slot)
  expect sessions.add().slot == 1
}

test "an ended session weighs nothing, even if its heap was large" {
  var sessions = Sessions.new(tag: 0), opened = SessionHeap.new(), store = TextStore.new(tag: 0)
  slot = sessions.add().slot
  opened.open_new(each(1, 2000, 5000))
  _ = opened.new_claim(edit store, store.published_slot(store.publish("menu")))
  sessions.close(slot, edit opened)
  expect sessions.tally(slot).claimed_bytes == 4

  sessions.open(slot, edit opened)
  opened.release(edit store)
  sessions.remove(slot)
  expect sessions.tally(slot) == Tally {} and sessions.total_capacity() == 0
}

test "a heap's copy has the same bytes and tally, in a block of its own" {
  var sessions = Sessions.new(tag: 0), opened = SessionHeap.new()
  (original, twin) = (sessions.add().slot, sessions.add().slot)
  opened.open_new(each(1, 1000, 2000, 5000))
  _ = opened.new_bytes("0911")
  (bytes, tally) = (copy opened.memory.block(), opened.tally)
  sessions.close(original, edit opened)

  sessions.open_copy(original, edit opened)
  expect opened.memory.block() == bytes and opened.tally == tally
  opened.memory.block().fill(0xff)
  sessions.close(twin, edit opened)

  sessions.open(original, edit opened)
  expect opened.memory.block() == bytes and opened.tally == tally
}
