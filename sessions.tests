test "a slot is given up before its generation can wrap around" {
  var sessions = Sessions.new()
  sessions.remove(sessions.add().slot)
  sessions.slots[0].generation = last_generation - 1
  sessions.remove(sessions.add().slot)
  expect sessions.add().slot == 1
}
