test "a slot is listed once, however often it's suspected and cleared" {
  var suspects = Suspects.new()
  suspects.add_slot()
  for _ in 0..100 {
    suspects.add(0)
    suspects.clear(0)
  }

  suspects.add(0)
  expect suspects.next_round == [0]
  expect suspects.pick(1, _ => 0) == [0]
  expect suspects.pick(1, _ => 0) == []
}
