test "a slot is listed once, however often it's suspected and removed" {
  var suspects = Suspects.new()
  suspects.add_slot()
  for _ in 0..100 {
    suspects.add(0)
    suspects.remove(0)
  }

  suspects.add(0)
  expect suspects.next_round == [0]
  expect suspects.pick(1, _ => 0) == [0]
  expect suspects.pick(1, _ => 0) == []
}

test "two of a waiting suspect's copies are picked after it, and the rest wait for the next round" {
  var suspects = Suspects.new()
  for _ in 0..7 { suspects.add_slot() }
  for slot in [u32(0), 1, 2] { suspects.add(slot) }
  expect suspects.pick(1, slot => slot) == [2]

  for slot in [u32(3), 4, 5, 6] { suspects.note_copy(slot, original: 1) }
  expect suspects.pick(2, slot => slot) == [1, 6]
  expect suspects.pick(1, slot => slot) is [3..=5]
  expect suspects.pick(1, slot => slot) == [0]
  expect suspects.pick(9, slot => slot).size == 2
}
