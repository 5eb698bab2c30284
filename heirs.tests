import random

test "nothing is kept for heirs that have gone, in whatever order" (seed: u32) {
  var heirs = Heirs.new(), rng = random.new(seed), slots = List<u32>()
  for slot in u32(3)..20 {
    heirs.add(slot, original: u32(rng.below(slot)))
    slots.push(slot)
  }

  rng.shuffle(edit slots)
  for slot in slots { heirs.remove(slot) }
  expect heirs.by_slot.is_empty() and heirs.newest_by_founder.is_empty()
}
