test "a published text stays without any claims" {
  var store = TextStore.new(tag: 0)
  id = store.publish("Baga nagaan dhuftan")
  slot = store.published_slot(id)
  store.add_claim(slot)
  store.release_claim(slot)
  expect store.claim_count(id) == 0 and store.text_in(slot) == "Baga nagaan dhuftan"
  expect store.id_in(slot) == id
}

test "a retired text stays until its last claim is released" {
  var store = TextStore.new(tag: 0)
  id = store.publish("ሰላም")
  slot = store.published_slot(id)
  store.add_claim(slot)
  store.add_claim(slot)
  store.retire(id)
  expect store.published_slot(id) fails :no_such_text
  expect store.retire(id) fails :no_such_text

  store.release_claim(slot)
  expect store.claim_count(id) == 1 and store.text_in(slot) == "ሰላም"
  expect store.stored_bytes == 9 and store.retired_bytes == 9

  store.release_claim(slot)
  expect store.claim_count(id) is none and store.entries[slot].text.is_empty()
  expect store.vacant == [slot] and store.stored_bytes == 0 and store.retired_bytes == 0
}

test "a freed text's id doesn't name the text that takes its slot" {
  var store = TextStore.new(tag: 0)
  first = store.publish("first")
  store.retire(first)
  second = store.publish("second")
  expect second.slot == first.slot
  expect store.claim_count(first) is none and store.claim_count(second) == 0
  expect store.retire(first) fails :no_such_text
}
