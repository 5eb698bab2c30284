// A dead claim mustn't keep its text, however often callers are copied and their originals ended.

import tinyheaps { HeapSize, Heaps, SessionId, TextId }
import ./deadlines { at }

fn drop_claim(edit heaps: Heaps, session: SessionId, text: TextId) {
  heaps.turn(session, at(0s), (edit turn) => { _ = turn.new_claim(text) })
}

// A new caller takes the original's place in the table.
fn redial(edit heaps: Heaps, edit session: SessionId) {
  redialed = heaps.start_copy(session, at(0s))
  heaps.end(replace(edit session, redialed))
  _ = heaps.start(1, at(0s))
}

test "a caller who keeps dialing again doesn't keep their own dead claim" {
  var heaps = Heaps.new(5s, tag: 0)
  (offer, menu) = (heaps.publish("offer"), heaps.publish("main menu"))
  var a = heaps.start(1, at(0s))
  others = List.filled_by(each(1, 3), _ => heaps.start(1, at(0s)))
  drop_claim(edit heaps, a, offer)
  heaps.retire(offer)
  for collection in 1..=500 {
    redial(edit heaps, edit a)
    for b in others { drop_claim(edit heaps, b, menu) }
    heaps.collect_suspects(limit: 1)
    if collection >= 10 { expect heaps.claim_count(offer) is none }
  }
}

test "a caller who keeps dialing again doesn't keep another's dead claim" {
  var heaps = Heaps.new(5s, tag: 0)
  (offer, menu) = (heaps.publish("offer"), heaps.publish("main menu"))
  var a = heaps.start(1, at(0s))
  b = heaps.start(1, at(0s))
  drop_claim(edit heaps, b, offer)
  heaps.retire(offer)
  for collection in 1..=100 {
    drop_claim(edit heaps, a, menu)
    redial(edit heaps, edit a)
    heaps.collect_suspects(limit: 1)
    if collection >= 10 { expect heaps.claim_count(offer) is none }
  }
}

test "a copy starts with its original's dead claim, and is then picked for it" {
  var heaps = Heaps.new(5s, tag: 0)
  offer = heaps.publish("offer")
  a = heaps.start(1, at(0s))
  drop_claim(edit heaps, a, offer)
  heaps.retire(offer)
  b = heaps.start_copy(a, at(1s))
  expect heaps.claim_count(offer) == 2
  expect heaps.heap_size(b) == HeapSize { used: 20, capacity: 256, is_packed: false }

  heaps.end(a)
  expect heaps.claim_count(offer) == 1
  expect heaps.collect_suspects(limit: 1000) == 1
  expect heaps.claim_count(offer) is none and heaps.heap_size(b).used == 8
}
