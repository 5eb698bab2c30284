// The order in which an unfinished round of suspects carries on.

import tinyheaps { Heaps, SessionId, TextId }
import ./helpers { at, drop_claim }

fn publish_texts(edit heaps: Heaps) -> List<TextId> {
  [3, 6, 9, 12].map(size => heaps.publish("a".repeat(size)))
}

fn start_suspect(edit heaps: Heaps, text: TextId) -> SessionId {
  session = heaps.start(1, at(0s))
  drop_claim(edit heaps, session, text)
  session
}

fn expect_collected_next(edit heaps: Heaps, session: SessionId) {
  expect heaps.heap_size(session).used == 20
  expect heaps.collect_suspects(limit: 1) == 1
  expect heaps.heap_size(session).used == 8
}

// Starts three suspects, and collects the heaviest. Returns the others, of which b is heavier.
fn begin_round(edit heaps: Heaps, texts: [TextId]) -> (SessionId, SessionId) {
  [a, b, c] = texts[1..].map(text => start_suspect(edit heaps, text)) else panic("there are three")
  expect_collected_next(edit heaps, c)
  (a, b)
}

test "a suspect in an ended one's place is picked when that would have been, however light it is" {
  var heaps = Heaps.new(5s, tag: 0)
  texts = publish_texts(edit heaps)
  (a, b) = begin_round(edit heaps, texts)
  heaps.end(b)
  d = start_suspect(edit heaps, texts[0])
  for session in [d, a] { expect_collected_next(edit heaps, session) }
}

test "an ended suspect's copies are picked when it would have been, newest first" {
  var heaps = Heaps.new(5s, tag: 0)
  texts = publish_texts(edit heaps)
  (a, b) = begin_round(edit heaps, texts)
  d = heaps.start_copy(b, at(0s))
  e = heaps.start_copy(d, at(0s))
  heaps.end(b)
  expect heaps.claim_count(texts[2]) == 2

  for session in [e, d, a] { expect_collected_next(edit heaps, session) }
  expect heaps.collect_suspects(limit: 1) == 0
}
