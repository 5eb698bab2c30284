// A program with a Heaps for each core can hand something to the wrong one. Both of these take the
// same steps, so only their tags tell their ids and references apart.

import sim
import tasks
import tinyheaps { Heaps, SessionId, Tag, TextId }

const now = MonotonicTime.distant_past()

test "another Heaps' session id doesn't reach a caller here" {
  var ours = Heaps.new(5s, tag: 1), theirs = Heaps.new(5s, tag: 2)
  abebe = ours.start(1, now)
  stranger = theirs.start(1, now)

  expect ours.turn(stranger, now, (edit turn) => turn.root()) fails :no_such_session
  expect ours.collect(stranger) fails :no_such_session
  expect ours.heap_size(stranger) fails :no_such_session
  expect ours.deadline(stranger) fails :no_such_session
  expect ours.end(stranger) fails :no_such_session
  expect ours.has(abebe) and not ours.has(stranger) and abebe != stranger
}

test "another Heaps' text id doesn't reach a text here" {
  var ours = Heaps.new(5s, tag: 1), theirs = Heaps.new(5s, tag: 2)
  menu = ours.publish("menu")
  offer = theirs.publish("offer")
  session = ours.start(1, now)

  expect ours.turn(session, now, (edit turn) => turn.new_claim(offer)) fails :no_such_text
  expect ours.retire(offer) fails :no_such_text
  expect ours.claim_count(offer) is none and ours.claim_count(menu) == 0
}

test "Heaps with the lowest and highest tags refuse each other's ids" {
  expect_kept_apart(0, 4_294_967_295)
}

test "Heaps whose tags differ in any one bit refuse each other's ids" (tag: Tag) {
  for bit in 0..32 { expect_kept_apart(tag, tag ^ (u32(1) << bit)) }
}

fn expect_kept_apart(our_tag: Tag, their_tag: Tag) {
  var ours = Heaps.new(5s, our_tag), theirs = Heaps.new(5s, their_tag)
  (our_menu, their_menu) = (ours.publish("menu"), theirs.publish("menu"))
  (abebe, chaltu) = (ours.start(1, now), theirs.start(1, now))

  expect_refused(edit ours, chaltu, their_menu)
  expect_refused(edit theirs, abebe, our_menu)
}

fn expect_refused(edit heaps: Heaps, session: SessionId, text: TextId) {
  expect not heaps.has(session)
  expect heaps.end(session) fails :no_such_session
  expect heaps.retire(text) fails :no_such_text
  expect heaps.claim_count(text) is none
  expect heaps.session_count == 1 and heaps.text_bytes() == 4
}

test "another Heaps' record doesn't read what an ended caller left" {
  var theirs = Heaps.new(5s, tag: 1), ours = Heaps.new(5s, tag: 2)
  stranger = theirs.start(0, now)
  theirs.turn(stranger, now, (edit _turn) => {})
  record = theirs.turn(stranger, now, (edit turn) => turn.new_record(1))

  _ = ours.start(0, now)
  earlier = ours.start(0, now)
  ours.turn(earlier, now, (edit turn) => turn.set(turn.new_record(1), 0, :number(4321)))
  ours.end(earlier)

  abebe = ours.start(0, now)
  expect ours.turn(abebe, now, (edit turn) => turn.get(record, 0)) fails :stale_reference
}

test "another Heaps' reference doesn't read what an earlier caller typed" {
  var ours = Heaps.new(5s, tag: 1), theirs = Heaps.new(5s, tag: 2)
  earlier = ours.start(8, now)
  _ = ours.turn(earlier, now, (edit turn) => turn.new_blob("PIN 4321"))
  ours.end(earlier)

  stranger = theirs.start(0, now)
  _ = theirs.turn(stranger, now, (edit turn) => turn.root())
  blob = theirs.turn(stranger, now, (edit turn) => turn.new_blob(""))

  expect ours.turn(ours.start(2, now), now, (edit turn) => {
    // This field is where the blob's header would be, and makes it seem 50 bytes long.
    turn.set(turn.root(), 0, :number(200))
    turn.bytes(blob).contains("PIN 4321")
  }) fails :stale_reference
}

test "swapping two Heaps' turns doesn't give one caller another's state" {
  sim.allow_panics(1)
  expect tasks.isolated(() => {
    var ours = Heaps.new(5s, tag: 1), theirs = Heaps.new(5s, tag: 2)
    abebe = ours.start(1, now)
    stranger = theirs.start(1, now)
    theirs.turn(stranger, now, (edit turn) => turn.set(turn.root(), 0, :number(4321)))
    ours.turn(ours.start(1, now), now, (edit turn) => {
      theirs.turn(theirs.start(1, now), now, (edit other) => swap(edit turn, edit other))
    })

    ours.turn(abebe, now, (edit turn) => turn.get(turn.root(), 0))
  }) fails tasks.StopReport { .. }
}
