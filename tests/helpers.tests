// The times and the small turns that tests on several subjects use.

import tinyheaps { Heaps, SessionId, TextId, TimeoutReason, Turn }

// Time 0 is a day after the clock's first moment, so that a test can go back from it.
pub fn at(time: Duration) -> MonotonicTime { MonotonicTime.distant_past() + 24h + time }

pub fn with_usual_limits() -> Heaps { Heaps.new(5s, tag: 0, silence_limit: 60s, call_limit: 180s) }

// Takes a turn that only reads.
pub fn press(edit heaps: Heaps, session: SessionId, time: Duration) {
  _ = heaps.turn(session, at(time), (edit turn) => turn.root())
}

// Replaces what the session's first field holds with a new claim.
pub fn show(edit heaps: Heaps, session: SessionId, text: TextId, time: Duration = 0s) {
  heaps.turn(session, at(time), (edit turn) => {
    turn.set(turn.root(), 0, :text(turn.new_claim(text)))
  })
}

// Reads the text that `show` left.
pub fn shown_in(turn: Turn) -> Text? {
  if turn.get(turn.root(), 0) is :text(held) { some(Text(turn.text(held))) } else { none }
}

pub fn shown(edit heaps: Heaps, session: SessionId, time: Duration = 0s) -> Text? {
  heaps.turn(session, at(time), (edit turn) => shown_in(turn))
}

// Claims the text without storing the claim, which is then dead.
pub fn drop_claim(edit heaps: Heaps, session: SessionId, text: TextId) {
  heaps.turn(session, at(0s), (edit turn) => { _ = turn.new_claim(text) })
}

// Returns what each parting turn was told, in order.
pub fn partings_at(
  edit heaps: Heaps,
  time: Duration,
  limit: Size = 1000,
) -> List<(SessionId, TimeoutReason)> {
  var partings = List<(SessionId, TimeoutReason)>()
  count = heaps.time_out(at(time), limit, (edit _turn, id, reason) => partings.push((id, reason)))
  expect count == partings.size and not partings.any(((id, _)) => heaps.has(id))
  partings
}
