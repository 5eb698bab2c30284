// `Heaps.turn` is only proved for the closures that it's given, so this gives it one that can make
// any calls at all. It's only here for its proofs, and the package's users can't import it.

import ./tinyheaps { Heaps, Record, SessionId, TextId, Turn, Value }

// The calls that change a turn. The others only read it.
pub type Call = new_record(Size) | new_blob(List<u8>) | new_claim(TextId) | set(Record, Int, Value)

pub data GaveUp {}

// It carries on after a refusal, and may fail at the end.
pub fn take_any_turn(
  edit heaps: Heaps,
  session: SessionId,
  now: MonotonicTime,
  calls: [Call],
  gives_up: Bool,
) {
  claim heaps.keeps_other_heaps(old heaps, session.slot)

  heaps.turn(session, now, (edit turn) => {
    make_calls(edit turn, calls)
    if gives_up { fail GaveUp {} }
  })
}

fn make_calls(edit turn: Turn, calls: [Call]) {
  claim turn.heap.memory.keeps_others(old turn.heap.memory)

  for call in calls {
    make_call(edit turn, call) catch _ {}
  }
}

fn make_call(edit turn: Turn, call: Call) {
  match call {
    :new_record(fields) => _ = turn.new_record(fields)
    :new_blob(bytes) => _ = turn.new_blob(bytes)
    :new_claim(text) => _ = turn.new_claim(text)
    :set(record, field, value) => turn.set(record, field, value)
  }
}
