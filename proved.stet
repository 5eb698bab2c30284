// `Heaps.turn` and `Heaps.time_out` are only proved for the closures that they're given, so this
// gives each one that can make any calls at all. It's only here for its proofs, and the package's
// users can't import it.

import ./tinyheaps { Heaps, SessionId, TextId, Turn, Value }

// Every call that changes a turn or gives out a reference. test/interface.sh fails if one is
// missing from `make_call`. Each u32 picks one of the values that the caller has.
pub type Call =
  | root
  | new_record(Size)
  | new_blob(List<u8>)
  | new_claim(TextId)
  | get(u32, Int)
  | set(u32, Int, u32)

pub data GaveUp {}

// The caller starts with any values, and keeps each one that it's given. It carries on after a
// refusal, and may fail at the end.
pub fn take_any_turn(
  edit heaps: Heaps,
  session: SessionId,
  now: MonotonicTime,
  edit values: List<Value>,
  calls: [Call],
  gives_up: Bool,
) {
  spec is_proper = (old heaps).is_valid() and has_outdated_all(old heaps, old values)

  claim heaps.keeps_other_heaps(old heaps, session.slot)
  claim heaps.keeps_texts(old heaps)
  claim if is_proper { heaps.is_valid() and has_outdated_all(heaps, values) }

  heaps.turn(session, now, (edit turn) => {
    prove if is_proper { turn.is_sound() }
    prove if is_proper { are_safe(turn, values) }
    make_calls(edit turn, edit values, calls)
    if gives_up { fail GaveUp {} }
  }) catch _ {}

  proof tinyheaps.other_heaps_are_the_same(old heaps, heaps, session.slot)
  prove if is_proper { heaps.has_right_counts() }
  prove if is_proper { heaps.is_sound() }
}

// A caller's key press is always taken before their deadline, and never from then on.
pub fn press_key(edit heaps: Heaps, session: SessionId, now: MonotonicTime, edit runs: Int) {
  claim if (old heaps).has(session) {
    if (old heaps).deadline(session) is some(deadline) and deadline <= now {
      fails :timed_out and runs == old runs
    } else {
      succeeds and runs == old runs + 1
    }
  }

  heaps.turn(session, now, (edit _turn) => { runs += 1 })
}

// The one other thing that a closure can do to its Turn is to swap it for another Heaps'.
pub fn swap_turn(
  edit heaps: Heaps,
  session: SessionId,
  now: MonotonicTime,
  edit other: Turn,
  gives_up: Bool,
) {
  claim heaps.keeps_other_heaps(old heaps, session.slot)

  heaps.turn(session, now, (edit turn) => {
    if other.tag != turn.tag { swap(edit turn, edit other) }
    if gives_up { fail GaveUp {} }
  }) catch _ {}
}

pub data Parting { values: List<Value>, calls: List<Call>, gives_up: Bool }

// Each parting turn may do something different. It starts with any numbers, and any references from
// earlier turns or from a Heaps with another tag.
pub fn time_out_anyhow(
  edit heaps: Heaps,
  now: MonotonicTime,
  limit: Size,
  edit partings: List<Parting>,
) {
  claim heaps.keeps_texts(old heaps)
  claim if (old heaps).is_valid() { heaps.is_valid() }

  _ = heaps.time_out(
    now,
    limit,
    (edit turn, _, _) => take_parting(edit turn, edit partings),
  ) catch _ {}
}

fn take_parting(edit turn: Turn, edit partings: List<Parting>) {
  claim turn.heap.memory.keeps_others(old turn.heap.memory)
  claim turn.store.keeps_texts(old turn.store)
  claim if (old turn).is_sound() { turn.carries_on(old turn) }

  parting = partings.pop() else return
  var values = parting.values.filter(value => turn.has_outdated(value))
  make_calls(edit turn, edit values, parting.calls)
  if parting.gives_up { fail GaveUp {} }
}

fn make_calls(edit turn: Turn, edit values: List<Value>, calls: [Call]) {
  spec is_proper = (old turn).is_sound() and are_safe(old turn, old values)

  claim turn.heap.memory.keeps_others(old turn.heap.memory)
  claim turn.store.keeps_texts(old turn.store)
  claim if is_proper { turn.carries_on(old turn) and are_safe(turn, values) }

  for call in calls {
    invariant if is_proper { turn.carries_on(old turn) and are_safe(turn, values) }

    value = make_call(edit turn, values, call) catch _ { continue }
    values.push(value)
  }
}

fn make_call(edit turn: Turn, values: [Value], call: Call) -> Value {
  spec is_proper = (old turn).is_sound() and are_safe(old turn, values)

  claim turn.heap.memory.keeps_others(old turn.heap.memory)
  claim turn.store.keeps_texts(old turn.store)
  claim if is_proper { turn.carries_on(old turn) and are_safe(turn, values) }
  claim if is_proper and succeeds { turn.is_safe(result) }

  match call {
    :root => :record(turn.root())
    :new_record(fields) => :record(turn.new_record(fields))
    :new_blob(bytes) => :blob(turn.new_blob(bytes))
    :new_claim(text) => :text(turn.new_claim(text))
    :get(holder, field) => {
      some(:record(record)) = values.get(holder) else return :nothing
      turn.get(record, field)
    }
    :set(holder, field, stored) => {
      if values.get(holder) is some(:record(record)) and values.get(stored) is some(value) {
        turn.set(record, field, value)
      }

      :nothing
    }
  }
}

spec fn has_outdated_all(heaps: Heaps, values: [Value]) -> Bool {
  every value in values { heaps.has_outdated(value) }
}

spec fn are_safe(turn: Turn, values: [Value]) -> Bool {
  every value in values { turn.is_safe(value) }
}
