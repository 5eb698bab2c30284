// Runs a user's work on one session's heap, as a turn or as a parting turn.

part of tinyheaps

// What both kinds of turn share: the heap is opened for `work`, and closed even if that fails.
inline fn Heaps.run_turn<R: Owned, E>(edit self, slot: u32, work: fn(edit Turn) -> R fails E) -> R
    fails E {
  proved require @table.is_live(slot)
  claim @table.has_same_sessions(old @table) and @keeps_other_heaps(old self, slot)
  claim every other: u32 {
    other == slot or @suspects.has(other) == (old @suspects).has(other)
  }

  claim before Memory.resize(blocks, capacity, kept) {
    leaves_room(blocks.capacity, capacity, kept)
  } except [work]

  begin_turn(slot, edit @current, edit @table)
  answer = work(edit @current) catch failure {
    check_not_swapped(@current, @table)
    finish_turn(slot, edit @current, edit @table, edit @collector, edit @suspects)
    fail failure
  }

  check_not_swapped(@current, @table)
  finish_turn(slot, edit @current, edit @table, edit @collector, edit @suspects)
  answer
}

// Gives an overdue session its last turn, which restarts no time. This is apart from `time_out` so
// that its claims can say that the Heaps is valid again before the session ends, even if `work`
// has failed.
fn Heaps.run_parting_turn<E>(
  edit self,
  slot: u32,
  reason: TimeoutReason,
  work: fn(edit Turn, SessionId, TimeoutReason) fails E,
) fails E {
  proved require @table.is_live(slot)
  claim @table.has_same_sessions(old @table) and @current.number == old @current.number + 1
  claim every other: u32 { other == slot or @keeps_session(old self, other) }
  claim @keeps_texts(old self)
  claim if (old self).is_valid() { @is_valid() } by {
    other_heaps_are_the_same(old self, self, slot)
    prove @has_right_counts()
    prove @is_sound()
  }

  claim every session: SessionId {
    hand_over(session: session).calls.size == Int((old self).has(session) and session.slot == slot)
  } except [work]

  claim before hand_over(turn, session, told) {
    (old self).has(session)
      and session.slot == slot
      and told == reason
      and identical(turn.heap.state(), (old self).state_of(slot))
  } except [work]

  session = @table.id_in(slot)
  @run_turn(slot, (edit turn) => hand_over(edit turn, session, reason, work))
}

// A claim can't count the calls of a closure, so they all go through here.
inline fn hand_over<E>(
  edit turn: Turn,
  session: SessionId,
  reason: TimeoutReason,
  work: fn(edit Turn, SessionId, TimeoutReason) fails E,
) fails E {
  work(edit turn, session, reason)
}

// These can't take the whole Heaps, whose claims don't hold while a heap is open.

// A Turn holds the whole arena, so there's no carrying on with another's.
inline fn check_not_swapped(current: Turn, table: Sessions) {
  if current.tag != table.tag { panic("the turn was swapped with that of another Heaps") }
}

inline fn begin_turn(slot: u32, edit current: Turn, edit table: Sessions) {
  spec waiting = (old table).state_of(old current.heap.memory, slot)

  proved require table.is_live(slot) and table.fits(current.heap.memory)
  claim table.fits_around(current.heap.memory, slot) and table.has_same_sessions(old table)
  claim every other: u32 {
    other == slot
      or table.keeps_heap(current.heap.memory, old table, old current.heap.memory, other)
  }

  claim current.number == old current.number + 1 and identical(current.heap.state(), waiting)
  claim if waiting.is_sound() { current.is_sound() }
  claim if waiting.has_no_dead_claim() { current.knows_of_dead_claims() }
  claim every text: u32 {
    claims_in_turn(slot, current, table, text) == (old table).claims_on(text)
  }

  table.open(slot, edit current.heap)
  current.begin()
}

inline fn finish_turn(
  slot: u32,
  edit current: Turn,
  edit table: Sessions,
  edit copier: Collector,
  edit suspected: Suspects,
) {
  proved require table.is_live(slot) and table.fits_around(current.heap.memory, slot)
  claim table.fits(current.heap.memory) and table.has_same_sessions(old table)
  claim every other: u32 {
    other == slot
      or (table.keeps_heap(current.heap.memory, old table, old current.heap.memory, other)
        and suspected.has(other) == (old suspected).has(other))
  }

  claim if (old current).is_sound() {
    closed = table.state_of(current.heap.memory, slot)
    closed.is_sound()
      and closed.keeps_live_part((old current.heap).state(), copier.moved)
      and if (old suspected).has(slot) or (old current).knows_of_dead_claims() {
        suspected.has(slot) or closed.has_no_dead_claim()
      }
  }

  claim if (old current).is_sound() {
    every text: u32 {
      held = claims_in_turn(slot, old current, old table, text)
      current.store.claims_in(text) - table.claims_on(text)
        == (old current.store).claims_in(text) - held
    }
  }

  claim before Memory.resize(blocks, capacity, kept) {
    leaves_room(blocks.capacity, capacity, kept)
  }

  current.finish()
  if current.heap.needs_collecting() {
    current.heap.collect(edit copier, edit current.store)
    suspected.remove(slot)
  } else if current.may_have_dropped_claim and current.heap.has_claims() {
    suspected.add(slot)
  }

  table.close(slot, edit current.heap)
}
