// The terms in which the claims on Heaps state the package's rules.

part of tinyheaps

// This holds of a new Heaps, and after each call.
internal spec fn Heaps.is_valid(self) -> Bool { @is_sound() and @suspects_every_dead_claim() }

internal spec fn Heaps.is_sound(self) -> Bool {
  @has_right_counts() and every slot: u32 {
    if @table.is_live(slot) { @state_of(slot).is_sound() }
  }
}

// Each text's count equals the claims on it across all sessions.
internal spec fn Heaps.has_right_counts(self) -> Bool {
  every text: u32 { @current.store.claims_in(text) == @table.claims_on(text) }
}

spec fn Heaps.suspects_every_dead_claim(self) -> Bool {
  every slot: u32 {
    if @table.is_live(slot) { @suspects.has(slot) or @state_of(slot).has_no_dead_claim() }
  }
}

spec fn Heaps.state_of(self, slot: Int) -> HeapState { @table.state_of(@current.heap.memory, slot) }

// This slot's heap has the same bytes in the same place, whether or not it's in the arena.
spec fn Heaps.keeps_heap(self, before: Heaps, slot: Int) -> Bool {
  @table.keeps_heap(@current.heap.memory, before.table, before.current.heap.memory, slot)
}

internal spec fn Heaps.keeps_other_heaps(self, before: Heaps, slot: Int) -> Bool {
  every other: u32 { other == slot or @keeps_heap(before, other) }
}

// Nor has its deadline or its idle time moved, or whether it's packed or a suspect.
spec fn Heaps.keeps_session(self, before: Heaps, slot: u32) -> Bool {
  @keeps_heap(before, slot)
    and @deadlines.keeps(before.deadlines, slot)
    and @idle.last_active(slot) == before.idle.last_active(slot)
    and @idle.is_queued(slot) == before.idle.is_queued(slot)
    and @suspects.has(slot) == before.suspects.has(slot)
}

// This slot's session has ended, and no other has been touched.
spec fn Heaps.has_ended(self, before: Heaps, slot: u32) -> Bool {
  @table.has_ended(before.table, slot)
    and @table.slot_count() == before.table.slot_count()
    and @session_count == before.session_count - 1
    and (every other: u32 { other == slot or @keeps_session(before, other) })
    and @keeps_texts(before)
    and if before.is_valid() { @is_valid() }
}

spec fn Heaps.has_only_ended_overdue(self, before: Heaps, now: MonotonicTime) -> Bool {
  @table.slot_count() == before.table.slot_count() and every slot: u32 {
    @keeps_session(before, slot)
      or (before.deadlines.is_past_limit(slot, now) and @table.has_ended(before.table, slot))
  }
}

// Whenever a session that's left is overdue, each one that has ended would have been too.
spec fn Heaps.has_ended_earliest(self, before: Heaps) -> Bool {
  every ended: u32 {
    every left: u32 {
      every now: MonotonicTime {
        if @table.has_ended(before.table, ended) and @deadlines.is_past_limit(left, now) {
          before.deadlines.is_past_limit(ended, now)
        }
      }
    }
  }
}

internal spec fn Heaps.keeps_texts(self, before: Heaps) -> Bool {
  @current.store.keeps_texts(before.current.store)
}

// This slot's heap has been collected or packed, and no other has been touched.
spec fn Heaps.has_tidied(self, before: Heaps, slot: u32) -> Bool {
  @table.has_same_sessions(before.table)
    and @keeps_other_heaps(before, slot)
    and (every other: u32 {
      other == slot or identical(@state_of(other), before.state_of(other))
    })
    and if before.is_sound() {
      @is_sound()
        and @state_of(slot).has_no_dead_claim()
        and @state_of(slot).keeps_live_part(before.state_of(slot), @collector.moved)
    }
}

// The same, of the first `count` slots in a batch.
spec fn Heaps.has_tidied_all(self, before: Heaps, batch: [u32], count: Int) -> Bool {
  @table.has_same_sessions(before.table)
    and (every slot: u32 {
      batch.has(slot)
        or (@keeps_heap(before, slot) and identical(@state_of(slot), before.state_of(slot)))
    })
    and if before.is_sound() {
      @is_sound() and every n, slot in batch { n >= count or @state_of(slot).has_no_dead_claim() }
    }
}

// A block that's made smaller is left at least half empty.
spec fn leaves_room(capacity_before: Int, capacity: Int, used: Int) -> Bool {
  capacity >= capacity_before or capacity >= min(2 * used, max_heap_bytes)
}

// It isn't a reference that a later turn would take for one of its own.
internal spec fn Heaps.has_outdated(self, value: Value) -> Bool { @current.will_outdate(value) }

// The claims on a text across all sessions, while this slot's heap is open.
spec fn claims_in_turn(slot: u32, current: Turn, table: Sessions, text: u32) -> Int {
  table.claims_besides(slot, text) + current.heap.holdings.chain.claims_on(text)
}

internal proof fn other_heaps_are_the_same(before: Heaps, after: Heaps, slot: u32) {
  require after.keeps_other_heaps(before, slot)
  claim every other: u32 {
    other == slot or identical(after.state_of(other), before.state_of(other))
  }

  sessions.kept_heaps_are_the_same(
    before.table, before.current.heap.memory, after.table, after.current.heap.memory,
  )
}
