// What the public calls do to one slot of the table, other than give its session a turn.

part of tinyheaps

fn Heaps.slot_of(self, session: SessionId) -> u32 fails Refusal {
  if not @has(session) { fail :no_such_session }
  session.slot
}

inline fn Heaps.end_slot(edit self, slot: u32) {
  proved require @table.is_live(slot)
  claim @has_ended(old self, slot)
  claim every text: u32 {
    @table.claims_on(text) == (old @table).claims_besides(slot, text)
  }

  @table.prefetch(slot, @current.heap.memory)
  @table.open(slot, edit @current.heap)
  @current.heap.release(edit @current.store)
  @table.remove(slot)
  @idle.remove(slot)
  @deadlines.remove(slot)
  @suspects.clear(slot)
  @session_count -= 1

  // Its block has been freed, but nobody else's.
  prove @table.fits(@current.heap.memory)
  if @session_count == 0 {
    // No block is left in the arena.
    prove every other: u32 { not @table.is_live(other) }
    @current.heap.memory.let_go()
  }

  proof other_heaps_are_the_same(old self, self, slot)
}

inline fn Heaps.collect_slot(edit self, slot: u32) {
  proved require @table.is_live(slot)
  claim @has_tidied(old self, slot)

  @table.open(slot, edit @current.heap)
  @current.heap.collect(edit @collector, edit @current.store)
  @table.close(slot, edit @current.heap)
  proof other_heaps_are_the_same(old self, self, slot)
}

inline fn Heaps.pack_slot(edit self, slot: u32) {
  proved require @table.is_live(slot)
  claim @has_tidied(old self, slot)
  claim if (old self).is_sound() { @state_of(slot).is_exactly_its_live_size() }

  @table.open(slot, edit @current.heap)
  @current.heap.pack(edit @collector, edit @current.store)
  @table.close(slot, edit @current.heap)
  proof other_heaps_are_the_same(old self, self, slot)
}

// This can't take the whole Heaps, whose claims don't hold while a session is being added.
inline fn add_session(
  edit table: Sessions,
  edit queue: IdleQueue,
  edit suspected: Suspects,
) -> SessionId fails Refusal {
  slot_count = table.slot_count()
  session = table.add()
  if session.slot == slot_count {
    queue.add_slot()
    suspected.add_slot()
  }

  session
}
