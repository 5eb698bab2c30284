// What the public calls do to one slot of the table, other than give its session a turn.

part of tinyheaps

fn Heaps.slot_of(self, session: SessionId) -> u32 fails Refusal {
  if not @has(session) { fail :no_such_session }
  session.slot
}

// A new session's heap has a root with this many fields, or is a copy of the one in this slot.
type FirstHeap = empty_root(Size) | copy_of(u32)

// Gives a new session a slot and a heap, and starts its idle time and its limits. The claims on
// Heaps only hold again once it has them all, so the heap is made here and not by the caller.
inline fn Heaps.enroll(edit self, first_heap: FirstHeap, now: MonotonicTime) -> SessionId
    fails Refusal {
  proved require if first_heap is :copy_of(original) { @table.is_live(original) }

  slot_count = @table.slot_count()
  session = @table.add()
  if session.slot == slot_count {
    @idle.add_slot()
    @suspects.add_slot()
  }

  match first_heap {
    :empty_root(fields) => @current.heap.open_new(fields)
    :copy_of(original) => {
      @table.open_copy(original, edit @current.heap)
      @current.heap.copy_claims(edit @current.store)
      @suspects.note_copy(session.slot, original)
    }
  }

  @table.close(session.slot, edit @current.heap)
  @idle.touch(session.slot, now)
  @deadlines.note_start(session.slot, @idle.latest)
  @session_count += 1
  proof other_heaps_are_the_same(old self, self, session.slot)
  session
}

inline fn Heaps.end_slot(edit self, slot: u32) {
  proved require @table.is_live(slot)
  claim @has_ended(old self, slot)
  claim every text: u32 {
    @table.claims_on(text) == (old @table).claims_besides(slot, text)
  }

  @table.prefetch(slot, @current.heap.memory)
  @table.open(slot, edit @current.heap)
  @current.heap.release(edit @current.store)
  @table.remove(slot)
  @idle.remove(slot)
  @deadlines.remove(slot)
  @suspects.remove(slot)
  @session_count -= 1

  // Its block has been freed, but nobody else's.
  prove @table.fits(@current.heap.memory)
  if @session_count == 0 {
    // No block is left in the arena.
    prove every other: u32 { not @table.is_live(other) }
    @current.heap.memory.let_go()
  }

  proof other_heaps_are_the_same(old self, self, slot)
}

inline fn Heaps.collect_slot(edit self, slot: u32) {
  proved require @table.is_live(slot)
  claim @has_tidied(old self, slot)

  @table.open(slot, edit @current.heap)
  @current.heap.collect(edit @collector, edit @current.store)
  @table.close(slot, edit @current.heap)
  proof other_heaps_are_the_same(old self, self, slot)
}

inline fn Heaps.pack_slot(edit self, slot: u32) {
  proved require @table.is_live(slot)
  claim @has_tidied(old self, slot)
  claim if (old self).is_sound() { @state_of(slot).is_exactly_its_live_size() }

  @table.open(slot, edit @current.heap)
  @current.heap.pack(edit @collector, edit @current.store)
  @table.close(slot, edit @current.heap)
  proof other_heaps_are_the_same(old self, self, slot)
}
