// A small copying heap for each of many sessions, and one counted store for the long texts that
// they share.
//
// Ids and references are only meaningful to the Heaps that made them.

pub module

import ./collector { Collector }
import ./heap { SessionHeap }
import ./idle { IdleQueue }
import ./refusal
import ./suspects { Suspects }
import ./texts { TextStore }
import ./turns

pub type Refusal = refusal.Refusal
pub type TextId = texts.TextId
pub type Turn = turns.Turn
pub type Value = turns.Value
pub type Record = turns.Record
pub type Blob = turns.Blob
pub type Claim = turns.Claim

// Once a session has ended, its id is refused, even after another session has taken its slot.
pub type SessionId { slot: u32, generation: u32 }

pub SessionId is Equal

// A slot that reaches this generation is never used again, since starting over would revive old
// ids.
const last_generation: u32 = 0xffff_ffff

// The idle queue numbers its nodes by u32s, and needs one for itself.
const max_slots = (1 << 32) - 1

const unlimited: Size = 1 << 56

// The generation counts the sessions that have ended here. A vacant slot has an empty heap.
type Slot { heap: SessionHeap, generation: u32 }

pub unique type Heaps {
  slots: List<Slot> = [],
  vacant: List<u32> = [],
  store: TextStore = TextStore.new(),
  collector: Collector = Collector.new(),
  idle: IdleQueue,
  suspects: Suspects = Suspects.new(),
  turns_begun: Int = 0,
  pub readonly session_count: Size = 0,
}
  // No call brings an ended session's id back.
  claim every pub method {
    @slots.size >= old @slots.size
      and every n, before in old @slots { @slots[n].generation >= before.generation }
  }

  // No call makes a session seem to have been idle for longer.
  claim every pub method {
    @idle.idle_time == old @idle.idle_time
      and every n: Int { @idle.last_active(n) >= (old @idle).last_active(n) }
  }

// What one session's heap takes. `used` counts garbage too, until the heap is collected.
pub data HeapSize { used: Int, capacity: Int, is_packed: Bool }

// A session can be packed once it has gone `idle_time` without a turn.
pub fn Heaps.new(idle_time: Duration) -> Heaps {
  require idle_time >= 0s

  Heaps { idle: IdleQueue.new(idle_time) }
}

// Shared texts

// Stores a text for sessions to claim. It stays at least until it's retired.
pub fn Heaps.publish(edit self, take text: Text) -> TextId fails Refusal { @store.publish(text) }

// Refuses new claims on a text, and frees it as soon as it has none.
pub fn Heaps.retire(edit self, text: TextId) fails Refusal { @store.retire(text) }

// The claims on a text across all sessions, including dead ones that are still to be collected.
// Returns none once the text has been freed.
pub fn Heaps.claim_count(self, text: TextId) -> Int? { @store.claim_count(text) }

// Sessions

// Starts a session whose root record has this many fields.
pub fn Heaps.start(edit self, root_fields: Size, now: MonotonicTime) -> SessionId fails Refusal {
  claim if succeeds { @idle.last_active(result.slot) >= now }

  new_heap = SessionHeap.new(root_fields)
  slot = @vacant.pop() else @add_slot()
  @slots[slot].heap = new_heap
  @idle.touch(slot, now)
  @session_count += 1
  SessionId { slot, generation: @slots[slot].generation }
}

// Frees a session's heap, and releases each of its claims.
pub fn Heaps.end(edit self, session: SessionId) fails Refusal {
  claim fails == not (old self).has(session)
  claim if fails { identical(self, old self) }
  claim not @has(session)
  claim only_changed(session.slot, old @slots, @slots)

  slot = @slot_of(session)
  @take_heap(slot).release(edit @store)
  @idle.remove(slot)
  @suspects.clear(slot)
  @session_count -= 1
  @slots[slot].generation += 1
  if @slots[slot].generation < last_generation { @vacant.push(slot) }
}

pub fn Heaps.has(self, session: SessionId) -> Bool {
  @slots.get(session.slot) is some(slot) and slot.generation == session.generation
}

// Lets `work` read and change one session's objects, and then collects the heap if it has filled
// up. If `work` fails, what it changed stays changed, and its failure is passed on.
pub fn Heaps.turn<R: Owned, E>(
  edit self,
  session: SessionId,
  now: MonotonicTime,
  work: fn(edit Turn) -> R fails E,
) -> R fails Refusal | E {
  claim only_changed(session.slot, old @slots, @slots)
  claim if (old self).has(session) { @idle.last_active(session.slot) >= now }

  slot = @slot_of(session)
  @idle.touch(slot, now)
  var turn = @begin_turn(slot)
  answer = work(edit turn) catch failure {
    @finish_turn(slot, turn)
    fail failure
  }

  @finish_turn(slot, turn)
  answer
}

// Upkeep

// Packs the sessions whose idle time has passed, each to exactly its live size, and returns how
// many it packed. The longest idle go first, and `limit` keeps the pause short.
pub fn Heaps.pack_idle(edit self, now: MonotonicTime, limit: Size = unlimited) -> ignorable Int {
  // A session whose idle time hasn't passed is left exactly as it was.
  claim @slots.size == old @slots.size
  claim every n, before in old @slots {
    if now - (old @idle).last_active(n) < old @idle.idle_time { identical(@slots[n], before) }
  }

  var packed = 0
  while packed < limit and @idle.first_idle(now) is some(slot) {
    @slots[slot].heap.pack(edit @collector, edit @store)
    @idle.remove(slot)
    @suspects.clear(slot)
    packed += 1
  }

  packed
}

// When `pack_idle` will next have work, for setting a timer. It's none if every session is packed.
pub fn Heaps.next_pack_time(self) -> MonotonicTime? { @idle.next_idle_at() }

// Collects sessions that may hold dead claims, and returns how many it collected. Those that claim
// the most text go first. If it returns less than `limit`, no dead claim is left anywhere.
pub fn Heaps.collect_suspects(edit self, limit: Size = unlimited) -> ignorable Int {
  var collected = 0
  while collected < limit {
    slot = @suspects.pick(suspect => @slots[suspect].heap.claimed_bytes) else break
    @collect_slot(slot)
    collected += 1
  }

  collected
}

// Collects one session now. That isn't a turn, so its idle time keeps running.
pub fn Heaps.collect(edit self, session: SessionId) fails Refusal {
  claim only_changed(session.slot, old @slots, @slots)

  @collect_slot(@slot_of(session))
}

// Measurements

// The capacities of all the sessions' heaps. It looks at every session.
pub fn Heaps.heap_bytes(self) -> Int { @slots.sum(slot => slot.heap.capacity()) }

// The size of all the shared texts that are in memory.
pub fn Heaps.text_bytes(self) -> Int { @store.stored_bytes }

// The part of `text_bytes` that only claims are keeping. While it's 0, releasing dead claims would
// free no text.
pub fn Heaps.retired_text_bytes(self) -> Int { @store.retired_bytes }

pub fn Heaps.heap_size(self, session: SessionId) -> HeapSize fails Refusal {
  slot = @slot_of(session)
  HeapSize {
    used: @slots[slot].heap.used,
    capacity: @slots[slot].heap.capacity(),
    is_packed: not @idle.has(slot),
  }
}

fn Heaps.slot_of(self, session: SessionId) -> u32 fails Refusal {
  if not @has(session) { fail :no_such_session }
  session.slot
}

fn Heaps.add_slot(edit self) -> u32 fails Refusal {
  if @slots.size == max_slots { fail :too_many_sessions }
  slot = u32(@slots.size)
  @slots.push(Slot { heap: SessionHeap.empty(), generation: 0 })
  @idle.add_slot()
  @suspects.add_slot()
  slot
}

fn Heaps.take_heap(edit self, slot: u32) -> SessionHeap {
  replace(edit @slots[slot].heap, SessionHeap.empty())
}

// The turn holds the heap and the store until it's finished, and has no way to any other session.
inline fn Heaps.begin_turn(edit self, slot: u32) -> Turn {
  @turns_begun += 1
  Turn.begin(@turns_begun, @take_heap(slot), replace(edit @store, TextStore.new()))
}

inline fn Heaps.finish_turn(edit self, slot: u32, take turn: Turn) {
  @slots[slot].heap = take turn.heap
  @store = take turn.store
  if @slots[slot].heap.is_due_for_collection() {
    @collect_slot(slot)
  } else if turn.may_have_dropped_claim and @slots[slot].heap.has_claims() {
    @suspects.add(slot)
  }
}

fn Heaps.collect_slot(edit self, slot: u32) {
  claim only_changed(slot, old @slots, @slots)

  @slots[slot].heap.collect(edit @collector, edit @store)
  @suspects.clear(slot)
}

// Every other session has the same bytes at the same addresses.
spec fn only_changed(slot: Int, before: [Slot], after: [Slot]) -> Bool {
  after.size == before.size
    and every n in 0..before.size { n == slot or identical(after[n], before[n]) }
}
