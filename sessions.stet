// The table of sessions, where each heap is kept while it isn't open.

import ./heap { SessionHeap, Tally }
import ./refusal { Refusal }

// Once a session has ended, its id is refused, even after another session has taken its slot.
pub type SessionId { internal readonly slot: u32, generation: u32 }

pub SessionId is Equal

// A slot that reaches this generation is never used again, since starting over would revive old
// ids.
const last_generation: u32 = 0xffff_ffff

// The idle queue's tickets are u32s, and it needs one to spare.
const max_slots = (1 << 32) - 1

// No block in the arena has this offset.
const not_in_arena: u32 = 1

// The generation counts the sessions that have ended here. A vacant slot has no capacity.
type Slot { generation: u32, capacity: u32 = 0, tally: Tally = Tally {} }

pub type Sessions {
  slots: List<Slot> = [],

  // Where each slot's block is. This is kept apart so that it's small enough to stay in the cache.
  // A turn then waits for its slot and its block together, and not for one after the other.
  offsets: List<u32> = [],

  // The blocks that aren't in the arena. It only goes as far as the last slot that has had one.
  own_lists: List<Box<List<u8>>?> = [],
  vacant: List<u32> = [],
}
  // No call brings an ended session's id back.
  claim every pub method {
    @slots.size >= old @slots.size
      and every n, before in old @slots { @slots[n].generation >= before.generation }
  }

pub fn Sessions.new() -> Sessions { Sessions {} }

pub inline fn Sessions.has(self, session: SessionId) -> Bool {
  @slots.get(session.slot) is some(slot) and slot.generation == session.generation
}

// The new session has no heap until one is closed into its slot.
pub fn Sessions.add(edit self) -> SessionId fails Refusal {
  slot = @vacant.pop() else @add_slot()
  SessionId { slot, generation: @slots[slot].generation }
}

// Forgets a session whose heap has been released.
pub fn Sessions.remove(edit self, slot: u32) {
  generation = @slots[slot].generation + 1
  @slots[slot] = Slot { generation }
  if generation < last_generation { @vacant.push(slot) }
}

pub inline fn Sessions.open(edit self, slot: u32, edit opened: SessionHeap) {
  offset = @offsets[slot]
  if offset == not_in_arena {
    @open_own_list(slot, edit opened)
  } else {
    opened.memory.prefetch(offset)
    opened.memory.open(offset, @slots[slot].capacity)
  }

  opened.tally = @slots[slot].tally
}

pub inline fn Sessions.close(edit self, slot: u32, edit opened: SessionHeap) {
  @slots[slot].tally = opened.tally
  @slots[slot].capacity = opened.memory.capacity
  @offsets[slot] = opened.memory.offset
  if opened.memory.is_own_list { @close_own_list(slot, edit opened) }
}

// Opens each of these slots' heaps for `work`. Their memory is fetched some way ahead, since most
// of it has left the cache.
pub inline fn Sessions.open_each(
  edit self,
  batch: [u32],
  edit opened: SessionHeap,
  work: fn(edit SessionHeap),
) {
  tested claim @slots.size == old @slots.size
  tested claim every slot: u32 {
    if slot < @slots.size and not batch.has(slot) { @has_same_entry(old self, slot) }
  }

  for n, slot in batch {
    if batch.get(n + 16) is some(later) {
      @slots.prefetch(later)
      @offsets.prefetch(later)
    }

    if batch.get(n + 8) is some(soon) { opened.memory.prefetch(@offsets[soon]) }
    @open(slot, edit opened)
    work(edit opened)
    @close(slot, edit opened)
  }
}

pub fn Sessions.slot_count(self) -> Int { @slots.size }

pub fn Sessions.tally(self, slot: u32) -> Tally { @slots[slot].tally }

pub fn Sessions.capacity(self, slot: u32) -> Int { @slots[slot].capacity }

pub fn Sessions.total_capacity(self) -> Int { @slots.sum(slot => Int(slot.capacity)) }

fn Sessions.add_slot(edit self) -> u32 fails Refusal {
  if @slots.size == max_slots { fail :too_many_sessions }
  @slots.push(Slot { generation: 0 })
  @offsets.push(0)
  u32(@slots.size - 1)
}

fn Sessions.open_own_list(edit self, slot: u32, edit opened: SessionHeap) {
  list = @own_lists[slot].take() else panic("a block that isn't in the arena has its own list")
  opened.memory.open_own_list(take list.value)
}

fn Sessions.close_own_list(edit self, slot: u32, edit opened: SessionHeap) {
  @own_lists.grow_to(Int(slot) + 1, none)
  @own_lists[slot] = Box.of(opened.memory.close_own_list())
  @offsets[slot] = not_in_arena
}

// All that the table keeps about this slot is as it was.
pub spec fn Sessions.has_same_entry(self, before: Sessions, slot: Int) -> Bool {
  @slots[slot] == before.slots[slot] and @offsets.get(slot) == before.offsets.get(slot)
}

pub spec fn Sessions.only_changed(self, before: Sessions, slot: Int) -> Bool {
  @slots.size == before.slots.size
    and every n in 0..@slots.size { n == slot or @has_same_entry(before, n) }
}
