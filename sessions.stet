// The table of sessions, where each heap is kept while it isn't open.

import ./heap { SessionHeap, Tally }
import ./memory { Memory }
import ./refusal { Refusal }

// Once a session has ended, its id is refused, even after another session has taken its slot.
pub type SessionId { internal readonly slot: u32, generation: u32 }

pub SessionId is Equal

// A slot that reaches this generation is never used again, since starting over would revive old
// ids.
const last_generation: u32 = 0xffff_ffff

// The idle queue's tickets are u32s, and it needs one to spare.
const max_slots = (1 << 32) - 1

// No block in the arena has this offset.
const not_in_arena: u32 = 1

// A batch fetches each block this many heaps early, and its slot as long again before that.
const fetch_ahead = 16

// There's one of these for every session, and four fit in a cache line. The generation counts the
// sessions that have ended here. The rest is a Tally and a capacity, cut down to what a block in
// the arena needs. It's all 0 if the slot has no such block.
type Slot {
  generation: u32,
  claimed_bytes: u32 = 0,
  used: u16 = 0,
  capacity: u16 = 0,
  first_claim: u16 = 0,
  busy_power: heap.Power = 0,
  may_have_garbage: Bool = false,
}

// A heap whose block isn't in the arena.
type LargeHeap { block: List<u8>, tally: Tally }

pub type Sessions {
  slots: List<Slot> = [],

  // Where each slot's block is. This is kept apart so that it's small enough to stay in the cache.
  // A turn then waits for its slot and its block together, and not for one after the other.
  offsets: List<u32> = [],

  // This only goes as far as the last slot that has had a large heap. A slot keeps its box,
  // with an empty block, so that a turn needn't allocate one.
  large_heaps: List<Box<LargeHeap>?> = [],
  vacant: List<u32> = [],
}

pub fn Sessions.new() -> Sessions { Sessions {} }

pub inline fn Sessions.has(self, session: SessionId) -> Bool {
  @slots.get(session.slot) is some(slot) and slot.generation == session.generation
}

// The new session has no heap until one is closed into its slot.
pub fn Sessions.add(edit self) -> SessionId fails Refusal {
  slot = @vacant.pop() else @add_slot()
  SessionId { slot, generation: @slots[slot].generation }
}

// Forgets a session whose heap has been released.
pub fn Sessions.remove(edit self, slot: u32) {
  generation = @slots[slot].generation + 1
  @slots[slot] = Slot { generation }
  @offsets[slot] = 0
  if generation < last_generation { @vacant.push(slot) }
}

// Starts to fetch a heap that's about to be opened.
pub inline fn Sessions.prefetch(self, slot: u32, blocks: Memory) {
  blocks.prefetch_start(@offsets[slot])
  blocks.prefetch_end(@offsets[slot], @slots[slot].used)
}

pub inline fn Sessions.open(edit self, slot: u32, edit opened: SessionHeap) {
  if @is_large(slot) { return @open_large(slot, edit opened) }

  opened.memory.open(@offsets[slot], @slots[slot].capacity)
  opened.tally = @slots[slot].tally()
}

pub inline fn Sessions.close(edit self, slot: u32, edit opened: SessionHeap) {
  if opened.memory.is_own_list { return @close_large(slot, edit opened) }

  edit entry = @slots[slot]
  entry.claimed_bytes = opened.tally.claimed_bytes
  entry.used = u16(opened.tally.used)
  entry.capacity = u16(opened.memory.capacity)
  entry.first_claim = u16(opened.tally.first_claim)
  entry.busy_power = opened.tally.busy_power
  entry.may_have_garbage = opened.tally.may_have_garbage
  @offsets[slot] = opened.memory.offset
}

// Opens each of these slots' heaps for `work`. Their memory is fetched some way ahead, since most
// of it has left the cache. Unless it needs every block, `work` only reads those with garbage.
pub inline fn Sessions.open_each(
  edit self,
  batch: [u32],
  edit opened: SessionHeap,
  needs_every_block: Bool,
  work: fn(edit SessionHeap),
) {
  claim @slots.size == old @slots.size
  claim every slot: u32 {
    if slot < @slots.size and not batch.has(slot) { @has_same_entry(old self, slot) }
  }

  for n, slot in batch {
    if batch.get(n + 2 * fetch_ahead) is some(later) {
      @slots.prefetch(later)
      @offsets.prefetch(later)
    }

    if batch.get(n + fetch_ahead) is some(soon)
        and (needs_every_block or @slots[soon].may_have_garbage) {
      @prefetch(soon, opened.memory)
    }

    @open(slot, edit opened)
    work(edit opened)
    @close(slot, edit opened)
  }
}

pub fn Sessions.slot_count(self) -> Int { @slots.size }

pub inline fn Sessions.tally(self, slot: u32) -> Tally {
  if @is_large(slot) { @large_heap(slot).tally } else { @slots[slot].tally() }
}

pub fn Sessions.capacity(self, slot: u32) -> Int {
  if @is_large(slot) { @large_heap(slot).block.size } else { @slots[slot].capacity }
}

pub fn Sessions.total_capacity(self) -> Int {
  @slots.sum(slot => Int(slot.capacity)) + @large_heaps.sum(large => large?.block.size else 0)
}

inline fn Slot.tally(self) -> Tally {
  Tally {
    used: @used,
    busy_power: @busy_power,
    first_claim: @first_claim,
    claimed_bytes: @claimed_bytes,
    may_have_garbage: @may_have_garbage,
  }
}

fn Sessions.add_slot(edit self) -> u32 fails Refusal {
  if @slots.size == max_slots { fail :too_many_sessions }
  @slots.push(Slot { generation: 0 })
  @offsets.push(0)
  u32(@slots.size - 1)
}

fn Sessions.is_large(self, slot: u32) -> Bool { @offsets[slot] == not_in_arena }

fn Sessions.large_heap(self, slot: u32) -> edit LargeHeap {
  (@large_heaps[slot] else panic("closing a large heap makes its box")).value
}

fn Sessions.open_large(edit self, slot: u32, edit opened: SessionHeap) {
  edit large = @large_heap(slot)
  opened.tally = large.tally
  opened.memory.open_own_list(large.block.take())
}

fn Sessions.close_large(edit self, slot: u32, edit opened: SessionHeap) {
  large = LargeHeap { block: opened.memory.close_own_list(), tally: opened.tally }
  @large_heaps.grow_to(Int(slot) + 1, none)
  if edit @large_heaps[slot] is some(box) {
    box.value = large
  } else {
    @large_heaps[slot] = Box.of(large)
  }

  @slots[slot] = Slot { generation: @slots[slot].generation }
  @offsets[slot] = not_in_arena
}

// All that the table keeps about this slot is as it was.
pub spec fn Sessions.has_same_entry(self, before: Sessions, slot: Int) -> Bool {
  @slots[slot] == before.slots[slot] and @offsets.get(slot) == before.offsets.get(slot)
}

pub spec fn Sessions.only_changed(self, before: Sessions, slot: Int) -> Bool {
  @slots.size == before.slots.size
    and every n in 0..@slots.size { n == slot or @has_same_entry(before, n) }
}

pub spec fn Sessions.has_revived_no_id(self, before: Sessions) -> Bool {
  @slots.size >= before.slots.size
    and every n, earlier in before.slots { @slots[n].generation >= earlier.generation }
}
