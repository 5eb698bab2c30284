// The table of sessions, where each heap is kept while it isn't open.

import ./arena
import ./heap { HeapState, SessionHeap, Tally }
import ./inventory { Inventory }
import ./memory { Memory }
import ./refusal { Refusal }
import ./tags { Tag }

// Once a session has ended, its id is refused, even after another session has taken its slot.
pub type SessionId { internal readonly tag: Tag, internal readonly slot: u32, generation: u32 }
  claim @generation % 2 == 0

pub SessionId is Equal

// A slot that reaches this generation is never used again, since starting over would revive old
// ids.
const last_generation: u32 = 0xffff_ffff

// The idle queue's tickets are u32s, and it needs one to spare.
const max_slots = (1 << 32) - 1

// No block in the arena has this offset, since each starts at a multiple of `arena.grain`.
const not_in_arena: u32 = 1

// A batch fetches each block this many heaps early, and its slot as long again before that.
const fetch_ahead = 16

// There's one of these for every session, and four fit in a cache line. The generation goes up when
// a session ends here and when the next one starts, so it's odd while the slot is vacant, and then
// matches no id. The rest is a Tally and a capacity, cut down to what a block in the arena needs.
// It's all 0 if the slot has no such block.
type Slot {
  generation: u32,
  claimed_bytes: u32 = 0,
  used: u16 = 0,
  capacity: u16 = 0,
  first_claim: u16 = 0,
  busy_power: heap.Power = 0,
  may_have_garbage: Bool = false,
}

// A heap whose block isn't in the arena.
type LargeHeap { block: List<u8>, tally: Tally }

pub type Sessions {
  pub readonly tag: Tag,
  slots: List<Slot> = [],

  // Where each slot's block is. This is kept apart so that it's small enough to stay in the cache.
  // A turn then waits for its slot and its block together, and not for one after the other.
  offsets: List<u32> = [],

  // This only goes as far as the last slot that has had a large heap. A heap that's open keeps its
  // box, with an empty block, so that a turn needn't allocate one.
  large_heaps: List<Box<LargeHeap>?> = [],
  vacant: List<u32> = [],

  // Where each heap's objects and claims are. `HeapState.is_sound` ties that to its bytes.
  holdings: ProofOnly<List<Inventory>> = proof_only([]),
}
  claim @holdings.size == @offsets.size == @slots.size and @slots.size <= max_slots
  claim every slot in 0..@slots.size { @is_live(slot) or @holdings[slot].chain.texts.size == 0 }

  // A new session doesn't seem to have the block of the last one in its slot.
  claim every slot in 0..@slots.size { @is_live(slot) or @offsets[slot] == 0 }

  // No two sessions' blocks overlap.
  claim every slot in 0..@slots.size {
    every other in 0..slot {
      every at: Int { not (@owns(slot, at) and @owns(other, at)) }
    }
  }

  // Nothing is kept for a large heap that has shrunk or ended.
  claim every slot: u32 {
    if @box_of(slot) is not none { @is_live(slot) and @offsets.get(slot) == not_in_arena }
  }

  // A slot is only reused once its session has ended.
  claim every slot in @vacant { slot < @slots.size and not @is_live(slot) }
  claim every n in 0..@vacant.size {
    every earlier in 0..n { @vacant[earlier] != @vacant[n] }
  }

  // And then it's always offered again, unless it's worn out.
  claim every slot: u32 {
    if slot < @slots.size and @slots[slot].is_reusable() { @vacant.has(slot) }
  }

pub fn Sessions.new(tag: Tag) -> Sessions { Sessions { tag } }

pub inline fn Sessions.has(self, session: SessionId) -> Bool {
  session.tag == @tag
    and @slots.get(session.slot) is some(slot)
    and slot.generation == session.generation
}

internal fn Sessions.id_in(self, slot: u32) -> SessionId {
  proved require @is_live(slot)

  SessionId { tag: @tag, slot, generation: @slots[slot].generation }
}

// The new session has no heap until one is closed into its slot.
pub fn Sessions.add(edit self) -> SessionId fails Refusal {
  claim if fails { identical(self, old self) }
  claim if succeeds {
    @has(result) and not (old self).is_live(result.slot) and @only_changed(old self, result.slot)
  }

  claim if succeeds { @live_count() == (old self).live_count() + 1 }
  claim every text: u32 { @claims_on(text) == (old self).claims_on(text) }
  claim if succeeds { @holdings_of(result.slot).chain.texts.size == 0 }

  slot = @vacant.pop() else return SessionId { tag: @tag, slot: @add_slot(), generation: 0 }
  @slots[slot] = Slot { generation: @slots[slot].generation + 1 }
  SessionId { tag: @tag, slot, generation: @slots[slot].generation }
}

// Forgets a session whose heap has been released.
internal fn Sessions.remove(edit self, slot: u32) {
  proved require @is_live(slot)
  claim not @is_live(slot) and @only_changed(old self, slot)
  claim @live_count() == (old self).live_count() - 1
  claim every text: u32 { @claims_on(text) == (old self).claims_besides(slot, text) }

  generation = @slots[slot].generation + 1
  @slots[slot] = Slot { generation }
  if @offsets[slot] == not_in_arena { @large_heaps[slot] = none }
  @offsets[slot] = 0
  @holdings = proof_only(@holdings.with_item_at(slot, Inventory {}))
  if generation < last_generation { @vacant.push(slot) }
}

// Starts to fetch a heap that's about to be opened.
pub inline fn Sessions.prefetch(self, slot: u32, blocks: Memory) {
  blocks.prefetch_start(@offsets[slot])
  blocks.prefetch_end(@offsets[slot], @slots[slot].used)
}

internal inline fn Sessions.open(edit self, slot: u32, edit opened: SessionHeap) {
  proved require @is_live(slot) and @fits(opened.memory)
  claim @only_changed(old self, slot) and @slots == old @slots
  claim @fits_around(opened.memory, slot)
  claim every at: Int {
    opened.memory.arena_byte(at) == (old opened.memory).arena_byte(at)
  }

  claim identical(opened.state(), (old self).state_of(old opened.memory, slot))

  opened.holdings = proof_only(@holdings[slot])
  if @is_large(slot) { return @open_large(slot, edit opened) }

  opened.memory.open(@offsets[slot], @slots[slot].capacity)
  opened.tally = @slots[slot].tally()
}

// Opens a new heap that's just like this slot's, which stays where it is. An address is an offset
// in its own block, so the same bytes make the same objects.
internal inline fn Sessions.open_copy(self, slot: u32, edit opened: SessionHeap) {
  proved require @is_live(slot) and @fits(opened.memory)
  claim opened.memory.keeps_all(old opened.memory)
  claim identical(opened.state(), @state_of(old opened.memory, slot))

  block = if @is_large(slot) {
    copy @large_heap(slot).block
  } else {
    opened.memory.open(@offsets[slot], @slots[slot].capacity)
    copy opened.memory.block()
  }

  opened.memory.open_new_from(block)
  opened.tally = @tally(slot)
  opened.holdings = proof_only(@holdings[slot])
}

internal inline fn Sessions.close(edit self, slot: u32, edit opened: SessionHeap) {
  proved require @is_live(slot) and @fits_around(opened.memory, slot)
  claim @only_changed(old self, slot) and @has_same_sessions(old self)
  claim @fits(opened.memory)
  claim every at: Int {
    opened.memory.arena_byte(at) == (old opened.memory).arena_byte(at)
  }

  claim identical(@state_of(opened.memory, slot), (old opened).state())
  claim every text: u32 {
    @claims_besides(slot, text) == (old self).claims_besides(slot, text)
  }

  @holdings = proof_only(@holdings.with_item_at(slot, opened.holdings))
  if opened.memory.is_own_list { return @close_large(slot, edit opened) }

  edit entry = @slots[slot]
  entry.claimed_bytes = opened.tally.claimed_bytes
  entry.used = u16(opened.tally.used)
  entry.capacity = u16(opened.memory.capacity)
  entry.first_claim = u16(opened.tally.first_claim)
  entry.busy_power = opened.tally.busy_power
  entry.may_have_garbage = opened.tally.may_have_garbage
  if @offsets[slot] == not_in_arena { @large_heaps[slot] = none }
  @offsets[slot] = opened.memory.offset
}

// Call this before opening `batch[n]`, since most of a batch's memory has left the cache. Unless
// it needs every block, the caller only reads those with garbage.
pub inline fn Sessions.prefetch_after(
  self,
  batch: [u32],
  n: Size,
  blocks: Memory,
  needs_every_block: Bool,
) {
  if batch.get(n + 2 * fetch_ahead) is some(later) {
    @slots.prefetch(later)
    @offsets.prefetch(later)
  }

  if batch.get(n + fetch_ahead) is some(soon)
      and (needs_every_block or @slots[soon].may_have_garbage) {
    @prefetch(soon, blocks)
  }
}

pub fn Sessions.slot_count(self) -> Int { @slots.size }

pub inline fn Sessions.tally(self, slot: u32) -> Tally {
  if @is_large(slot) { @large_heap(slot).tally } else { @slots[slot].tally() }
}

pub fn Sessions.capacity(self, slot: u32) -> Int {
  if @is_large(slot) { @large_heap(slot).block.size } else { @slots[slot].capacity }
}

pub fn Sessions.total_capacity(self) -> Int {
  @slots.sum(slot => Int(slot.capacity)) + @large_heaps.sum(large => large?.block.size else 0)
}

inline fn Slot.tally(self) -> Tally {
  Tally {
    used: @used,
    busy_power: @busy_power,
    first_claim: @first_claim,
    claimed_bytes: @claimed_bytes,
    may_have_garbage: @may_have_garbage,
  }
}

fn Sessions.add_slot(edit self) -> u32 fails Refusal {
  if @slots.size == max_slots { fail :too_many_sessions }
  @slots.push(Slot { generation: 0 })
  @offsets.push(0)
  @holdings = proof_only(@holdings + [Inventory {}])
  u32(@slots.size - 1)
}

fn Sessions.is_large(self, slot: u32) -> Bool { @offsets[slot] == not_in_arena }

fn Sessions.large_heap(self, slot: u32) -> edit LargeHeap {
  (@large_heaps[slot] else panic("closing a large heap makes its box")).value
}

fn Sessions.open_large(edit self, slot: u32, edit opened: SessionHeap) {
  edit large = @large_heap(slot)
  opened.tally = large.tally
  opened.memory.open_own_list(large.block.take())
}

fn Sessions.close_large(edit self, slot: u32, edit opened: SessionHeap) {
  proved require @is_live(slot)

  large = LargeHeap { block: opened.memory.close_own_list(), tally: opened.tally }
  @large_heaps.grow_to(Int(slot) + 1, none)
  if edit @large_heaps[slot] is some(box) {
    box.value = large
  } else {
    @large_heaps[slot] = Box.of(large)
  }

  @slots[slot] = Slot { generation: @slots[slot].generation }
  @offsets[slot] = not_in_arena
}

pub spec fn Sessions.is_live(self, slot: Int) -> Bool {
  0 <= slot < @slots.size and @slots[slot].generation % 2 == 0
}

pub spec fn Sessions.live_count(self) -> Int { @slots.count(slot => slot.generation % 2 == 0) }

pub spec fn Sessions.holdings_of(self, slot: Int) -> Inventory {
  @holdings.get(slot) else Inventory {}
}

// The claims on this text across all sessions.
pub spec fn Sessions.claims_on(self, text: u32) -> Int {
  @holdings.sum(held => held.chain.claims_on(text))
}

pub spec fn Sessions.claims_besides(self, slot: Int, text: u32) -> Int {
  @claims_on(text) - @holdings_of(slot).chain.claims_on(text)
}

// The heap that's waiting in this slot.
pub spec fn Sessions.state_of(self, blocks: Memory, slot: Int) -> HeapState {
  holdings = @holdings_of(slot)
  if not @is_live(slot) { return HeapState { block: [], tally: Tally {}, holdings } }
  if @offsets[slot] == not_in_arena and @box_of(slot) is some(large) {
    HeapState { block: large.value.block, tally: large.value.tally, holdings }
  } else {
    block = blocks.block_at(@offsets[slot], @slots[slot].capacity)
    HeapState { block, tally: @slots[slot].tally(), holdings }
  }
}

// This byte of the arena is in this slot's block.
spec fn Sessions.owns(self, slot: Int, at: Int) -> Bool {
  @is_live(slot)
    and slot < @offsets.size
    and arena.is_in_block(at, @offsets[slot], @slots[slot].capacity)
}

// No session's block is free space.
pub spec fn Sessions.fits(self, blocks: Memory) -> Bool {
  not blocks.is_own_list and every slot in 0..@slots.size {
    if @is_live(slot) {
      if @offsets[slot] == not_in_arena {
        @slots[slot].capacity == 0
      } else {
        blocks.has_block(@offsets[slot], @slots[slot].capacity)
      }
    }
  }
}

// While this slot is open, no other's block is free space or part of the open one.
pub spec fn Sessions.fits_around(self, blocks: Memory, open_slot: Int) -> Bool {
  every slot in 0..@slots.size {
    if slot != open_slot and @is_live(slot) {
      if @offsets[slot] == not_in_arena {
        @slots[slot].capacity == 0
      } else {
        @offsets[slot] % arena.grain == 0 and every at: Int {
          if @owns(slot, at) { blocks.is_in_other_block(at) }
        }
      }
    }
  }
}

// This slot's heap has the same bytes in the same place, spare room included.
pub spec fn Sessions.keeps_heap(
  self,
  blocks: Memory,
  before: Sessions,
  blocks_before: Memory,
  slot: Int,
) -> Bool {
  @has_same_entry(before, slot) and every at: Int {
    if before.owns(slot, at) { blocks.arena_byte(at) == blocks_before.arena_byte(at) }
  }
}

// All that the table keeps about this slot is as it was. For a large heap, that includes its bytes.
spec fn Sessions.has_same_entry(self, before: Sessions, slot: Int) -> Bool {
  @slots.get(slot) == before.slots.get(slot)
    and @offsets.get(slot) == before.offsets.get(slot)
    and identical(@box_of(slot), before.box_of(slot))
    and identical(@holdings_of(slot), before.holdings_of(slot))
}

spec fn Sessions.box_of(self, slot: Int) -> Box<LargeHeap>? {
  if 0 <= slot < @large_heaps.size { @large_heaps[slot] } else { none }
}

pub spec fn Sessions.only_changed(self, before: Sessions, slot: Int) -> Bool {
  every other: Int { other == slot or @has_same_entry(before, other) }
}

// None has started or ended.
pub spec fn Sessions.has_same_sessions(self, before: Sessions) -> Bool {
  @slots.size == before.slots.size
    and @live_count() == before.live_count()
    and every n, earlier in before.slots { @slots[n].generation == earlier.generation }
}

// This slot's session has ended, and no other has had it since.
pub spec fn Sessions.has_ended(self, before: Sessions, slot: Int) -> Bool {
  before.is_live(slot)
    and slot < @slots.size
    and @slots[slot].generation == before.slots[slot].generation + 1
}

pub spec fn Sessions.has_revived_no_id(self, before: Sessions) -> Bool {
  @slots.size >= before.slots.size
    and every n, earlier in before.slots { @slots[n].generation >= earlier.generation }
}

// Its session has ended, and it has had fewer than 2^31.
spec fn Slot.is_reusable(self) -> Bool { @generation % 2 == 1 and (@generation + 1) / 2 < 1 << 31 }

// It has grown by no more than one fresh slot, and then only if it had none to reuse.
pub spec fn Sessions.has_only_grown_if_full(self, before: Sessions) -> Bool {
  @slots.size == before.slots.size
    or (@slots.size == before.slots.size + 1
      and @slots[before.slots.size].generation == 0
      and every slot: u32 {
        if slot < before.slots.size { not before.slots[slot].is_reusable() }
      })
}

// A slot is only worn by a session that starts or ends there, and by one generation each time.
pub spec fn Sessions.has_skipped_no_generation(self, before: Sessions) -> Bool {
  @slots.size >= before.slots.size
    and every n, earlier in before.slots { @slots[n].generation <= earlier.generation + 1 }
}

pub proof fn kept_heaps_are_the_same(
  before: Sessions,
  blocks_before: Memory,
  after: Sessions,
  blocks: Memory,
) {
  require before.fits(blocks_before), after.fits(blocks)
  claim every slot: u32 {
    if after.keeps_heap(blocks, before, blocks_before, slot) {
      identical(after.state_of(blocks, slot), before.state_of(blocks_before, slot))
    }
  } by {
    if before.is_live(slot) {
      memory.same_bytes_are_same_block(
        blocks_before,
        blocks,
        before.offsets[slot],
        before.slots[slot].capacity,
      )
    }
  }
}
