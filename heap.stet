// One session's heap: a block of bytes that's filled from the front. layout.stet describes what's
// in it.

import ./collector { Collector }
import ./layout { Address, BodySize, Kind, Word, max_heap_bytes, word_bytes }
import ./refusal { Refusal }
import ./texts { TextStore }

// The root record is always the first object, so its address needn't be stored.
pub const root: Address = 4

const end_of_chain: Address = 0

// A smaller block would be collected after nearly every turn.
const min_busy_bytes = 256

// There's one of these for every session, so each field counts. It's unique because a copy would
// hold claims that were never counted.
pub unique type SessionHeap {
  block: List<u8> = [],
  pub readonly used: u32 = 0,
  collect_above: u32 = 0,

  // All the claims are chained together, dead or alive, so that they're found without a scan.
  first_claim: Address = end_of_chain,

  // The sizes of the claimed texts, added up. It only ranks heaps, so it may stop at 4 GiB.
  pub readonly claimed_bytes: u32 = 0,
}

// A heap with no root and no block, for a slot that has no session.
pub fn SessionHeap.empty() -> SessionHeap { SessionHeap {} }

pub fn SessionHeap.new(root_fields: Size) -> SessionHeap fails Refusal {
  var heap = SessionHeap {}
  _ = heap.new_record(root_fields)
  heap.collect_above = collection_threshold(heap.used)
  heap
}

pub fn SessionHeap.capacity(self) -> Int { @block.size }

pub fn SessionHeap.has_claims(self) -> Bool { @first_claim != end_of_chain }

// Reading objects

pub fn SessionHeap.kind(self, object: Address) -> Kind { layout.kind_in(@header(object)) }

pub fn SessionHeap.field_count(self, record: Address) -> Int {
  layout.body_size_in(@header(record)) / word_bytes
}

pub fn SessionHeap.field(self, record: Address, index: Int) -> Word fails Refusal {
  @block.load_le32(@field_offset(record, index))
}

pub fn SessionHeap.bytes(self, object: Address) -> [u8] {
  @block[object..Int(object) + layout.body_size_in(@header(object))]
}

pub fn SessionHeap.big_number(self, object: Address) -> Int { Int.wrap(@block.load_le64(object)) }

pub fn SessionHeap.text_slot(self, held: Address) -> u32 { @block.load_le32(held) }

fn SessionHeap.next_claim(self, held: Address) -> Address {
  @block.load_le32(Int(held) + word_bytes)
}

fn SessionHeap.header(self, object: Address) -> u32 { @block.load_le32(Int(object) - word_bytes) }

fn SessionHeap.field_offset(self, record: Address, index: Int) -> Int fails Refusal {
  if not 0 <= index < @field_count(record) { fail :no_such_field }
  Int(record) + index * word_bytes
}

// Making and changing objects

pub fn SessionHeap.set_field(edit self, record: Address, index: Int, word: Word) fails Refusal {
  @block.store_le32(@field_offset(record, index), word)
}

// Every field starts as nothing.
pub fn SessionHeap.new_record(edit self, fields: Size) -> Address fails Refusal {
  record = @allocate(:record, fields * word_bytes)
  @block[record..@used].fill(0)
  record
}

pub fn SessionHeap.new_bytes(edit self, bytes: [u8]) -> Address fails Refusal {
  object = @allocate(:bytes, bytes.size)
  @block[object..Int(object) + bytes.size].copy_from(bytes)
  object
}

// Only a number that doesn't fit in a field gets an object.
pub fn SessionHeap.new_number(edit self, number: Int) -> Word fails Refusal {
  if layout.SmallNumber.of(number) is some(small) { return layout.word_for(small) }

  object = @allocate(:big_number, 8)
  @block.store_le64(object, u64.wrap(number))
  object
}

// The count goes up only once the claim exists, so a full heap can't leak one.
pub fn SessionHeap.new_claim(edit self, edit store: TextStore, slot: u32) -> Address fails Refusal {
  held = @allocate(:text_claim, 2 * word_bytes)
  @block.store_le32(held, slot)
  @block.store_le32(Int(held) + word_bytes, @first_claim)
  @first_claim = held
  @claimed_bytes = plus_text(@claimed_bytes, store.text_in(slot))
  store.add_claim(slot)
  held
}

fn plus_text(claimed_bytes: u32, text: Str) -> u32 {
  u32(min(Int(claimed_bytes) + text.size, Int(u32.max_value())))
}

// A full block grows and isn't collected, so allocating never changes an address.
inline fn SessionHeap.allocate(edit self, kind: Kind, body_size: Int) -> Address fails Refusal {
  size = BodySize.of(body_size) else fail :heap_full
  start = Int(@used)
  end = start + layout.object_size(size)
  if end > @block.size { @grow(end) }

  @block.store_le32(start, layout.header_for(kind, size))
  @used = u32(end)
  u32(start + word_bytes)
}

fn SessionHeap.grow(edit self, needed: Int) fails Refusal {
  if needed > max_heap_bytes { fail :heap_full }
  @block = block_of(@block[..@used], block_size_for(needed))
}

// Collecting. These move objects, so they're only called between turns.

pub fn SessionHeap.is_due_for_collection(self) -> Bool { @used > @collect_above }

// Drops the garbage. The block is reused, unless it's far larger than the survivors need.
pub fn SessionHeap.collect(edit self, edit collector: Collector, edit store: TextStore) {
  @trace(edit collector, edit store)
  busy_size = busy_size_for(@used)
  if @block.size > 2 * busy_size {
    @block = block_of(collector.survivors(), busy_size)
  } else {
    @block[..@used].copy_from(collector.survivors())
  }

  collector.finish()
}

// Drops the garbage and all the spare room.
pub fn SessionHeap.pack(edit self, edit collector: Collector, edit store: TextStore) {
  claim @capacity() == @used

  @trace(edit collector, edit store)
  @block = block_of(collector.survivors(), @used)
  collector.finish()
}

// Leaves the live objects in the collector, for the caller to copy back.
fn SessionHeap.trace(edit self, edit collector: Collector, edit store: TextStore) {
  collector.copy_live(edit @block[..@used], root)
  @sweep_claims(edit collector.survivors(), edit store)
  @used = u32(collector.survivors().size)
  @collect_above = collection_threshold(@used)
}

// Releases the claims that weren't copied, and chains together the copies of the rest.
fn SessionHeap.sweep_claims(edit self, edit survivors: [u8], edit store: TextStore) {
  var held = replace(edit @first_claim, end_of_chain)
  @claimed_bytes = 0
  while held != end_of_chain {
    header = @header(held)
    if layout.is_forwarding_address(header) {
      survivors.store_le32(Int(header) + word_bytes, @first_claim)
      @first_claim = header
      @claimed_bytes = plus_text(@claimed_bytes, store.text_in(@text_slot(held)))
    } else {
      store.release_claim(@text_slot(held))
    }

    held = @next_claim(held)
  }
}

// Releases every claim, dead or alive. It uses the heap up, so that can't happen twice.
pub fn SessionHeap.release(take self, edit store: TextStore) {
  var held = @first_claim
  while held != end_of_chain {
    store.release_claim(@text_slot(held))
    held = @next_claim(held)
  }
}

// Sizing blocks

// A busy heap gets at least as much spare room as it has live data. Collections then cost a fixed
// amount for each byte allocated, however large the heap is.
fn busy_size_for(live: Int) -> Int { block_size_for(min(2 * live, max_heap_bytes)) }

// The last quarter is left for the turn that crosses the threshold, so that it needn't grow the
// block just before a collection. A heap that's within a quarter of the limit is collected after
// every turn, since otherwise garbage could fill it.
fn collection_threshold(live: Int) -> u32 { u32(busy_size_for(live) / 4 * 3) }

// Sizes are powers of two, so a growing heap is seldom copied.
fn block_size_for(needed: Int) -> Int {
  require 0 <= needed <= max_heap_bytes

  1 << (max(needed, min_busy_bytes) - 1).bit_width()
}

// Returns a block of exactly this size that starts with these objects.
fn block_of(objects: [u8], size: Int) -> List<u8> {
  require objects.size <= size

  var block = List<u8>()
  block.reserve_exact(size)
  block.extend(objects)
  block.grow_to(size, 0)
  block
}
