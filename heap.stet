// One session's heap: a block of bytes that's filled from the front. layout.stet describes what's
// in it.

import ./collector { Collector }
import ./layout { Address, BodySize, Kind, Word, max_heap_bytes, root, word_bytes }
import ./memory { Memory }
import ./refusal { Refusal }
import ./shape { Shape }
import ./texts { TextStore }

const end_of_chain: Address = 0

// A smaller block would be collected after nearly every turn.
const min_busy_bytes = 256

pub type Power = u8 where it <= 29

// What's kept about a heap besides its block.
pub data Tally {
  used: u32 = 0,

  // The busy size that was set by the last collection is 2 to this power.
  busy_power: Power = 0,

  // All the claims are chained together, dead or alive, so that they're found without a scan.
  first_claim: Address = end_of_chain,

  // The sizes of the claimed texts, added up. It only ranks heaps, so it may stop at 4 GiB.
  claimed_bytes: u32 = 0,

  // While this is false, the root surely leads to every object. Each turn brings it up to date.
  may_have_garbage: Bool = false,
}

// The heap that's open. Sessions take turns to be it, and wait in their table in between.
pub unique type SessionHeap {
  pub memory: Memory = Memory.new(),
  pub tally: Tally = Tally {},
  objects: ProofOnly<Shape> = proof_only(Shape {}),
}

// No heap is open yet.
pub fn SessionHeap.new() -> SessionHeap { SessionHeap {} }

// Fails if no heap could hold a root with this many fields.
pub fn check_root(fields: Size) fails Refusal {
  if (fields + 1) * word_bytes > max_heap_bytes { fail :heap_full }
}

// Opens a new heap, with a root that has passed `check_root`.
internal fn SessionHeap.open_new(edit self, root_fields: Size) {
  proved require not @memory.is_own_list
  claim @memory.keeps_all(old @memory)

  size = (root_fields + 1) * word_bytes
  @memory.open_new(block_size_for(size))
  @tally = Tally { busy_power: busy_power_for(size) }
  _ = @new_record(root_fields) catch _ { panic("the block was made to fit the root") }
}

pub fn SessionHeap.capacity(self) -> Int { @memory.capacity }

pub fn SessionHeap.has_claims(self) -> Bool { @tally.first_claim != end_of_chain }

// Reading objects

pub fn SessionHeap.field_count(self, record: Address) -> Int {
  layout.body_size_in(@header(record)) / word_bytes
}

pub fn SessionHeap.field(self, record: Address, index: Int) -> Word fails Refusal {
  @memory.block().load_le32(@field_offset(record, index))
}

// Looks at no more than the first `limit` fields.
pub inline fn SessionHeap.has_field(self, record: Address, word: Word, limit: Size) -> Bool {
  block = @memory.block()
  for index in 0..min(@field_count(record), limit) {
    if block.load_le32(Int(record) + index * word_bytes) == word { return true }
  }

  false
}

pub fn SessionHeap.bytes(self, object: Address) -> [u8] {
  @memory.block()[object..Int(object) + layout.body_size_in(@header(object))]
}

pub fn SessionHeap.big_number(self, object: Address) -> Int {
  Int.wrap(@memory.block().load_le64(object))
}

pub fn SessionHeap.text_slot(self, held: Address) -> u32 { @memory.block().load_le32(held) }

fn SessionHeap.next_claim(self, held: Address) -> Address {
  @memory.block().load_le32(Int(held) + word_bytes)
}

fn SessionHeap.header(self, object: Address) -> u32 {
  @memory.block().load_le32(Int(object) - word_bytes)
}

fn SessionHeap.field_offset(self, record: Address, index: Int) -> Int fails Refusal {
  if not 0 <= index < @field_count(record) { fail :no_such_field }
  Int(record) + index * word_bytes
}

// Making and changing objects

pub fn SessionHeap.set_field(edit self, record: Address, index: Int, word: Word) fails Refusal {
  claim @memory.keeps_others(old @memory)

  @memory.block().store_le32(@field_offset(record, index), word)
}

// Every field starts as nothing.
pub inline fn SessionHeap.new_record(edit self, fields: Size) -> Address fails Refusal {
  claim @memory.keeps_others(old @memory)

  record = @allocate(:record, fields * word_bytes)
  @memory.block()[record..Int(record) + fields * word_bytes].fill(0)
  record
}

pub inline fn SessionHeap.new_bytes(edit self, bytes: [u8]) -> Address fails Refusal {
  claim @memory.keeps_others(old @memory)

  object = @allocate(:bytes, bytes.size)
  @memory.block()[object..Int(object) + bytes.size].copy_from(bytes)
  object
}

// Only a number that doesn't fit in a field gets an object.
pub inline fn SessionHeap.new_number(edit self, number: Int) -> Word fails Refusal {
  if layout.SmallNumber.of(number) is some(small) { return layout.word_for(small) }
  @new_big_number(number)
}

fn SessionHeap.new_big_number(edit self, number: Int) -> Word fails Refusal {
  claim @memory.keeps_others(old @memory)

  object = @allocate(:big_number, 8)
  @memory.block().store_le64(object, u64.wrap(number))
  layout.reference_to(:big_number, object)
}

// The count goes up only once the claim exists, so a full heap can't leak one.
pub inline fn SessionHeap.new_claim(edit self, edit store: TextStore, slot: u32) -> Address
    fails Refusal {
  claim @memory.keeps_others(old @memory)

  held = @allocate(:text_claim, 2 * word_bytes)
  @memory.block().store_le32(held, slot)
  @memory.block().store_le32(Int(held) + word_bytes, @tally.first_claim)
  @tally.first_claim = held
  @tally.claimed_bytes = plus_text(@tally.claimed_bytes, store.text_in(slot))
  store.add_claim(slot)
  held
}

fn plus_text(claimed_bytes: u32, text: Str) -> u32 {
  u32(min(Int(claimed_bytes) + text.size, Int(u32.max_value())))
}

// A full block grows and isn't collected, so allocating never changes an address.
inline fn SessionHeap.allocate(edit self, kind: Kind, body_size: Int) -> Address fails Refusal {
  claim @memory.keeps_others(old @memory)

  size = BodySize.of(body_size) else fail :heap_full
  start = Int(@tally.used)
  end = start + layout.object_size(size)
  if end > @capacity() { @grow(end) }

  @memory.block().store_le32(start, layout.header_for(kind, size))
  @tally.used = u32(end)
  u32(start + word_bytes)
}

fn SessionHeap.grow(edit self, needed: Int) fails Refusal {
  if needed > max_heap_bytes { fail :heap_full }
  @memory.resize(block_size_for(needed), kept: @tally.used)
}

// Collecting. These move objects, so they're only called between turns.

// The last quarter is left for the turn that crosses the threshold, so that it needn't grow the
// block just before a collection. A heap that's within a quarter of the limit is collected after
// every turn, since otherwise garbage could fill it.
pub fn SessionHeap.is_due_for_collection(self) -> Bool { @tally.used > @busy_size() / 4 * 3 }

// Drops the garbage. The block is reused, unless it's far larger than the survivors need.
pub inline fn SessionHeap.collect(edit self, edit collector: Collector, edit store: TextStore) {
  claim @memory.keeps_others(old @memory)

  if @tally.may_have_garbage { @drop_garbage(edit collector, edit store) }
  @tally.busy_power = busy_power_for(@tally.used)
  if @capacity() > 2 * @busy_size() { @memory.resize(@busy_size(), kept: @tally.used) }
}

// Drops the garbage and all the spare room.
pub inline fn SessionHeap.pack(edit self, edit collector: Collector, edit store: TextStore) {
  claim @memory.keeps_others(old @memory)
  claim @capacity() == @tally.used

  if @tally.may_have_garbage { @drop_garbage(edit collector, edit store) }
  @tally.busy_power = busy_power_for(@tally.used)
  @memory.resize(@tally.used, kept: @tally.used)
}

fn SessionHeap.drop_garbage(edit self, edit collector: Collector, edit store: TextStore) {
  claim @memory.keeps_others(old @memory)

  collector.copy_live(edit @memory.block(), @tally.used, @objects)
  @sweep_claims(edit collector.survivors(), edit store)
  @tally.used = u32(collector.survivors().size)
  @tally.may_have_garbage = false
  @memory.block()[..@tally.used].copy_from(collector.survivors())
  collector.finish()
}

// Releases the claims that weren't copied, and chains together the copies of the rest.
fn SessionHeap.sweep_claims(edit self, edit survivors: [u8], edit store: TextStore) {
  claim @memory.keeps_others(old @memory)

  block = @memory.block()
  var held = @tally.first_claim, first_live = end_of_chain, released_bytes = 0
  while held != end_of_chain {
    object = block[Int(held) - word_bytes..Int(held) + 2 * word_bytes]
    header = object.load_le32(0)
    if layout.is_forwarding_address(header) {
      moved = layout.address_in(header)
      survivors.store_le32(Int(moved) + word_bytes, first_live)
      first_live = moved
    } else {
      slot = object.load_le32(word_bytes)
      released_bytes += store.text_in(slot).size
      store.release_claim(slot)
    }

    held = object.load_le32(2 * word_bytes)
  }

  @tally.first_claim = first_live
  @tally.claimed_bytes = if @tally.claimed_bytes < u32.max_value() {
    u32(Int(@tally.claimed_bytes) - released_bytes)
  } else {
    claimed_bytes_from(first_live, survivors, store)  // The sum had stopped, so it's made again.
  }
}

fn claimed_bytes_from(first_claim: Address, objects: [u8], store: TextStore) -> u32 {
  var held = first_claim, sum: u32 = 0
  while held != end_of_chain {
    sum = plus_text(sum, store.text_in(objects.load_le32(held)))
    held = objects.load_le32(Int(held) + word_bytes)
  }

  sum
}

// Releases every claim, dead or alive. It also frees the block.
pub fn SessionHeap.release(edit self, edit store: TextStore) {
  claim @memory.keeps_others(old @memory)

  var held = replace(edit @tally.first_claim, end_of_chain)
  while held != end_of_chain {
    store.release_claim(@text_slot(held))
    held = @next_claim(held)
  }

  @memory.free()
}

// Sizing blocks

// A busy heap gets at least as much spare room as it has live data. Collections then cost a fixed
// amount for each byte allocated, however large the heap is.
fn busy_power_for(live: Int) -> Power { power_for(min(2 * live, max_heap_bytes)) }

fn SessionHeap.busy_size(self) -> u32 { 1 << @tally.busy_power }

// Sizes are powers of two, so a growing heap is seldom copied.
fn block_size_for(needed: Int) -> u32 { 1 << power_for(needed) }

inline fn power_for(needed: Int) -> Power {
  require 0 <= needed <= max_heap_bytes

  u8((max(needed, min_busy_bytes) - 1).bit_width())
}
