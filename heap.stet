// One session's heap: a block of bytes that's filled from the front. layout.stet describes what's
// in it, and claim_chain.stet keeps its claims on shared texts.

import ./collector { Collector }
import ./inventory { Chain, Inventory }
import ./layout { Address, BodySize, Kind, Word, end_of_chain, max_heap_bytes, root, word_bytes }
import ./memory { Memory }
import ./moves { Moves }
import ./refusal { Refusal }
import ./shape { Header, Shape }
import ./texts { TextStore }
import ./words { word_at }

part claim_chain, proofs/heap

// A smaller block would be collected after nearly every turn.
const min_busy_bytes = 256

pub type Power = u8 where it <= 29

// What's kept about a heap besides its block.
pub data Tally {
  used: u32 = 0,

  // The busy size that was set by the last collection is 2 to this power.
  busy_power: Power = 0,

  // All the claims are chained together, dead or alive, so that they're found without a scan.
  first_claim: Address = end_of_chain,

  // The sizes of the claimed texts, added up. It only ranks heaps, so it may stop at 4 GiB.
  claimed_bytes: u32 = 0,

  // While this is false, the root surely leads to every object. Each turn brings it up to date.
  may_have_garbage: Bool = false,
}

// The heap that's open. Sessions take turns to be it, and wait in their table in between.
pub unique type SessionHeap {
  pub memory: Memory = Memory.new(),
  pub tally: Tally = Tally {},
  pub holdings: ProofOnly<Inventory> = proof_only(Inventory {}),

  // This turn has been refused an object.
  pub has_run_out_of_room: Bool = false,
}

// No heap is open yet.
pub fn SessionHeap.new() -> SessionHeap { SessionHeap {} }

// Fails if no heap could hold a root with this many fields.
pub fn check_root(fields: Size) fails Refusal {
  if (fields + 1) * word_bytes > max_heap_bytes { fail :heap_full }
}

// Opens a new heap, with a root that has passed `check_root`.
internal fn SessionHeap.open_new(edit self, root_fields: Size) {
  proved require not @memory.is_own_list
  claim @memory.keeps_all(old @memory)
  claim @has_record(root) and @has_no_garbage() and @holdings.chain.texts.size == 0
  claim @state().has_empty_root(root_fields)

  size = (root_fields + 1) * word_bytes
  @memory.open_new(block_size_for(size))
  @tally = Tally { busy_power: busy_power_for(size) }
  @holdings = proof_only(Inventory {})
  _ = @new_record(root_fields) catch _ { panic("the block was made to fit the root") }
}

pub fn SessionHeap.capacity(self) -> Int { @memory.capacity }

// Reading objects

pub fn SessionHeap.field_count(self, record: Address) -> Int {
  claim if @has_record(record) { result == @objects().header(record).size / word_bytes }

  layout.body_size_in(@header(record)) / word_bytes
}

pub fn SessionHeap.field(self, record: Address, index: Int) -> Word fails Refusal {
  claim if succeeds { result == @word(record + index * word_bytes) }
  claim if succeeds and @has_record(record) {
    @objects().is_field(record, record + index * word_bytes)
  }

  words.load(@memory.block(), @field_offset(record, index))
}

// Looks at no more than the first `limit` fields.
pub inline fn SessionHeap.has_field(self, record: Address, word: Word, limit: Size) -> Bool {
  claim if result and @has_record(record) {
    any at: Int { @objects().is_field(record, at) and @word(at) == word }
  }

  block = @memory.block()
  for index in 0..min(@field_count(record), limit) {
    if words.load(block, Int(record) + index * word_bytes) == word { return true }
  }

  false
}

pub fn SessionHeap.bytes(self, object: Address) -> [u8] {
  @memory.block()[object..Int(object) + layout.body_size_in(@header(object))]
}

pub fn SessionHeap.big_number(self, object: Address) -> Int {
  Int.wrap(words.load_pair(@memory.block(), object))
}

fn SessionHeap.header(self, object: Address) -> u32 {
  claim result == @word(object - word_bytes)

  words.load(@memory.block(), Int(object) - word_bytes)
}

fn SessionHeap.field_offset(self, record: Address, index: Int) -> Int fails Refusal {
  if not 0 <= index < @field_count(record) { fail :no_such_field }
  Int(record) + index * word_bytes
}

// Making and changing objects

pub fn SessionHeap.set_field(edit self, record: Address, index: Int, word: Word) fails Refusal {
  claim @memory.keeps_others(old @memory)
  claim if succeeds {
    words.has_stored(
      (old @memory).contents(),
      @memory.contents(),
      record + index * word_bytes,
      word,
    )
  } else {
    identical(self, old self)
  }

  claim if (old self).has_record(record) and @objects().is_value(word) { @is_well_formed() }

  field = @field_offset(record, index)
  @store(field, word)
  proof if (old self).has_record(record) and @objects().is_value(word) {
    field_is_written(old self, self, record, field, word)
  }
}

inline fn SessionHeap.store(edit self, at: Int, word: u32) {
  claim @memory.keeps_others(old @memory)
  claim words.has_stored((old @memory).contents(), @memory.contents(), at, word)

  words.store(edit @memory.block(), at, word)
}

// Every field starts as nothing.
pub inline fn SessionHeap.new_record(edit self, fields: Size) -> Address fails Refusal {
  claim @memory.keeps_others(old @memory)
  claim if succeeds { @has_made(old self, :record, result) } else { @has_only_run_out(old self) }
  claim if succeeds {
    every at: Int {
      if @objects().is_in_body(result, at) and (old self).is_well_formed() {
        @word(at) == layout.nothing
      }
    }
  }

  claim if succeeds and (old self).is_well_formed() {
    @objects().header(result).size == fields * word_bytes
  }

  record = @allocate(:record, fields * word_bytes)
  words.clear(edit @memory.block(), record, Int(record) + fields * word_bytes)
  proof if (old self).is_well_formed() { object_is_added(old self, self, :record, record) }
  record
}

pub inline fn SessionHeap.new_bytes(edit self, bytes: [u8]) -> Address fails Refusal {
  claim @memory.keeps_others(old @memory)
  claim if succeeds { @has_made(old self, :bytes, result) } else { @has_only_run_out(old self) }
  claim if succeeds and (old self).is_well_formed() { @bytes(result) == bytes }

  object = @allocate(:bytes, bytes.size)
  words.copy_in(edit @memory.block(), object, bytes)
  proof if (old self).is_well_formed() { object_is_added(old self, self, :bytes, object) }
  object
}

// Only a number that doesn't fit in a field gets an object.
pub inline fn SessionHeap.new_number(edit self, number: Int) -> Word fails Refusal {
  if layout.SmallNumber.of(number) is some(small) { return layout.word_for(small) }
  @new_big_number(number)
}

fn SessionHeap.new_big_number(edit self, number: Int) -> Word fails Refusal {
  claim @memory.keeps_others(old @memory)
  claim if succeeds {
    @has_made(old self, :big_number, layout.address_in(result))
  } else {
    @has_only_run_out(old self)
  }

  claim if succeeds and (old self).is_well_formed() { layout.refers_to(result, :big_number) }
  claim if succeeds and (old self).is_well_formed() {
    @big_number(layout.address_in(result)) == number
  }

  object = @allocate(:big_number, 8)
  words.store_pair(edit @memory.block(), object, u64.wrap(number))
  proof if (old self).is_well_formed() { object_is_added(old self, self, :big_number, object) }
  layout.reference_to(:big_number, object)
}

// A full block grows and isn't collected, so allocating never changes an address.
inline fn SessionHeap.allocate(edit self, kind: Kind, body_size: Int) -> Address fails Refusal {
  claim @memory.keeps_others(old @memory)
  claim if fails { @has_only_run_out(old self) }
  claim identical(@holdings.chain, old @holdings.chain)
  claim if succeeds and (old self).is_well_formed() {
    @has_added(old self, kind, result) and @objects().header(result).size == body_size
  }

  size = BodySize.of(body_size) else fail @run_out_of_room()
  start = Int(@tally.used)
  end = start + layout.object_size(size)
  if end > @capacity() { @grow(end) }

  @store(start, layout.header_for(kind, size))
  @tally.used = u32(end)
  object = u32(start + word_bytes)
  @holdings = proof_only(
    Inventory { ..@holdings, objects: @objects().with_object(object, Header { kind, size }) }
  )
  object
}

fn SessionHeap.grow(edit self, needed: Int) fails Refusal {
  claim if needed > (old self).capacity() { @capacity() >= (old self).capacity() }

  if needed > max_heap_bytes { fail @run_out_of_room() }
  @resize(block_size_for(needed))
}

fn SessionHeap.run_out_of_room(edit self) -> Refusal {
  @has_run_out_of_room = true
  :heap_full
}

inline fn SessionHeap.resize(edit self, capacity: u32) {
  claim @memory.keeps_others(old @memory)
  claim @tally.used <= capacity and @capacity() == capacity and @has_same_words(old self)

  @memory.resize(capacity, kept: @tally.used)
}

// Collecting. These move objects, so they're only called between turns.

// The last quarter is left for the turn that crosses the threshold, so that it needn't grow the
// block just before a collection. A heap that's within a quarter of the limit is collected after
// every turn, since otherwise garbage could fill it. So is one that ran out of room, since any
// amount of garbage can keep out a large enough object.
pub fn SessionHeap.needs_collecting(self) -> Bool {
  @tally.used > @busy_size() / 4 * 3 or @has_run_out_of_room
}

// Drops the garbage. The block is reused, unless it's far larger than the survivors need.
pub inline fn SessionHeap.collect(edit self, edit collector: Collector, edit store: TextStore) {
  claim @memory.keeps_others(old @memory)
  claim if (old self).is_sound() {
    @is_live_part_of(old self, collector.moved) and @counts_in_step(old self, store, old store)
  }

  @drop_any_garbage(edit collector, edit store)
  if @capacity() > 2 * @busy_size() {
    spec collected = self
    @resize(@busy_size())
    proof if (old self).is_sound() {
      resizing_keeps_live_part(old self, collected, self, collector.moved)
    }
  }
}

// Drops the garbage and all the spare room.
pub inline fn SessionHeap.pack(edit self, edit collector: Collector, edit store: TextStore) {
  claim @memory.keeps_others(old @memory)
  claim @capacity() == @tally.used
  claim if (old self).is_sound() { @state().is_exactly_its_live_size() }
  claim if (old self).is_sound() {
    @is_live_part_of(old self, collector.moved) and @counts_in_step(old self, store, old store)
  }

  @drop_any_garbage(edit collector, edit store)
  spec collected = self
  @resize(@tally.used)
  proof if (old self).is_sound() {
    resizing_keeps_live_part(old self, collected, self, collector.moved)
  }
}

inline fn SessionHeap.drop_any_garbage(
  edit self,
  edit collector: Collector,
  edit store: TextStore,
) {
  claim @memory.keeps_others(old @memory)
  claim if (old self).is_sound() {
    @is_live_part_of(old self, collector.moved) and @counts_in_step(old self, store, old store)
  }

  claim @busy_size() >= min(2 * @tally.used, max_heap_bytes)

  if @tally.may_have_garbage { @drop_garbage(edit collector, edit store) }
  @tally.busy_power = busy_power_for(@tally.used)
}

fn SessionHeap.drop_garbage(edit self, edit collector: Collector, edit store: TextStore) {
  claim store.keeps_texts(old store)
  claim @memory.keeps_others(old @memory)
  claim if (old self).is_sound() {
    @is_live_part_of(old self, collector.moved) and @counts_in_step(old self, store, old store)
  }

  collector.copy_live(edit @memory.block(), @tally.used, proof_only(@objects()))
  spec copied = collector.space
  var chain: ProofOnly<Chain> = proof_only(@holdings.chain)
  moved = collector.moved
  proof words.same_bytes_are_same_words(copied, collector.surviving_bytes(), collector.filled)
  sweep_claims(
    @memory.block(),
    edit collector.survivors(),
    edit @tally,
    edit store,
    moved,
    edit chain,
  )
  @holdings = proof_only(Inventory { objects: moved.to, chain })
  @tally.used = u32(collector.survivors().size)
  @tally.may_have_garbage = false
  @memory.block()[..@tally.used].copy_from(collector.survivors())
  proof if (old self).is_sound() {
    words.same_bytes_are_same_words(collector.surviving_bytes(), @memory.contents(), @tally.used)
    prove words.are_same_below(collector.surviving_bytes(), @memory.contents(), @tally.used)
    survivors_are_a_heap(moved, copied, @memory.contents(), @tally.used)
    prove chain.is_in(@memory.contents(), @tally.first_claim)
  }

  collector.finish()
}

// Sizing blocks

// A busy heap gets at least as much spare room as it has live data. Collections then cost a fixed
// amount for each byte allocated, however large the heap is.
fn busy_power_for(live: Int) -> Power { power_for(min(2 * live, max_heap_bytes)) }

fn SessionHeap.busy_size(self) -> u32 { 1 << @tally.busy_power }

// Sizes are powers of two, so a growing heap is seldom copied.
fn block_size_for(needed: Int) -> u32 {
  claim needed <= result <= max_heap_bytes

  1 << power_for(needed)
}

inline fn power_for(needed: Int) -> Power {
  require 0 <= needed <= max_heap_bytes

  u8((max(needed, min_busy_bytes) - 1).bit_width())
}

// Terms for claims

pub spec fn SessionHeap.objects(self) -> Shape { @holdings.objects }

pub spec fn SessionHeap.word(self, at: Int) -> u32 { word_at(@memory.contents(), at) }

pub spec fn SessionHeap.is_well_formed(self) -> Bool {
  @holdings.describes(@memory.contents(), @tally.used, @tally.first_claim)
}

pub spec fn SessionHeap.has_record(self, record: Address) -> Bool {
  @is_well_formed() and @objects().is_a(:record, record)
}

pub spec fn SessionHeap.has_no_garbage(self) -> Bool {
  @objects().has_no_garbage(@memory.contents(), @tally.used)
}

pub spec fn SessionHeap.has_no_dead_claim(self) -> Bool { @state().has_no_dead_claim() }

pub spec fn SessionHeap.is_closed(self, group: SpecSet<Int>) -> Bool {
  @objects().is_closed(@memory.contents(), @tally.used, group)
}

// Only this field of this record has changed.
pub spec fn SessionHeap.has_written(
  self,
  before: SessionHeap,
  record: Address,
  field: Int,
  word: Word,
) -> Bool {
  before.has_record(record)
    and before.objects().is_field(record, field)
    and before.objects().is_value(word)
    and identical(@holdings, before.holdings)
    and @tally == before.tally
    and words.has_stored(before.memory.contents(), @memory.contents(), field, word)
}

// A heap, whether it's open or waiting in the table.
pub spec data HeapState { block: List<u8>, tally: Tally, holdings: Inventory }

pub spec fn SessionHeap.state(self) -> HeapState {
  HeapState { block: @memory.contents(), tally: @tally, holdings: @holdings }
}

// This holds between turns.
pub spec fn HeapState.is_sound(self) -> Bool {
  opaque

  @holdings.describes(@block, @tally.used, @tally.first_claim)
    and @holdings.objects.is_a(:record, root)
    and (@tally.may_have_garbage or @holdings.objects.has_no_garbage(@block, @tally.used))
}

pub spec fn HeapState.has_no_dead_claim(self) -> Bool {
  opaque

  @holdings.objects.has_no_dead_claim(@block, @tally.used)
}

// The root has this many fields, which all hold nothing.
pub spec fn HeapState.has_empty_root(self, fields: Int) -> Bool {
  opaque

  @holdings.objects.header(root).size == fields * word_bytes and every at: Int {
    if @holdings.objects.is_field(root, at) { word_at(@block, at) == layout.nothing }
  }
}

// Live objects fill the whole block.
pub spec fn HeapState.is_exactly_its_live_size(self) -> Bool {
  opaque

  @holdings.objects.fills(@block.size) and @holdings.objects.has_no_garbage(@block, @block.size)
}

pub spec fn SessionHeap.is_sound(self) -> Bool { @state().is_sound() }

// It has all that the root led to, with the same contents and sharing, and nothing else.
pub spec fn SessionHeap.is_live_part_of(self, before: SessionHeap, moved: Moves) -> Bool {
  @is_sound()
    and @has_no_garbage()
    and @has_no_dead_claim()
    and @state().keeps_live_part(before.state(), moved)
}

// All that the root led to is still there, either where it was or where `moved` says.
pub spec fn HeapState.keeps_live_part(self, before: HeapState, moved: Moves) -> Bool {
  opaque

  is_unmoved = identical(@holdings.objects, before.holdings.objects)
    and @tally.used == before.tally.used
    and words.are_same_below(before.block, @block, @tally.used)
  is_moved = moved.before == before.block
    and identical(moved.from, before.holdings.objects)
    and identical(moved.to, @holdings.objects)
    and moved.is_faithful(@block, @tally.used)

  is_unmoved or is_moved
}

// Every word that was in use is as it was.
pub spec fn SessionHeap.has_same_words(self, before: SessionHeap) -> Bool {
  words.are_same_below(before.memory.contents(), @memory.contents(), before.tally.used)
}

// There's one more object, after the others, and those are as they were.
pub spec fn SessionHeap.has_added(self, before: SessionHeap, kind: Kind, object: Address) -> Bool {
  header = @objects().header(object)
  object == before.tally.used + word_bytes
    and header.kind == kind
    and header.is_in(@word(before.tally.used))
    and identical(@objects(), before.objects().with_object(object, header))
    and @tally.used == object + header.padded_size()
    and @tally.used <= @memory.capacity <= max_heap_bytes
    and @has_same_words(before)
}

pub spec fn SessionHeap.has_made(self, before: SessionHeap, kind: Kind, object: Address) -> Bool {
  if before.is_well_formed() { @has_added(before, kind, object) and @is_well_formed() }
}

spec fn SessionHeap.has_only_run_out(self, before: SessionHeap) -> Bool {
  identical(self, SessionHeap { ..before, has_run_out_of_room: true })
}

// Each text's count has changed by just as much as this heap's claims on it.
pub spec fn SessionHeap.counts_in_step(
  self,
  before: SessionHeap,
  store: TextStore,
  store_before: TextStore,
) -> Bool {
  every text: u32 {
    store.claims_in(text) - @holdings.chain.claims_on(text)
      == store_before.claims_in(text) - before.holdings.chain.claims_on(text)
  }
}
