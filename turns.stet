// A turn is a spell of work on one session, such as answering a key press. Objects only move
// between turns, so a reference is good for the whole of its turn, and is refused after that.

import ./garbage { GarbageWatch }
import ./heap { SessionHeap }
import ./layout { Address, Word }
import ./refusal { Refusal }
import ./texts { TextId, TextStore }

// No two turns have the same number, so it tells a reference from any other session or any earlier
// turn. That costs the sessions no memory.
type Reference { turn: Int, address: Address }

Reference is Equal

// A fixed number of fields, each of which holds a Value.
pub type Record { reference: Reference }

// Bytes that belong to one session and never change, such as what the caller typed.
pub type Blob { reference: Reference }

// A counted claim on a shared text.
pub type Claim { reference: Reference }

// Two references are equal if they're to the same object, in the same turn.
pub Record is Equal
pub Blob is Equal
pub Claim is Equal

pub type Value = nothing | number(Int) | record(Record) | blob(Blob) | text(Claim)

// One value serves every turn, so that nothing has to be moved into it and out again.
pub unique type Turn {
  number: Int = 0,
  internal heap: SessionHeap,
  internal store: TextStore = TextStore.new(),
  watch: GarbageWatch,

  // A claim can only be dead if it was never stored, or if a way to it was overwritten.
  internal readonly may_have_dropped_claim: Bool = false,
}

internal fn Turn.new() -> Turn {
  unopened = SessionHeap.new()
  Turn { watch: GarbageWatch.new(unopened), heap: unopened }
}

// Begins a turn on the heap that's open.
internal inline fn Turn.begin(edit self) {
  @number += 1
  @may_have_dropped_claim = false
  @watch = GarbageWatch.new(@heap)
}

internal inline fn Turn.finish(edit self) {
  @heap.tally.may_have_garbage = @watch.may_have_garbage(@heap)
}

// The record that the session was started with. Whatever it doesn't lead to is garbage.
pub fn Turn.root(self) -> Record { Record { reference: @reference_to(layout.root) } }

// Makes a record whose fields all hold nothing.
pub inline fn Turn.new_record(edit self, fields: Size) -> Record fails Refusal {
  Record { reference: @reference_to_new(@heap.new_record(fields)) }
}

pub fn Turn.field_count(self, record: Record) -> Int fails Refusal {
  @heap.field_count(@address_of(record.reference))
}

pub inline fn Turn.get(self, record: Record, field: Int) -> Value fails Refusal {
  @decode(@heap.field(@address_of(record.reference), field))
}

pub inline fn Turn.set(edit self, record: Record, field: Int, value: Value) fails Refusal {
  address = @address_of(record.reference)
  previous = @heap.field(address, field)
  word = @encode(value)
  if word == previous { return }

  if may_lead_to_claim(previous) { @may_have_dropped_claim = true }
  @watch.note_write(@heap, address, previous, word)
  @heap.set_field(address, field, word)
}

// Copies the bytes into the session's heap.
pub inline fn Turn.new_blob(edit self, bytes: [u8]) -> Blob fails Refusal {
  Blob { reference: @reference_to_new(@heap.new_bytes(bytes)) }
}

pub fn Turn.bytes(self, blob: Blob) -> [u8] fails Refusal {
  @heap.bytes(@address_of(blob.reference))
}

// Adds one to a published text's count. The claim is released by the first collection that finds no
// way to it from the root, or else when the session ends.
pub inline fn Turn.new_claim(edit self, text: TextId) -> Claim fails Refusal {
  slot = @store.published_slot(text)
  address = @heap.new_claim(edit @store, slot)
  @may_have_dropped_claim = true
  Claim { reference: @reference_to_new(address) }
}

// Borrows the shared text, even if it has since been retired.
pub inline fn Turn.text(self, held: Claim) -> Str fails Refusal { @store.text_in(@text_slot(held)) }

pub fn Turn.text_id(self, held: Claim) -> TextId fails Refusal { @store.id_in(@text_slot(held)) }

inline fn Turn.text_slot(self, held: Claim) -> u32 fails Refusal {
  @heap.text_slot(@address_of(held.reference))
}

inline fn may_lead_to_claim(word: Word) -> Bool {
  layout.refers_to(word, :record) or layout.refers_to(word, :text_claim)
}

fn Turn.reference_to(self, address: Address) -> Reference { Reference { turn: @number, address } }

// A big number doesn't come this way, since it's only made in order to be stored.
inline fn Turn.reference_to_new(edit self, address: Address) -> Reference {
  @watch.note_new(address)
  @reference_to(address)
}

fn Turn.address_of(self, reference: Reference) -> Address fails Refusal {
  if reference.turn != @number { fail :stale_reference }
  reference.address
}

inline fn Turn.encode(edit self, value: Value) -> Word fails Refusal {
  match value {
    :nothing => layout.nothing
    :number(number) => @heap.new_number(number)
    :record(record) => layout.reference_to(:record, @address_of(record.reference))
    :blob(blob) => layout.reference_to(:bytes, @address_of(blob.reference))
    :text(held) => layout.reference_to(:text_claim, @address_of(held.reference))
  }
}

inline fn Turn.decode(self, word: Word) -> Value {
  reference = @reference_to(layout.address_in(word))
  if layout.refers_to(word, :record) { return :record(Record { reference }) }
  if layout.refers_to(word, :text_claim) { return :text(Claim { reference }) }
  if layout.is_number(word) { return :number(layout.number_in(word)) }
  if layout.refers_to(word, :bytes) { return :blob(Blob { reference }) }
  if word == layout.nothing { :nothing } else { :number(@heap.big_number(reference.address)) }
}
