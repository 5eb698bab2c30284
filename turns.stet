// A turn is a spell of work on one session, such as answering a key press. Objects only move
// between turns, so a reference is good for the whole of its turn, and is refused after that.

import ./garbage { GarbageWatch }
import ./heap { SessionHeap }
import ./layout { Address, Kind, Word }
import ./refusal { Refusal }
import ./tags { Tag }
import ./texts { TextId, TextStore }
import ./words

// No two turns of one Heaps have the same number, so it tells a reference from any other session or
// any earlier turn. That costs the sessions no memory.
type Reference { turn: Int, tag: Tag, address: Address }

Reference is Equal

// A fixed number of fields, each of which holds a Value.
pub type Record { reference: Reference }

// Bytes that belong to one session and never change, such as what the caller typed.
pub type Blob { reference: Reference }

// A counted claim on a shared text.
pub type Claim { reference: Reference }

// Two references are equal if they're to the same object, in the same turn.
pub Record is Equal
pub Blob is Equal
pub Claim is Equal

pub type Value = nothing | number(Int) | record(Record) | blob(Blob) | text(Claim)

// One value serves every turn, so that nothing has to be moved into it and out again.
pub unique type Turn {
  internal readonly tag: Tag,
  internal readonly number: Int = 0,
  internal heap: SessionHeap,
  internal store: TextStore,
  watch: GarbageWatch,

  // A claim can only be dead if it was never stored, or if a way to it was overwritten.
  internal readonly may_have_dropped_claim: Bool = false,
}

internal fn Turn.new(tag: Tag) -> Turn {
  unopened = SessionHeap.new()
  Turn { tag, watch: GarbageWatch.new(unopened), heap: unopened, store: TextStore.new(tag) }
}

// Begins a turn on the heap that's open.
internal inline fn Turn.begin(edit self) {
  claim if @heap.is_sound() { @is_sound() }

  @number += 1
  @may_have_dropped_claim = false
  @heap.has_run_out_of_room = false
  @watch = GarbageWatch.new(@heap)
}

internal inline fn Turn.finish(edit self) {
  claim if (old self).is_sound() { @heap.is_sound() }

  @heap.tally.may_have_garbage = @watch.may_have_garbage(@heap)
}

// The record that the session was started with. Whatever it doesn't lead to is garbage.
pub fn Turn.root(self) -> Record {
  claim not @is_stale(:record(result))

  Record { reference: @reference_to(layout.root) }
}

// Makes a record whose fields all hold nothing.
pub inline fn Turn.new_record(edit self, fields: Size) -> Record fails Refusal {
  claim @carries_on(old self)
  claim if (old self).is_sound() { @heap.has_same_words(old @heap) }
  claim if succeeds and (old self).is_sound() {
    @is_safe(:record(result)) and @field_count(result) == fields
  }

  claim if succeeds and (old self).is_sound() {
    every field in 0..fields { @get(result, field) == :nothing }
  }

  reference = @reference_to_new(@heap.new_record(fields))
  proof object_is_made(old self, self, :record, reference.address)
  Record { reference }
}

pub fn Turn.field_count(self, record: Record) -> Int fails Refusal {
  claim fails == @is_stale(:record(record))

  @heap.field_count(@address_of(record.reference))
}

pub inline fn Turn.get(self, record: Record, field: Int) -> Value fails Refusal {
  claim if @is_stale(:record(record)) { fails }
  claim if succeeds { not @is_stale(result) }
  claim if succeeds and @is_sound() and @is_safe(:record(record)) { @is_safe(result) }

  @decode(@heap.field(@address_of(record.reference), field))
}

pub inline fn Turn.set(edit self, record: Record, field: Int, value: Value) fails Refusal {
  spec are_safe = (old self).is_safe(:record(record)) and (old self).is_safe(value)

  claim @heap.memory.keeps_others(old @heap.memory)
  claim if are_safe { @carries_on(old self) }
  claim if @is_stale(:record(record)) or @is_stale(value) { fails }
  claim if succeeds and (old self).is_sound() and are_safe { @get(record, field) == value }

  // No other field or object changes.
  claim if (old self).is_sound() and are_safe {
    every at in 0..Int(old @heap.tally.used) by layout.word_bytes {
      is_written = succeeds and at == record.reference.address + field * layout.word_bytes
      is_written or @heap.word(at) == (old @heap).word(at)
    }
  }

  address = @address_of(record.reference)
  previous = @heap.field(address, field)
  word = @encode(value)
  if word != previous { @overwrite(address, field, previous, word) }
}

inline fn Turn.overwrite(edit self, record: Address, field: Int, previous: Word, word: Word) {
  spec at = record + field * layout.word_bytes
  spec is_proper = (old @heap).objects().is_field(record, at)
    and (old @heap).word(at) == previous
    and (old @heap).objects().is_value(word)

  claim @heap.memory.keeps_others(old @heap.memory)
  claim if is_proper { @carries_on(old self) }
  claim words.has_stored((old @heap.memory).contents(), @heap.memory.contents(), at, word)

  if may_lead_to_claim(previous) { @may_have_dropped_claim = true }
  @watch.note_write(@heap, record, previous, word)
  @heap.set_field(record, field, word) catch _ { panic("the field has just been read") }
  proof if is_proper and (old self).is_sound() {
    garbage.write_is_followed(old @watch, old @heap, @watch, @heap, record, at, word)
    if not @may_have_dropped_claim and (old @heap).has_no_dead_claim() {
      heap.write_drops_no_claim(old @heap, @heap, record, at, word)
    }
  }
}

// Copies the bytes into the session's heap.
pub inline fn Turn.new_blob(edit self, bytes: [u8]) -> Blob fails Refusal {
  claim @carries_on(old self)
  claim if (old self).is_sound() { @heap.has_same_words(old @heap) }
  claim if succeeds and (old self).is_sound() {
    @is_safe(:blob(result)) and @bytes(result) == bytes
  }

  reference = @reference_to_new(@heap.new_bytes(bytes))
  proof object_is_made(old self, self, :bytes, reference.address)
  Blob { reference }
}

pub fn Turn.bytes(self, blob: Blob) -> [u8] fails Refusal {
  claim fails == @is_stale(:blob(blob))

  @heap.bytes(@address_of(blob.reference))
}

// Adds one to a published text's count. The claim is released by the first collection that finds no
// way to it from the root, or else when the session ends.
pub inline fn Turn.new_claim(edit self, text: TextId) -> Claim fails Refusal {
  claim @carries_on(old self)
  claim if (old self).is_sound() { @heap.has_same_words(old @heap) }
  claim if succeeds and (old self).is_sound() {
    @is_safe(:text(result)) and @text_id(result) == text
  }

  claim if succeeds and (old self).is_sound() { (old @store).published(text) == @text(result) }

  slot = @store.published_slot(text)
  address = @heap.new_claim(edit @store, slot)
  @may_have_dropped_claim = true
  reference = @reference_to_new(address)
  proof object_is_made(old self, self, :text_claim, address)
  Claim { reference }
}

// Borrows the shared text, even if it has since been retired.
pub inline fn Turn.text(self, held: Claim) -> Str fails Refusal {
  claim fails == @is_stale(:text(held))
  claim if succeeds { result == @store.text_in(@text_id(held).slot) }

  @store.text_in(@text_slot(held))
}

pub fn Turn.text_id(self, held: Claim) -> TextId fails Refusal {
  claim fails == @is_stale(:text(held))

  @store.id_in(@text_slot(held))
}

inline fn Turn.text_slot(self, held: Claim) -> u32 fails Refusal {
  claim fails == @is_stale(:text(held))

  @heap.text_slot(@address_of(held.reference))
}

inline fn may_lead_to_claim(word: Word) -> Bool {
  layout.refers_to(word, :record) or layout.refers_to(word, :text_claim)
}

fn Turn.reference_to(self, address: Address) -> Reference {
  Reference { turn: @number, tag: @tag, address }
}

inline fn Turn.reference_to_new(edit self, address: Address) -> Reference {
  @watch.note_new(address)
  @reference_to(address)
}

fn Turn.address_of(self, reference: Reference) -> Address fails Refusal {
  if reference.turn != @number or reference.tag != @tag { fail :stale_reference }
  reference.address
}

inline fn Turn.encode(edit self, value: Value) -> Word fails Refusal {
  claim @carries_on(old self)
  claim if succeeds and (old self).is_sound() and (old self).is_safe(value) {
    @heap.objects().is_value(result)
      and @decode(result) == value
      and @heap.has_same_words(old @heap)
  }

  match value {
    :nothing => layout.nothing
    :number(number) => {
      word = @heap.new_number(number)
      if not layout.is_number(word) {
        @watch.note_new(layout.address_in(word))
        proof object_is_made(old self, self, :big_number, layout.address_in(word))
      }

      word
    }
    :record(record) => layout.reference_to(:record, @address_of(record.reference))
    :blob(blob) => layout.reference_to(:bytes, @address_of(blob.reference))
    :text(held) => layout.reference_to(:text_claim, @address_of(held.reference))
  }
}

inline fn Turn.decode(self, word: Word) -> Value {
  claim if @heap.objects().is_value(word) { @is_safe(result) }

  reference = @reference_to(layout.address_in(word))
  if layout.refers_to(word, :record) { return :record(Record { reference }) }
  if layout.refers_to(word, :text_claim) { return :text(Claim { reference }) }
  if layout.is_number(word) { return :number(layout.number_in(word)) }
  if layout.refers_to(word, :bytes) { return :blob(Blob { reference }) }
  if word == layout.nothing { :nothing } else { :number(@heap.big_number(reference.address)) }
}

// Terms for claims

// This holds all through a turn.
internal spec fn Turn.is_sound(self) -> Bool {
  @heap.has_record(layout.root) and @watch.follows(@heap)
}

// If the value is a reference, this turn gave it out, or an earlier one, or one with another tag.
// That leaves out only those from another Heaps with the same tag.
internal spec fn Turn.is_safe(self, value: Value) -> Bool {
  (kind, reference) = reference_in(value) else return true
  reference.tag != @tag
    or reference.turn < @number
    or (reference.turn == @number and @heap.objects().is_a(kind, reference.address))
}

// Every later turn will refuse the value, if it's a reference.
internal spec fn Turn.will_outdate(self, value: Value) -> Bool {
  if reference_in(value) is some((_, reference)) {
    reference.tag != @tag or reference.turn <= @number
  }
}

// The same, and this turn refuses it too. proved.stet picks the values to start a turn with by
// this.
internal fn Turn.has_outdated(self, value: Value) -> Bool {
  (_, reference) = reference_in(value) else return true
  reference.tag != @tag or reference.turn < @number
}

spec fn Turn.is_stale(self, value: Value) -> Bool {
  reference_in(value) is some((_, reference))
    and (reference.turn != @number or reference.tag != @tag)
}

fn reference_in(value: Value) -> (Kind, Reference)? {
  match value {
    :nothing | :number(_) => none
    :record(record) => (:record, record.reference)
    :blob(blob) => (:bytes, blob.reference)
    :text(held) => (:text_claim, held.reference)
  }
}

internal spec fn Turn.knows_of_dead_claims(self) -> Bool {
  @may_have_dropped_claim or @heap.has_no_dead_claim()
}

// What each call in a turn keeps true.
internal spec fn Turn.carries_on(self, before: Turn) -> Bool {
  @number == before.number
    and @heap.memory.keeps_others(before.heap.memory)
    and if before.is_sound() {
      @is_sound()
        and @heap.counts_in_step(before.heap, @store, before.store)
        and @heap.objects().has_all_of(before.heap.objects())
        and if before.knows_of_dead_claims() { @knows_of_dead_claims() }
    }
}

proof fn object_is_made(before: Turn, after: Turn, kind: Kind, object: Address) {
  require after.heap.has_made(before.heap, kind, object),
    after.watch.has_noted_new(before.watch, object)
  claim if before.is_sound() {
    after.is_sound()
      and after.heap.objects().has_all_of(before.heap.objects())
      and after.heap.objects().is_a(kind, object)
      and if kind != :text_claim and before.heap.has_no_dead_claim() {
        after.heap.has_no_dead_claim()
      }
  }

  if not before.is_sound() { return }
  heap.adding_loses_no_path(before.heap, after.heap, kind, object)
  garbage.new_object_is_followed(before.watch, before.heap, after.watch, after.heap, kind, object)
}
