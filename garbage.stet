// Follows a turn's writes, to see whether it surely left no garbage. A collection of its heap would
// then copy everything and find nothing, so it can be skipped. In any doubt the answer is no.
//
// A turn leaves no garbage if both of these hold:
// - Each object that it made was stored in a record, and if it's a record itself, in an older one.
//   Those links can't form a cycle, so they lead back to something that was already live.
// - Each reference that it overwrote was replaced by a record that holds the same reference, as
//   when a page is added to a chain. Every path through that field still leads where it did.

import ./heap { SessionHeap }
import ./layout { Address, Kind, Word, root, word_bytes }

part proofs/garbage

// A u64 has a bit for each word of this many bytes.
const max_new_bytes = 64 * word_bytes

// Searching a long record could take longer than the collection that it would save.
const max_fields_searched = 8

pub type GarbageWatch {
  used_before: u32,
  is_in_doubt: Bool,

  // A bit for each new object that's still to be stored.
  unstored: u64 = 0,

  // The last reference that was overwritten, and by what. The search waits as long as it can, since
  // the new record's fields may be filled in later.
  overwritten: Word = layout.nothing,
  replacement: Word = layout.nothing,
}

pub inline fn GarbageWatch.new(opened: SessionHeap) -> GarbageWatch {
  GarbageWatch { used_before: opened.tally.used, is_in_doubt: opened.tally.may_have_garbage }
}

pub inline fn GarbageWatch.note_new(edit self, object: Address) {
  claim @has_noted_new(old self, object)

  @unstored |= bit_for(object)
}

// Call this before a field of `record` changes from `previous` to a different `word`.
pub inline fn GarbageWatch.note_write(
  edit self,
  opened: SessionHeap,
  record: Address,
  previous: Word,
  word: Word,
) {
  claim @has_noted_write(old self, opened, record, previous, word)

  if layout.is_reference(previous) {
    if @has_lost_a_path(opened) { @is_in_doubt = true }
    @overwritten = previous
    @replacement = word
  }

  object = layout.address_in(word)
  is_new = layout.is_reference(word) and object > @used_before
  if is_new and (record < object or not layout.refers_to(word, :record)) {
    @unstored &= ~bit_for(object)
  }
}

pub inline fn GarbageWatch.may_have_garbage(self, opened: SessionHeap) -> Bool {
  claim if @follows(opened) and opened.is_well_formed() and not result {
    opened.has_no_garbage()
  } by {
    all_are_reached(self, opened)
  }

  has_too_many_to_follow = opened.tally.used > Int(@used_before) + max_new_bytes

  // Unlike `or`, `|` needs no branches. These vary from turn to turn, so they'd be hard to predict.
  @is_in_doubt | has_too_many_to_follow | (@unstored != 0) | @has_lost_a_path(opened)
}

inline fn GarbageWatch.has_lost_a_path(self, opened: SessionHeap) -> Bool {
  claim result or @has_kept_path(opened)

  @overwritten != layout.nothing and not holds(opened, @replacement, @overwritten)
}

inline fn holds(opened: SessionHeap, holder: Word, reference: Word) -> Bool {
  layout.refers_to(holder, :record) and opened.has_field(holder, reference, max_fields_searched)
}

fn bit_for(object: Address) -> u64 { u64(1) << (object / word_bytes % 64) }
