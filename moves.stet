// What a collection did to a heap. Only claims use this.

import ./layout { Address, Word, root, word_bytes }
import ./shape { Shape }
import ./words { word_at }

pub spec data Moves {
  // The heap as it was.
  before: List<u8> = [],
  used: u32 = 0,
  from: Shape = Shape {},

  // The copies, and their addresses in both directions.
  to: Shape = Shape {},
  copies: SpecMap<Int, Address> = SpecMap(),
  originals: SpecMap<Int, Address> = SpecMap(),
}

pub spec fn Moves.was_well_formed(self) -> Bool {
  @from.describes(@before, @used) and @from.is_a(:record, root)
}

// This is 0 for an object that wasn't copied.
pub spec fn Moves.copy_of(self, original: Int) -> Address { @copies.get(original) else 0 }

pub spec fn Moves.original_of(self, object: Int) -> Address { @originals.get(object) else 0 }

pub spec fn Moves.with_copy(self, original: Address, object: Address) -> Moves {
  Moves {
    ..self,
    to: @to.with_object(object, @from.header(original)),
    copies: @copies.with_entry(original, object),
    originals: @originals.with_entry(object, original),
  }
}

// The root was copied, and so was all that it leads to, with the same contents and sharing.
pub spec fn Moves.is_faithful(self, after: [u8], used: Int) -> Bool {
  @copy_of(root) == root and @is_one_to_one() and @has_contents_in(after, used)
}

pub spec fn Moves.is_one_to_one(self) -> Bool {
  (every object: Int {
    original = @original_of(object)
    if @to.has(object) {
      @from.has(original)
        and @copy_of(original) == object
        and @to.header(object) == @from.header(original)
    }
  })
    and every original: Int {
      object = @copy_of(original)
      object == 0 or (@to.has(object) and @original_of(object) == original)
    }
}

// Each copy has its original's words, except that references below `scanned` now lead to copies.
// A claim's link to the next one isn't part of its contents.
pub spec fn Moves.has_contents_in(self, after: [u8], scanned: Int) -> Bool {
  every object: Int {
    every at: Int {
      was = word_at(@before, @original_of(object) + at - object)
      if @to.is_in_body(object, at) and (at == object or not @to.is_a(:text_claim, object)) {
        if @to.is_a(:record, object) and at < scanned and layout.is_reference(was) {
          @refers_to_copy(word_at(after, at), layout.address_in(was))
        } else {
          word_at(after, at) == was
        }
      }
    }
  }
}

pub spec fn Moves.refers_to_copy(self, word: Word, original: Int) -> Bool {
  layout.is_reference(word)
    and @copy_of(original) != 0
    and layout.address_in(word) == @copy_of(original)
    and @from.is_a(layout.kind_of(word), original)
}

// The old block is as it was, except that each copied object's header refers to its copy.
pub spec fn Moves.is_forwarded_in(self, block: [u8]) -> Bool {
  every at: Int {
    if @copy_of(at + word_bytes) != 0 {
      @refers_to_copy(word_at(block, at), at + word_bytes)
    } else {
      at % word_bytes != 0 or word_at(block, at) == word_at(@before, at)
    }
  }
}

// The copies fill `space[..filled]`, and their fields below `scanned` have been followed.
pub spec fn Moves.has_copied(self, block: [u8], space: [u8], scanned: Int, filled: Int) -> Bool {
  @to.fills(filled)
    and @to.has_headers_in(space)
    and @is_faithful(space, scanned)
    and @is_forwarded_in(block)
}
