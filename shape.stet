// What it means for a heap's bytes to be well formed, and to have no garbage. Only claims use this.

import ./layout { Address, BodySize, Kind, Word, root, word_bytes }
import ./words { word_at }

// What an object's header says.
pub data Header { kind: Kind, size: BodySize }

// Where a heap's objects are.
pub spec data Shape { headers: SpecMap<Int, Header> = SpecMap() }

pub spec fn Shape.with_object(self, object: Address, header: Header) -> Shape {
  Shape { headers: @headers.with_entry(object, header) }
}

pub spec fn Shape.has(self, object: Int) -> Bool { @headers.has(object) }

pub spec fn Shape.header(self, object: Int) -> Header {
  @headers.get(object) else Header { kind: :bytes, size: 0 }
}

pub spec fn Shape.is_a(self, kind: Kind, object: Int) -> Bool {
  @has(object) and @header(object).kind == kind
}

pub spec fn Shape.has_all_of(self, earlier: Shape) -> Bool {
  every object: Int {
    if earlier.has(object) { @has(object) and @header(object) == earlier.header(object) }
  }
}

pub spec fn Header.padded_size(self) -> Int { (@size + word_bytes - 1) / word_bytes * word_bytes }

pub spec fn Header.is_in(self, word: u32) -> Bool {
  not layout.is_forwarding_address(word)
    and layout.kind_in(word) == @kind
    and layout.body_size_in(word) == @size
}

pub spec fn Header.suits_its_kind(self) -> Bool {
  @kind is :record | :bytes or @size == 2 * word_bytes
}

pub spec fn Shape.end(self, object: Int) -> Int { object + @header(object).padded_size() }

pub spec fn Shape.is_in_body(self, object: Int, at: Int) -> Bool {
  @has(object) and object <= at < @end(object) and at % word_bytes == 0
}

pub spec fn Shape.is_field(self, record: Int, at: Int) -> Bool {
  @is_a(:record, record) and @is_in_body(record, at)
}

// The objects fill the first `used` bytes, with no gap or overlap.
pub spec fn Shape.fills(self, used: Int) -> Bool {
  used % word_bytes == 0
    and (used == 0 or @has(root))
    and (every object: Int {
      if @has(object) {
        object >= root
          and object % word_bytes == 0
          and @end(object) <= used
          and @header(object).suits_its_kind()
      }
    })
    and @has_no_overlap()
    and @has_no_gap(used)
}

spec fn Shape.has_no_overlap(self) -> Bool {
  every object: Int {
    every later: Int {
      if @has(object) and @has(later) and object < later { @end(object) <= later - word_bytes }
    }
  }
}

spec fn Shape.has_no_gap(self, used: Int) -> Bool {
  opaque

  every object: Int {
    if @has(object) { @end(object) == used or @has(@end(object) + word_bytes) }
  }
}

// A field may hold this. If it's a reference, it's to an object of the kind that it says.
pub spec fn Shape.is_value(self, word: Word) -> Bool {
  not layout.is_reference(word) or @is_a(layout.kind_of(word), layout.address_in(word))
}

pub spec fn Shape.has_headers_in(self, bytes: [u8]) -> Bool {
  every object: Int {
    if @has(object) { @header(object).is_in(word_at(bytes, object - word_bytes)) }
  }
}

pub spec fn Shape.has_values_in(self, bytes: [u8]) -> Bool {
  every record: Int {
    every at: Int {
      if @is_field(record, at) { @is_value(word_at(bytes, at)) }
    }
  }
}

pub spec fn Shape.describes(self, bytes: [u8], used: Int) -> Bool {
  used <= bytes.size <= layout.max_heap_bytes
    and @fills(used)
    and @has_headers_in(bytes)
    and @has_values_in(bytes)
}

// No field below `end` leads out of this group of objects.
pub spec fn Shape.is_closed(self, bytes: [u8], end: Int, group: SpecSet<Int>) -> Bool {
  every record: Int {
    every at: Int {
      word = word_at(bytes, at)
      if group.has(record) and @is_field(record, at) and at < end and layout.is_reference(word) {
        group.has(layout.address_in(word))
      }
    }
  }
}

pub spec fn Shape.is_within(self, group: SpecSet<Int>) -> Bool {
  every object: Int {
    if @has(object) { group.has(object) }
  }
}

// The root leads to every object. What it leads to is a closed group, so none can be outside that.
pub spec fn Shape.has_no_garbage(self, bytes: [u8], used: Int) -> Bool {
  every group: SpecSet<Int> {
    if group.has(root) and @is_closed(bytes, used, group) { @is_within(group) }
  }
}

pub spec fn Shape.has_no_dead_claim(self, bytes: [u8], used: Int) -> Bool {
  every group: SpecSet<Int> {
    if group.has(root) and @is_closed(bytes, used, group) {
      every object: Int {
        if @is_a(:text_claim, object) { group.has(object) }
      }
    }
  }
}

pub proof fn next_object_follows(shape: Shape, used: u32, object: Int) {
  require shape.fills(used), shape.has(object)
  claim shape.end(object) == used or shape.has(shape.end(object) + word_bytes)
}

pub proof fn new_object_fills(shape: Shape, used: u32, header: Header) {
  require shape.fills(used), used < 1 << 30, header.suits_its_kind()
  claim shape.with_object(u32(used + word_bytes), header)
    .fills(used + word_bytes + header.padded_size())
}
