// A lemma for each step of a collection.

part of collector

spec fn has_same_start(moved: Moves, earlier: Moves) -> Bool {
  identical(moved.before, earlier.before)
    and moved.used == earlier.used
    and identical(moved.from, earlier.from)
}

spec fn is_copy(block: [u8], start: Int, space: [u8], to: Int, end: Int) -> Bool {
  end <= space.size and every at: Int {
    if to <= at <= end - word_bytes { word_at(space, at) == word_at(block, start + at - to) }
  }
}

proof fn root_is_copied(moved: Moves, block: [u8], space: [u8], filled: Int) {
  require identical(moved, Moves { before: moved.before, used: moved.used, from: moved.from })
  require moved.was_well_formed()
  require filled == root + moved.from.header(root).padded_size()
  require is_copy(moved.before, 0, space, 0, filled)
  require words.has_stored(moved.before, block, 0, root)
  claim is_scanned_to(moved.with_copy(root, root), block, space, 0, filled)

  shape.new_object_fills(moved.to, 0, moved.from.header(root))
}

// There's no field in a header, or in an object that isn't a record.
proof fn no_field_is_skipped(
  moved: Moves,
  block: [u8],
  space: [u8],
  filled: Int,
  object: Int,
  next: Int,
) {
  require is_scanned_to(moved, block, space, object - word_bytes, filled), moved.to.has(object)
  require next == if moved.to.is_a(:record, object) { object } else { moved.to.end(object) }
  claim is_scanned_to(moved, block, space, next, filled)
}

proof fn field_is_as_it_was(
  moved: Moves,
  block: [u8],
  space: [u8],
  record: Int,
  field: Int,
  filled: Int,
) {
  require moved.was_well_formed()
  require moved.has_copied(block, space, field, filled), moved.to.is_field(record, field)
  claim moved.from.is_value(word_at(space, field))

  original = moved.original_of(record)
  prove moved.from.is_field(original, original + field - record)
}

proof fn plain_field_is_scanned(
  moved: Moves,
  block: [u8],
  space: [u8],
  record: Int,
  field: Int,
  filled: Int,
) {
  require is_scanned_to(moved, block, space, field, filled), moved.to.is_field(record, field)
  require not layout.is_reference(word_at(space, field))
  claim is_scanned_to(moved, block, space, field + word_bytes, filled)
}

proof fn object_is_copied(
  moved: Moves,
  old_block: [u8],
  old_space: [u8],
  block: [u8],
  space: [u8],
  scanned: Int,
  original: u32,
  object: u32,
  filled: Int,
  forward: Word,
) {
  spec header = moved.from.header(original)
  spec next = moved.with_copy(original, object)

  require moved.was_well_formed()
  require 0 <= scanned < object < 1 << 30,
    moved.has_copied(old_block, old_space, scanned, object - word_bytes)
  require moved.copy_of(original) == 0, next.refers_to_copy(forward, original)
  require filled == object + header.padded_size()
  require words.are_same_below(old_space, space, object - word_bytes)
  require is_copy(old_block, original - word_bytes, space, object - word_bytes, filled)
  require words.has_stored(old_block, block, original - word_bytes, forward)

  claim next.has_copied(block, space, scanned, filled)

  shape.new_object_fills(moved.to, u32(object - word_bytes), header)
  prove every at: Int {
    if moved.from.is_in_body(original, at) { moved.copy_of(at + word_bytes) == 0 }
  }

  prove every at: Int {
    if next.to.is_in_body(object, at) {
      word_at(space, at) == word_at(moved.before, original + at - object)
    }
  }

  prove next.to.has_headers_in(space)
  prove next.is_one_to_one()
  prove next.has_contents_in(space, scanned)
  prove next.is_forwarded_in(block)
}

proof fn field_is_followed(
  moved: Moves,
  block: [u8],
  old_space: [u8],
  space: [u8],
  record: Int,
  field: Int,
  filled: Int,
  forward: Word,
) {
  spec reference = word_at(old_space, field)

  require moved.has_copied(block, old_space, field, filled), moved.to.is_field(record, field)
  require layout.is_reference(reference),
    moved.refers_to_copy(forward, layout.address_in(reference))
  require words.has_stored(old_space, space, field, forward)

  claim moved.has_copied(block, space, field + word_bytes, filled) and field + word_bytes <= filled
}

// Any new object is the one that this field now refers to.
proof fn copy_is_reached(
  before: Shape,
  after: Shape,
  old_space: [u8],
  space: [u8],
  record: Int,
  field: Int,
) {
  spec target = layout.address_in(word_at(space, field))

  require before.has_no_garbage(old_space, field), before.is_field(record, field)
  require words.are_same_below(old_space, space, field), layout.is_reference(word_at(space, field))
  require every object: Int {
    if before.has(object) {
      after.has(object) and after.header(object) == before.header(object)
    } else {
      not after.has(object) or object == target
    }
  }

  claim after.has_no_garbage(space, field + word_bytes)
}
