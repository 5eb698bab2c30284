// Cheney's copying collector. It's given one heap's bytes, and has no way to reach any others.
//
// Survivors are copied to a scratch space that all sessions use in turn, and from there back to
// their own heap. So no session has to keep a second half that's empty.

import ./layout { word_bytes }

// A scratch space that grew past this for one large heap is freed afterward.
const max_kept_bytes = 64 * 1024

// Most objects fit in this many bytes, and are copied by a single move.
const short_copy = 16

// Only `space[..filled]` is ever read. The rest is left over from earlier collections.
pub type Collector { space: List<u8> = [], filled: Size = 0 }

pub fn Collector.new() -> Collector { Collector {} }

pub fn Collector.capacity(self) -> Int { @space.size }

// Copies all that the root leads to, with the root first. Each original's header is replaced by a
// reference to its copy. Breadth-first order needs no stack, however long a chain of records is.
pub fn Collector.copy_live(edit self, edit block: [u8], used: Size) {
  if @space.size < used + short_copy { @space.grow_to(used + short_copy, 0) }
  @filled = copy_from_root(edit block, edit @space)
}

fn copy_from_root(edit block: [u8], edit space: [u8]) -> Size {
  var scanned = 0, filled = copy_object(block, 0, edit space, 0)
  block.store_le32(0, layout.reference_to(:record, word_bytes))
  while scanned < filled {
    header = space.load_le32(scanned)
    end = scanned + layout.object_size(layout.body_size_in(header))
    if layout.kind_in(header) == :record {
      for field in scanned + word_bytes..end by word_bytes {
        reference = space.load_le32(field)
        if not layout.is_reference(reference) { continue }

        start = Int(layout.address_in(reference)) - word_bytes
        var moved = block.load_le32(start)
        if not layout.is_forwarding_address(moved) {
          moved = layout.with_address(reference, u32(filled + word_bytes))
          filled = if layout.has_fixed_size(reference) {
            copy_bytes(block, start, edit space, filled, layout.fixed_object_bytes)
          } else {
            copy_object(block, start, edit space, filled)
          }

          block.store_le32(start, moved)
        }

        space.store_le32(field, moved)
      }
    }

    scanned = end
  }

  filled
}

// The copies that `copy_live` made, laid out as a heap.
pub fn Collector.survivors(self) -> edit [u8] { @space[..@filled] }

// Ends a collection, once its survivors have been copied out.
pub fn Collector.finish(edit self) {
  @filled = 0
  if @space.size > max_kept_bytes { @space = [] }
}

// Returns where the copy ends.
inline fn copy_object(block: [u8], start: Int, edit space: [u8], to: Int) -> Int {
  size = layout.object_size(layout.body_size_in(block.load_le32(start)))
  if size <= short_copy and start + short_copy <= block.size {
    _ = copy_bytes(block, start, edit space, to, short_copy)
    return to + size
  }

  copy_bytes(block, start, edit space, to, size)
}

inline fn copy_bytes(block: [u8], start: Int, edit space: [u8], to: Int, size: Int) -> Int {
  space[to..to + size].copy_from(block[start..start + size])
  to + size
}
