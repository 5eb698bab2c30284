// Cheney's copying collector. It's given one heap's bytes, and has no way to reach any others.
//
// Survivors are copied to a scratch space that all sessions use in turn, and from there back to
// their own heap. So no session has to keep a second half that's empty.

import ./layout { Address, word_bytes }

// A scratch space that grew past this for one large heap is freed afterward.
const max_kept_bytes = 64 * 1024

// Only `space[..filled]` is ever read. The rest is left over from earlier collections.
pub type Collector { space: List<u8> = [], filled: Size = 0 }

pub fn Collector.new() -> Collector { Collector {} }

pub fn Collector.capacity(self) -> Int { @space.size }

// Copies all that the root leads to, with the root first. Each original's header is replaced by the
// address of its copy. Breadth-first order needs no stack, however long a chain of records is.
pub fn Collector.copy_live(edit self, edit objects: [u8], root: Address) {
  @space.grow_to(objects.size, 0)
  edit space = @space[..objects.size]

  var scanned = 0, filled = move_object(edit objects, Int(root) - word_bytes, edit space, 0)
  while scanned < filled {
    header = space.load_le32(scanned)
    end = scanned + layout.object_size(layout.body_size_in(header))
    if layout.kind_in(header) == :record {
      for field in scanned + word_bytes..end by word_bytes {
        word = space.load_le32(field)
        if not layout.is_reference(word) { continue }

        start = Int(word) - word_bytes
        if not layout.is_forwarding_address(objects.load_le32(start)) {
          filled = move_object(edit objects, start, edit space, filled)
        }

        space.store_le32(field, objects.load_le32(start))
      }
    }

    scanned = end
  }

  @filled = filled
}

// The copies that `copy_live` made, laid out as a heap.
pub fn Collector.survivors(self) -> edit [u8] { @space[..@filled] }

// Ends a collection, once its survivors have been copied out.
pub fn Collector.finish(edit self) {
  @filled = 0
  if @space.size > max_kept_bytes { @space = [] }
}

// Returns where the copy ends.
inline fn move_object(edit objects: [u8], start: Int, edit space: [u8], to: Int) -> Int {
  size = layout.object_size(layout.body_size_in(objects.load_le32(start)))
  space[to..to + size].copy_from(objects[start..start + size])
  objects.store_le32(start, u32(to + word_bytes))
  to + size
}
