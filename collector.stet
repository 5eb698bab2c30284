// Cheney's copying collector. It's given one heap's bytes, and has no way to reach any others.
//
// Survivors are copied to a scratch space that all sessions use in turn, and from there back to
// their own heap. So no session has to keep a second half that's empty.

import ./layout { Word, max_heap_bytes, root, word_bytes }
import ./moves { Moves }
import ./shape { Shape }
import ./words { word_at }

part proofs/collector

// A scratch space that grew past this for one large heap is freed afterward.
const max_kept_bytes = 64 * 1024

// Most objects fit in this many bytes, and are copied by a single move.
const short_copy = 16

const max_space_bytes = max_heap_bytes + short_copy

// Only `space[..filled]` is ever read. The rest is left over from earlier collections.
pub type Collector {
  pub readonly space: List<u8> = [],
  pub readonly filled: Size = 0,
  pub readonly moved: ProofOnly<Moves> = proof_only(Moves {}),
}
  claim @space.size <= max_space_bytes

pub fn Collector.new() -> Collector { Collector {} }

pub fn Collector.capacity(self) -> Int { @space.size }

// Copies all that the root leads to, with the root first. Each original's header is replaced by a
// reference to its copy. Breadth-first order needs no stack, however long a chain of records is.
pub fn Collector.copy_live(edit self, edit block: [u8], used: u32, objects: ProofOnly<Shape>) {
  require used <= max_heap_bytes
  claim @moved.before == old block and @moved.used == used and identical(@moved.from, objects)
  claim if @moved.was_well_formed() { has_collected(@moved, block, @space, @filled) }

  room = Int(used) + short_copy
  if @space.size < room { @space.grow_to(room, 0) }
  @moved = proof_only(Moves { before: block, used, from: objects })
  @filled = copy_from_root(edit block, edit @space, edit @moved)
}

fn copy_from_root(edit block: [u8], edit space: [u8], edit moved: ProofOnly<Moves>) -> Size {
  spec is_sound = (old moved).was_well_formed() and (old space).size <= max_space_bytes

  proved require identical(moved, Moves { before: block, used: moved.used, from: moved.from })
  claim has_same_start(moved, old moved)
  claim if is_sound { has_collected(moved, block, space, result) }

  var scanned = 0, filled = copy_object(block, 0, edit space, 0)
  words.store(edit block, 0, layout.reference_to(:record, root))
  proof if is_sound { root_is_copied(moved, block, space, filled) }
  moved = proof_only(moved.with_copy(root, root))
  while scanned < filled {
    invariant has_same_start(moved, old moved)
    invariant if is_sound { is_scanned_to(moved, block, space, scanned, filled) }
    invariant if is_sound { scanned == filled or moved.to.has(scanned + word_bytes) }

    header = words.load(space, scanned)
    object = scanned + word_bytes
    end = scanned + layout.object_size(layout.body_size_in(header))
    prove if is_sound {
      moved.to.is_a(layout.kind_in(header), object) and moved.to.end(object) == end
    }

    if layout.kind_in(header) == :record {
      proof if is_sound {
        no_field_is_skipped(moved, block, space, filled, object, object)
      }

      var field = object
      while field < end {
        invariant if is_sound { is_scanned_to(moved, block, space, field, filled) }
        invariant if is_sound {
          moved.to.is_a(:record, object) and moved.to.end(object) == end
        }

        invariant if is_sound {
          object <= field <= end and field % word_bytes == 0 and end % word_bytes == 0
        }

        follow(edit block, edit space, object, field, edit filled, edit moved)
        field += word_bytes
      }
    } else {
      proof if is_sound {
        no_field_is_skipped(moved, block, space, filled, object, end)
      }
    }

    // The copies have no gaps, so the next one starts here.
    proof if is_sound { shape.next_object_follows(moved.to, u32(filled), object) }
    scanned = end
  }

  filled
}

// If this field holds a reference, makes it refer to the object's copy, and makes that if need be.
inline fn follow(
  edit block: [u8],
  edit space: [u8],
  _record: Int,
  field: Int,
  edit filled: Int,
  edit moved: ProofOnly<Moves>,
) {
  spec is_sound = (old moved).was_well_formed()
    and (old space).size <= max_space_bytes
    and is_scanned_to(old moved, old block, old space, field, old filled)
    and (old moved).to.is_field(_record, field)

  claim has_same_start(moved, old moved)
  claim if is_sound {
    is_scanned_to(moved, block, space, field + word_bytes, filled)
  }

  claim if is_sound {
    moved.to.has(_record) and moved.to.header(_record) == (old moved).to.header(_record)
  }

  reference = words.load(space, field)
  proof if is_sound {
    field_is_as_it_was(moved, block, space, _record, field, filled)
  }

  if not layout.is_reference(reference) {
    proof if is_sound {
      plain_field_is_scanned(moved, block, space, _record, field, filled)
    }

    return
  }

  original = layout.address_in(reference)
  start = Int(original) - word_bytes
  var forward = words.load(block, start)
  if not layout.is_forwarding_address(forward) {
    object = u32(filled + word_bytes)
    forward = layout.with_address(reference, object)
    prove if is_sound {
      moved.copy_of(original) == 0 and moved.from.header(original).is_in(word_at(block, start))
    }

    filled = if layout.has_fixed_size(reference) {
      copy_bytes(block, start, edit space, filled, layout.fixed_object_bytes)
    } else {
      copy_object(block, start, edit space, filled)
    }

    words.store(edit block, start, forward)
    proof if is_sound {
      object_is_copied(
        moved,
        old block,
        old space,
        block,
        space,
        field,
        original,
        object,
        filled,
        forward,
      )
    }

    moved = proof_only(moved.with_copy(original, object))
  }

  spec unwritten = space
  prove if is_sound { moved.refers_to_copy(forward, original) }
  words.store(edit space, field, forward)
  proof if is_sound {
    field_is_followed(moved, block, unwritten, space, _record, field, filled, forward)
    copy_is_reached((old moved).to, moved.to, old space, space, _record, field)
  }
}

// The copies that `copy_live` made, laid out as a heap.
pub fn Collector.survivors(self) -> edit [u8] { @space[..@filled] }

// Ends a collection, once its survivors have been copied out.
pub fn Collector.finish(edit self) {
  @filled = 0
  if @space.size > max_kept_bytes { @space = [] }
}

// Returns where the copy ends.
inline fn copy_object(block: [u8], start: Int, edit space: [u8], to: Int) -> Int {
  claim result == to + layout.object_size(layout.body_size_in(word_at(block, start)))
  claim words.are_same_below(old space, space, to) and is_copy(block, start, space, to, result)

  size = layout.object_size(layout.body_size_in(words.load(block, start)))
  if size <= short_copy and start + short_copy <= block.size {
    _ = copy_bytes(block, start, edit space, to, short_copy)
    return to + size
  }

  copy_bytes(block, start, edit space, to, size)
}

inline fn copy_bytes(block: [u8], start: Int, edit space: [u8], to: Int, size: Int) -> Int {
  claim result == to + size
  claim words.are_same_below(old space, space, to) and is_copy(block, start, space, to, result)

  space[to..to + size].copy_from(block[start..start + size])
  to + size
}

// The space has a faithful copy of all that the root leads to, and nothing else.
pub spec fn has_collected(moved: Moves, block: [u8], space: [u8], filled: Int) -> Bool {
  is_scanned_to(moved, block, space, filled, filled)
}

spec fn is_scanned_to(moved: Moves, block: [u8], space: [u8], scanned: Int, filled: Int) -> Bool {
  0 <= scanned <= filled <= space.size
    and moved.has_copied(block, space, scanned, filled)
    and moved.to.has_no_garbage(space, scanned)
}

pub spec fn Collector.surviving_bytes(self) -> [u8] { @space[..min(@filled, @space.size)] }
