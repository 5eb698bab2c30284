// The bytes behind the heaps. One block is open at a time, and that's all that can be reached.
//
// Small blocks lie together in one list, so 32 bits say where each is, and the system backs them
// with huge pages. A large block has a list of its own.

import ./arena { Arena, BlockSize }

const cache_line = 64

// A smaller arena is kept even when it's empty, so that a lone session needn't make a new one.
const max_kept_bytes = 64 * 1024

pub unique type Memory {
  arena: Arena,

  // The list that the open block is in. While that's a block's own, the arena's is set aside, so
  // that a read never has to ask which kind of block it's in.
  bytes: List<u8> = [],
  set_aside: List<u8> = [],
  pub readonly is_own_list: Bool = false,
  pub readonly offset: u32 = 0,
  pub readonly capacity: u32 = 0,
}
  // The arena's list has all of its bytes.
  claim @arena.size <= if @is_own_list { @set_aside.size } else { @bytes.size }

  // The open block is never free space.
  claim if @is_own_list {
    @offset == 0 and @capacity == @bytes.size
  } else {
    @arena.is_block_taken(@offset, @capacity)
  }

  // `block` only lends the open block, and the other exceptions move on from it.
  claim every pub method except [block, open, open_new, let_go] { @keeps_others(old self) }

pub fn Memory.new(take places: Arena = Arena.new()) -> Memory {
  require places.size == 0

  Memory { arena: places }
}

pub inline fn Memory.block(self) -> edit [u8] { @bytes[@offset..Int(@offset) + @capacity] }

// Starts to fetch a block in the arena, before its size is known. That's all of most blocks.
pub inline fn Memory.prefetch_start(self, offset: u32) {
  for line in 0..4 { @bytes.prefetch(Int(offset) + line * cache_line) }
}

// Starts to fetch a block's newest objects, and the room for its next.
pub inline fn Memory.prefetch_end(self, offset: u32, used: u16) {
  for line in 0..3 {
    @bytes.prefetch(Int(offset) + max(Int(used) - line * cache_line, 0))
  }
}

// Opens a new block, whose bytes are left over from others.
internal inline fn Memory.open_new(edit self, capacity: u32) {
  proved require not @is_own_list
  claim @keeps_all(old self) and @capacity == capacity

  if @place_in_arena(capacity) is some(offset) {
    @open(offset, capacity)
  } else {
    @open_own_list(list_of([], capacity))
  }
}

// Opens a new block with just these bytes. The list itself is only kept if the arena can't have it.
internal fn Memory.open_new_from(edit self, take list: List<u8>) {
  proved require not @is_own_list
  claim @keeps_all(old self) and @contents() == old list

  capacity = u32(list.size)
  if @place_in_arena(capacity) is some(offset) {
    @open(offset, capacity)
    @block().copy_from(list)
  } else {
    @open_own_list(list)
  }
}

// A block in the arena needn't be closed.
internal inline fn Memory.open(edit self, offset: u32, capacity: u32) {
  proved require @has_block(offset, capacity)
  claim identical(self, Memory { ..old self, offset, capacity })

  @offset = offset
  @capacity = capacity
}

pub fn Memory.open_own_list(edit self, take list: List<u8>) {
  require not @is_own_list
  claim @keeps_all(old self) and @contents() == list

  @offset = 0
  @capacity = u32(list.size)
  @set_aside = replace(edit @bytes, list)
  @is_own_list = true
}

pub fn Memory.close_own_list(edit self) -> List<u8> {
  require @is_own_list
  claim result == (old self).contents()

  @is_own_list = false
  @capacity = 0
  replace(edit @bytes, @set_aside.take())
}

// Replaces the open block with one of another size, which starts with its first `kept` bytes.
pub fn Memory.resize(edit self, capacity: u32, kept: u32) {
  require kept <= capacity and kept <= @capacity
  claim @capacity == capacity and @contents()[..kept] == (old self).contents()[..kept]

  if capacity == @capacity { return }
  if not @is_own_list and @place_in_arena(capacity) is some(offset) {
    copy_grains(edit @bytes, @offset, offset, kept)
    @arena.free(@offset, Int(@capacity))
    (@offset, @capacity) = (offset, capacity)
  } else {
    @move_between_lists(capacity, kept)
  }
}

// A block is a whole number of grains, so this stays inside both.
inline fn copy_grains(edit bytes: [u8], from: Size, to: Size, size: Size) {
  proved require size == 0
    or not (arena.is_in_block(from, to, size) or arena.is_in_block(to, from, size))
  claim every at in 0..bytes.size {
    bytes.get(at)
      == (old bytes).get(if arena.is_in_block(at, to, size) { from + at - to } else { at })
  }

  var copied = 0
  while copied < size {
    invariant copied % arena.grain == 0 and 0 <= copied < size + arena.grain

    // Only the part of the new block that's done has changed.
    invariant every at in 0..bytes.size {
      bytes.get(at) == (old bytes).get(if to <= at < to + copied { from + at - to } else { at })
    }

    bytes.copy16(from + copied, to + copied)
    copied += arena.grain
  }
}

pub inline fn Memory.free(edit self) {
  claim @capacity == 0 and not @is_own_list

  if @is_own_list { _ = @close_own_list() } else { @arena.free(@offset, Int(@capacity)) }
  @capacity = 0  // The freed bytes can no longer be reached.
}

// Gives the arena's memory back. Every block must have been freed.
pub fn Memory.let_go(edit self) {
  if @bytes.size > max_kept_bytes { self = Memory.new() }
}

fn Memory.move_between_lists(edit self, capacity: u32, kept: u32) {
  proved require kept <= capacity and kept <= @capacity
  claim @keeps_others(old self)
  claim @capacity == capacity and @contents()[..kept] == (old self).contents()[..kept]

  list = list_of(@block()[..kept], capacity)
  @free()
  @open_new_from(list)
}

inline fn Memory.place_in_arena(edit self, capacity: u32) -> u32? {
  proved require not @is_own_list
  claim @arena.has_given(old @arena, result, capacity) and (old @bytes).is_prefix_of(@bytes)

  size = try BlockSize.of(capacity)
  @arena.reuse(size) else @make_room(size)
}

fn Memory.make_room(edit self, size: BlockSize) -> u32? {
  proved require not @is_own_list

  offset = @arena.allocate(size)
  @bytes.grow_to(@arena.size, 0)
  offset
}

// Returns a list of exactly this size that starts with these bytes.
fn list_of(bytes: [u8], size: Int) -> List<u8> {
  require bytes.size <= size

  var list = List<u8>()
  list.reserve_exact(size)
  list.extend(bytes)
  list.grow_to(size, 0)
  list
}

// The open block's bytes.
pub spec fn Memory.contents(self) -> [u8] {
  claim result.size == @capacity

  prove @is_own_list or @capacity == 0 or @arena.is_taken(@offset + @capacity - 1)

  @block_at(@offset, @capacity)
}

pub spec fn Memory.arena_byte(self, at: Int) -> u8? {
  if @is_own_list { @set_aside.get(at) } else { @bytes.get(at) }
}

// This is in the arena, unless a block's own list is open.
pub spec fn Memory.block_at(self, offset: u32, capacity: u32) -> [u8] {
  if offset + capacity <= @bytes.size { @bytes[offset..offset + capacity] } else { [] }
}

pub spec fn Memory.has_block(self, offset: Int, capacity: Int) -> Bool {
  not @is_own_list and @arena.is_block_taken(offset, capacity)
}

// This byte of the arena is in some block other than the open one.
pub spec fn Memory.is_in_other_block(self, at: Int) -> Bool {
  @arena.is_taken(at) and (@is_own_list or not arena.is_in_block(at, @offset, @capacity))
}

// Every block but the open one is where it was, with the same bytes.
pub spec fn Memory.keeps_others(self, before: Memory) -> Bool {
  every at: Int {
    if before.is_in_other_block(at) {
      @is_in_other_block(at) and @arena_byte(at) == before.arena_byte(at)
    }
  }
}

// The same, of the one that was open too.
pub spec fn Memory.keeps_all(self, before: Memory) -> Bool {
  every at: Int {
    if before.arena.is_taken(at) {
      @is_in_other_block(at) and @arena_byte(at) == before.arena_byte(at)
    }
  }
}

pub proof fn same_bytes_are_same_block(before: Memory, after: Memory, offset: u32, capacity: u32) {
  require not before.is_own_list, not after.is_own_list
  require every at in Int(offset)..offset + capacity {
    after.arena_byte(at) == before.arena_byte(at)
  }

  require capacity == 0 or before.arena_byte(offset + capacity - 1) is not none
  claim after.block_at(offset, capacity) == before.block_at(offset, capacity)
}
