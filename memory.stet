// The bytes behind the heaps. One block is open at a time, and that's all that can be reached.
//
// Small blocks lie together in one list, so 32 bits say where each is, and the system backs them
// with huge pages. A large block has a list of its own.

import ./arena { Arena, BlockSize }

const cache_line = 64

// A smaller arena is kept even when it's empty, so that a lone session needn't make a new one.
const max_kept_bytes = 64 * 1024

pub unique type Memory {
  arena: Arena,

  // The list that the open block is in. While that's a block's own, the arena's is set aside, so
  // that a read never has to ask which kind of block it's in.
  bytes: List<u8> = [],
  set_aside: List<u8> = [],
  pub readonly is_own_list: Bool = false,
  pub readonly offset: u32 = 0,
  pub readonly capacity: u32 = 0,
}

pub fn Memory.new(take places: Arena = Arena.new()) -> Memory { Memory { arena: places } }

pub inline fn Memory.block(self) -> edit [u8] { @bytes[@offset..Int(@offset) + @capacity] }

// Starts to fetch a block in the arena, before its size is known. That's all of most blocks.
pub inline fn Memory.prefetch_start(self, offset: u32) {
  for line in 0..4 { @bytes.prefetch(Int(offset) + line * cache_line) }
}

// Starts to fetch a block's newest objects, and the room for its next.
pub inline fn Memory.prefetch_end(self, offset: u32, used: u16) {
  for line in 0..3 {
    @bytes.prefetch(Int(offset) + max(Int(used) - line * cache_line, 0))
  }
}

// Opens a new block, whose bytes are left over from others.
pub inline fn Memory.open_new(edit self, capacity: u32) {
  if @place_in_arena(capacity) is some(offset) {
    @open(offset, capacity)
  } else {
    @open_own_list(list_of([], capacity))
  }
}

// A block in the arena needn't be closed.
pub inline fn Memory.open(edit self, offset: u32, capacity: u32) {
  @offset = offset
  @capacity = capacity
}

pub fn Memory.open_own_list(edit self, take list: List<u8>) {
  require not @is_own_list

  @open(0, u32(list.size))
  @set_aside = replace(edit @bytes, list)
  @is_own_list = true
}

pub fn Memory.close_own_list(edit self) -> List<u8> {
  require @is_own_list

  @is_own_list = false
  replace(edit @bytes, @set_aside.take())
}

// Replaces the open block with one of another size, which starts with its first `kept` bytes.
pub fn Memory.resize(edit self, capacity: u32, kept: u32) {
  require kept <= capacity and kept <= @capacity
  claim @capacity == capacity

  if capacity == @capacity { return }
  if not @is_own_list and @place_in_arena(capacity) is some(offset) {
    // A block is a whole number of these pieces, so this stays inside both.
    for at in 0..Int(kept) by arena.grain { @bytes.copy16(Int(@offset) + at, Int(offset) + at) }
    @arena.free(@offset, Int(@capacity))
    @open(offset, capacity)
  } else {
    @move_between_lists(capacity, kept)
  }
}

pub inline fn Memory.free(edit self) {
  if @is_own_list { _ = @close_own_list() } else { @arena.free(@offset, Int(@capacity)) }
}

// Gives the arena's memory back. Every block must have been freed.
pub fn Memory.let_go(edit self) {
  if @bytes.size > max_kept_bytes { self = Memory.new() }
}

fn Memory.move_between_lists(edit self, capacity: u32, kept: u32) {
  list = list_of(@block()[..kept], capacity)
  @free()
  if @place_in_arena(capacity) is some(offset) {
    @open(offset, capacity)
    @block().copy_from(list)
  } else {
    @open_own_list(list)
  }
}

inline fn Memory.place_in_arena(edit self, capacity: u32) -> u32? {
  size = try BlockSize.of(capacity)
  @arena.reuse(size) else @make_room(size)
}

fn Memory.make_room(edit self, size: BlockSize) -> u32? {
  offset = @arena.allocate(size)
  @bytes.grow_to(@arena.size, 0)
  offset
}

// Returns a list of exactly this size that starts with these bytes.
fn list_of(bytes: [u8], size: Int) -> List<u8> {
  require bytes.size <= size

  var list = List<u8>()
  list.reserve_exact(size)
  list.extend(bytes)
  list.grow_to(size, 0)
  list
}
