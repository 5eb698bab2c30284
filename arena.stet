// Decides where in the arena each small heap's block goes. It deals only in offsets, so it can't
// read or move anyone's objects.
//
// A freed block goes on a stack for its size, and the latest is reused first, while it's still in
// the cache. Free neighbors are only merged when the arena would otherwise have to grow.

// Every block's offset and size is a multiple of this.
pub const grain = 16

pub const max_block_bytes = 4096

// Offsets are u32s. A block that doesn't fit below this gets memory of its own.
const max_arena_bytes = (1 << 32) - max_block_bytes

pub type BlockSize = Int where 0 < it <= max_block_bytes

type Span { start: Size, end: Size }

fn Span.size(self) -> Int { @end - @start }

pub type Arena {
  pub readonly size: Size = 0,
  max_size: Size,

  // The free blocks of 1 grain, of 2 grains, and so on, up to the largest that there has been.
  stacks: List<List<u32>> = [],

  // Free space that's still to be cut into blocks.
  spans: List<Span> = [],
  freed_since_merge: Int = 0,
}

pub fn Arena.new(max_size: Size = max_arena_bytes) -> Arena { Arena { max_size } }

// Returns a free block of just this size, if there is one.
pub inline fn Arena.reuse(edit self, size: BlockSize) -> u32? {
  edit offsets = @stacks.get(stack_for(size)) else return none
  offsets.pop()
}

// This may add to the arena's size. It returns none if the arena is full.
pub fn Arena.allocate(edit self, size: BlockSize) -> u32? {
  if @reuse(size) is some(offset) { return offset }

  @stacks.grow_to(stack_for(size) + 1, [])
  span = try @find_room(size)
  rest = Span { start: span.start + size.round_up(grain), end: span.end }
  if rest.size() >= size { @spans.push(rest) } else { @add_free(rest) }
  u32(span.start)
}

pub inline fn Arena.free(edit self, offset: u32, size: BlockSize) {
  @stacks[stack_for(size)].push(offset)
  @freed_since_merge += size
}

fn stack_for(size: BlockSize) -> Int { (size - 1) / grain }

fn block_in(stack: Size, offset: u32) -> Span {
  Span { start: offset, end: offset + (stack + 1) * grain }
}

fn Arena.find_room(edit self, size: BlockSize) -> Span? {
  if @take_free(size) is some(span) { return span }
  if @is_worth_merging() {
    @merge()
    if @take_free(size) is some(span) { return span }
  }

  // It starts with just one block, so that a few sessions cost little.
  growth = min(max(size.round_up(grain), @size), max_block_bytes)
  if @size + growth > @max_size { return none }
  @size += growth
  Span { start: @size - growth, end: @size }
}

fn Arena.take_free(edit self, size: BlockSize) -> Span? {
  while @spans.pop() is some(span) {
    if span.size() >= size { return span }
    @add_free(span)
  }

  for stack in stack_for(size)..@stacks.size {
    if @stacks[stack].pop() is some(offset) { return block_in(stack, offset) }
  }

  none
}

fn Arena.add_free(edit self, span: Span) {
  size = span.size()
  if size > max_block_bytes {
    @spans.push(span)
  } else if size > 0 {
    @stacks.grow_to(stack_for(size) + 1, [])
    @stacks[stack_for(size)].push(u32(span.start))
  }
}

// A merge visits every free block, so it waits until enough have been freed to pay for that, and
// until there's enough free space for it to find some.
fn Arena.is_worth_merging(self) -> Bool {
  @freed_since_merge > @size / 16 and @free_bytes() > @size / 16
}

fn Arena.free_bytes(self) -> Int {
  var bytes = @spans.sum(span => span.size())
  for stack, offsets in @stacks { bytes += offsets.size * (stack + 1) * grain }
  bytes
}

// Each free piece flips a bit at both of its ends. Where two pieces meet, those cancel out, so the
// bits that are left start and end the merged pieces in turn.
fn Arena.merge(edit self) {
  var edges = List.filled(@size / grain / 64 + 1, u64(0))
  for span in @spans.take() { flip_ends(edit edges, span) }
  for stack, edit offsets in @stacks {
    for offset in offsets.take() { flip_ends(edit edges, block_in(stack, offset)) }
  }

  var open_start: Size? = none
  for n, word in edges {
    var bits = word
    while bits != 0 {
      edge = (n * 64 + bits.trailing_zeros()) * grain
      bits &= bits - 1
      if open_start.take() is some(start) {
        @add_free(Span { start, end: edge })
      } else {
        open_start = edge
      }
    }
  }

  @freed_since_merge = 0
}

fn flip_ends(edit edges: [u64], span: Span) {
  for bit in [span.start / grain, span.end / grain] { edges[bit / 64] ^= u64(1) << (bit % 64) }
}
