// Decides where in the arena each small heap's block goes. It deals only in offsets, so it can't
// read or move anyone's objects.
//
// A freed block goes on a stack for its size, and the latest is reused first, while it's still in
// the cache. It's never cut down for a smaller one. The next heap of its own size would then take
// new space, and the offcut might fit nobody. Other sizes only get it once unused blocks have piled
// up, and have been merged with their free neighbors.

import masks

part proofs/arena

// Every block's offset and size is a multiple of this.
pub const grain = 16

// A larger block gets memory of its own. The runtime wastes too much on smaller ones, both by
// rounding them up and by keeping half-empty pages for each size.
//
// This has to stay below 64 KB, since a `Slot` in sessions.stet has only 16 bits each for a block's
// capacity, its used bytes and its first claim.
pub const max_block_bytes = 16 * 1024

// The most that's cut into smaller blocks at once.
const run_bytes = 4096

// Free pieces are merged once unused blocks are more than one part in this many of the arena. A
// larger number would waste less memory, but merge more often.
const merge_divisor = 64

// Offsets are u32s. A block that doesn't fit below this gets memory of its own.
const max_arena_bytes = (1 << 32) - max_block_bytes

pub type BlockSize = Int where 0 < it <= max_block_bytes

type Span { start: Size, end: Size }

fn Span.size(self) -> Int { @end - @start }

pub type Arena {
  pub readonly size: Size = 0,
  max_size: Size,

  // The free blocks of 1 grain, of 2 grains, and so on, up to the largest that there has been.
  stacks: List<List<u32>> = [],

  // Free space that's still to be cut into blocks. A piece that's no larger than the largest block
  // is a hole, and those are stacked by size too.
  holes: List<List<u32>> = [],
  spans: List<Span> = [],
}
  // No byte is in two free pieces, so none can be given out twice.
  claim every at: Int { @free_count(at) <= Int(0 <= at < @size) }

  // Every piece is a whole number of grains.
  claim @size % grain == 0
  claim every span in @spans { span.is_whole_grains() }
  claim are_aligned(@stacks) and are_aligned(@holes)

  // Any span has room for any block.
  claim every span in @spans { span.size() > max_block_bytes }

pub fn Arena.new(max_size: Size = max_arena_bytes) -> Arena { Arena { max_size } }

// Returns a free block of just this size, if there is one.
pub inline fn Arena.reuse(edit self, size: BlockSize) -> u32? {
  claim @has_given(old self, result, size)

  if stack_for(size) < @stacks.size { pop_from(edit @stacks, stack_for(size)) } else { none }
}

// This may add to the arena's size. It returns none if the arena is full.
pub fn Arena.allocate(edit self, size: BlockSize) -> u32? {
  claim @has_given(old self, result, size)
  claim @size >= old @size

  if @reuse(size) is some(offset) { return offset }

  add_stacks_up_to(edit @stacks, size)
  span = try @find_room(size)
  block_bytes = size.round_up(grain)
  count = blocks_in_run(span.size(), block_bytes)
  @add_free(Span { start: span.start + count * block_bytes, end: span.end })

  // The rest of the run is stacked from its end, so that it's given out in order.
  for n in reverse 1..count {
    invariant @has_given_span(old self, Span { ..span, end: span.start + n * block_bytes }, size)

    @free(u32(span.start + n * block_bytes), size)
  }

  u32(span.start)
}

internal inline fn Arena.free(edit self, offset: u32, size: BlockSize) {
  proved require @is_block_taken(offset, size)
  claim every at: Int {
    @is_taken(at) == ((old self).is_taken(at) and not is_in_block(at, offset, size))
  }

  push_on(edit @stacks, stack_for(size), offset)
}

fn stack_for(size: BlockSize) -> Int { (size - 1) / grain }

fn block_in(stack: Size, offset: u32) -> Span {
  Span { start: offset, end: offset + (stack + 1) * grain }
}

// Blocks are cut a run at a time, so that those of one size lie together and merge well.
fn blocks_in_run(room: Int, block_bytes: BlockSize) -> Int {
  claim result >= 1 and result * block_bytes <= max(room, block_bytes)

  max(min(room, run_bytes) / block_bytes, 1)
}

inline fn pop_from(edit stacks: [List<u32>], stack: Size) -> u32? {
  claim if are_aligned(old stacks) { are_aligned(stacks) and (result else 0) % grain == 0 }
  claim every at: Int {
    is_popped = result is some(popped) and is_in_stacked_block(at, popped, stack)
    in_all_stacks(stacks, at) == in_all_stacks(old stacks, at) - Int(is_popped)
  }

  stacks[stack].pop()
}

inline fn push_on(edit stacks: [List<u32>], stack: Size, offset: u32) {
  claim if are_aligned(old stacks) and offset % grain == 0 { are_aligned(stacks) }
  claim every at: Int {
    is_pushed = is_in_stacked_block(at, offset, stack)
    in_all_stacks(stacks, at) == in_all_stacks(old stacks, at) + Int(is_pushed)
  }

  stacks[stack].push(offset)
  proof one_stack_changed(old stacks, stacks, stack, stacks.size)
}

fn add_stacks_up_to(edit stacks: List<List<u32>>, size: BlockSize) {
  claim if are_aligned(old stacks) { are_aligned(stacks) }
  claim every at: Int { in_all_stacks(stacks, at) == in_all_stacks(old stacks, at) }

  stacks.grow_to(stack_for(size) + 1, [])
}

fn Arena.find_room(edit self, size: BlockSize) -> Span? {
  claim @has_given_span(old self, result, size)
  claim @size >= old @size

  if @take_free(size) is some(span) { return span }
  if @is_worth_merging() {
    @merge()
    if @take_free(size) is some(span) { return span }
  }

  // It starts with just one block, so that a few sessions cost little. It grows by whole blocks, so
  // that there's no offcut.
  block_bytes = size.round_up(grain)
  growth = blocks_in_run(@size, block_bytes) * block_bytes
  if @size + growth > @max_size { return none }
  @size += growth
  Span { start: @size - growth, end: @size }
}

// Takes the smallest hole that's large enough, or else a span.
fn Arena.take_free(edit self, size: BlockSize) -> Span? {
  claim @has_given_span(old self, result, size)

  for stack in stack_for(size)..@holes.size {
    invariant @has_same_taken(old self)

    if pop_from(edit @holes, stack) is some(offset) { return block_in(stack, offset) }
  }

  @spans.pop()
}

fn Arena.add_free(edit self, span: Span) {
  proved require span.is_whole_grains()
  proved require every at: Int {
    if span.has(at) { @is_taken(at) }
  }

  claim every at: Int {
    @is_taken(at) == ((old self).is_taken(at) and not span.has(at))
  }

  size = span.size()
  if size > max_block_bytes {
    @spans.push(span)
  } else if size > 0 {
    add_stacks_up_to(edit @holes, size)
    push_on(edit @holes, stack_for(size), u32(span.start))
  }
}

// A merge visits every free piece, so it waits until enough blocks are unused to pay for that.
// Holes don't count, or those that fit nobody would keep getting blocks merged that are in demand.
fn Arena.is_worth_merging(self) -> Bool {
  var unused_bytes = 0
  for stack, offsets in @stacks { unused_bytes += offsets.size * (stack + 1) * grain }
  unused_bytes > @size / merge_divisor
}

// Each free piece flips a bit at both of its ends. Where two pieces meet, those cancel out, so the
// bits that are left start and end the merged pieces in turn.
fn Arena.merge(edit self) {
  claim @has_same_taken(old self)

  var edges = edges_of(@spans, @size)
  flip_stacked(edit edges, @holes)
  flip_stacked(edit edges, @stacks)
  @spans = []
  @holes = []
  @stacks = List.filled(@stacks.size, [])
  proof empty_stacks_added([], @stacks, @stacks.size)
  @free_between(edges)
}

fn edges_of(spans: [Span], arena_size: Size) -> List<u64> {
  proved require every span in spans { span.is_whole_grains() }
  claim every at: Int { is_marked(result, at) == is_odd(in_spans(spans, at)) }

  var edges = List.filled(arena_size / grain / 64 + 1, u64(0))
  for span in spans { flip_ends(edit edges, span) }

  edges
}

fn flip_stacked(edit edges: [u64], stacks: [List<u32>]) {
  proved require are_aligned(stacks)
  claim every at: Int {
    is_marked(edges, at) == (is_marked(old edges, at) != is_odd(in_all_stacks(stacks, at)))
  }

  for stack, offsets in stacks {
    for n, offset in offsets {
      invariant every at: Int {
        flips = in_stacks(stacks, stack, at) + in_stack(offsets[..n], stack, at)
        is_marked(edges, at) == (is_marked(old edges, at) != is_odd(flips))
      }

      flip_ends(edit edges, block_in(stack, offset))
    }
  }
}

fn Arena.free_between(edit self, edges: [u64]) {
  proved require every at: Int {
    if is_marked(edges, at) { @is_taken(at) }
  }

  claim every at: Int {
    @is_taken(at) == ((old self).is_taken(at) and not is_marked(edges, at))
  }

  var open_start: Size? = none
  for n, word in edges {
    // Every piece that ends before this word has been freed.
    invariant @has_freed_below(old self, edges, n * 64 * grain, open_start)

    var bits = word
    spec var next_bit = 0
    while bits != 0 {
      invariant every bit in 0..64 {
        has_bit(bits, bit) == (bit >= next_bit and has_bit(word, bit))
      }

      invariant @has_freed_below(old self, edges, (n * 64 + next_bit) * grain, open_start)

      bit = masks.first_set_bit(bits)
      edge = (n * 64 + bit) * grain
      proof no_bits_between(edges, n, next_bit, bit)
      proof bit_flips_its_grain(edges, n, bit)
      bits = masks.clear_first_set_bit(bits)
      spec next_bit = bit + 1
      if open_start.take() is some(start) {
        @add_free(Span { start, end: edge })
      } else {
        open_start = edge
      }
    }

    proof no_bits_between(edges, n, next_bit, 64)
  }

  proof no_edges_after_the_last(edges)
  prove not is_marked(edges, max(@size, edges.size * 64 * grain))
}

fn flip_ends(edit edges: [u64], span: Span) {
  proved require span.is_whole_grains()
  claim every at: Int {
    is_marked(edges, at) == (is_marked(old edges, at) != span.has(at))
  }

  flip(edit edges, span.start)
  flip(edit edges, span.end)
}

inline fn flip(edit edges: [u64], edge: Size) {
  proved require edge % grain == 0
  claim every at: Int {
    is_marked(edges, at) == (is_marked(old edges, at) != (at >= edge))
  }

  bit = edge / grain
  edges[bit / 64] ^= u64(1) << (bit % 64)

  // A byte's mark depends on all the edges below it, so this takes induction.
  prove every at: Int {
    is_marked(edges, at) == (is_marked(old edges, at) != (at >= edge))
  } by {
    // This lemma is the induction, one byte at a time.
    one_edge_flipped(old edges, edges, edge, at)
  }
}

// A block has its padding to itself too.
pub spec fn is_in_block(at: Int, offset: Int, size: Int) -> Bool {
  offset <= at < offset + (size + grain - 1) / grain * grain
}

// This byte has been given out, and hasn't been freed since.
pub spec fn Arena.is_taken(self, at: Int) -> Bool { 0 <= at < @size and @free_count(at) == 0 }

pub spec fn Arena.is_block_taken(self, offset: Int, size: Int) -> Bool {
  offset % grain == 0 and every at: Int {
    if is_in_block(at, offset, size) { @is_taken(at) }
  }
}

// The block overlaps none that was taken before, and it's all that has been taken since.
pub spec fn Arena.has_given(self, before: Arena, given: u32?, size: Int) -> Bool {
  offset = given else return @has_same_taken(before)
  offset % grain == 0 and every at: Int {
    if is_in_block(at, offset, size) {
      @is_taken(at) and not before.is_taken(at)
    } else {
      @is_taken(at) == before.is_taken(at)
    }
  }
}

pub spec fn Arena.has_same_taken(self, before: Arena) -> Bool {
  every at: Int { @is_taken(at) == before.is_taken(at) }
}
