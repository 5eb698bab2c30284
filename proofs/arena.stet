// Counts the free pieces that each byte is in, and follows those counts through a merge.

part of arena

spec fn Span.has(self, at: Int) -> Bool { @start <= at < @end }

spec fn Span.is_whole_grains(self) -> Bool {
  @start <= @end and @start % grain == 0 and @end % grain == 0
}

spec fn are_aligned(stacks: [List<u32>]) -> Bool {
  every offsets in stacks {
    every offset in offsets { offset % grain == 0 }
  }
}

spec fn Arena.has_given_span(self, before: Arena, given: Span?, size: Int) -> Bool {
  span = given else return @has_same_taken(before)
  span.is_whole_grains() and span.end - span.start >= size and every at: Int {
    if span.has(at) {
      @is_taken(at) and not before.is_taken(at)
    } else {
      @is_taken(at) == before.is_taken(at)
    }
  }
}

// Counting free pieces

spec fn Arena.free_count(self, at: Int) -> Int {
  in_spans(@spans, at) + in_all_stacks(@holes, at) + in_all_stacks(@stacks, at)
}

spec fn in_spans(spans: [Span], at: Int) -> Int { spans.count(span => span.has(at)) }

spec fn is_in_stacked_block(at: Int, offset: Int, stack: Int) -> Bool {
  offset <= at < offset + (stack + 1) * grain
}

spec fn in_stack(offsets: [u32], stack: Int, at: Int) -> Int {
  offsets.count(offset => is_in_stacked_block(at, offset, stack))
}

spec fn in_all_stacks(stacks: [List<u32>], at: Int) -> Int { in_stacks(stacks, stacks.size, at) }

// This counts in the stacks below `end`.
spec fn in_stacks(stacks: [List<u32>], end: Int, at: Int) -> Int {
  require end <= stacks.size
  claim result >= 0

  if end <= 0 {
    0
  } else {
    in_stacks(stacks, end - 1, at) + in_stack(stacks[end - 1], end - 1, at)
  }
}

proof fn one_stack_changed(before: [List<u32>], after: [List<u32>], stack: Int, end: Int) {
  require before.size == after.size, end <= after.size, 0 <= stack < after.size
  require every other in 0..after.size { other == stack or after[other] == before[other] }
  claim every at: Int {
    change = in_stack(after[stack], stack, at) - in_stack(before[stack], stack, at)
    in_stacks(after, end, at) == in_stacks(before, end, at) + if stack < end { change } else { 0 }
  }

  if end > 0 { one_stack_changed(before, after, stack, end - 1) }
}

proof fn empty_stacks_added(before: [List<u32>], after: [List<u32>], end: Int) {
  require end <= after.size
  require every stack in 0..after.size {
    if stack < before.size { after[stack] == before[stack] } else { after[stack].size == 0 }
  }

  claim every at: Int {
    in_stacks(after, end, at) == in_stacks(before, min(end, before.size), at)
  }

  if end > 0 { empty_stacks_added(before, after, end - 1) }
}

// Merging

spec fn is_odd(count: Int) -> Bool { count % 2 == 1 }

spec fn is_edge(edges: [u64], at: Int) -> Bool {
  0 <= at < edges.size * 64 * grain
    and at % grain == 0
    and has_bit(edges[at / grain / 64], at / grain % 64)
}

// There's an odd number of edges up to this byte.
spec fn is_marked(edges: [u64], at: Int) -> Bool {
  decreases at + 1

  if at < 0 { false } else { is_marked(edges, at - 1) != is_edge(edges, at) }
}

// All that's marked below `end` has been freed, apart from a piece that's still open there.
spec fn Arena.has_freed_below(
  self,
  before: Arena,
  edges: [u64],
  end: Int,
  open_start: Size?,
) -> Bool {
  done = if open_start is some(start) { Int(start) } else { end }
  done <= end
    and done % grain == 0
    and is_marked(edges, end - 1) == (open_start is not none)
    and (every at: Int {
      if done <= at < end { is_marked(edges, at) }
    })
    and every at: Int {
      @is_taken(at) == (before.is_taken(at) and not (at < done and is_marked(edges, at)))
    }
}

proof fn one_edge_flipped(before: [u64], after: [u64], edge: Int, at: Int) {
  require edge >= 0, at <= Int.max_value()
  require every other: Int {
    is_edge(after, other) == (is_edge(before, other) != (other == edge))
  }

  decreases at + 1
  claim is_marked(after, at) == (is_marked(before, at) != (at >= edge))

  if at >= 0 { one_edge_flipped(before, after, edge, at - 1) }
}

proof fn no_bits_between(edges: [u64], n: Int, from: Int, to: Int) {
  spec start = (n * 64 + from) * grain
  spec end = (n * 64 + to) * grain

  require 0 <= n < edges.size, 0 <= from <= to <= 64
  require every bit in from..to { not has_bit(edges[n], bit) }

  claim every at in start - 1..end { is_marked(edges, at) == is_marked(edges, start - 1) }
}

proof fn bit_flips_its_grain(edges: [u64], n: Int, bit: Int) {
  spec edge = (n * 64 + bit) * grain

  require 0 <= n < edges.size, has_bit(edges[n], bit)

  claim every at in edge..edge + grain { is_marked(edges, at) != is_marked(edges, edge - 1) }
}

proof fn no_edges_after_the_last(edges: [u64]) {
  spec last = edges.size * 64 * grain - 1

  claim every at: Int {
    if at > last { is_marked(edges, at) == is_marked(edges, last) }
  }
}
