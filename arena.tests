import random

fn Arena.must_allocate(edit self, size: BlockSize) -> u32 {
  @allocate(size) else panic("it's full")
}

// The blocks that are in use and the free space have to cover the arena, with no overlap.
fn Arena.expect_tiled_with(self, blocks: [(u32, BlockSize)]) {
  var pieces = copy @spans
  for (offset, size) in blocks {
    pieces.push(Span { start: offset, end: offset + size.round_up(16) })
  }

  for stacks in [@stacks, @holes] {
    for stack, offsets in stacks {
      pieces.append(offsets.map(offset => block_in(stack, offset)))
    }
  }

  var covered = 0
  for piece in pieces.sorted_by(piece => piece.start) {
    expect piece.start == covered
    covered = piece.end
  }

  expect covered == @size
}

test "no two blocks overlap, and no space is lost" (seed: u32) {
  var arena = Arena.new(), blocks = List<(u32, BlockSize)>(), rng = random.new(seed)
  for _ in 0..10 {
    largest = 1 << rng.between(4, 14)
    for _ in 0..rng.below(100) {
      size: BlockSize = rng.between(1, largest)
      blocks.push((arena.must_allocate(size), size))
    }

    for _ in 0..rng.between(0, blocks.size) {
      (offset, size) = blocks.swap_remove(rng.below(blocks.size))
      arena.free(offset, size)
    }

    arena.expect_tiled_with(blocks)
  }
}

test "the space of one size of block is reused for another" {
  (first, second) = each((256, 64), (64, 256), (16, 4096), (4096, 16))
  var arena = Arena.new()
  for offset in List.filled_by(16_384 / first, _ => arena.must_allocate(first)) {
    arena.free(offset, first)
  }

  for _ in 0..16_384 / second { _ = arena.must_allocate(second) }
  expect arena.size == 16_384
}

test "a freed block is kept for its own size while few are unused" {
  var arena = Arena.new()
  offsets = List.filled_by(100, _ => arena.must_allocate(4096))
  arena.free(offsets[0], 4096)
  _ = arena.must_allocate(each(16, 2048, 2052))
  expect arena.allocate(4096) == offsets[0]
}

test "a full arena has no block until one is freed" {
  var arena = Arena.new(max_size: 4096)
  offset = arena.must_allocate(4090)
  expect arena.allocate(1) is none
  arena.free(offset, 4090)
  expect arena.allocate(1) == offset
}
