test "a block keeps its bytes as it's resized, and leaves its neighbor's alone" {
  // With no room in the arena, even small blocks get their own lists.
  var memory = Memory.new(Arena.new(max_size: each(4096, 1 << 20)))
  memory.open_new(20)
  memory.block().fill(1)
  neighbor = memory.offset

  memory.open_new(each(12, 256, 8192, 32_768))
  memory.block().fill(2)
  for capacity in [u32(256), 12, 4096, 4100, 16_384, 4100, 16, 8192, 16_388, 65_536, 256] {
    memory.resize(capacity, kept: 12)
    expect memory.block().size == capacity and memory.block()[..12].all(byte => byte == 2)
    memory.block()[12..].fill(3)
  }

  memory.free()
  memory.open(neighbor, 20)
  expect memory.block().all(byte => byte == 1)
}
