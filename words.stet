// Reads and writes a heap a word at a time, so that proofs about objects needn't look at bytes.

import ./layout { word_bytes }

pub inline fn load(bytes: [u8], at: Int) -> u32 {
  claim result == word_at(bytes, at)

  bytes.load_le32(at)
}

pub inline fn store(edit bytes: [u8], at: Int, word: u32) {
  claim has_stored(old bytes, bytes, at, word)

  bytes.store_le32(at, word)
}

pub inline fn load_pair(bytes: [u8], at: Int) -> u64 {
  claim result == pair_at(bytes, at)

  bytes.load_le64(at)
}

pub inline fn store_pair(edit bytes: [u8], at: Int, pair: u64) {
  claim are_same_below(old bytes, bytes, at) and pair_at(bytes, at) == pair

  bytes.store_le64(at, pair)
}

pub inline fn clear(edit bytes: [u8], start: Int, end: Int) {
  claim are_same_below(old bytes, bytes, start)
  claim every at: Int {
    if start <= at <= end - word_bytes { word_at(bytes, at) == 0 }
  }

  bytes[start..end].fill(0)
}

pub inline fn copy_in(edit bytes: [u8], start: Int, source: [u8]) {
  claim are_same_below(old bytes, bytes, start) and appears_at(bytes, source, start)

  bytes[start..start + source.size].copy_from(source)
}

pub spec fn word_at(bytes: [u8], at: Int) -> u32 {
  opaque

  if 0 <= at <= bytes.size - word_bytes { bytes.load_le32(at) } else { 0 }
}

pub spec fn pair_at(bytes: [u8], at: Int) -> Int {
  word_at(bytes, at) + word_at(bytes, at + word_bytes) * (1 << 32)
}

// Only this word has changed.
pub spec fn has_stored(before: [u8], after: [u8], at: Int, word: u32) -> Bool {
  after.size == before.size and word_at(after, at) == word and every other: Int {
    at - word_bytes < other < at + word_bytes or word_at(after, other) == word_at(before, other)
  }
}

pub spec fn are_same_below(before: [u8], after: [u8], end: Int) -> Bool {
  every at: Int {
    if at + word_bytes <= end { word_at(after, at) == word_at(before, at) }
  }
}

pub proof fn same_bytes_are_same_words(before: [u8], after: [u8], end: Int) {
  claim if 0 <= end <= min(before.size, after.size) and before[..end] == after[..end] {
    are_same_below(before, after, end)
  }
}
