// How objects are laid out in a session's heap.
//
// An object is a header of 32 bits and then a body, padded to a whole number of words. Its address
// is the offset of its body, so addresses stay valid when the heap's block is replaced, and are
// never 0.
//
//     a field     0                               nothing
//                 | kind  | address        |00|   a reference
//                 | number                  |1|   a number that fits in 31 bits
//     a header    | body size       | kind  |1|
//                 | kind  | address        |00|   during a collection, a reference to its copy
//
// A reference repeats its object's kind, so that reading a field needn't wait for the header.

pub const word_bytes = 4

// A header has 29 bits for a size.
pub const max_heap_bytes = 1 << 29

pub type BodySize = Int where 0 <= it < max_heap_bytes
pub type SmallNumber = Int where -(1 << 30) <= it < 1 << 30

// What a field holds.
pub type Word = u32

pub type Address = u32

pub const nothing: Word = 0

// The root record is always the first object, so its address needn't be stored.
pub const root: Address = 4

pub const end_of_chain: Address = 0

// A record's body is its fields. A big number's is 64 bits. A claim's is the slot of its text, and
// then the address of the heap's next claim, or 0.
pub type Kind = record | bytes | big_number | text_claim

pub fn header_for(kind: Kind, size: BodySize) -> u32 {
  claim kind_in(result) == kind and body_size_in(result) == size
  claim not is_forwarding_address(result)

  (u32(size) << 3) | (u32(Int(kind)) << 1) | 1
}

pub fn kind_in(header: u32) -> Kind { kind_numbered((header >> 1) & 3) }

inline fn kind_numbered(number: u32) -> Kind {
  match number {
    0 => :record
    1 => :bytes
    2 => :big_number
    else => :text_claim
  }
}

pub fn body_size_in(header: u32) -> BodySize { Int(header >> 3) }

pub fn is_forwarding_address(header: u32) -> Bool { (header & 1) == 0 }

// The bytes that an object takes, with its header and padding.
pub fn object_size(body_size: BodySize) -> Int {
  claim result % word_bytes == 0 and 0 <= result - word_bytes - body_size < word_bytes

  word_bytes + body_size.round_up(word_bytes)
}

pub fn word_for(number: SmallNumber) -> Word {
  claim is_number(result) and not is_reference(result) and number_in(result) == number

  (u32.wrap(number) <<% 1) | 1
}

pub fn number_in(word: Word) -> Int { Int(i32.wrap(word)) >> 1 }

pub fn is_number(word: Word) -> Bool { (word & 1) == 1 }

pub fn is_reference(word: Word) -> Bool { word != nothing and not is_number(word) }

pub fn reference_to(kind: Kind, address: Address) -> Word {
  claim if 0 < address <= max_heap_bytes and address % word_bytes == 0 {
    is_reference(result) and kind_of(result) == kind and address_in(result) == address
  }

  (u32(Int(kind)) << 30) | address
}

pub inline fn kind_of(reference: Word) -> Kind { kind_numbered(reference >> 30) }

pub fn address_in(reference: Word) -> Address { reference & ((1 << 30) - 1) }

// A reference of the same kind, to another address.
pub fn with_address(reference: Word, address: Address) -> Word {
  claim if 0 < address < 1 << 30 and address % word_bytes == 0 {
    is_reference(result) and kind_of(result) == kind_of(reference) and address_in(result) == address
  }

  (reference & (3 << 30)) | address
}

// This is one test, where `is_reference` and `kind_of` would take two.
pub inline fn refers_to(word: Word, kind: Kind) -> Bool {
  claim result == (is_reference(word) and kind_of(word) == kind)

  (word & 0xc000_0001) == u32(Int(kind)) << 30 and word != nothing
}

// What a big number or a claim takes, with its header.
pub const fixed_object_bytes = 3 * word_bytes

pub inline fn has_fixed_size(reference: Word) -> Bool {
  claim result == (kind_of(reference) is :big_number | :text_claim)

  reference >= 1 << 31
}
