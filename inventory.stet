// All that a heap holds: its objects, and its chain of claims. Only claims use this.

import ./layout { Address, end_of_chain, word_bytes }
import ./shape { Shape }
import ./words { word_at }

// Each claim's address, and the slot of its text. The chain starts with the last of these.
pub spec data Chain { claims: List<Address> = [], texts: List<u32> = [] }

pub spec fn Chain.with_claim(self, held: Address, text: u32) -> Chain {
  Chain { claims: @claims + [held], texts: @texts + [text] }
}

pub spec fn Chain.link_below(self, n: Int) -> Address { @claims.get(n - 1) else end_of_chain }

// This counts dead claims too.
pub spec fn Chain.claims_on(self, text: u32) -> Int { @texts.count(slot => slot == text) }

pub spec fn Chain.claims_below(self, n: Int, text: u32) -> Int {
  require 0 <= n <= @texts.size

  @texts[..n].count(slot => slot == text)
}

// Following the links from `first` finds just these claims, each once.
pub spec fn Chain.is_in(self, bytes: [u8], first: Address) -> Bool {
  @texts.size == @claims.size
    and first == @link_below(@claims.size)
    and (every n in 0..@claims.size {
      word_at(bytes, @claims[n]) == @texts[n]
        and word_at(bytes, @claims[n] + word_bytes) == @link_below(n)
    })
    and every n in 0..@claims.size {
      every earlier in 0..n { @claims[earlier] != @claims[n] }
    }
}

pub spec fn Chain.has_only_claims_of(self, objects: Shape) -> Bool {
  every held in @claims { objects.is_a(:text_claim, held) }
}

pub spec fn Chain.has_all_claims_of(self, objects: Shape) -> Bool {
  every object: Address {
    if objects.is_a(:text_claim, object) { @claims.has(object) }
  }
}

pub spec data Inventory { objects: Shape = Shape {}, chain: Chain = Chain {} }

pub spec fn Inventory.describes(self, bytes: [u8], used: Int, first_claim: Address) -> Bool {
  @objects.describes(bytes, used)
    and @chain.is_in(bytes, first_claim)
    and @chain.has_only_claims_of(@objects)
    and @chain.has_all_claims_of(@objects)
}

// What's in a heap's spare room makes no difference.
pub proof fn only_used_words_matter(
  held: Inventory,
  before: [u8],
  after: [u8],
  used: u32,
  first_claim: Address,
) {
  require held.describes(before, used, first_claim), words.are_same_below(before, after, used)
  require used <= after.size <= layout.max_heap_bytes
  claim held.describes(after, used, first_claim)
  claim if held.objects.has_no_garbage(before, used) { held.objects.has_no_garbage(after, used) }
}
