// A heap's claims on shared texts. Each links to the next, so that they can all be counted or
// released without a scan of the heap, whether they're dead or alive.

part of heap

// Gives the address of each claim from `held` on, and the slot of its text.
type ClaimWalk { block: [u8], held: Address }

ClaimWalk is Iterator {
  inline fn next(edit self) -> (Address, u32)? {
    if @held == end_of_chain { return none }
    held = @held
    @held = words.load(@block, link_of(held))
    (held, text_slot_in(@block, held))
  }
}

inline fn walk_claims(block: [u8], first: Address) -> ClaimWalk { ClaimWalk { block, held: first } }

inline fn text_slot_in(block: [u8], held: Address) -> u32 { words.load(block, held) }

// Where a claim keeps the address of the next.
inline fn link_of(held: Address) -> Int { Int(held) + word_bytes }

pub fn SessionHeap.has_claims(self) -> Bool { @tally.first_claim != end_of_chain }

pub fn SessionHeap.text_slot(self, held: Address) -> u32 { text_slot_in(@memory.block(), held) }

// The count goes up only once the claim exists, so a full heap can't leak one.
pub inline fn SessionHeap.new_claim(edit self, edit store: TextStore, slot: u32) -> Address
    fails Refusal {
  claim @memory.keeps_others(old @memory)
  claim if succeeds {
    @has_made(old self, :text_claim, result)
  } else {
    @has_only_run_out(old self)
  }

  claim @counts_in_step(old self, store, old store)
  claim if succeeds { @word(result) == slot }

  held = @allocate(:text_claim, 2 * word_bytes)
  @store(held, slot)
  @store(link_of(held), @tally.first_claim)
  @tally.first_claim = held
  @holdings = proof_only(Inventory { ..@holdings, chain: @holdings.chain.with_claim(held, slot) })
  proof if (old self).is_well_formed() { claim_is_added(old self, self, held, slot) }
  @tally.claimed_bytes = plus_text(@tally.claimed_bytes, store.text_in(slot))
  store.add_claim(slot)
  held
}

fn plus_text(claimed_bytes: u32, text: Str) -> u32 {
  u32(min(Int(claimed_bytes) + text.size, Int(u32.max_value())))
}

// Releases the claims that weren't copied, and chains together the copies of the rest.
fn sweep_claims(
  block: [u8],
  edit survivors: [u8],
  edit tally: Tally,
  edit store: TextStore,
  moved: ProofOnly<Moves>,
  edit chain: ProofOnly<Chain>,
) {
  spec is_sound = can_sweep(block, old survivors, old tally.first_claim, moved, old chain)

  claim if is_sound {
    chain.is_in(survivors, tally.first_claim) and chain.has_only_claims_of(moved.to)
  }

  claim store.keeps_texts(old store)
  claim if is_sound { chain.has_all_claims_of(moved.to) }
  claim if is_sound {
    only_links_differ(moved.to, old survivors, survivors, survivors.size)
  }

  claim if is_sound {
    every text: u32 {
      store.claims_in(text) - chain.claims_on(text)
        == (old store).claims_in(text) - (old chain).claims_on(text)
    }
  }

  var first_live = end_of_chain, released_bytes = 0
  spec all = chain
  spec var left = all.claims.size
  chain = proof_only(Chain {})
  for (held, slot) in walk_claims(block, tally.first_claim) {
    invariant if is_sound {
      0 <= left <= all.claims.size and _rest.held == all.link_below(left)
    }

    invariant if is_sound {
      chain.is_in(survivors, first_live) and chain.has_only_claims_of(moved.to)
    }

    invariant if is_sound { has_swept(all, left, moved, chain) }
    invariant if is_sound {
      only_links_differ(moved.to, old survivors, survivors, survivors.size)
    }

    invariant if is_sound {
      every text: u32 {
        store.claims_in(text) - chain.claims_on(text) - all.claims_below(left, text)
          == (old store).claims_in(text) - all.claims_on(text)
      }
    }

    spec left -= 1
    header = words.load(block, Int(held) - word_bytes)
    proof if is_sound {
      claim_is_still_readable(block, moved, all, old tally.first_claim, left)
    }

    if layout.is_forwarding_address(header) {
      survivor = layout.address_in(header)
      spec unlinked = survivors
      words.store(edit survivors, link_of(survivor), first_live)
      proof if is_sound {
        survivor_is_swept(all, left, moved, chain, survivor, slot)
        survivor_is_linked(moved.to, chain, unlinked, survivors, first_live, survivor, slot)
      }

      chain = proof_only(chain.with_claim(survivor, slot))
      first_live = survivor
    } else {
      released_bytes += store.text_in(slot).size
      store.release_claim(slot)
    }
  }

  prove if is_sound { left == 0 }
  tally.first_claim = first_live
  tally.claimed_bytes = if tally.claimed_bytes < u32.max_value() {
    u32(Int(tally.claimed_bytes) - released_bytes)
  } else {
    claimed_bytes_from(first_live, survivors, store)  // The sum had stopped, so it's made again.
  }
}

fn claimed_bytes_from(first_claim: Address, block: [u8], store: TextStore) -> u32 {
  var sum: u32 = 0
  for (_, slot) in walk_claims(block, first_claim) { sum = plus_text(sum, store.text_in(slot)) }

  sum
}

// Counts every claim once more, for a heap that has just been copied. That includes the dead ones,
// since the copy will release those too.
pub fn SessionHeap.copy_claims(self, edit store: TextStore) {
  claim store.keeps_texts(old store)
  claim if @is_well_formed() {
    every text: u32 {
      store.claims_in(text) == (old store).claims_in(text) + @holdings.chain.claims_on(text)
    }
  }

  spec all = @holdings.chain
  spec var left = all.claims.size
  for (_, slot) in walk_claims(@memory.block(), @tally.first_claim) {
    invariant if @is_well_formed() {
      0 <= left <= all.claims.size and _rest.held == all.link_below(left) and every text: u32 {
        store.claims_in(text) + all.claims_below(left, text)
          == (old store).claims_in(text) + all.claims_on(text)
      }
    }

    spec left -= 1
    store.copy_claim(slot)
  }
}

// Releases every claim, dead or alive. It also frees the block.
pub fn SessionHeap.release(edit self, edit store: TextStore) {
  claim store.keeps_texts(old store)
  claim @memory.keeps_others(old @memory) and not @memory.is_own_list
  claim if (old self).is_well_formed() {
    every text: u32 {
      store.claims_in(text) == (old store).claims_in(text) - @holdings.chain.claims_on(text)
    }
  }

  spec all = @holdings.chain
  spec var left = all.claims.size
  for (_, slot) in walk_claims(@memory.block(), @tally.first_claim) {
    invariant if (old self).is_well_formed() {
      0 <= left <= all.claims.size and _rest.held == all.link_below(left) and every text: u32 {
        store.claims_in(text) - all.claims_below(left, text)
          == (old store).claims_in(text) - all.claims_on(text)
      }
    }

    spec left -= 1
    store.release_claim(slot)
  }

  @tally.first_claim = end_of_chain
  @memory.free()
}
