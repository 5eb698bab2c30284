// Why each change leaves a heap well formed.

part of heap

proof fn field_is_written(
  before: SessionHeap,
  after: SessionHeap,
  record: Address,
  field: Int,
  word: Word,
) {
  require after.has_written(before, record, field, word)
  claim after.is_well_formed()

  objects = before.objects()
  prove every object: Int {
    if objects.has(object) and object != record {
      not object - word_bytes <= field < objects.end(object)
    }
  }

  prove objects.has_headers_in(after.memory.contents())
  prove objects.has_values_in(after.memory.contents())
}

proof fn object_is_added(before: SessionHeap, after: SessionHeap, kind: Kind, object: Address) {
  spec chain = before.holdings.chain

  require before.is_well_formed(),
    after.has_added(before, kind, object),
    after.objects().header(object).suits_its_kind()
  require every at: Int {
    if after.objects().is_field(object, at) { after.word(at) == layout.nothing }
  }

  claim after.objects().describes(after.memory.contents(), after.tally.used)
  claim chain.is_in(after.memory.contents(), before.tally.first_claim)
    and chain.has_only_claims_of(after.objects())
  claim kind == :text_claim or chain.has_all_claims_of(after.objects())

  shape.new_object_fills(before.objects(), before.tally.used, after.objects().header(object))
  prove not before.objects().has(object)
}

proof fn claim_is_added(before: SessionHeap, after: SessionHeap, held: Address, text: u32) {
  require before.is_well_formed(),
    after.has_added(before, :text_claim, held),
    after.objects().header(held).suits_its_kind()
  require after.word(held) == text, after.word(held + word_bytes) == before.tally.first_claim
  require identical(after.holdings.chain, before.holdings.chain.with_claim(held, text)),
    after.tally.first_claim == held
  claim after.is_well_formed()

  object_is_added(before, after, :text_claim, held)
  prove not before.holdings.chain.claims.has(held)
}

pub proof fn adding_loses_no_path(
  before: SessionHeap,
  after: SessionHeap,
  kind: Kind,
  object: Address,
) {
  require before.is_well_formed(), after.has_added(before, kind, object)
  claim every group: SpecSet<Int> {
    if after.is_closed(group) { before.is_closed(group) }
  }

  claim not before.objects().has(object)
}

// What was overwritten leads nowhere, so a group that's closed now was closed with that added.
pub proof fn write_drops_no_claim(
  before: SessionHeap,
  after: SessionHeap,
  record: Address,
  field: Int,
  word: Word,
) {
  spec previous = before.word(field)

  require after.has_written(before, record, field, word), before.has_no_dead_claim()
  require not layout.is_reference(previous) or layout.kind_of(previous) is :bytes | :big_number

  claim after.has_no_dead_claim()

  lost = if layout.is_reference(previous) { layout.address_in(previous) } else { 0 }
  prove not before.objects().is_a(:record, lost) and not before.objects().is_a(:text_claim, lost)
  prove every group: SpecSet<Int> {
    if after.is_closed(group) { before.is_closed(group.with_key(lost)) }
  }
}

// Sweeping the claims

spec fn can_sweep(block: [u8], survivors: [u8], first: Address, moved: Moves, all: Chain) -> Bool {
  Inventory { objects: moved.from, chain: all }.describes(moved.before, moved.used, first)
    and moved.is_one_to_one()
    and moved.is_forwarded_in(block)
    and moved.to.fills(survivors.size)
    and every held: Int {
      if moved.to.is_a(:text_claim, held) {
        word_at(survivors, held) == word_at(moved.before, moved.original_of(held))
      }
    }
}

spec fn only_links_differ(objects: Shape, before: [u8], after: [u8], used: Int) -> Bool {
  every at: Int {
    if at % word_bytes == 0
        and at + word_bytes <= used
        and not objects.is_a(:text_claim, at - word_bytes) {
      word_at(after, at) == word_at(before, at)
    }
  }
}

// Of all the claims that were copied, the new chain has those from `left` on.
spec fn has_swept(all: Chain, left: Int, moved: Moves, kept: Chain) -> Bool {
  every n in 0..all.claims.size {
    survivor = moved.copy_of(all.claims[n])
    survivor == 0 or kept.claims.has(survivor) == (n >= left)
  }
}

proof fn claim_is_still_readable(block: [u8], moved: Moves, all: Chain, first: Address, n: Int) {
  spec held = all.link_below(n + 1)
  spec header = word_at(block, held - word_bytes)

  require Inventory { objects: moved.from, chain: all }.describes(moved.before, moved.used, first)
  require moved.is_one_to_one(), moved.is_forwarded_in(block), 0 <= n < all.claims.size

  claim word_at(block, held) == all.texts[n]
    and word_at(block, held + word_bytes) == all.link_below(n)
  claim layout.is_forwarding_address(header) == (moved.copy_of(held) != 0)
  claim if layout.is_forwarding_address(header) { layout.address_in(header) == moved.copy_of(held) }

  prove moved.from.is_a(:text_claim, held) and moved.from.end(held) == held + 2 * word_bytes
}

proof fn survivor_is_swept(
  all: Chain,
  n: Int,
  moved: Moves,
  kept: Chain,
  survivor: Address,
  text: u32,
) {
  require 0 <= n < all.claims.size, has_swept(all, n + 1, moved, kept), moved.is_one_to_one()
  require every other in 0..all.claims.size { other == n or all.claims[other] != all.claims[n] }
  require survivor == moved.copy_of(all.claims[n]), survivor != 0
  claim has_swept(all, n, moved, kept.with_claim(survivor, text)) and not kept.claims.has(survivor)
}

proof fn survivor_is_linked(
  objects: Shape,
  kept: Chain,
  before: [u8],
  after: [u8],
  first: Address,
  survivor: Address,
  text: u32,
) {
  require objects.fills(before.size), kept.is_in(before, first), kept.has_only_claims_of(objects)
  require objects.is_a(:text_claim, survivor),
    not kept.claims.has(survivor),
    word_at(before, survivor) == text
  require words.has_stored(before, after, survivor + word_bytes, first)
  claim kept.with_claim(survivor, text).is_in(after, survivor)
}

// Finishing a collection

proof fn survivors_are_a_heap(moved: Moves, copied: [u8], block: [u8], used: u32) {
  spec objects = moved.to

  require objects.fills(used), objects.has_headers_in(copied), objects.has_no_garbage(copied, used)
  require moved.is_faithful(copied, used), only_links_differ(objects, copied, block, used)
  require used <= block.size <= max_heap_bytes

  claim objects.describes(block, used)
    and objects.has_no_garbage(block, used)
    and moved.is_faithful(block, used)

  prove every object: Int {
    every at: Int {
      if objects.has(object)
          and object - word_bytes <= at < objects.end(object)
          and objects.is_a(:text_claim, at - word_bytes) {
        at == object + word_bytes
      }
    }
  }

  prove moved.has_contents_in(block, used)
  prove objects.has_values_in(block)
  prove every group: SpecSet<Int> {
    if objects.is_closed(block, used, group) { objects.is_closed(copied, used, group) }
  }
}

proof fn resizing_keeps_live_part(
  before: SessionHeap,
  collected: SessionHeap,
  after: SessionHeap,
  moved: Moves,
) {
  require collected.is_live_part_of(before, moved), after.has_same_words(collected)
  require identical(after.holdings, collected.holdings), after.tally == collected.tally
  require after.tally.used <= after.memory.capacity <= max_heap_bytes
  claim after.is_live_part_of(before, moved)

  inventory.only_used_words_matter(
    after.holdings,
    collected.memory.contents(),
    after.memory.contents(),
    after.tally.used,
    after.tally.first_claim,
  )
}
