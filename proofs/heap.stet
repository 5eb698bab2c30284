// Why each change leaves a heap well formed.

part of heap

proof fn field_is_written(
  before: SessionHeap,
  after: SessionHeap,
  record: Address,
  field: Int,
  word: Word,
) {
  require before.is_well_formed(),
    before.objects().is_field(record, field),
    before.objects().is_value(word)
  require identical(after.holdings, before.holdings), after.tally == before.tally
  require words.has_stored(before.memory.contents(), after.memory.contents(), field, word)
  claim after.is_well_formed()

  objects = before.objects()
  prove every object: Int {
    if objects.has(object) and object != record {
      not object - word_bytes <= field < objects.end(object)
    }
  }

  prove objects.has_headers_in(after.memory.contents())
  prove objects.has_values_in(after.memory.contents())
}

proof fn object_is_added(before: SessionHeap, after: SessionHeap, kind: Kind, object: Address) {
  spec chain = before.holdings.chain

  require before.is_well_formed(),
    after.has_added(before, kind, object),
    after.objects().header(object).suits_its_kind()
  require every at: Int {
    if after.objects().is_field(object, at) { after.word(at) == layout.nothing }
  }

  claim after.objects().describes(after.memory.contents(), after.tally.used)
  claim chain.is_in(after.memory.contents(), before.tally.first_claim)
    and chain.has_only_claims_of(after.objects())
  claim kind == :text_claim or chain.has_all_claims_of(after.objects())

  shape.new_object_fills(before.objects(), before.tally.used, after.objects().header(object))
  prove not before.objects().has(object)
}

proof fn claim_is_added(before: SessionHeap, after: SessionHeap, held: Address, text: u32) {
  require before.is_well_formed(),
    after.has_added(before, :text_claim, held),
    after.objects().header(held).suits_its_kind()
  require after.word(held) == text, after.word(held + word_bytes) == before.tally.first_claim
  require identical(after.holdings.chain, before.holdings.chain.with_claim(held, text)),
    after.tally.first_claim == held
  claim after.is_well_formed()

  object_is_added(before, after, :text_claim, held)
  prove not before.holdings.chain.claims.has(held)
}
