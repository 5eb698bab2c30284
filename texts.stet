// The store of shared texts. A text stays until its publisher has retired it and its last claim has
// been released.

import ./refusal { Refusal }
import ./tags { Tag }

// Names a shared text. Slots are reused but serial numbers aren't, so an old id finds nothing.
pub type TextId { internal readonly tag: Tag, internal readonly slot: u32, serial: Int }

pub TextId is Equal

type State = published | retired | vacant

type Entry { state: State, serial: Int, claims: Size, text: Text }

pub type TextStore {
  pub readonly tag: Tag,
  entries: List<Entry> = [],
  vacant: List<u32> = [],
  next_serial: Int = 0,
  pub readonly stored_bytes: Size = 0,
  pub readonly retired_bytes: Size = 0,
}
  // Only the slot of a freed text is ever reused, and a freed text has no claims.
  claim every slot in @vacant { slot < @entries.size and @entries[slot].state == :vacant }
  claim every i in 0..@vacant.size {
    every j in 0..i { @vacant[i] != @vacant[j] }
  }
  claim every entry in @entries {
    if entry.state == :vacant { entry.claims == 0 }
  }

  // No call frees or changes a text that's still claimed.
  claim every pub method {
    every slot, before in old @entries {
      if before.claims > 0 and slot < @entries.size and @entries[slot].claims > 0 {
        @entries[slot].text == before.text and @entries[slot].serial == before.serial
      }
    }
  }

pub fn TextStore.new(tag: Tag) -> TextStore { TextStore { tag } }

pub fn TextStore.publish(edit self, take text: Text) -> TextId fails Refusal {
  claim if succeeds {
    @claim_count(result) == 0 and @text_in(result.slot) == old text
  }

  claim every slot: u32 { @claims_in(slot) == (old self).claims_in(slot) }

  slot = @vacant.pop() else { u32.of(@entries.size) else fail :too_many_texts }
  serial = @next_serial
  @next_serial += 1
  @stored_bytes += text.size

  // A text that was cut down still has all its old room.
  text.shrink_to_fit()
  entry = Entry { state: :published, serial, claims: 0, text }
  if slot < @entries.size { @entries[slot] = entry } else { @entries.push(entry) }
  TextId { tag: @tag, slot, serial }
}

pub fn TextStore.retire(edit self, id: TextId) fails Refusal {
  claim every slot: u32 { @claims_in(slot) == (old self).claims_in(slot) }
  claim if succeeds { (@claim_count(id) is none) == (@claims_in(id.slot) == 0) }

  slot = @published_slot(id)
  @entries[slot].state = :retired
  @retired_bytes += @entries[slot].text.size
  @free_if_unused(slot)
}

// Returns none once the text has been freed.
pub fn TextStore.claim_count(self, id: TextId) -> Int? {
  entry = try @entry_for(id)
  if entry.state != :vacant { entry.claims } else { none }
}

// A retired text is refused even if it's still in memory. Otherwise the answer would depend on when
// other sessions happened to be collected.
pub fn TextStore.published_slot(self, id: TextId) -> u32 fails Refusal {
  entry = @entry_for(id) else fail :no_such_text
  if entry.state != :published { fail :no_such_text }
  id.slot
}

inline fn TextStore.entry_for(self, id: TextId) -> read Entry? {
  entry = try @entries.get(id.slot)
  if id.tag == @tag and id.serial == entry.serial { entry } else { none }
}

// A claim keeps its text in its slot, so the holder of a claim needs no serial number.

pub fn TextStore.text_in(self, slot: u32) -> Str { @entries[slot].text }

pub fn TextStore.id_in(self, slot: u32) -> TextId {
  TextId { tag: @tag, slot, serial: @entries[slot].serial }
}

pub fn TextStore.add_claim(edit self, slot: u32) {
  require slot < @entries.size and @entries[slot].state == :published
  claim every other: u32 {
    @claims_in(other) == (old self).claims_in(other) + Int(other == slot)
  }

  @entries[slot].claims += 1
}

// Unlike a new claim, this may be on a retired text, since a copy has to read all that its original
// does.
pub fn TextStore.copy_claim(edit self, slot: u32) {
  require slot < @entries.size and @entries[slot].claims > 0
  claim every other: u32 {
    @claims_in(other) == (old self).claims_in(other) + Int(other == slot)
  }

  @entries[slot].claims += 1
}

pub fn TextStore.release_claim(edit self, slot: u32) {
  require slot < @entries.size and @entries[slot].claims > 0
  claim every other: u32 {
    @claims_in(other) == (old self).claims_in(other) - Int(other == slot)
  }

  // A retired text is freed with its last claim, and no other text is freed.
  claim (@entries[slot].state == :vacant)
    == (old @entries[slot].state == :retired and @entries[slot].claims == 0)

  @entries[slot].claims -= 1
  @free_if_unused(slot)
}

fn TextStore.free_if_unused(edit self, slot: u32) {
  edit entry = @entries[slot]
  if entry.state != :retired or entry.claims > 0 { return }

  @stored_bytes -= entry.text.size
  @retired_bytes -= entry.text.size
  entry.state = :vacant
  entry.text = ""
  @vacant.push(slot)
}

pub spec fn TextStore.claims_in(self, slot: u32) -> Int {
  if slot < @entries.size { @entries[slot].claims } else { 0 }
}

// This id names a text that hasn't been freed.
pub spec fn TextStore.has(self, id: TextId) -> Bool {
  entry = @entries.get(id.slot) else return false
  id.tag == @tag and id.serial == entry.serial and entry.state != :vacant
}

// That text, unless it has been retired.
pub spec fn TextStore.published(self, id: TextId) -> Str? {
  entry = try @entries.get(id.slot)
  if @has(id) and entry.state == :published { entry.text } else { none }
}

// Nothing but its count has changed, unless it had been retired and has now been freed.
spec fn Entry.keeps_text(self, before: Entry) -> Bool {
  self == Entry { ..before, claims: @claims } or (before.state == :retired and @state == :vacant)
}

pub spec fn TextStore.keeps_texts(self, before: TextStore) -> Bool {
  @entries.size == before.entries.size
    and every slot, earlier in before.entries { @entries[slot].keeps_text(earlier) }
}
