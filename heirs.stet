// The copies that have inherited a suspect's claims during this round.
//
// A family's founder is a suspect that the round has yet to reach. Its heirs are its copies, and
// their copies, until they're collected or ended. The family lasts even if its founder ends.

import random

// A family's heirs are linked in the order that they were made.
type Heir { founder: u32, older: u32?, newer: u32? = none }

pub type Heirs {
  by_slot: Map<u32, Heir> = Map(),
  newest_by_founder: Map<u32, u32> = Map(),
  lots: random.Rng = random.new(0),
}

pub fn Heirs.new() -> Heirs { Heirs {} }

pub fn Heirs.add(edit self, slot: u32, original: u32) {
  founder = @by_slot.get(original)?.founder else original
  older = @newest_by_founder.put(founder, slot)
  if older is some(neighbor) { @by_slot[neighbor].newer = slot }
  @by_slot[slot] = Heir { founder, older }
}

// Does nothing if the slot isn't an heir.
pub inline fn Heirs.remove(edit self, slot: u32) {
  if not @by_slot.is_empty() { @unlink(slot) }
}

// Ends all the families, since a new round lists every suspect.
pub fn Heirs.clear(edit self) {
  @by_slot = Map()
  @newest_by_founder = Map()
}

// There are usually no heirs at all, and then this needs no lookup.
pub inline fn Heirs.has_family(self, founder: u32) -> Bool {
  not @by_slot.is_empty() and @newest_by_founder.has(founder)
}

pub fn Heirs.newest_of(self, founder: u32) -> u32? { @newest_by_founder.get(founder) }

// Draws one of this founder's heirs by lot.
pub fn Heirs.draw_from(edit self, founder: u32) -> u32? {
  var family: List<u32> = [try @newest_of(founder)]
  while @by_slot[family[family.size - 1]].older is some(older) { family.push(older) }
  family[@lots.below(family.size)]
}

fn Heirs.unlink(edit self, slot: u32) {
  Heir { founder, older, newer } = @by_slot.swap_remove(slot) else return
  if older is some(neighbor) { @by_slot[neighbor].newer = newer }
  if newer is some(neighbor) {
    @by_slot[neighbor].older = older
  } else if older is some(newest) {
    @newest_by_founder[founder] = newest
  } else {
    @newest_by_founder.swap_remove(founder)
  }
}
