// The copies that have inherited a suspect's claims during this round.
//
// A family's founder is a session whose turn in the round is still to come. Its heirs are its
// copies, and their copies, until they're collected or ended. Two of them are picked after the
// founder, even if that has ended. Picking them all could keep the round going for ever.

import random

// A family's heirs are linked in the order that they were made.
type Heir { founder: u32, older: u32?, newer: u32? = none }

// A caller who dials again carries on in their newest copy. One who makes several at a time may
// carry on in any, and would always escape a fixed choice, so the second is drawn by lot.
type Pick = newest(u32) | by_lot(u32)

pub type Heirs {
  by_slot: Map<u32, Heir> = Map(),
  newest_by_founder: Map<u32, u32> = Map(),
  next_pick: Pick? = none,
  lots: random.Rng = random.new(0),
}

pub fn Heirs.new() -> Heirs { Heirs {} }

pub fn Heirs.add(edit self, slot: u32, original: u32) {
  founder = @by_slot.get(original)?.founder else original
  older = @newest_by_founder.put(founder, slot)
  if older is some(neighbor) { @by_slot[neighbor].newer = slot }
  @by_slot[slot] = Heir { founder, older }
}

// Does nothing if the slot isn't an heir.
pub inline fn Heirs.remove(edit self, slot: u32) {
  if not @by_slot.is_empty() { @unlink(slot) }
}

// Ends all the families, since each suspect gets a turn of its own in a new round.
pub fn Heirs.clear(edit self) {
  @by_slot = Map()
  @newest_by_founder = Map()
}

pub inline fn Heirs.begin_turn(edit self, founder: u32) {
  if not @by_slot.is_empty() { @next_pick = :newest(founder) }
}

// Returns none once the family has had its turn.
pub inline fn Heirs.pick(edit self) -> u32? {
  match try @next_pick.take() {
    :newest(founder) => {
      newest = try @newest_by_founder.get(founder)
      @next_pick = :by_lot(founder)
      newest
    }
    :by_lot(founder) => @draw_from(founder)
  }
}

fn Heirs.draw_from(edit self, founder: u32) -> u32? {
  var family: List<u32> = [try @newest_by_founder.get(founder)]
  while @by_slot[family[family.size - 1]].older is some(older) { family.push(older) }
  family[@lots.below(family.size)]
}

fn Heirs.unlink(edit self, slot: u32) {
  Heir { founder, older, newer } = @by_slot.swap_remove(slot) else return
  if older is some(neighbor) { @by_slot[neighbor].newer = newer }
  if newer is some(neighbor) {
    @by_slot[neighbor].older = older
  } else if older is some(newest) {
    @newest_by_founder[founder] = newest
  } else {
    @newest_by_founder.swap_remove(founder)
  }
}
