// The sessions that may hold dead claims, and the order in which to collect them.
//
// They're picked in rounds, heaviest first. A session that falls under suspicion waits for the next
// round, so one that's heavy and always busy can't keep the light ones waiting for ever. A copy may
// not last that long, so it may also be picked right after its original.

import ./heirs { Heirs }

// An old suspect's suspicion is older than this round, whether it's its own or inherited. Only
// those have heirs, so a session that takes an ended one's slot can't join that one's family.
//
// A removed slot has been collected or ended since it was listed. It stays in its list, to be
// skipped later, so that the lists need no links and never have a slot twice.
type Standing = unlisted | removed | new_suspect | old_suspect

// A round takes these three steps for each slot on its list, and a call may stop after any of them.
//
// A caller who dials again carries on in their newest copy. One who makes several at a time may
// carry on in any, and would always escape a fixed choice, so a second is drawn by lot. Picking all
// the heirs could keep the round going for ever.
type Step = listed_slot | newest_heir_of(u32) | drawn_heir_of(u32)

pub type Suspects {
  standings: List<Standing> = [],
  this_round: List<u32> = [],  // The heaviest is last.
  next_round: List<u32> = [],
  next_step: Step = :listed_slot,
  heirs: Heirs = Heirs.new(),
}
  // No suspect is forgotten.
  claim every slot: u32 {
    if @standings.get(slot) is some(:removed | :new_suspect | :old_suspect) {
      @this_round.has(slot) or @next_round.has(slot)
    }
  }

pub fn Suspects.new() -> Suspects { Suspects {} }

pub fn Suspects.add_slot(edit self) { @standings.push(:unlisted) }

pub fn Suspects.has(self, slot: u32) -> Bool {
  @standings.get(slot) is some(:new_suspect | :old_suspect)
}

pub inline fn Suspects.add(edit self, slot: u32) {
  if @standings[slot] == :unlisted { @next_round.push(slot) }
  if @standings[slot] != :old_suspect { @standings[slot] = :new_suspect }
}

// A new copy has any dead claims that its original has.
pub fn Suspects.note_copy(edit self, slot: u32, original: u32) {
  claim every other: u32 {
    @has(other) == ((old self).has(other) or (other == slot and (old self).has(original)))
  }

  if not @has(original) { return }

  @add(slot)
  if @standings[original] == :old_suspect {
    @standings[slot] = :old_suspect
    @heirs.add(slot, original)
  }
}

pub inline fn Suspects.remove(edit self, slot: u32) {
  claim every other: u32 { @has(other) == (other != slot and (old self).has(other)) }

  if @standings[slot] != :unlisted { @standings[slot] = :removed }
  @heirs.remove(slot)
}

// Removes up to `limit` suspects, and returns them in no particular order. Slots are weighed when
// their round begins.
pub fn Suspects.pick(edit self, limit: Size, weight_of: fn(u32) -> Int) -> List<u32> {
  claim result.size <= limit
  claim if result.size < limit {
    every slot: u32 { not @has(slot) }
  }

  claim every slot: u32 {
    result.has(slot) == ((old self).has(slot) and not @has(slot))
  }

  claim every slot: u32 {
    if @has(slot) { (old self).has(slot) }
  }

  var picked = List<u32>()
  while picked.size < limit {
    match @next_step {
      :listed_slot => {
        if @this_round.is_empty() {
          @begin_round()

          // If the whole round will be picked now, its order makes no difference.
          if @this_round.size > limit - picked.size { @this_round.sort_by_int(weight_of) }
        }

        slot = @this_round.last() else break
        if @has(slot) { @move_to(edit picked, slot) }
        _ = @this_round.pop()
        @standings[slot] = :unlisted
        if @heirs.has_family(slot) { @next_step = :newest_heir_of(slot) }
      }
      :newest_heir_of(founder) => {
        if @heirs.newest_of(founder) is some(heir) { @move_to(edit picked, heir) }
        @next_step = :drawn_heir_of(founder)
      }
      :drawn_heir_of(founder) => {
        if @heirs.draw_from(founder) is some(heir) { @move_to(edit picked, heir) }
        @next_step = :listed_slot
      }
    }
  }

  picked
}

inline fn Suspects.move_to(edit self, edit picked: List<u32>, slot: u32) {
  require @has(slot)

  @remove(slot)
  picked.push(slot)
}

fn Suspects.begin_round(edit self) {
  claim every slot: u32 { @has(slot) == (old self).has(slot) }

  swap(edit @this_round, edit @next_round)
  @heirs.clear()
  for slot in @this_round {
    if @standings[slot] == :new_suspect { @standings[slot] = :old_suspect }
  }
}
