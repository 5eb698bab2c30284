// The sessions that may hold dead claims, and the order in which to collect them.
//
// They're picked in rounds, heaviest first. A session that falls under suspicion waits for the next
// round, so one that's heavy and always busy can't keep the light ones waiting for ever.

// A cleared slot has been collected or ended since it was listed. It stays in its list, to be
// skipped later, so that the lists need no links and never have a slot twice.
type Standing = unlisted | suspect | cleared

pub type Suspects {
  standings: List<Standing> = [],
  this_round: List<u32> = [],  // The heaviest is last.
  next_round: List<u32> = [],
}
  // No suspect is forgotten.
  claim every slot: u32 {
    if @standings.get(slot) is some(:suspect | :cleared) {
      @this_round.has(slot) or @next_round.has(slot)
    }
  }

pub fn Suspects.new() -> Suspects { Suspects {} }

pub fn Suspects.add_slot(edit self) { @standings.push(:unlisted) }

pub fn Suspects.has(self, slot: u32) -> Bool { @standings.get(slot) == :suspect }

pub inline fn Suspects.add(edit self, slot: u32) {
  if @standings[slot] == :unlisted { @next_round.push(slot) }
  @standings[slot] = :suspect
}

pub fn Suspects.clear(edit self, slot: u32) {
  if @standings[slot] == :suspect { @standings[slot] = :cleared }
}

// Removes up to `limit` suspects, and returns them in no particular order. Slots are weighed when
// their round begins.
pub fn Suspects.pick(edit self, limit: Size, weight_of: fn(u32) -> Int) -> List<u32> {
  claim result.size <= limit
  claim if result.size < limit {
    every slot: u32 { not @has(slot) }
  }

  claim every slot: u32 {
    result.has(slot) == ((old self).has(slot) and not @has(slot))
  }

  claim every slot: u32 {
    if @has(slot) { (old self).has(slot) }
  }

  var picked = List<u32>()
  while picked.size < limit {
    if @this_round.is_empty() {
      swap(edit @this_round, edit @next_round)

      // If the whole round will be picked now, its order makes no difference.
      if @this_round.size > limit - picked.size { @this_round.sort_by_int(weight_of) }
    }

    slot = @this_round.pop() else break
    if replace(edit @standings[slot], :unlisted) == :suspect { picked.push(slot) }
  }

  picked
}
