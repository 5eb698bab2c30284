// A plain version of the order in which suspects are picked. A session is known by its place in the
// table, and one that takes over a place also takes over its position in the round.

import random

data Heir { place: Int, founder: Int }

pub data PlainSuspects {
  suspected: Set<Int> = Set(),
  this_round: List<Int> = [],  // The heaviest is last.
  next_round: List<Int> = [],

  // Those that have been suspects ever since this round began, and their copies, newest first.
  founders: Set<Int> = Set(),
  heirs: List<Heir> = [],

  // The place that the round reached last, and how many of its heirs are still to be picked.
  last_place: Int = 0,
  heirs_left: Int = 0,
  lots: random.Rng = random.new(0),  // The package's seed, so that the two draw alike.
}

pub fn PlainSuspects.add(edit self, place: Int) {
  @suspected.add(place)
  if not @this_round.has(place) { @next_round.push_unique(place) }
}

pub fn PlainSuspects.note_copy(edit self, place: Int, original: Int) {
  if @suspected.has(original) { @add(place) }
  if @founders.has(original) { @heirs.insert(0, Heir { place, founder: original }) }
  if @heirs.first_where(heir => heir.place == original)?.founder is some(founder) {
    @heirs.insert(0, Heir { place, founder })
  }
}

pub fn PlainSuspects.clear(edit self, place: Int) {
  _ = @suspected.swap_remove(place)
  _ = @founders.swap_remove(place)
  @heirs.retain(heir => heir.place != place)
}

pub fn PlainSuspects.pick(edit self, weight_of: fn(Int) -> Int) -> Int? {
  loop {
    family = @heirs.filter(heir => heir.founder == @last_place)
    if @heirs_left > 0 and not family.is_empty() {
      @heirs_left -= 1
      return family[if @heirs_left == 1 { 0 } else { @lots.below(family.size) }].place
    }

    @heirs_left = 0
    if @this_round.is_empty() {
      @this_round = @next_round.take().sorted_by(weight_of)
      @founders = @suspected
      @heirs = []
    }

    @last_place = try @this_round.pop()
    @heirs_left = 2
    if @suspected.has(@last_place) { return @last_place }
  }
}
