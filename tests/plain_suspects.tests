// A plain version of the order in which suspects are picked. A session is known by its place in the
// table, and one that takes over a place also takes over its turn in the current round.

pub data PlainSuspects {
  suspected: Set<Int> = Set(),
  this_round: List<Int> = [],  // The heaviest is last.
  next_round: List<Int> = [],
}

pub fn PlainSuspects.add(edit self, place: Int) {
  @suspected.add(place)
  if not @this_round.has(place) { @next_round.push_unique(place) }
}

pub fn PlainSuspects.clear(edit self, place: Int) { _ = @suspected.swap_remove(place) }

pub fn PlainSuspects.pick(edit self, weight_of: fn(Int) -> Int) -> Int? {
  loop {
    if @this_round.is_empty() { @this_round = @next_round.take().sorted_by(weight_of) }
    place = try @this_round.pop()
    if @suspected.has(place) { return place }
  }
}
