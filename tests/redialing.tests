// A dead claim mustn't keep its text, however often callers are copied and their originals ended.

import random
import tinyheaps { Heaps, SessionId, TextId }
import ./helpers { at, drop_claim }

// A new caller takes the original's place in the table.
fn redial(edit heaps: Heaps, edit session: SessionId) {
  redialed = heaps.start_copy(session, at(0s))
  heaps.end(replace(edit session, redialed))
  _ = heaps.start(1, at(0s))
}

test "a caller who keeps dialing again doesn't keep their own dead claim" {
  var heaps = Heaps.new(5s, tag: 0)
  (offer, menu) = (heaps.publish("offer"), heaps.publish("main menu"))
  var a = heaps.start(1, at(0s))
  others = List.filled_by(each(1, 3), _ => heaps.start(1, at(0s)))
  drop_claim(edit heaps, a, offer)
  heaps.retire(offer)
  for collection in 1..=500 {
    redial(edit heaps, edit a)
    for b in others { drop_claim(edit heaps, b, menu) }
    heaps.collect_suspects(limit: 1)
    if collection >= 10 { expect heaps.claim_count(offer) is none }
  }
}

test "a caller who keeps dialing again doesn't keep another's dead claim" {
  var heaps = Heaps.new(5s, tag: 0)
  (offer, menu) = (heaps.publish("offer"), heaps.publish("main menu"))
  var a = heaps.start(1, at(0s))
  b = heaps.start(1, at(0s))
  drop_claim(edit heaps, b, offer)
  heaps.retire(offer)
  for collection in 1..=100 {
    drop_claim(edit heaps, a, menu)
    redial(edit heaps, edit a)
    heaps.collect_suspects(limit: 1)
    if collection >= 10 { expect heaps.claim_count(offer) is none }
  }
}

// What a caller does between one collection and the next.
type Habit =
  | stays
  | redials
  | redials_after_failed_try
  | redials_and_leaves_copy
  | leaves_copy
  | is_replaced_by_redialer

// A session that the caller has left is only ended once they've left more than `lingering`.
data Line {
  session: SessionId,
  habit: Habit,
  menu: TextId?,
  lingering: Size,
  left: Deque<SessionId> = Deque(),
}

fn Line.take_step(edit self, edit heaps: Heaps) {
  if @habit == :is_replaced_by_redialer {
    heaps.end(@session)
    @session = heaps.start(1, at(0s))
  }

  if @menu is some(menu) { drop_claim(edit heaps, @session, menu) }
  match @habit {
    :stays => {}
    :redials | :is_replaced_by_redialer => @redial(edit heaps)
    :redials_after_failed_try => {
      heaps.end(heaps.start_copy(@session, at(0s)))
      @redial(edit heaps)
    }
    :redials_and_leaves_copy => {
      @redial(edit heaps)
      heaps.end(@left.pop_back() else panic("it has just been left"))
      @left.push_back(heaps.start_copy(@session, at(0s)))
    }
    :leaves_copy => @left.push_back(heaps.start_copy(@session, at(0s)))
  }

  while @left.size > @lingering and @left.pop_front() is some(session) { heaps.end(session) }
}

fn Line.redial(edit self, edit heaps: Heaps) {
  @left.push_back(@session)
  @session = heaps.start_copy(@session, at(0s))
}

fn take_step(edit heaps: Heaps, edit lines: [Line], newcomers: Size, limit: Size) {
  for edit line in lines {
    line.take_step(edit heaps)
    for _ in 0..newcomers { _ = heaps.start(1, at(0s)) }
  }

  heaps.collect_suspects(limit)
}

test "no dead claim waits for ever, whatever habits the callers have" (seed: u32) {
  var heaps = Heaps.new(5s, tag: 0), rng = random.new(seed)
  var lines = List.filled_by(rng.between(1, 5), _ => Line {
    session: heaps.start(1, at(0s)),
    habit: Habit.all[rng.below(Habit.all.size)],
    menu: if rng.chance(0.8) { heaps.publish("m".repeat(rng.below(10))) } else { none },
    lingering: rng.below(3),
  })

  // Hanging up, or filling the heap with more claims, would release the dead one anyway.
  holder = rng.below(lines.size)
  lines[holder].menu = none
  if lines[holder].habit == :is_replaced_by_redialer { lines[holder].habit = :redials }

  (newcomers, limit) = (rng.below(3), rng.between(1, 2))
  for _ in 0..rng.below(10) { take_step(edit heaps, edit lines, newcomers, limit) }
  offer = heaps.publish("offer")
  drop_claim(edit heaps, lines[holder].session, offer)
  heaps.retire(offer)

  // Two rounds have to do, unless nothing tells which of the holder's copies will carry on.
  rounds = if lines[holder].habit == :redials_and_leaves_copy { 50 } else { 2 }
  longest_round = 3 * lines.sum(line => line.lingering + 1)
  for _ in 0..rounds * longest_round {
    if heaps.claim_count(offer) is not none { take_step(edit heaps, edit lines, newcomers, limit) }
  }

  expect heaps.claim_count(offer) is none
}
