// A small copying heap for each of many sessions, and one counted store for the long texts that
// they share.
//
// Ids and references are only meaningful to the Heaps that made them, and carry its tag.
//
// This file has the public calls. slot_work.stet and turn_work.stet have the steps behind them, and
// rules.stet has the terms that their claims use.

pub module

import ./collector { Collector }
import ./deadlines { Deadlines }
import ./heap { HeapState }
import ./idle { IdleQueue }
import ./layout { max_heap_bytes }
import ./memory { Memory }
import ./refusal
import ./sessions { Sessions }
import ./suspects { Suspects }
import ./tags
import ./texts
import ./turns

part rules, slot_work, turn_work

pub type Refusal = refusal.Refusal
pub type Tag = tags.Tag
pub type TextId = texts.TextId
pub type Turn = turns.Turn
pub type Value = turns.Value
pub type Record = turns.Record
pub type Blob = turns.Blob
pub type Claim = turns.Claim
pub type SessionId = sessions.SessionId
pub type TimeoutReason = deadlines.TimeoutReason

const unlimited: Size = 1 << 56

pub unique type Heaps {
  table: Sessions,

  // This holds the shared texts, and the one heap that's open.
  current: Turn,
  collector: Collector = Collector.new(),
  idle: IdleQueue,
  deadlines: Deadlines,
  suspects: Suspects = Suspects.new(),
  pub readonly session_count: Size = 0,
}
  // No session's block is free space, so none can be given to another.
  claim @table.fits(@current.heap.memory)

  // The count is exact, so the arena is only let go when nobody is in it.
  claim @session_count == @table.live_count()

  // An ended session is never packed or collected.
  claim every slot: u32 {
    if @idle.is_queued(slot) or @suspects.has(slot) { @table.is_live(slot) }
  }

  // The limits run for just the sessions that are there, and from times that have been given.
  claim every slot: u32 { @deadlines.has(slot) == @table.is_live(slot) }
  claim @deadlines.all_began_by(@idle.latest)

  // No call changes a limit. Those that add, move or remove a deadline have claims of their own.
  claim every pub method {
    @deadlines.silence.limit == old @deadlines.silence.limit
      and @deadlines.call.limit == old @deadlines.call.limit
  }

  claim every pub method except [start, start_copy, turn, end, time_out] {
    identical(@deadlines, old @deadlines)
  }

  // Only the time of a start, a copy or a turn counts as given.
  claim every pub method except [start, start_copy, turn] { @idle.latest == old @idle.latest }

  // Every call keeps the rules that `is_valid` lists. proved.stet shows that for a turn.
  claim every pub method except [turn] {
    if (old self).is_valid() { @is_valid() }
  }

  // A text stays as it was published until it's retired. proved.stet shows that for a turn.
  claim every pub method except [publish, retire, turn] { @keeps_texts(old self) }

  // No call brings an ended session's id back.
  claim every pub method { @table.has_revived_no_id(old @table) }

  // Nor an old reference. proved.stet shows that for a turn, and `time_out` has a claim of its own.
  claim every pub method except [turn, time_out] { @current.number == old @current.number }

  // An ended session's slot is reused, until 2^31 sessions have had it.
  claim every pub method { @table.has_only_grown_if_full(old @table) }
  claim every pub method { @table.has_skipped_no_generation(old @table) }

  // It has one tag, which no call changes.
  claim @current.tag == @table.tag and @current.store.tag == @table.tag
  claim every pub method { @table.tag == old @table.tag }

  // No call changes how long a session has to be idle.
  claim every pub method { @idle.idle_time == old @idle.idle_time }

  // No call makes a session seem to have been idle for longer.
  claim every pub method {
    every slot: u32 { @idle.last_active(slot) >= (old @idle).last_active(slot) }
  }

  // Only `pack_idle` packs a session. `end` and `time_out` have claims of their own.
  claim every pub method except [pack_idle, end, time_out] {
    every slot: u32 {
      if (old @idle).is_queued(slot) { @idle.is_queued(slot) }
    }
  }

  // Nor does another call take away a heap's spare room. The last three have their own claims.
  claim every pub method except [pack_idle, start, turn, time_out] {
    before Memory.resize(blocks, capacity, kept) { leaves_room(blocks.capacity, capacity, kept) }
  }

// What one session's heap takes. `used` counts garbage too, until the heap is collected.
pub data HeapSize { used: Int, capacity: Int, is_packed: Bool }

// A session can be packed once it has gone `idle_time` without a turn. If a program has several
// Heaps, give each a different `tag`, so that it refuses the others' ids and references.
//
// A session is overdue once it has gone `silence_limit` without a turn, or has lasted `call_limit`.
pub fn Heaps.new(
  idle_time: Duration,
  tag: Tag,
  silence_limit: Duration? = none,
  call_limit: Duration? = none,
) -> Heaps {
  require idle_time >= 0s
  require if silence_limit is some(limit) { limit >= 0s }
  require if call_limit is some(limit) { limit >= 0s }
  claim result.is_valid() and result.idle.idle_time == idle_time and result.table.tag == tag
  claim result.deadlines.silence.limit == silence_limit
    and result.deadlines.call.limit == call_limit

  Heaps {
    table: Sessions.new(tag),
    current: Turn.new(tag),
    idle: IdleQueue.new(idle_time),
    deadlines: Deadlines.new(silence_limit, call_limit),
  }
}

// Shared texts

// Stores a text for sessions to claim. It stays at least until it's retired.
pub fn Heaps.publish(edit self, take text: Text) -> TextId fails Refusal {
  claim if succeeds {
    result.tag == @table.tag and @current.store.published(result) == old text
  }

  claim every other: TextId {
    (succeeds and other == result)
      or @current.store.published(other) == (old @current.store).published(other)
  }

  @current.store.publish(text)
}

// Refuses `new_claim` on a text, and frees it as soon as it has no claims.
pub fn Heaps.retire(edit self, text: TextId) fails Refusal {
  claim if text.tag != @table.tag { fails and identical(self, old self) }
  claim fails == ((old @current.store).published(text) is none)
  claim @current.store.published(text) is none
  claim every other: TextId {
    other == text or @current.store.published(other) == (old @current.store).published(other)
  }

  @current.store.retire(text)
}

// The claims on a text across all sessions, including dead ones that are still to be collected.
// Returns none once the text has been freed.
pub fn Heaps.claim_count(self, text: TextId) -> Int? {
  claim if @is_valid() and result is some(count) { count == @table.claims_on(text.slot) }
  claim if text.tag != @table.tag { result is none }
  claim (result is not none) == @current.store.has(text)

  @current.store.claim_count(text)
}

// Sessions

// Starts a session whose root record has this many fields.
pub fn Heaps.start(edit self, root_fields: Size, now: MonotonicTime) -> SessionId fails Refusal {
  claim if succeeds {
    @idle.last_active(result.slot) >= now and @idle.is_queued(result.slot)
  }

  claim if succeeds {
    @has(result) and not (old self).has(result)
  } else {
    identical(self, old self)
  }

  claim every slot: u32 {
    if (old @table).is_live(slot) { @keeps_heap(old self, slot) }
  }

  // Both limits run from now, or from a later time that was already given.
  claim if succeeds {
    @idle.latest == max(now, old @idle.latest)
      and @deadlines.silence.began(result.slot) == @idle.latest
      and @deadlines.call.began(result.slot) == @idle.latest
      and @deadlines.keeps_others(old @deadlines, result.slot)
  }

  // It shows nothing of the caller who had its block before.
  claim if succeeds { @state_of(result.slot).has_empty_root(root_fields) }

  heap.check_root(root_fields)
  @enroll(:empty_root(root_fields), now)
}

// Starts a session as a copy of another, with the same objects and sizes, and claims of its own on
// the same texts. This isn't a turn on the original, which is left as it was. An original that's
// overdue at `now` is refused as `:timed_out`.
pub fn Heaps.start_copy(edit self, original: SessionId, now: MonotonicTime) -> SessionId
    fails Refusal {
  claim if not (old self).has(original) {
    fails :no_such_session
  } else if (old @deadlines).is_past_limit(original.slot, now) {
    fails :timed_out
  } else {
    succeeds or fails :too_many_sessions
  }

  claim if succeeds {
    @has(result) and not (old @table).is_live(result.slot)
  } else {
    identical(self, old self)
  }

  // It has the original's bytes, and so its objects, its claims and its sizes.
  claim if succeeds {
    identical(@state_of(result.slot), (old self).state_of(original.slot))
  }

  // Every session that was there is left as it was, including the original.
  claim every slot: u32 {
    if (old @table).is_live(slot) { @keeps_session(old self, slot) }
  }

  // Its idle time and both limits run from now, or from a later time that was already given.
  claim if succeeds {
    @idle.latest == max(now, old @idle.latest)
      and @idle.last_active(result.slot) == @idle.latest
      and @idle.is_queued(result.slot)
      and @deadlines.silence.began(result.slot) == @idle.latest
      and @deadlines.call.began(result.slot) == @idle.latest
  }

  source = @slot_of(original)
  if @deadlines.is_overdue(source, now) { fail :timed_out }

  @enroll(:copy_of(source), now)
}

// Frees a session's heap, and releases each of its claims.
pub fn Heaps.end(edit self, session: SessionId) fails Refusal {
  claim fails == not (old self).has(session)
  claim if fails { identical(self, old self) }
  claim not @has(session)

  // Each text's count falls by just this session's claims on it.
  claim if succeeds and (old self).is_valid() {
    every text: u32 {
      held = (old @table).holdings_of(session.slot).chain.claims_on(text)
      @current.store.claims_in(text) == (old @current.store).claims_in(text) - held
    }
  }

  claim every slot: u32 {
    slot == session.slot or @idle.is_queued(slot) == (old @idle).is_queued(slot)
  }

  claim @keeps_other_heaps(old self, session.slot)
  claim @deadlines.keeps_others(old @deadlines, session.slot)

  @end_slot(@slot_of(session))
}

pub fn Heaps.has(self, session: SessionId) -> Bool {
  claim if session.tag != @table.tag { not result }

  @table.has(session)
}

// The session is overdue from this very moment. It's none if the session never will be.
pub fn Heaps.deadline(self, session: SessionId) -> MonotonicTime? fails Refusal {
  claim succeeds == @has(session)
  claim if succeeds {
    every now: MonotonicTime {
      @deadlines.is_past_limit(session.slot, now) == (result is some(time) and time <= now)
    }
  }

  @deadlines.time_for(@slot_of(session))
}

// Lets `work` read and change one session's objects, and then collects the heap if it has filled
// up. If `work` fails, what it changed stays changed, and its failure is passed on. A session
// that's overdue at `now` is refused as `:timed_out`.
pub fn Heaps.turn<R: Owned, E>(
  edit self,
  session: SessionId,
  now: MonotonicTime,
  work: fn(edit Turn) -> R fails Refusal | E,
) -> R fails Refusal | E {
  claim @keeps_other_heaps(old self, session.slot)
  claim if (old self).has(session) and not (old @deadlines).is_past_limit(session.slot, now) {
    @idle.last_active(session.slot) >= now
      and @idle.is_queued(session.slot)
      and @idle.latest == max(now, old @idle.latest)
      and @deadlines.silence.began(session.slot) == @idle.latest
  } else {
    fails and identical(self, old self)
  }

  claim @deadlines.keeps_others(old @deadlines, session.slot)
  claim identical(@deadlines.call, old @deadlines.call)

  // `work` only resizes a heap through `SessionHeap.grow`.
  claim before Memory.resize(blocks, capacity, kept) {
    leaves_room(blocks.capacity, capacity, kept)
  } except [work]

  slot = @slot_of(session)
  @table.prefetch(slot, @current.heap.memory)
  if @deadlines.is_overdue(slot, now) { fail :timed_out }

  @idle.touch(slot, now)
  @deadlines.note_turn(slot, @idle.latest)
  @run_turn(slot, work)
}

// Upkeep

// Packs the sessions whose idle time has passed, each to exactly its live size, and returns how
// many it packed. The longest idle go first, and `limit` keeps the pause short.
pub fn Heaps.pack_idle(edit self, now: MonotonicTime, limit: Size = unlimited) -> ignorable Int {
  // A session whose idle time hasn't passed is left exactly as it was.
  claim every slot: u32 {
    if now - (old @idle).last_active(slot) < old @idle.idle_time {
      @keeps_heap(old self, slot) and @idle.is_queued(slot) == (old @idle).is_queued(slot)
    }
  }

  // Each one that it packs takes exactly its live size.
  claim every slot: u32 {
    if (old self).is_valid() and (old @idle).is_queued(slot) and not @idle.is_queued(slot) {
      @state_of(slot).is_exactly_its_live_size()
    }
  }

  claim @table.has_same_sessions(old @table)

  batch = @idle.take_idle(now, limit)
  for n, slot in batch {
    invariant @has_tidied_all(old self, batch, n)
    invariant @keeps_texts(old self)
    invariant if (old self).is_valid() { @suspects_every_dead_claim() }
    invariant if (old self).is_sound() {
      every done in 0..n { @state_of(batch[done]).is_exactly_its_live_size() }
    }

    @table.prefetch_after(batch, n, @current.heap.memory, needs_every_block: true)
    @pack_slot(slot)
    @suspects.remove(slot)
  }

  batch.size
}

// When `pack_idle` will next have work, for setting a timer. It's none if every session is packed.
pub fn Heaps.next_pack_time(self) -> MonotonicTime? { @idle.next_idle_at() }

// Ends the sessions that are overdue at `now`, earliest deadline first, and returns how many. Each
// first gets a parting turn, in which `work` is told its id and the reason. If `work` fails, that
// session ends all the same, the failure is passed on, and the rest wait for the next call.
pub fn Heaps.time_out<E>(
  edit self,
  now: MonotonicTime,
  limit: Size = unlimited,
  work: fn(edit Turn, SessionId, TimeoutReason) fails E,
) -> ignorable Int fails E {
  // Each session is either left exactly as it was, or was overdue and has ended.
  claim @has_only_ended_overdue(old self, now)

  // Each one that ends has had exactly one parting turn, and no other has had any.
  claim every session: SessionId {
    hand_over(session: session).calls.size == Int((old self).has(session) and not @has(session))
  } except [work]

  claim before hand_over(turn, session, reason) {
    (old self).has(session)
      and (old @deadlines).is_past_limit(session.slot, now)
      and reason == (old @deadlines).reason_for(session.slot)
      and identical(turn.heap.state(), (old self).state_of(session.slot))
  } except [work]

  // None is left that was overdue sooner than one that has ended.
  claim @has_ended_earliest(old self)

  // Each parting turn has a new number, so it outdates the references of the one before.
  claim @current.number - old @current.number == old @session_count - @session_count
  claim 0 <= old @session_count - @session_count <= limit
  claim if succeeds { result == old @session_count - @session_count }
  claim if succeeds and result < limit {
    every slot: u32 { not @deadlines.is_past_limit(slot, now) }
  }

  claim before Memory.resize(blocks, capacity, kept) {
    leaves_room(blocks.capacity, capacity, kept)
  } except [work]

  var count = 0
  while count < limit and @deadlines.earliest() is some(earliest) and earliest.time <= now {
    invariant @has_only_ended_overdue(old self, now)
    invariant @has_ended_earliest(old self)
    invariant every session: SessionId {
      hand_over(session: session).calls.size == Int((old self).has(session) and not @has(session))
    }

    invariant 0 <= count <= limit and count == old @session_count - @session_count
    invariant @current.number == old @current.number + count
    invariant @keeps_texts(old self)
    invariant if (old self).is_valid() { @is_valid() }

    proof sessions.kept_heaps_are_the_same(
      old @table,
      old @current.heap.memory,
      @table,
      @current.heap.memory,
    )
    prove identical(@state_of(earliest.slot), (old self).state_of(earliest.slot))
    prove earliest.reason == (old @deadlines).reason_for(earliest.slot)
    @run_parting_turn(earliest.slot, earliest.reason, work) catch failure {
      @end_slot(earliest.slot)
      fail failure
    }

    @end_slot(earliest.slot)
    count += 1
  }

  count
}

// The earliest of all the sessions' deadlines, for setting a timer.
pub fn Heaps.next_deadline(self) -> MonotonicTime? {
  claim every now: MonotonicTime {
    (any slot: u32 { @deadlines.is_past_limit(slot, now) })
      == (result is some(time) and time <= now)
  }

  @deadlines.earliest()?.time
}

// Collects sessions that may hold dead claims, and returns how many it collected. Those that claim
// the most text go first. If it returns less than `limit`, no dead claim is left anywhere.
pub fn Heaps.collect_suspects(edit self, limit: Size = unlimited) -> ignorable Int {
  claim if result < limit and (old self).is_valid() {
    every slot: u32 {
      if @table.is_live(slot) { @state_of(slot).has_no_dead_claim() }
    }
  }

  // It only touches the suspects that it picks.
  claim every slot: u32 {
    was_picked = (old @suspects).has(slot) and not @suspects.has(slot)
    was_picked or @keeps_heap(old self, slot)
  }

  batch = @suspects.pick(limit, suspect => @table.tally(suspect).claimed_bytes)
  for n, slot in batch {
    invariant @has_tidied_all(old self, batch, n)
    invariant @keeps_texts(old self)

    @table.prefetch_after(batch, n, @current.heap.memory, needs_every_block: false)
    @collect_slot(slot)
  }

  batch.size
}

// Collects one session now. That isn't a turn, so its idle time keeps running.
pub fn Heaps.collect(edit self, session: SessionId) fails Refusal {
  claim fails == not (old self).has(session)
  claim if succeeds { @has_tidied(old self, session.slot) } else { identical(self, old self) }
  claim @keeps_other_heaps(old self, session.slot)

  slot = @slot_of(session)
  @table.prefetch(slot, @current.heap.memory)
  @collect_slot(slot)
  @suspects.remove(slot)
}

// Measurements

// The capacities of all the sessions' heaps. It looks at every session.
pub fn Heaps.heap_bytes(self) -> Int { @table.total_capacity() }

// The size of all the shared texts that are in memory.
pub fn Heaps.text_bytes(self) -> Int { @current.store.stored_bytes }

// The part of `text_bytes` that only claims are keeping. While it's 0, releasing dead claims would
// free no text.
pub fn Heaps.retired_text_bytes(self) -> Int { @current.store.retired_bytes }

pub fn Heaps.heap_size(self, session: SessionId) -> HeapSize fails Refusal {
  claim succeeds == @has(session)
  claim if succeeds and @is_valid() {
    state = @state_of(session.slot)
    result.used == state.tally.used
      and result.capacity == state.block.size
      and result.is_packed == not @idle.is_queued(session.slot)
  }

  slot = @slot_of(session)
  HeapSize {
    used: @table.tally(slot).used,
    capacity: @table.capacity(slot),
    is_packed: not @idle.has(slot),
  }
}
