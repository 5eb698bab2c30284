// Takes the same steps on the package and on a plain version, and compares them after each one.

import tinyheaps { Heaps, SessionId, TimeoutReason }
import ./plain_heap { PlainHeap }
import ./plain_suspects { PlainSuspects }
import ./steps { Step, Write, picked }
import ./writes { PlainText, apply_all }

const idle_time = 3s
const first_moment = MonotonicTime.distant_past()

pub data PlainSession {
  id: SessionId,
  place: Int,
  heap: PlainHeap,
  start: MonotonicTime,
  last_turn: MonotonicTime,
}

// These are in seconds.
pub type Limit = Int where 0 <= it <= 30
pub data Limits { silence: Limit? = none, call: Limit? = none }

data GaveUp {}

pub data Pair {
  heaps: Heaps,
  limits: Limits,
  texts: List<PlainText> = [],
  sessions: List<PlainSession> = [],
  ended: List<SessionId> = [],
  vacant_places: List<Int> = [],
  unpacked_places: List<Int> = [],  // The longest idle is first.
  suspects: PlainSuspects = PlainSuspects {},
  now: MonotonicTime = first_moment,
  latest: MonotonicTime = first_moment,  // Of all the starts and turns so far.
}

pub fn Pair.new(limits: Limits) -> Pair {
  silence_limit = limits.silence.map(seconds => seconds * 1s)
  call_limit = limits.call.map(seconds => seconds * 1s)
  Pair { heaps: Heaps.new(idle_time, 0, silence_limit, call_limit), limits }
}

fn limit_for(pick: u8) -> Size {
  if pick % 5 == 4 { 1000 } else { Int(pick % 5) }
}

fn Pair.session_in(self, place: Int) -> Int? { @sessions.find_where(other => other.place == place) }

pub fn Pair.take_step(edit self, step: Step) {
  match step {
    :start(fields) => @start(if fields == 255 { 4400 } else { Int(fields) % 5 })
    :start_copy(pick) => if picked(pick, @sessions.size) is some(n) { @start_copy(n) }
    :end(pick) => if picked(pick, @sessions.size) is some(n) { @end(n) }
    :publish(length) => {
      words = "ሀ{@texts.size}".repeat(length)
      @texts.push(PlainText { id: @heaps.publish(words), words })
    }
    :retire(pick) => if picked(pick, @texts.size) is some(n) {
      if @texts[n].is_retired {
        expect @heaps.retire(@texts[n].id) fails :no_such_text
      } else {
        @heaps.retire(@texts[n].id)
        @texts[n].is_retired = true
      }
    }
    :turn(pick, writes) => if picked(pick, @sessions.size) is some(n) { @take_turn(n, writes) }
    :collect(pick) => if picked(pick, @sessions.size) is some(n) {
      @heaps.collect(@sessions[n].id)
      @collect_plain(n)
    }
    :collect_suspects(pick) => @collect_suspects(limit_for(pick))
    :pack_idle(pick) => @pack_idle(limit_for(pick))
    :time_out(pick, writes, gives_up) => @time_out(limit_for(pick), writes, gives_up)
    :wait_a_second => @now += 1s
    :go_back_a_second => if @now > first_moment { @now -= 1s }
  }

  @expect_agreement()
}

fn Pair.start(edit self, root_fields: Size) {
  _ = @start_plain(@heaps.start(root_fields, @now), PlainHeap.new(root_fields))
}

fn Pair.start_copy(edit self, n: Int) {
  original = @sessions[n]
  if original.is_overdue(@limits, @now) {
    expect @heaps.start_copy(original.id, @now) fails :timed_out
    return
  }

  place = @start_plain(@heaps.start_copy(original.id, @now), original.heap)
  @suspects.note_copy(place, original.place)
}

// Returns the new session's place.
fn Pair.start_plain(edit self, id: SessionId, take heap: PlainHeap) -> Int {
  place = @vacant_places.pop() else @sessions.size
  @latest = max(@latest, @now)
  @sessions.push(PlainSession { id, place, heap, start: @latest, last_turn: @latest })
  @unpacked_places.push(place)
  place
}

fn Pair.end(edit self, n: Int) {
  @heaps.end(@sessions[n].id)
  @end_plain(n)
}

fn Pair.end_plain(edit self, n: Int) {
  session = @sessions.remove(n)
  @ended.push(session.id)
  @vacant_places.push(session.place)
  @unpacked_places.retain(place => place != session.place)
  @suspects.clear(session.place)
}

fn Pair.take_turn(edit self, n: Int, writes: [Write]) {
  edit session = @sessions[n]
  if session.is_overdue(@limits, @now) {
    expect @heaps.turn(session.id, @now, (edit turn) => turn.new_record(0)) fails :timed_out
    return
  }

  may_have_dropped_claim = @heaps.turn(session.id, @now, (edit turn) => {
    apply_all(writes, edit turn, edit session.heap, @texts)
  })

  @latest = max(@latest, @now)
  session.last_turn = @latest
  @unpacked_places.retain(place => place != session.place)
  @unpacked_places.push(session.place)
  @finish_turn(n, writes, may_have_dropped_claim)
}

fn Pair.finish_turn(edit self, n: Int, writes: [Write], may_have_dropped_claim: Bool) {
  session = @sessions[n]
  if session.heap.has_filled_up() or writes.any(write => write.source is :too_large(_)) {
    @collect_plain(n)
  } else if may_have_dropped_claim and session.heap.has_claims() {
    @suspects.add(session.place)
  }
}

fn Pair.collect_plain(edit self, n: Int) {
  @sessions[n].heap.collect()
  @suspects.clear(@sessions[n].place)
}

fn Pair.collect_suspects(edit self, limit: Size) {
  var collected = 0
  weights = List.filled_by(@sessions.size + @vacant_places.size, place => @weight_of(place))
  while collected < limit and @suspects.pick(place => weights[place]) is some(suspect) {
    @collect_plain(@session_in(suspect) else panic("an ended session isn't suspected"))
    collected += 1
  }

  expect @heaps.collect_suspects(limit) == collected
  if collected < limit {
    expect not @sessions.any(session => session.heap.has_dead_claim())
  }
}

fn Pair.weight_of(self, place: Int) -> Int {
  n = @session_in(place) else return 0
  var weight = 0
  for text, plain in @texts {
    weight += @sessions[n].heap.claims_on(text) * plain.words.size
  }

  weight
}

fn Pair.pack_idle(edit self, limit: Size) {
  var packed = 0
  while packed < limit and @longest_idle() is some(n) {
    if @now < @sessions[n].last_turn + idle_time { break }
    @sessions[n].heap.pack()
    @suspects.clear(@unpacked_places.remove(0))
    packed += 1
  }

  expect @heaps.pack_idle(@now, limit) == packed
}

fn Pair.longest_idle(self) -> Int? { @session_in(try @unpacked_places.first()) }

fn PlainSession.deadline(self, limits: Limits) -> MonotonicTime? {
  var ends = List<MonotonicTime>()
  if limits.silence is some(limit) { ends.push(@last_turn + limit * 1s) }
  if limits.call is some(limit) { ends.push(@start + limit * 1s) }
  ends.min()
}

fn PlainSession.reason(self, limits: Limits) -> TimeoutReason {
  if limits.call is some(limit) and @deadline(limits) == @start + limit * 1s {
    :too_long
  } else {
    :silent
  }
}

fn PlainSession.is_overdue(self, limits: Limits, now: MonotonicTime) -> Bool {
  @deadline(limits) is some(deadline) and deadline <= now
}

fn Pair.earliest_deadline(self) -> MonotonicTime? {
  @sessions.filter_map(session => session.deadline(@limits)).min()
}

// Equal deadlines may go in any order, so this follows the package's choices, and checks each.
fn Pair.time_out(edit self, limit: Size, writes: [Write], gives_up: Bool) {
  overdue = min(limit, @sessions.count(session => session.is_overdue(@limits, @now)))
  var partings = List<(Int, Bool)>()
  count = some(@heaps.time_out(@now, limit, (edit turn, id, reason) => {
    edit session = @sessions.first_where(other => other.id == id) else panic("it isn't there")
    expect reason == session.reason(@limits)
    partings.push((session.place, apply_all(writes, edit turn, edit session.heap, @texts)))
    if gives_up { fail GaveUp {} }
  })) catch GaveUp(_) {
    none
  }

  if gives_up and overdue > 0 {
    expect count is none and partings.size == 1
  } else {
    expect count == overdue and partings.size == overdue
  }

  for (place, may_have_dropped_claim) in partings {
    n = @session_in(place) else panic("it has had two parting turns")
    expect @sessions[n].deadline(@limits) == @earliest_deadline()
    @finish_turn(n, writes, may_have_dropped_claim)
    @end_plain(n)
  }
}

fn Pair.expect_agreement(self) {
  expect @heaps.session_count == @sessions.size and not @ended.any(id => @heaps.has(id))
  expect @heaps.heap_bytes() == @sessions.sum(session => @heaps.heap_size(session.id).capacity)
  for session in @sessions {
    size = @heaps.heap_size(session.id)
    expect size.used == session.heap.used_bytes() and size.capacity == session.heap.capacity
    expect size.is_packed == not @unpacked_places.has(session.place)
    if size.is_packed { expect size.capacity == session.heap.live_bytes() }
    expect @heaps.deadline(session.id) == session.deadline(@limits)
  }

  next_pack_time = @longest_idle().map(n => @sessions[n].last_turn + idle_time)
  expect @heaps.next_pack_time() == next_pack_time
  expect @heaps.next_deadline() == @earliest_deadline()

  var stored = 0, retired = 0
  for n, text in @texts {
    claims = @sessions.sum(session => session.heap.claims_on(n))
    if text.is_retired and claims == 0 {
      expect @heaps.claim_count(text.id) is none
    } else {
      expect @heaps.claim_count(text.id) == claims
      stored += text.words.size
      if text.is_retired { retired += text.words.size }
    }
  }

  expect @heaps.text_bytes() == stored and @heaps.retired_text_bytes() == retired
}

// Reads every session once more, ends them all, and expects nothing to be left.
pub fn Pair.finish(edit self) {
  for n in 0..@sessions.size { @take_turn(n, []) }
  while not @sessions.is_empty() { @take_step(:end(0)) }
  for text in @texts {
    if not text.is_retired { @heaps.retire(text.id) }
  }

  expect @heaps.heap_bytes() == 0 and @heaps.text_bytes() == 0
}
