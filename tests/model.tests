// Takes the same steps on the package and on a plain version, and compares them after each one.

import random
import tinyheaps { Heaps, Record, SessionId, TextId, TimeoutReason, Turn, Value }
import ./plain_heap { Field, PlainHeap }
import ./plain_suspects { PlainSuspects }

const idle_time = 3s
const first_moment = MonotonicTime.distant_past()

// A step's u8 picks one of the sessions, texts, records or fields that there are.
type Step =
  | start(u8)
  | start_copy(u8)
  | end(u8)
  | publish(u8)
  | retire(u8)
  | turn(u8, List<Write>)
  | collect(u8)
  | collect_suspects(u8)
  | pack_idle(u8)
  | time_out(u8, List<Write>, Bool)  // With true, a parting turn fails after its writes.
  | wait_a_second
  | go_back_a_second

type Source =
  | nothing
  | number(Int)
  | record(u8)
  | blob(u8)
  | text(u8)
  | existing(u8)
  | too_large(u8)

// With no field, the value is made but not stored.
data Write { record: u8 = 0, field: u8? = none, source: Source }

data PlainText { id: TextId, words: Text, is_retired: Bool = false }

data PlainSession {
  id: SessionId,
  place: Int,
  heap: PlainHeap,
  start: MonotonicTime,
  last_turn: MonotonicTime,
}

// These are in seconds.
type Limit = Int where 0 <= it <= 30
data Limits { silence: Limit? = none, call: Limit? = none }

data GaveUp {}

data Pair {
  heaps: Heaps = Heaps.new(idle_time, tag: 0),
  limits: Limits = Limits {},
  texts: List<PlainText> = [],
  sessions: List<PlainSession> = [],
  ended: List<SessionId> = [],
  vacant_places: List<Int> = [],
  unpacked_places: List<Int> = [],  // The longest idle is first.
  suspects: PlainSuspects = PlainSuspects {},
  now: MonotonicTime = first_moment,
  latest: MonotonicTime = first_moment,  // Of all the starts and turns so far.
}

fn Pair.with_limits(limits: Limits) -> Pair {
  silence_limit = limits.silence.map(seconds => seconds * 1s)
  call_limit = limits.call.map(seconds => seconds * 1s)
  Pair { heaps: Heaps.new(idle_time, 0, silence_limit, call_limit), limits }
}

fn picked(pick: u8, count: Int) -> Int? {
  if count == 0 { none } else { Int(pick) % count }
}

fn limit_for(pick: u8) -> Size {
  if pick % 5 == 4 { 1000 } else { Int(pick % 5) }
}

fn Pair.session_in(self, place: Int) -> Int? { @sessions.find_where(other => other.place == place) }

fn Pair.take_step(edit self, step: Step) {
  match step {
    :start(fields) => @start(if fields == 255 { 4400 } else { Int(fields) % 5 })
    :start_copy(pick) => if picked(pick, @sessions.size) is some(n) { @start_copy(n) }
    :end(pick) => if picked(pick, @sessions.size) is some(n) { @end(n) }
    :publish(length) => {
      words = "ሀ{@texts.size}".repeat(length)
      @texts.push(PlainText { id: @heaps.publish(words), words })
    }
    :retire(pick) => if picked(pick, @texts.size) is some(n) {
      if @texts[n].is_retired {
        expect @heaps.retire(@texts[n].id) fails :no_such_text
      } else {
        @heaps.retire(@texts[n].id)
        @texts[n].is_retired = true
      }
    }
    :turn(pick, writes) => if picked(pick, @sessions.size) is some(n) { @take_turn(n, writes) }
    :collect(pick) => if picked(pick, @sessions.size) is some(n) {
      @heaps.collect(@sessions[n].id)
      @collect_plain(n)
    }
    :collect_suspects(pick) => @collect_suspects(limit_for(pick))
    :pack_idle(pick) => @pack_idle(limit_for(pick))
    :time_out(pick, writes, gives_up) => @time_out(limit_for(pick), writes, gives_up)
    :wait_a_second => @now += 1s
    :go_back_a_second => if @now > first_moment { @now -= 1s }
  }

  @expect_agreement()
}

fn Pair.start(edit self, root_fields: Size) {
  _ = @start_plain(@heaps.start(root_fields, @now), PlainHeap.new(root_fields))
}

fn Pair.start_copy(edit self, n: Int) {
  original = @sessions[n]
  if original.is_overdue(@limits, @now) {
    expect @heaps.start_copy(original.id, @now) fails :timed_out
    return
  }

  place = @start_plain(@heaps.start_copy(original.id, @now), original.heap)
  @suspects.note_copy(place, original.place)
}

// Returns the new session's place.
fn Pair.start_plain(edit self, id: SessionId, take heap: PlainHeap) -> Int {
  place = @vacant_places.pop() else @sessions.size
  @latest = max(@latest, @now)
  @sessions.push(PlainSession { id, place, heap, start: @latest, last_turn: @latest })
  @unpacked_places.push(place)
  place
}

fn Pair.end(edit self, n: Int) {
  @heaps.end(@sessions[n].id)
  @end_plain(n)
}

fn Pair.end_plain(edit self, n: Int) {
  session = @sessions.remove(n)
  @ended.push(session.id)
  @vacant_places.push(session.place)
  @unpacked_places.retain(place => place != session.place)
  @suspects.clear(session.place)
}

fn Pair.take_turn(edit self, n: Int, writes: [Write]) {
  edit session = @sessions[n]
  if session.is_overdue(@limits, @now) {
    expect @heaps.turn(session.id, @now, (edit turn) => turn.new_record(0)) fails :timed_out
    return
  }

  may_have_dropped_claim = @heaps.turn(session.id, @now, (edit turn) => {
    apply_all(writes, edit turn, edit session.heap, @texts)
  })

  @latest = max(@latest, @now)
  session.last_turn = @latest
  @unpacked_places.retain(place => place != session.place)
  @unpacked_places.push(session.place)
  @finish_turn(n, writes, may_have_dropped_claim)
}

fn Pair.finish_turn(edit self, n: Int, writes: [Write], may_have_dropped_claim: Bool) {
  session = @sessions[n]
  if session.heap.has_filled_up() or writes.any(write => write.source is :too_large(_)) {
    @collect_plain(n)
  } else if may_have_dropped_claim and session.heap.has_claims() {
    @suspects.add(session.place)
  }
}

fn Pair.collect_plain(edit self, n: Int) {
  @sessions[n].heap.collect()
  @suspects.clear(@sessions[n].place)
}

fn Pair.collect_suspects(edit self, limit: Size) {
  var collected = 0
  weights = List.filled_by(@sessions.size + @vacant_places.size, place => @weight_of(place))
  while collected < limit and @suspects.pick(place => weights[place]) is some(suspect) {
    @collect_plain(@session_in(suspect) else panic("an ended session isn't suspected"))
    collected += 1
  }

  expect @heaps.collect_suspects(limit) == collected
  if collected < limit {
    expect not @sessions.any(session => session.heap.has_dead_claim())
  }
}

fn Pair.weight_of(self, place: Int) -> Int {
  n = @session_in(place) else return 0
  var weight = 0
  for text, plain in @texts {
    weight += @sessions[n].heap.claims_on(text) * plain.words.size
  }

  weight
}

fn Pair.pack_idle(edit self, limit: Size) {
  var packed = 0
  while packed < limit and @longest_idle() is some(n) {
    if @now < @sessions[n].last_turn + idle_time { break }
    @sessions[n].heap.pack()
    @suspects.clear(@unpacked_places.remove(0))
    packed += 1
  }

  expect @heaps.pack_idle(@now, limit) == packed
}

fn Pair.longest_idle(self) -> Int? { @session_in(try @unpacked_places.first()) }

fn PlainSession.deadline(self, limits: Limits) -> MonotonicTime? {
  var ends = List<MonotonicTime>()
  if limits.silence is some(limit) { ends.push(@last_turn + limit * 1s) }
  if limits.call is some(limit) { ends.push(@start + limit * 1s) }
  ends.min()
}

fn PlainSession.reason(self, limits: Limits) -> TimeoutReason {
  if limits.call is some(limit) and @deadline(limits) == @start + limit * 1s {
    :too_long
  } else {
    :silent
  }
}

fn PlainSession.is_overdue(self, limits: Limits, now: MonotonicTime) -> Bool {
  @deadline(limits) is some(deadline) and deadline <= now
}

fn Pair.earliest_deadline(self) -> MonotonicTime? {
  @sessions.filter_map(session => session.deadline(@limits)).min()
}

// Equal deadlines may go in any order, so this follows the package's choices, and checks each.
fn Pair.time_out(edit self, limit: Size, writes: [Write], gives_up: Bool) {
  due = min(limit, @sessions.count(session => session.is_overdue(@limits, @now)))
  var partings = List<(Int, Bool)>()
  count = some(@heaps.time_out(@now, limit, (edit turn, id, reason) => {
    edit session = @sessions.first_where(other => other.id == id) else panic("it isn't there")
    expect reason == session.reason(@limits)
    partings.push((session.place, apply_all(writes, edit turn, edit session.heap, @texts)))
    if gives_up { fail GaveUp {} }
  })) catch GaveUp(_) {
    none
  }

  if gives_up and due > 0 {
    expect count is none and partings.size == 1
  } else {
    expect count == due and partings.size == due
  }

  for (place, may_have_dropped_claim) in partings {
    n = @session_in(place) else panic("it has had two parting turns")
    expect @sessions[n].deadline(@limits) == @earliest_deadline()
    @finish_turn(n, writes, may_have_dropped_claim)
    @end_plain(n)
  }
}

fn Pair.expect_agreement(self) {
  expect @heaps.session_count == @sessions.size and not @ended.any(id => @heaps.has(id))
  expect @heaps.heap_bytes() == @sessions.sum(session => @heaps.heap_size(session.id).capacity)
  for session in @sessions {
    size = @heaps.heap_size(session.id)
    expect size.used == session.heap.used_bytes() and size.capacity == session.heap.capacity
    expect size.is_packed == not @unpacked_places.has(session.place)
    if size.is_packed { expect size.capacity == session.heap.live_bytes() }
    expect @heaps.deadline(session.id) == session.deadline(@limits)
  }

  next_pack_time = @longest_idle().map(n => @sessions[n].last_turn + idle_time)
  expect @heaps.next_pack_time() == next_pack_time
  expect @heaps.next_deadline() == @earliest_deadline()

  var stored = 0, retired = 0
  for n, text in @texts {
    claims = @sessions.sum(session => session.heap.claims_on(n))
    if text.is_retired and claims == 0 {
      expect @heaps.claim_count(text.id) is none
    } else {
      expect @heaps.claim_count(text.id) == claims
      stored += text.words.size
      if text.is_retired { retired += text.words.size }
    }
  }

  expect @heaps.text_bytes() == stored and @heaps.retired_text_bytes() == retired
}

// Walks both heaps, expects them to have the same contents and the same sharing, and returns the
// Value of each live plain object.
fn matched_values(turn: Turn, plain: PlainHeap, texts: [PlainText]) -> Map<Int, Value> {
  var values = Map<Int, Value>()
  values[0] = :record(turn.root())
  for id in plain.live_ids() {
    match (plain.object(id), values.get(id) else panic("its parent came first")) {
      (:record(fields), :record(record)) => {
        expect turn.field_count(record) == fields.size
        for index, field in fields { match_field(field, turn.get(record, index), edit values) }
      }
      (:blob(bytes), :blob(blob)) => expect turn.bytes(blob) == bytes
      (:big(expected), :number(number)) => expect number == expected
      (:text_claim(n), :text(held)) => {
        expect turn.text(held) == texts[n].words and turn.text_id(held) == texts[n].id
      }
      else => panic("object {id} has changed its kind")
    }
  }

  values
}

fn match_field(field: Field, value: Value, edit values: Map<Int, Value>) {
  match field {
    :nothing => expect value == :nothing
    :small(number) => expect value == :number(number)
    :object(id) => {
      if value is not :number(_) {
        expect values.all((other, seen) => (seen == value) == (other == id))
      }

      values[id] = value
    }
  }
}

// Compares the heaps before and after. Returns whether any of the writes may have dropped a claim.
fn apply_all(writes: [Write], edit turn: Turn, edit plain: PlainHeap, texts: [PlainText]) -> Bool {
  var values = matched_values(turn, plain, texts), may_have_dropped_claim = false
  for write in writes {
    if apply(write, edit turn, edit plain, edit values, texts) { may_have_dropped_claim = true }
  }

  _ = matched_values(turn, plain, texts)
  may_have_dropped_claim
}

// Stores a value in one of the records that the turn has seen, which may by now be garbage.
// Returns whether it took a claim, or overwrote a way that could lead to one.
fn apply(
  write: Write,
  edit turn: Turn,
  edit plain: PlainHeap,
  edit values: Map<Int, Value>,
  texts: [PlainText],
) -> Bool {
  records: List<(Int, Record)> = values.filter_map((id, value) => {
    if value is :record(record) { (id, record) } else { none }
  })

  (id, record) = records[Int(write.record) % records.size]
  chosen = if write.field is some(pick) { picked(pick, turn.field_count(record)) } else { none }

  // A number is only made by storing it.
  if chosen is none and write.source is :number(_) { return false }
  (field, value) = make(write.source, edit turn, edit plain, values, texts) else return false
  if field is :object(made) and value is not :number(_) { values[made] = value }

  took_claim = write.source is :text(_)
  index = chosen else return took_claim
  turn.set(record, index, value)
  previous = plain.replace_field(id, index, field)
  if previous == field { return took_claim }
  took_claim or (previous is :object(lost) and plain.object(lost) is :record(_) | :text_claim(_))
}

fn make(
  source: Source,
  edit turn: Turn,
  edit plain: PlainHeap,
  values: Map<Int, Value>,
  texts: [PlainText],
) -> (Field, Value)? {
  match source {
    :nothing => (:nothing, :nothing)
    :number(number) => {
      is_small = -(1 << 30) <= number < 1 << 30
      (if is_small { :small(number) } else { :object(plain.add(:big(number))) }, :number(number))
    }
    :record(pick) => {
      fields = Int(pick) % 6
      (
        :object(plain.add(:record(List.filled(fields, Field.nothing)))),
        :record(turn.new_record(fields)),
      )
    }
    :blob(pick) => {
      // A few are too large for the arena.
      size = if pick >= 250 { (Int(pick) - 249) * 4000 } else { Int(pick) }
      bytes = List.filled_by(size, n => u8.wrap(n * 4 + size))
      (:object(plain.add(:blob(bytes))), :blob(turn.new_blob(bytes)))
    }
    :text(pick) => {
      n = try picked(pick, texts.size)
      if texts[n].is_retired {
        expect turn.new_claim(texts[n].id) fails :no_such_text
        return none
      }

      (:object(plain.add(:text_claim(n))), :text(turn.new_claim(texts[n].id)))
    }
    :existing(pick) => {
      entry = values.entry_list()[Int(pick) % values.size]
      if entry.value is :number(_) { none } else { (:object(entry.key), entry.value) }
    }
    :too_large(excess) => {
      // With no excess, only the record's header doesn't fit.
      fields = (512 * 1024 * 1024 - plain.used_bytes()) / 4 + excess
      expect turn.new_record(fields) fails :heap_full
      none
    }
  }
}

// Reads every session once more, ends them all, and expects nothing to be left.
fn Pair.finish(edit self) {
  for n in 0..@sessions.size { @take_turn(n, []) }
  while not @sessions.is_empty() { @take_step(:end(0)) }
  for text in @texts {
    if not text.is_retired { @heaps.retire(text.id) }
  }

  expect @heaps.heap_bytes() == 0 and @heaps.text_bytes() == 0
}

test "the package agrees with a plain version" (steps: List<Step>, limits: Limits) {
  var pair = Pair.with_limits(each(Limits {}, limits))
  for step in [Step.publish(3), :start(3), :start(2)] { pair.take_step(step) }
  for step in steps { pair.take_step(step) }
  pair.finish()
}

// Generated lists are too short to fill a heap often, so this takes more steps, and mostly turns.
test "the package agrees with a plain version over a long run" (seed: u32) {
  set_time_limit(120s)
  take_long_run(seed)
}

test "a large heap that has ended doesn't change the order of suspects" {
  take_long_run(202_203_588)
}

fn take_long_run(seed: u32) {
  var pair = Pair {}, rng = random.new(seed)
  for _ in 0..300 { pair.take_step(random_step(edit rng)) }
  pair.finish()
}

test "the package agrees with a plain version as callers time out" (seed: u32, limits: Limits) {
  set_time_limit(120s)
  var pair = Pair.with_limits(limits), rng = random.new(seed)
  for _ in 0..300 {
    pick = u8(rng.below(256))
    pair.take_step(match rng.below(20) {
      0..=2 => :start(pick)
      3..=6 => :wait_a_second
      7 | 8 => :go_back_a_second
      9 => :time_out(pick, random_writes(edit rng), rng.chance(0.3))
      else => random_step(edit rng)
    })
  }

  pair.finish()
}

test "the package agrees with a plain version as callers dial again" (seed: u32, limits: Limits) {
  set_time_limit(120s)
  var pair = Pair.with_limits(limits), rng = random.new(seed)
  for _ in 0..300 {
    pick = u8(rng.below(256))
    pair.take_step(match rng.below(20) {
      0..=2 => :start_copy(pick)
      3 | 4 => :end(pick)
      5 => :start(pick)
      6 => :go_back_a_second
      7 => :time_out(pick, random_writes(edit rng), rng.chance(0.3))
      else => random_step(edit rng)
    })
  }

  pair.finish()
}

fn random_step(edit rng: random.Rng) -> Step {
  pick = u8(rng.below(256))
  match rng.below(40) {
    0 | 1 => :start(pick)
    2 => :end(pick)
    3 | 4 => :publish(pick % 8)
    5 => :retire(pick)
    6 => :collect(pick)
    7..=10 => :collect_suspects(pick)
    11..=13 => :pack_idle(pick)
    14..=17 => :wait_a_second
    else => :turn(pick, random_writes(edit rng))
  }
}

fn random_writes(edit rng: random.Rng) -> List<Write> {
  List.filled_by(rng.below(6), _ => random_write(edit rng))
}

fn random_write(edit rng: random.Rng) -> Write {
  pick = u8(rng.below(256))
  source: Source = match rng.below(12) {
    0 => :nothing
    1 => :number((Int(pick) - 128) * (1 << 24))
    2..=5 => :record(pick)
    6 => :blob(pick)
    7..=9 => :text(pick)
    else => :existing(pick)
  }

  if rng.below(10) == 0 { return Write { source } }
  Write { record: u8(rng.below(256)), field: u8(rng.below(256)), source }
}

// This is the benchmark's load, with a few callers. Unlike random writes, many of its turns leave
// no garbage.
test "the package agrees with a plain version on a phone menu" (seed: u32) {
  set_time_limit(120s)
  var pair = Pair {}, rng = random.new(seed)
  for n in 1..=6 {
    pair.take_step(:publish(u8(n)))
    pair.take_step(:start(3))
  }

  for press in 1..=150 {
    n = rng.below(pair.sessions.size)
    if rng.below(10) == 0 {
      phone = Write { field: 0, source: :number(251_900_000_000 + press) }
      for step in [Step.end(u8(n)), :start(3), :turn(5, [phone])] { pair.take_step(step) }
    } else {
      pair.take_step(:turn(u8(n), random_press(pair.sessions[n].heap, edit rng)))
    }

    if press % 40 == 0 { pair.take_step(:retire(u8(press))) }
    if press % 3 == 0 {
      for step in [Step.wait_a_second, :pack_idle(2), :collect_suspects(2)] { pair.take_step(step) }
    }
  }

  pair.finish()
}

// Field 2 of the root is the current page, and field 1 of a page is the one before it.
fn random_press(plain: PlainHeap, edit rng: random.Rng) -> List<Write> {
  live = plain.live_ids()
  current = plain.field(0, 2)
  match rng.below(9) {
    0..=4 => {
      page = u8(live.count(id => plain.object(id) is :record(_)))
      [
        Write { source: :record(3) },
        Write { record: page, field: 0, source: :text(u8(rng.below(256))) },
        Write { record: page, field: 1, source: source_of(current, live) },
        Write { field: 2, source: :existing(u8(live.size)) },
      ]
    }
    5 | 6 => {
      :object(page) = current else return []
      [Write { field: 2, source: source_of(plain.field(page, 1), live) }]
    }
    else => [Write { field: 1, source: :blob(u8(rng.between(0, 13))) }]
  }
}

fn source_of(field: Field, live: [Int]) -> Source {
  if field is :object(id) and live.find(id) is some(n) { :existing(u8(n)) } else { :nothing }
}
