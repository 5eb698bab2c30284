// Takes the same steps on the package and on a plain version, and compares them after each one.

import random
import tinyheaps { Heaps, Record, SessionId, TextId, Turn, Value }
import ./plain_heap { Field, PlainHeap }

const idle_seconds = 3

// A step's u8 picks one of the sessions, texts, records or fields that there are.
type Step =
  | start(u8)
  | end(u8)
  | publish(u8)
  | retire(u8)
  | turn(u8, List<Write>)
  | collect(u8)
  | collect_suspects(u8)
  | pack_idle
  | wait_a_second

type Source = nothing | number(Int) | record(u8) | blob(u8) | text(u8) | existing(u8)
data Write { record: u8, field: u8, source: Source }

data PlainText { id: TextId, words: Text, is_retired: Bool = false }
data PlainSession { id: SessionId, heap: PlainHeap, last_turn: Int, is_packed: Bool = false }

data Pair {
  heaps: Heaps = Heaps.new(idle_seconds * 1s),
  texts: List<PlainText> = [],
  sessions: List<PlainSession> = [],
  ended: List<SessionId> = [],
  seconds: Int = 0,
}

fn picked(pick: u8, count: Int) -> Int? {
  if count == 0 { none } else { Int(pick) % count }
}

fn Pair.now(self) -> MonotonicTime { MonotonicTime.distant_past() + @seconds * 1s }

fn Pair.take_step(edit self, step: Step) {
  match step {
    :start(fields) => {
      var plain = PlainHeap {}
      _ = plain.add(:record(List.filled(Int(fields) % 5, Field.nothing)))
      id = @heaps.start(Int(fields) % 5, @now())
      @sessions.push(PlainSession { id, heap: plain, last_turn: @seconds })
    }
    :end(pick) => if picked(pick, @sessions.size) is some(n) {
      @heaps.end(@sessions[n].id)
      @ended.push(@sessions.remove(n).id)
    }
    :publish(length) => {
      words = "ሀ{@texts.size}".repeat(length)
      @texts.push(PlainText { id: @heaps.publish(words), words })
    }
    :retire(pick) => if picked(pick, @texts.size) is some(n) {
      if @texts[n].is_retired {
        expect @heaps.retire(@texts[n].id) fails :no_such_text
      } else {
        @heaps.retire(@texts[n].id)
        @texts[n].is_retired = true
      }
    }
    :turn(pick, writes) => if picked(pick, @sessions.size) is some(n) { @take_turn(n, writes) }
    :collect(pick) => if picked(pick, @sessions.size) is some(n) {
      @heaps.collect(@sessions[n].id)
      @sessions[n].heap.drop_garbage()
    }
    :collect_suspects(pick) => @collect_suspects(Int(pick) % 4)
    :pack_idle => @pack_idle()
    :wait_a_second => @seconds += 1
  }

  @expect_agreement()
}

fn Pair.take_turn(edit self, n: Int, writes: [Write]) {
  now = @now()
  edit session = @sessions[n]
  @heaps.turn(session.id, now, (edit turn) => {
    var values = matched_values(turn, session.heap, @texts)
    for write in writes {
      apply(write, edit turn, edit session.heap, edit values, @texts)
    }

    _ = matched_values(turn, session.heap, @texts)
  })

  session.last_turn = @seconds
  session.is_packed = false
  @follow_collection(n)
}

fn Pair.collect_suspects(edit self, limit: Size) {
  collected = @heaps.collect_suspects(limit)
  sizes_before = @sessions.map(session => session.heap.used_bytes())
  for n in 0..@sessions.size { @follow_collection(n) }

  shrunk = List.filled_by(@sessions.size, n => @sessions[n].heap.used_bytes() < sizes_before[n])
  expect shrunk.count(has_shrunk => has_shrunk) <= collected <= limit
  if collected < limit {
    expect not @sessions.any(session => session.heap.has_dead_claim())
  }
}

fn Pair.pack_idle(edit self) {
  var packed = 0
  for edit session in @sessions {
    if session.is_packed or @seconds < session.last_turn + idle_seconds { continue }
    session.heap.drop_garbage()
    session.is_packed = true
    packed += 1
  }

  expect @heaps.pack_idle(@now()) == packed
}

// The package chooses when to collect, so the plain version follows it. Anything but all of the
// garbage or none of it then shows up as a wrong size.
fn Pair.follow_collection(edit self, n: Int) {
  edit session = @sessions[n]
  if @heaps.heap_size(session.id).used == session.heap.live_bytes() { session.heap.drop_garbage() }
}

fn Pair.expect_agreement(self) {
  expect @heaps.session_count == @sessions.size and not @ended.any(id => @heaps.has(id))
  expect @heaps.heap_bytes() == @sessions.sum(session => @heaps.heap_size(session.id).capacity)
  for session in @sessions {
    size = @heaps.heap_size(session.id)
    expect size.used == session.heap.used_bytes() and size.is_packed == session.is_packed
    if session.is_packed { expect size.capacity == session.heap.live_bytes() }
  }

  var stored = 0, retired = 0
  for n, text in @texts {
    claims = @sessions.sum(session => session.heap.claims_on(n))
    if text.is_retired and claims == 0 {
      expect @heaps.claim_count(text.id) is none
    } else {
      expect @heaps.claim_count(text.id) == claims
      stored += text.words.size
      if text.is_retired { retired += text.words.size }
    }
  }

  expect @heaps.text_bytes() == stored and @heaps.retired_text_bytes() == retired
}

// Walks both heaps, expects them to have the same contents and the same sharing, and returns the
// Value of each live plain object.
fn matched_values(turn: Turn, plain: PlainHeap, texts: [PlainText]) -> Map<Int, Value> {
  var values = Map<Int, Value>()
  values[0] = :record(turn.root())
  for id in plain.live_ids() {
    match (plain.object(id), values.get(id) else panic("its parent came first")) {
      (:record(fields), :record(record)) => {
        expect turn.field_count(record) == fields.size
        for index, field in fields { match_field(field, turn.get(record, index), edit values) }
      }
      (:blob(bytes), :blob(blob)) => expect turn.bytes(blob) == bytes
      (:big(expected), :number(number)) => expect number == expected
      (:text_claim(n), :text(held)) => {
        expect turn.text(held) == texts[n].words and turn.text_id(held) == texts[n].id
      }
      else => panic("object {id} has changed its kind")
    }
  }

  values
}

fn match_field(field: Field, value: Value, edit values: Map<Int, Value>) {
  match field {
    :nothing => expect value == :nothing
    :small(number) => expect value == :number(number)
    :object(id) => {
      if value is not :number(_) {
        expect values.all((other, seen) => (seen == value) == (other == id))
      }

      values[id] = value
    }
  }
}

// Stores a value in one of the records that the turn has seen, which may by now be garbage.
fn apply(
  write: Write,
  edit turn: Turn,
  edit plain: PlainHeap,
  edit values: Map<Int, Value>,
  texts: [PlainText],
) {
  records: List<(Int, Record)> = values.filter_map((id, value) => {
    if value is :record(record) { (id, record) } else { none }
  })

  (id, record) = records[Int(write.record) % records.size]
  index = picked(write.field, turn.field_count(record)) else return
  (field, value) = make(write.source, edit turn, edit plain, values, texts) else return
  turn.set(record, index, value)
  if edit plain.object(id) is :record(fields) { fields[index] = field }
  if field is :object(stored) and value is not :number(_) { values[stored] = value }
}

fn make(
  source: Source,
  edit turn: Turn,
  edit plain: PlainHeap,
  values: Map<Int, Value>,
  texts: [PlainText],
) -> (Field, Value)? {
  match source {
    :nothing => (:nothing, :nothing)
    :number(number) => {
      is_small = -(1 << 30) <= number < 1 << 30
      (if is_small { :small(number) } else { :object(plain.add(:big(number))) }, :number(number))
    }
    :record(pick) => {
      fields = Int(pick) % 6
      (
        :object(plain.add(:record(List.filled(fields, Field.nothing)))),
        :record(turn.new_record(fields)),
      )
    }
    :blob(size) => {
      bytes = List.filled_by(size, n => u8.wrap(n * 4 + size))
      (:object(plain.add(:blob(bytes))), :blob(turn.new_blob(bytes)))
    }
    :text(pick) => {
      n = try picked(pick, texts.size)
      if texts[n].is_retired {
        expect turn.new_claim(texts[n].id) fails :no_such_text
        return none
      }

      (:object(plain.add(:text_claim(n))), :text(turn.new_claim(texts[n].id)))
    }
    :existing(pick) => {
      entry = values.entry_list()[Int(pick) % values.size]
      if entry.value is :number(_) { none } else { (:object(entry.key), entry.value) }
    }
  }
}

// Reads every session once more, ends them all, and expects nothing to be left.
fn Pair.finish(edit self) {
  for n in 0..@sessions.size { @take_turn(n, []) }
  while not @sessions.is_empty() { @take_step(:end(0)) }
  for text in @texts {
    if not text.is_retired { @heaps.retire(text.id) }
  }

  expect @heaps.heap_bytes() == 0 and @heaps.text_bytes() == 0
}

test "the package agrees with a plain version" (steps: List<Step>) {
  var pair = Pair {}
  for step in [Step.publish(3), :start(3), :start(2)] { pair.take_step(step) }
  for step in steps { pair.take_step(step) }
  pair.finish()
}

// Generated lists are too short to fill a heap often, so this takes more steps, and mostly turns.
test "the package agrees with a plain version over a long run" (seed: u32) {
  set_time_limit(120s)
  var pair = Pair {}, rng = random.new(seed)
  for _ in 0..300 { pair.take_step(random_step(edit rng)) }
  pair.finish()
}

fn random_step(edit rng: random.Rng) -> Step {
  pick = u8(rng.below(256))
  match rng.below(40) {
    0 | 1 => :start(pick)
    2 => :end(pick)
    3 | 4 => :publish(pick % 8)
    5 => :retire(pick)
    6 => :collect(pick)
    7..=10 => :collect_suspects(pick)
    11..=13 => :pack_idle
    14..=17 => :wait_a_second
    else => :turn(pick, List.filled_by(rng.below(6), _ => random_write(edit rng)))
  }
}

fn random_write(edit rng: random.Rng) -> Write {
  pick = u8(rng.below(256))
  source: Source = match rng.below(12) {
    0 => :nothing
    1 => :number((Int(pick) - 128) * (1 << 24))
    2..=5 => :record(pick)
    6 => :blob(pick)
    7..=9 => :text(pick)
    else => :existing(pick)
  }

  Write { record: u8(rng.below(256)), field: u8(rng.below(256)), source }
}
