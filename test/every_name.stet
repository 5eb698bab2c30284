// Uses every name that the package offers. outside.sh also runs this from another project, where a
// name that's only `internal` would be refused.
import tinyheaps {
  Blob, Claim, HeapSize, Heaps, Record, Refusal, SessionId, Tag, TextId, TimeoutReason, Turn, Value,
}

fn check(is_true: Bool, what: Str) {
  if not is_true { panic("expected that {what}") }
}

fn fill_page(edit turn: Turn, menu: TextId) {
  page: Record = turn.new_record(5)
  typed: Blob = turn.new_blob("*804#")
  held: Claim = turn.new_claim(menu)
  values: List<Value> = [:nothing, :number(7), :record(page), :blob(typed), :text(held)]
  for field, value in values {
    turn.set(page, field, value)
    check(turn.get(page, field) == value, "each value reads back")
  }

  turn.set(turn.root(), 0, :record(page))
  check(Set.of(values).size == turn.field_count(page), "references can be keys")
  check(turn.bytes(typed) == "*804#".bytes, "the blob reads back")
  check(turn.text(held) == "menu" and turn.text_id(held) == menu, "the claim reads back")
}

fn refusal_to_end(edit heaps: Heaps, session: SessionId) -> Refusal? {
  heaps.end(session) catch refusal { return refusal }
  none
}

fn time_out_caller(now: MonotonicTime) {
  var heaps = Heaps.new(idle_time: 5s, tag: 2, silence_limit: 1m, call_limit: 3m)
  session = heaps.start(root_fields: 1, now: now)
  check(
    heaps.deadline(session) == now + 1m and heaps.next_deadline() == now + 1m,
    "it has a minute",
  )

  var answer = "", partings = List<(SessionId, TimeoutReason)>()
  heaps.turn(session, now + 1m, (edit _turn) => {}) catch refusal { answer = "{refusal}" }
  check(answer == "the session has timed out", "a late key press is refused")

  heaps.time_out(now + 1m, limit: 9, (edit _turn, id, reason) => partings.push((id, reason)))
  check(partings == [(session, :silent)], "the session is timed out")
  check("{partings[0].1}" == "silent", "a reason can be printed")
}

fn dial_again(now: MonotonicTime) {
  var heaps = Heaps.new(idle_time: 5s, tag: 3)
  dropped = heaps.start(root_fields: 1, now: now)
  heaps.turn(dropped, now, (edit turn) => turn.set(turn.root(), 0, :number(7)))

  session = heaps.start_copy(original: dropped, now: now)
  heaps.end(dropped)
  found = heaps.turn(session, now, (edit turn) => turn.get(turn.root(), 0))
  check(found == :number(7), "the copy carries on")
}

fn main() {
  core: Tag = 1
  var heaps = Heaps.new(idle_time: 5s, tag: core)
  now = Clock.monotonic()
  menu: TextId = heaps.publish("menu")
  session: SessionId = heaps.start(root_fields: 1, now: now)
  check(heaps.has(session) and heaps.session_count == 1, "the session has started")
  check(Set.of([(session, menu)]).has((session, menu)), "ids can be keys")

  for _ in 0..2 {
    heaps.turn(session, now, (edit turn) => fill_page(edit turn, menu))
  }

  heaps.retire(menu)
  check(heaps.text_bytes() == 4 and heaps.retired_text_bytes() == 4, "claims keep the text")
  check(heaps.collect_suspects(limit: 9) == 1, "the session is a suspect")
  check(heaps.claim_count(menu) == 1, "the dead claim is released")

  heaps.collect(session)
  check(heaps.next_pack_time() == now + 5s, "a collection isn't a turn")
  check(heaps.pack_idle(now + 5s, limit: 9) == 1, "the session is idle")
  packed = HeapSize { used: 56, capacity: 56, is_packed: true }
  check(heaps.heap_size(session) == packed and heaps.heap_bytes() == 56, "it takes its live size")

  check(refusal_to_end(edit heaps, session) is none, "the session ends")
  refusal = refusal_to_end(edit heaps, session) else panic("it ended twice")
  check(refusal == :no_such_session and "{refusal}" == "the session has ended", "it says why")
  time_out_caller(now)
  dial_again(now)
}
