// Takes one session's heap to its limit, and copies it.
import tinyheaps { HeapSize, Heaps, SessionId, Turn }

const max_heap_bytes = 512 * 1024 * 1024

// The root takes 12 bytes, the blob's header 4, and the claim 12.
const blob_bytes = max_heap_bytes - 28

fn is_full(edit turn: Turn) -> Bool {
  _ = turn.new_record(0) catch refusal { return refusal == :heap_full }
  false
}

// Addresses and sizes are then at their largest.
fn fill_to_last_byte() {
  var heaps = Heaps.new(5s, tag: 0)
  menu = heaps.publish("menu")
  now = Clock.monotonic()
  original = heaps.start(2, now)
  heaps.turn(original, now, (edit turn) => {
    turn.set(turn.root(), 0, :blob(turn.new_blob(List.filled(blob_bytes, u8(7)))))
    turn.set(turn.root(), 1, :text(turn.new_claim(menu)))
    if not is_full(edit turn) { panic("the heap took more than its limit") }
  })

  twin = heaps.start_copy(original, now)
  heaps.pack_idle(now + 5s)
  full = HeapSize { used: max_heap_bytes, capacity: max_heap_bytes, is_packed: true }
  for session in [original, twin] {
    if heaps.heap_size(session) != full { panic("copying or packing changed the size") }
    read_and_empty(edit heaps, session, now + 5s)
  }
}

fn read_and_empty(edit heaps: Heaps, session: SessionId, now: MonotonicTime) {
  heaps.turn(session, now, (edit turn) => {
    :blob(blob) = turn.get(turn.root(), 0) else panic("the blob was lost")
    :text(held) = turn.get(turn.root(), 1) else panic("the claim was lost")
    bytes = turn.bytes(blob)
    if bytes.size != blob_bytes or bytes.last() != 7 { panic("the blob changed") }
    if turn.text(held) != "menu" { panic("the claim changed") }
    turn.set(turn.root(), 0, :nothing)
  })

  if heaps.turn(session, now, (edit turn) => is_full(edit turn)) {
    panic("a full heap's garbage wasn't collected")
  }
}

// The new blob only fits once the garbage of an earlier turn has gone.
fn retry_after_refusal() {
  var heaps = Heaps.new(5s, tag: 0)
  now = Clock.monotonic()
  session = heaps.start(1, now)
  _ = heaps.turn(session, now, (edit turn) => turn.new_record(10))

  bytes = List.filled(blob_bytes, u8(7))
  for _ in 0..2 {
    _ = heaps.turn(session, now, (edit turn) => turn.new_blob(bytes)) catch :heap_full { continue }
    return
  }

  panic("old garbage keeps the heap full")
}

fn main() {
  fill_to_last_byte()
  retry_after_refusal()
}
