// The load for the benchmark and the full-size test. A caller keeps a phone number, a count of key
// presses, what they last typed, and a page that claims the menu they're reading.
import tinyheaps { Heaps, SessionId, TextId }

pub const callers = 100_000

const phone_field = 0
const presses_field = 1
const typed_field = 2
const page_field = 3

pub data Caller { phone: Int, presses: Int, typed: List<u8>, menu: TextId }

// Each is about 2 KB.
pub fn publish_menus(edit heaps: Heaps) -> List<TextId> {
  List.filled_by(64, n => heaps.publish("{n}. ቀሪ ሂሳብ / Haftee herregaa\n".repeat(50)))
}

pub fn phone_of(caller: Int) -> Int { 251_900_000_000 + caller }

pub fn dial(edit heaps: Heaps, caller: Int, now: MonotonicTime) -> SessionId {
  session = heaps.start(4, now)
  heaps.turn(session, now, (edit turn) => {
    turn.set(turn.root(), phone_field, :number(phone_of(caller)))
    turn.set(turn.root(), presses_field, :number(0))
  })

  session
}

// Makes three objects, and leaves the last press's three as garbage.
pub fn press(edit heaps: Heaps, session: SessionId, typed: [u8], menu: TextId, now: MonotonicTime) {
  heaps.turn(session, now, (edit turn) => {
    root = turn.root()
    :number(presses) = turn.get(root, presses_field) else panic("dial sets the count")
    turn.set(root, presses_field, :number(presses + 1))
    turn.set(root, typed_field, :blob(turn.new_blob(typed)))

    page = turn.new_record(2)
    turn.set(page, 0, :text(turn.new_claim(menu)))
    turn.set(page, 1, :number(presses))
    turn.set(root, page_field, :record(page))
  })
}

// Returns none if a field doesn't hold what `press` left there.
pub fn read_back(edit heaps: Heaps, session: SessionId, now: MonotonicTime) -> Caller? {
  heaps.turn(session, now, (edit turn) => {
    root = turn.root()
    :number(phone) = turn.get(root, phone_field) else return none
    :number(presses) = turn.get(root, presses_field) else return none
    :blob(typed) = turn.get(root, typed_field) else return none
    :record(page) = turn.get(root, page_field) else return none
    :text(held) = turn.get(page, 0) else return none
    some(Caller { phone, presses, typed: copy turn.bytes(typed), menu: turn.text_id(held) })
  })
}
