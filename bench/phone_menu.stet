// A busy phone menu, on simulated time. A caller keeps a phone number, what they last typed, and a
// chain of the pages that they can go back to.
import random
import tinyheaps { Heaps, Record, SessionId, TextId, Turn }

const text_count = 200
const presses_each_ms = 12
const upkeep_limit = 1000
const keys = "*804*1234567#"

// The fields of a session's root.
const phone_field = 0
const typed_field = 1
const page_field = 2

// The fields of a page.
const text_field = 0
const back_field = 1
const choice_field = 2

// What the package has answered so far. Two versions of it have to agree on all of this.
pub data Totals { calls: Int = 0, text_read: Int = 0, packed: Int = 0, collected: Int = 0 }

pub type PhoneMenu {
  pub readonly heaps: Heaps,
  pub readonly totals: Totals = Totals {},
  pub readonly timed_out: Int = 0,
  texts: List<TextId> = [],
  sessions: List<SessionId> = [],
  rng: random.Rng = random.new(1),
  now: MonotonicTime,
}

pub fn PhoneMenu.new(
  callers: Size,
  now: MonotonicTime,
  silence_limit: Duration? = none,
  call_limit: Duration? = none,
) -> PhoneMenu {
  var menu = PhoneMenu { heaps: Heaps.new(5s, 0, silence_limit, call_limit), now }
  for _ in 0..text_count { menu.texts.push(menu.publish()) }
  for _ in 0..callers { menu.sessions.push(menu.dial()) }
  menu
}

pub fn PhoneMenu.run(edit self, time: Duration) {
  for ms in 1..=time.ms() {
    @now += 1ms
    for _ in 0..presses_each_ms { @press() }
    @time_out()
    if ms % 30_000 == 0 { @replace_text() }
    if ms % 100 == 0 { @tidy() }
  }
}

pub fn PhoneMenu.summary(self) -> Text {
  claims = @texts.sum(text => @heaps.claim_count(text) else panic("it's still published"))
  "{@totals}, {claims} claims, {@heaps.heap_bytes()} bytes of heaps, {@heaps.text_bytes()} of texts"
}

// A caller who has been timed out dials again.
fn PhoneMenu.press(edit self) {
  caller = @rng.below(@sessions.size)
  @press_key(caller) catch :no_such_session | :timed_out { @sessions[caller] = @dial() }
}

fn PhoneMenu.press_key(edit self, caller: Int) {
  session = @sessions[caller]
  match @rng.below(10) {
    0..=4 => {
      choice = @rng.below(text_count)
      text = @texts[choice]
      @totals.text_read += @heaps.turn(session, @now, (edit turn) => {
        open_page(edit turn, text, choice)
        read_page(turn)
      })
    }
    5 | 6 => @totals.text_read += @heaps.turn(session, @now, (edit turn) => {
      go_back(edit turn)
      read_page(turn)
    })
    7 | 8 => {
      typed = keys.bytes[..@rng.between(1, keys.size)]
      @totals.text_read += @heaps.turn(session, @now, (edit turn) => {
        turn.set(turn.root(), typed_field, :blob(turn.new_blob(typed)))
        read_page(turn)
      })
    }
    else => {
      @heaps.end(session)
      @sessions[caller] = @dial()
    }
  }
}

fn PhoneMenu.dial(edit self) -> SessionId {
  @totals.calls += 1
  phone = 251_900_000_000 + @totals.calls
  choice = @rng.below(text_count)
  text = @texts[choice]
  session = @heaps.start(root_fields: 3, now: @now)
  @totals.text_read += @heaps.turn(session, @now, (edit turn) => {
    turn.set(turn.root(), phone_field, :number(phone))
    open_page(edit turn, text, choice)
    read_page(turn)
  })

  session
}

// Writing the bill isn't the package's work, so the parting turn only reads the phone number.
fn PhoneMenu.time_out(edit self) {
  if @heaps.next_deadline() is some(deadline) and deadline <= @now {
    @timed_out += @heaps.time_out(@now, upkeep_limit, (edit turn, _, _) => {
      if turn.get(turn.root(), phone_field) is not :number(_) { panic("dialing stores the number") }
    })
  }
}

fn PhoneMenu.tidy(edit self) {
  @totals.packed += @heaps.pack_idle(@now, upkeep_limit)
  if @heaps.retired_text_bytes() > 0 { @totals.collected += @heaps.collect_suspects(upkeep_limit) }
}

fn PhoneMenu.replace_text(edit self) {
  choice = @rng.below(text_count)
  @heaps.retire(@texts[choice])
  @texts[choice] = @publish()
}

// Each text is about 2 KB.
fn PhoneMenu.publish(edit self) -> TextId {
  line = if @rng.chance(0.5) { "1. ቀሪ ሂሳብ 2. ጥቅል ይግዙ\n" } else { "1. Haftee herregaa 2. Bitaa\n" }
  @heaps.publish(line.repeat(@rng.between(1900, 2200) / line.size))
}

fn open_page(edit turn: Turn, text: TextId, choice: Int) {
  page = turn.new_record(3)
  turn.set(page, text_field, :text(turn.new_claim(text)))
  turn.set(page, back_field, turn.get(turn.root(), page_field))
  turn.set(page, choice_field, :number(choice))
  turn.set(turn.root(), page_field, :record(page))
}

// A caller who is on their first page stays there.
fn go_back(edit turn: Turn) {
  if turn.get(current_page(turn), back_field) is :record(earlier) {
    turn.set(turn.root(), page_field, :record(earlier))
  }
}

// Sending the text isn't the package's work, so this only looks at its size and its first byte.
fn read_page(turn: Turn) -> Int {
  :text(held) = turn.get(current_page(turn), text_field) else panic("every page has a text")
  text = turn.text(held)
  text.size + text[0]
}

fn current_page(turn: Turn) -> Record {
  :record(page) = turn.get(turn.root(), page_field) else panic("dialing opens a page")
  page
}
