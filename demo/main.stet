// Two callers use a phone menu. An offer is withdrawn while one of them is still reading it.
import tinyheaps { Heaps, SessionId, TextId }

// The fields of each session's root record.
const phone_field = 0
const screen_field = 1
const root_fields = 2

fn dial(edit heaps: Heaps, phone: Int, now: MonotonicTime) -> SessionId {
  session = heaps.start(root_fields, now)
  heaps.turn(session, now, (edit turn) => turn.set(turn.root(), phone_field, :number(phone)))
  session
}

// The claim on the last screen is simply overwritten, and a collection releases it later.
fn show(edit heaps: Heaps, session: SessionId, screen: TextId, now: MonotonicTime) {
  heaps.turn(session, now, (edit turn) => {
    held = turn.new_claim(screen)
    turn.set(turn.root(), screen_field, :text(held))
    :number(phone) = turn.get(turn.root(), phone_field) else panic("dial sets the number")
    Console.print("to +{phone}: {turn.text(held)}")
  })
}

fn report(heaps: Heaps, event: Str) {
  Console.print("-- {event}: heaps take {heaps.heap_bytes()} bytes, and texts {heaps.text_bytes()}")
}

fn main() {
  var heaps = Heaps.new(idle_time: 5s, tag: 0)
  amharic_menu = heaps.publish("እንኳን ደህና መጡ። 1. ቀሪ ሂሳብ 2. ጥቅል ይግዙ")
  oromo_menu = heaps.publish("Baga nagaan dhuftan. 1. Haftee herregaa 2. Paakeejii bitaa")
  offer = heaps.publish("የበዓል ቅናሽ፦ 1 GB በ 20 ብር")

  // The package never reads a clock, so the demo can skip ahead instead of waiting.
  start = Clock.monotonic()
  abebe = dial(edit heaps, 251_900_000_001, start)
  chaltu = dial(edit heaps, 251_900_000_002, start)
  show(edit heaps, abebe, amharic_menu, start)
  show(edit heaps, chaltu, oromo_menu, start)
  show(edit heaps, abebe, offer, start + 2s)
  report(heaps, "both are busy")

  heaps.pack_idle(start + 5s)
  report(heaps, "Chaltu has paused, and is packed")

  heaps.retire(offer)
  report(heaps, "the offer is retired, but Abebe still has it")

  show(edit heaps, abebe, amharic_menu, start + 6s)
  heaps.collect_suspects()
  report(heaps, "Abebe has moved on, so the offer is freed")

  heaps.end(abebe)
  heaps.end(chaltu)
  report(heaps, "both have hung up")
}
