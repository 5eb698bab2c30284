// Runs the benchmark's ten busy minutes, and expects the answers that the package gave before it
// was tuned. They depend on when each heap was grown, collected and packed.
import ../bench/phone_menu { PhoneMenu }

const expected = "Totals \{ calls: 819719, text_read: 15193121377, packed: 3925186, "
  + "collected: 5148115 }, 438271 claims, 21805928 bytes of heaps, 447040 of texts"

fn main() {
  // Limits that nobody reaches make no difference.
  for limit in [none, some(1h)] {
    var menu = PhoneMenu.new(100_000, Clock.monotonic(), silence_limit: limit, call_limit: limit)
    menu.run(10m)
    if menu.summary() != expected { panic("the answers have changed: {menu.summary()}") }
  }
}
