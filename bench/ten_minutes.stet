// Times ten busy minutes of a phone menu with 100,000 callers, which is 7,200,000 key presses.
import unix { Process }
import ./phone_menu { PhoneMenu }

fn main() {
  start = Clock.monotonic()
  var menu = PhoneMenu.new(callers: 100_000, now: start)
  menu.run(10m)
  Console.print(menu.summary())

  // These go to the log, so that two builds' outputs can be compared.
  :ok(_, _, peak) = Process.resource_usage() else panic("this system doesn't report its memory")
  Log.line("{(Clock.monotonic() - start).ms()} ms, and {peak / 1024} KiB at the peak")
}
