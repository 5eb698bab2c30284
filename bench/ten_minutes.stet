// Times ten busy minutes of a phone menu with 100,000 callers, which is 7,200,000 key presses.
// To give them deadlines, pass a silence limit and a call limit, in seconds.
import unix { Process }
import ./phone_menu { PhoneMenu }

fn main() {
  limits = Env.args().map(arg => (arg.to_int() else panic("pass each limit in seconds")) * 1s)
  start = Clock.monotonic()
  var menu = PhoneMenu.new(
    callers: 100_000,
    now: start,
    silence_limit: limits.get(0),
    call_limit: limits.get(1),
  )
  menu.run(10m)
  Console.print(menu.summary())
  if menu.timed_out > 0 { Console.print("{menu.timed_out} timed out") }

  // These go to the log, so that two builds' outputs can be compared.
  :ok(_, _, peak) = Process.resource_usage() else panic("this system doesn't report its memory")
  Log.line("{(Clock.monotonic() - start).ms()} ms, and {peak / 1024} KiB at the peak")
}
