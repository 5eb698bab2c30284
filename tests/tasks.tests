import tasks
import tinyheaps { Heaps, Refusal, SessionId, TextId, TimeoutReason, Value }

shared port Calls = Exchange { publish, dial, redial, press, tidy, time_out, hang_up, claim_count }

type Exchange { heaps: Heaps }

fn Exchange.publish(edit self, text: Str) -> TextId fails Refusal { @heaps.publish(text) }

fn Exchange.dial(edit self, now: MonotonicTime) -> SessionId fails Refusal { @heaps.start(2, now) }

fn Exchange.redial(edit self, dropped: SessionId, now: MonotonicTime) -> SessionId fails Refusal {
  @heaps.start_copy(dropped, now)
}

// Claims the menu again, and returns how many keys the caller has now pressed.
fn Exchange.press(edit self, session: SessionId, menu: TextId, now: MonotonicTime) -> Int
    fails Refusal {
  @heaps.turn(session, now, (edit turn) => {
    presses = if turn.get(turn.root(), 0) is :number(earlier) { earlier + 1 } else { 1 }
    turn.set(turn.root(), 0, :number(presses))
    turn.set(turn.root(), 1, :text(turn.new_claim(menu)))
    presses
  })
}

fn Exchange.tidy(edit self, now: MonotonicTime) {
  @heaps.pack_idle(now, limit: 1)
  @heaps.collect_suspects(limit: 1)
}

data Bill { presses: Value, reason: TimeoutReason }

fn Exchange.time_out(edit self, now: MonotonicTime) -> List<Bill> fails Refusal {
  var bills = List<Bill>()
  @heaps.time_out(now, (edit turn, _, reason) => {
    bills.push(Bill { presses: turn.get(turn.root(), 0), reason })
  })

  bills
}

fn Exchange.hang_up(edit self, session: SessionId) fails Refusal { @heaps.end(session) }

fn Exchange.claim_count(self, menu: TextId) -> Int? { @heaps.claim_count(menu) }

test "callers in several tasks keep their own state while the others tidy up"
    with Calls = Exchange { heaps: Heaps.new(1s, tag: 0) } {
  menu = Calls.publish("menu")
  simulate(only: [], () => {
    counts = tasks.map([500ms, 1s, 2s], pause => {
      session = Calls.dial(Clock.monotonic())
      var presses = 0
      for _ in 0..4 {
        expect tasks.sleep(pause) == :woke
        Calls.tidy(Clock.monotonic())
        presses = Calls.press(session, menu, Clock.monotonic())
      }

      Calls.hang_up(session)
      presses
    })

    expect counts == [4, 4, 4]
  })

  expect Calls.claim_count(menu) == 0
}

test "callers in several tasks are each billed once, for every press that was accepted"
    with Calls = Exchange { heaps: Heaps.new(1s, tag: 0, silence_limit: 60s, call_limit: 180s) } {
  menu = Calls.publish("menu")
  simulate(only: [], () => {
    // Each presses keys until it's refused, and times out whoever is overdue after each try.
    bills = tasks
      .map([25s, 40s, 50s, 100s], pause => {
        session = Calls.dial(Clock.monotonic())
        var written = List<Bill>(), is_refused = false
        while not is_refused {
          _ = Calls.press(session, menu, Clock.monotonic()) catch :timed_out | :no_such_session {
            is_refused = true
          }

          written += Calls.time_out(Clock.monotonic())
          expect tasks.sleep(pause) == :woke
        }

        written
      })
      .flat_map(written => written)

    expect bills.size == 4 and bills.has(Bill { presses: :number(1), reason: :silent })
    for presses in [8, 5, 4] {
      expect bills.has(Bill { presses: :number(presses), reason: :too_long })
    }
  })

  expect Calls.claim_count(menu) == 0
}

test "tasks that copy one session each carry on from where it was, while the others tidy up"
    with Calls = Exchange { heaps: Heaps.new(1s, tag: 0) } {
  menu = Calls.publish("menu")
  simulate(only: [], () => {
    dropped = Calls.dial(Clock.monotonic())
    for _ in 0..2 { _ = Calls.press(dropped, menu, Clock.monotonic()) }

    counts = tasks.map([1, 2, 3], more => {
      session = Calls.redial(dropped, Clock.monotonic())
      var presses = 0
      for _ in 0..more {
        expect tasks.sleep(1s) == :woke
        Calls.tidy(Clock.monotonic())
        presses = Calls.press(session, menu, Clock.monotonic())
      }

      Calls.hang_up(session)
      presses
    })

    expect counts == [3, 4, 5] and Calls.press(dropped, menu, Clock.monotonic()) == 3
    Calls.hang_up(dropped)
  })

  expect Calls.claim_count(menu) == 0
}
