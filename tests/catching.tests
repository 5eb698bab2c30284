// Whether a `catch` around a turn compiles depends on what its closure can fail with, so this has a
// closure of each kind.

import tinyheaps { Heaps, Refusal, SessionId }

const now = MonotonicTime.distant_past()

data HungUp {}

type Outcome = done | refused(Refusal) | hung_up

fn with_no_failure(edit heaps: Heaps, session: SessionId) -> Outcome {
  _ = heaps.turn(session, now, (edit turn) => turn.root()) catch why { return :refused(why) }
  :done
}

fn with_refusals(edit heaps: Heaps, session: SessionId, field: Int) -> Outcome {
  heaps.turn(session, now, (edit turn) => { turn.set(turn.root(), field, :nothing) }) catch why {
    return :refused(why)
  }

  :done
}

fn with_own_failure(edit heaps: Heaps, session: SessionId, hangs_up: Bool) -> Outcome {
  heaps.turn(session, now, (edit _turn) => {
    if hangs_up { fail HungUp {} }
  }) catch failure {
    return match failure {
      Refusal(why) => :refused(why)
      HungUp(_) => :hung_up
    }
  }

  :done
}

fn with_both(edit heaps: Heaps, session: SessionId, field: Int, hangs_up: Bool) -> Outcome {
  heaps.turn(session, now, (edit turn) => {
    turn.set(turn.root(), field, :nothing)
    if hangs_up { fail HungUp {} }
  }) catch failure {
    return match failure {
      Refusal(why) => :refused(why)
      HungUp(_) => :hung_up
    }
  }

  :done
}

test "a caller can tell why a turn failed, whatever its closure can fail with" {
  var heaps = Heaps.new(5s, tag: 0)
  session = heaps.start(1, now)
  expect with_no_failure(edit heaps, session) == :done
  expect with_refusals(edit heaps, session, 1) == :refused(:no_such_field)
  expect with_own_failure(edit heaps, session, true) == :hung_up
  expect with_both(edit heaps, session, 0, false) == :done
  expect with_both(edit heaps, session, 1, false) == :refused(:no_such_field)
  expect with_both(edit heaps, session, 0, true) == :hung_up

  heaps.end(session)
  expect with_no_failure(edit heaps, session) == :refused(:no_such_session)
  expect with_refusals(edit heaps, session, 1) == :refused(:no_such_session)
  expect with_own_failure(edit heaps, session, true) == :refused(:no_such_session)
  expect with_both(edit heaps, session, 1, true) == :refused(:no_such_session)
}
