// Has callers arrive at a steady rate, and measures what they cost the whole process.

import runtime
import tasks
import tinyheaps { Heaps, Refusal }
import unix { Process }

const idle_time = 5s

// A heap that holds the first is still in the arena, and a large one has memory of its own.
pub const medium_bytes = 5000
pub const large_bytes = 20_000

// `growth` is in the process's resident bytes, and `peak_growth` is in the most that it has had.
// `last_total` is what the heaps report in the end.
pub data Cost { growth: Int, peak_growth: Int, last_total: Int, bound: Bound? = none }

// The most that the heaps have reported, and the growth that NOTES.md allows for that.
pub data Bound { highest_total: Int, allowed_growth: Int }

pub type Harness {
  pub heaps: Heaps,
  pub readonly now: MonotonicTime,
  pub readonly is_timed: Bool,
  resident_before: Int = 0,
  peak_before: Int = 0,
}

pub fn Harness.new(silence_limit: Duration? = none, call_limit: Duration? = none) -> Harness {
  Harness {
    heaps: Heaps.new(idle_time, 0, silence_limit, call_limit),
    now: Clock.monotonic(),
    is_timed: silence_limit is not none or call_limit is not none,
  }
}

// Calls `arrive` with each caller's number and time. Growth is counted from after the first
// `unmeasured`, which fill the tables.
pub fn Harness.run(
  edit self,
  count: Size,
  gap: Duration = 1ms,
  unmeasured: Size = 0,
  arrive: fn(edit Heaps, Size, MonotonicTime) fails Refusal,
) {
  require unmeasured < count

  for caller in 0..count {
    if caller == unmeasured {
      @peak_before = peak_bytes()
      @resident_before = resident_bytes()
    }

    @now += gap
    arrive(edit @heaps, caller, @now)
  }
}

pub fn Harness.pack_all(edit self) { @heaps.pack_idle(@now + idle_time) }

pub fn Harness.cost(self) -> Cost {
  Cost {
    growth: resident_bytes() - @resident_before,
    peak_growth: peak_bytes() - @peak_before,
    last_total: @heaps.heap_bytes(),
  }
}

pub fn check_none_is_overdue(heaps: Heaps, now: MonotonicTime) {
  if heaps.next_deadline() is some(deadline) and deadline <= now { panic("a session is overdue") }
}

fn resident_bytes() -> Int {
  _ = tasks.sleep(100ms)  // The runtime's last sample may be about 10 ms old.
  runtime.read(:resident) else panic("this system doesn't report its memory")
}

fn peak_bytes() -> Int {
  :ok(_, _, bytes) = Process.resource_usage() else panic("this system doesn't report its memory")
  bytes
}
