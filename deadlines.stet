// When each session is overdue, and why.

import ./countdowns { Countdowns }

// Which limit ran out first. A tie is `too_long`.
pub type TimeoutReason = silent | too_long

pub data Deadline { slot: u32, time: MonotonicTime, reason: TimeoutReason }

pub type Deadlines { silence: Countdowns, call: Countdowns }

pub fn Deadlines.new(silence_limit: Duration?, call_limit: Duration?) -> Deadlines {
  Deadlines { silence: Countdowns.new(silence_limit), call: Countdowns.new(call_limit) }
}

// The times of starts and turns have to be in order.
internal inline fn Deadlines.note_start(edit self, slot: u32, now: MonotonicTime) {
  @silence.begin(slot, now)
  @call.begin(slot, now)
}

internal inline fn Deadlines.note_turn(edit self, slot: u32, now: MonotonicTime) {
  @silence.restart(slot, now)
}

internal inline fn Deadlines.remove(edit self, slot: u32) {
  @silence.remove(slot)
  @call.remove(slot)
}

pub inline fn Deadlines.is_overdue(self, slot: u32, now: MonotonicTime) -> Bool {
  @silence.has_run_out(slot, now) or @call.has_run_out(slot, now)
}

pub fn Deadlines.time_for(self, slot: u32) -> MonotonicTime? {
  silent = @silence.end_of(slot) else return @call.end_of(slot)
  too_long = @call.end_of(slot) else return silent
  min(silent, too_long)
}

pub fn Deadlines.earliest(self) -> Deadline? {
  silent = first_of(@silence, :silent) else return first_of(@call, :too_long)
  too_long = first_of(@call, :too_long) else return silent
  if silent.time < too_long.time { silent } else { too_long }
}

fn first_of(running: Countdowns, reason: TimeoutReason) -> Deadline? {
  (slot, time) = try running.first_to_end()
  Deadline { slot, time, reason }
}
