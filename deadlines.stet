// When each session is overdue, and why.

import ./countdowns { Countdowns }

// Which limit ran out first. A tie is `too_long`.
pub type TimeoutReason = silent | too_long

pub data Deadline { slot: u32, time: MonotonicTime, reason: TimeoutReason }

pub type Deadlines { pub readonly silence: Countdowns, pub readonly call: Countdowns }
  claim every slot: u32 { @silence.has(slot) == @call.has(slot) }

pub fn Deadlines.new(silence_limit: Duration?, call_limit: Duration?) -> Deadlines {
  Deadlines { silence: Countdowns.new(silence_limit), call: Countdowns.new(call_limit) }
}

internal inline fn Deadlines.note_start(edit self, slot: u32, now: MonotonicTime) {
  proved require slot < u32.max_value() and not @has(slot) and @all_began_by(now)
  claim @all_began_by(now)

  @silence.begin(slot, now)
  @call.begin(slot, now)
}

internal inline fn Deadlines.note_turn(edit self, slot: u32, now: MonotonicTime) {
  proved require slot < u32.max_value() and @has(slot) and @all_began_by(now)
  claim @all_began_by(now)

  @silence.restart(slot, now)
}

internal inline fn Deadlines.remove(edit self, slot: u32) {
  proved require @has(slot)

  @silence.remove(slot)
  @call.remove(slot)
}

pub inline fn Deadlines.is_overdue(self, slot: u32, now: MonotonicTime) -> Bool {
  claim if @has(slot) { result == @is_past_limit(slot, now) }

  @silence.has_run_out(slot, now) or @call.has_run_out(slot, now)
}

pub fn Deadlines.time_for(self, slot: u32) -> MonotonicTime? {
  claim every now: MonotonicTime {
    if @has(slot) {
      @is_past_limit(slot, now) == (result is some(time) and time <= now)
    }
  }

  silent = @silence.end_of(slot) else return @call.end_of(slot)
  too_long = @call.end_of(slot) else return silent
  min(silent, too_long)
}

pub fn Deadlines.earliest(self) -> Deadline? {
  claim if result is some(first) {
    every now: MonotonicTime { @is_past_limit(first.slot, now) == (first.time <= now) }
  }

  claim every slot: u32 {
    every now: MonotonicTime {
      if @is_past_limit(slot, now) { result is some(first) and first.time <= now }
    }
  }

  claim if result is some(first) { @has(first.slot) and first.reason == @reason_for(first.slot) }

  silent = first_of(@silence, :silent) else return first_of(@call, :too_long)
  too_long = first_of(@call, :too_long) else return silent
  if silent.time < too_long.time { silent } else { too_long }
}

fn first_of(running: Countdowns, reason: TimeoutReason) -> Deadline? {
  (slot, time) = try running.first_to_end()
  Deadline { slot, time, reason }
}

// Terms for claims

pub spec fn Deadlines.has(self, slot: u32) -> Bool { @call.has(slot) }

// This session has been silent for the whole silence limit, or has lasted the whole call limit.
pub spec fn Deadlines.is_past_limit(self, slot: u32, now: MonotonicTime) -> Bool {
  @silence.is_up(slot, now) or @call.is_up(slot, now)
}

pub spec fn Deadlines.reason_for(self, slot: u32) -> TimeoutReason {
  is_silent_first = any now: MonotonicTime {
    @silence.is_up(slot, now) and not @call.is_up(slot, now)
  }

  if is_silent_first { :silent } else { :too_long }
}

pub spec fn Deadlines.all_began_by(self, now: MonotonicTime) -> Bool {
  @silence.all_began_by(now) and @call.all_began_by(now)
}

// Both of this slot's limits run from when they did before.
pub spec fn Deadlines.keeps(self, before: Deadlines, slot: u32) -> Bool {
  @silence.keeps(before.silence, slot) and @call.keeps(before.call, slot)
}

pub spec fn Deadlines.keeps_others(self, before: Deadlines, slot: u32) -> Bool {
  every other: u32 { other == slot or @keeps(before, other) }
}
