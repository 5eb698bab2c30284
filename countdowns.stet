// One time limit, counted down for each session.
//
// All the countdowns are equally long, and none begins before an earlier one, so they run out in
// the order that they began. A doubly linked list keeps that order, in 16 bytes a session. An
// IdleQueue would take half as much again, and couldn't say when one slot's time is up.

// The table of sessions never has this slot.
const no_slot: u32 = 0xffff_ffff

type Entry { began: MonotonicTime, previous: u32, next: u32 }

// What the list stands for. The countdowns are numbered as they begin, since their times may tie.
spec data Countdown { number: Int, began: MonotonicTime }
spec data Running { slots: SpecMap<u32, Countdown> = SpecMap(), next_number: Int = 0 }

pub type Countdowns {
  // With no limit, nothing is kept.
  pub readonly limit: Duration?,
  entries: List<Entry> = [],
  first: u32 = no_slot,
  last: u32 = no_slot,
  running: ProofOnly<Running> = proof_only(Running {}),
}
  // Their numbers are in the order of their times.
  claim every slot: u32 {
    if @has(slot) { @number_of(slot) < @running.next_number }
  }
  claim every slot: u32 {
    every other: u32 {
      if @has(slot) and @has(other) and slot != other {
        @number_of(slot) != @number_of(other)
          and if @number_of(slot) < @number_of(other) { @began(slot) <= @began(other) }
      }
    }
  }

  // The list has just those countdowns, in that order.
  claim @first == no_slot or (@limit is not none and @has(@first))
  claim @last == no_slot or (@limit is not none and @has(@last))
  claim every slot: u32 {
    if @limit is not none and @has(slot) { @is_linked(slot) }
  }

pub fn Countdowns.new(limit: Duration?) -> Countdowns { Countdowns { limit } }

internal inline fn Countdowns.begin(edit self, slot: u32, now: MonotonicTime) {
  proved require slot != no_slot and not @has(slot) and @all_began_by(now)
  claim @has(slot) and @began(slot) == now and @keeps_others(old self, slot)

  @running = proof_only(@running.with_countdown(slot, now))
  if @limit is none { return }

  entry = Entry { began: now, previous: @last, next: no_slot }
  if slot < @entries.size { @entries[slot] = entry } else { @entries.grow_to(Int(slot) + 1, entry) }
  if @last == no_slot { @first = slot } else { @entries[@last].next = slot }
  @last = slot
}

internal inline fn Countdowns.restart(edit self, slot: u32, now: MonotonicTime) {
  proved require slot != no_slot and @has(slot) and @all_began_by(now)
  claim @has(slot) and @began(slot) == now and @keeps_others(old self, slot)

  if @limit is none {
    @running = proof_only(@running.with_countdown(slot, now))
  } else {
    @move_to_end(slot, now)
  }
}

internal inline fn Countdowns.remove(edit self, slot: u32) {
  proved require @has(slot)
  claim not @has(slot) and @keeps_others(old self, slot)

  @running = proof_only(Running { ..@running, slots: @running.slots.without(slot) })
  if @limit is none { return }

  Entry { previous, next, .. } = @entries[slot]
  if previous == no_slot { @first = next } else { @entries[previous].next = next }
  if next == no_slot { @last = previous } else { @entries[next].previous = previous }
}

// When a slot's countdown runs out. It's none if that's past the end of the clock, since the sum
// would stop there, and so be early.
pub inline fn Countdowns.end_of(self, slot: u32) -> MonotonicTime? {
  claim every now: MonotonicTime {
    if @has(slot) { @is_up(slot, now) == (result is some(end) and end <= now) }
  }

  limit = try @limit
  began = @entries[slot].began
  if limit <= MonotonicTime.distant_future() - began { began + limit } else { none }
}

pub inline fn Countdowns.has_run_out(self, slot: u32, now: MonotonicTime) -> Bool {
  claim if @has(slot) { result == @is_up(slot, now) }

  @limit is some(limit) and now - @entries[slot].began >= limit
}

// The slot whose countdown runs out first, and when.
pub fn Countdowns.first_to_end(self) -> (u32, MonotonicTime)? {
  claim if result is some((slot, end)) {
    @has(slot) and every now: MonotonicTime { @is_up(slot, now) == (end <= now) }
  }

  claim every slot: u32 {
    every now: MonotonicTime {
      if @is_up(slot, now) { result is some((_, end)) and end <= now }
    }
  }

  if @first == no_slot { none } else { (@first, try @end_of(@first)) }
}

// This isn't inline, since it would slow down turns that have no limit.
fn Countdowns.move_to_end(edit self, slot: u32, now: MonotonicTime) {
  proved require slot != no_slot and @has(slot) and @all_began_by(now)

  @remove(slot)
  @begin(slot, now)
}

// Terms for claims

pub spec fn Countdowns.has(self, slot: u32) -> Bool { @running.slots.has(slot) }

pub spec fn Countdowns.began(self, slot: u32) -> MonotonicTime {
  @running.slots.get(slot)?.began else MonotonicTime.distant_past()
}

// The whole of the limit has passed since this slot's countdown began.
pub spec fn Countdowns.is_up(self, slot: u32, now: MonotonicTime) -> Bool {
  @has(slot) and @limit is some(limit) and now - @began(slot) >= limit
}

pub spec fn Countdowns.all_began_by(self, now: MonotonicTime) -> Bool {
  every slot: u32 { @began(slot) <= now }
}

pub spec fn Countdowns.keeps(self, before: Countdowns, slot: u32) -> Bool {
  @has(slot) == before.has(slot) and @began(slot) == before.began(slot)
}

spec fn Countdowns.keeps_others(self, before: Countdowns, slot: u32) -> Bool {
  every other: u32 { other == slot or @keeps(before, other) }
}

spec fn Countdowns.number_of(self, slot: u32) -> Int { @running.slots.get(slot)?.number else 0 }

// It's between the list's ends, its neighbors lead back to it, and none is skipped after it.
spec fn Countdowns.is_linked(self, slot: u32) -> Bool {
  Entry { began, previous, next } = @entries.get(slot) else return false
  number = @number_of(slot)
  slot != no_slot
    and began == @began(slot)
    and @first != no_slot
    and @last != no_slot
    and @number_of(@first) <= number <= @number_of(@last)
    and (previous == no_slot) == (slot == @first)
    and (next == no_slot) == (slot == @last)
    and (previous == no_slot or (@has(previous) and @entries.get(previous)?.next == slot))
    and if next != no_slot {
      @has(next) and @entries.get(next)?.previous == slot and every other: u32 {
        if @has(other) {
          (@number_of(other) > number) == (@number_of(other) >= @number_of(next))
        }
      }
    }
}

spec fn Running.with_countdown(self, slot: u32, began: MonotonicTime) -> Running {
  slots = @slots.with_entry(slot, Countdown { number: @next_number, began })
  Running { slots, next_number: @next_number + 1 }
}
