// One time limit, counted down for each session.
//
// All the countdowns are equally long, and none begins before an earlier one, so they run out in
// the order that they began. A doubly linked list keeps that order, in 16 bytes a session. An
// IdleQueue would take half as much again, and couldn't say when one slot's time is up.

// The table of sessions never has this slot.
const no_slot: u32 = 0xffff_ffff

type Entry { began: MonotonicTime, previous: u32 = no_slot, next: u32 = no_slot }

pub type Countdowns {
  // With no limit, nothing is kept.
  pub readonly limit: Duration?,
  entries: List<Entry> = [],
  first: u32 = no_slot,
  last: u32 = no_slot,
}

pub fn Countdowns.new(limit: Duration?) -> Countdowns { Countdowns { limit } }

// The slot has no countdown yet, and no other began after `now`.
internal inline fn Countdowns.begin(edit self, slot: u32, now: MonotonicTime) {
  if @limit is none { return }
  @entries.grow_to(Int(slot) + 1, Entry { began: now })
  @link_last(slot, now)
}

internal inline fn Countdowns.restart(edit self, slot: u32, now: MonotonicTime) {
  if @limit is none { return }
  @unlink(slot)
  @link_last(slot, now)
}

internal inline fn Countdowns.remove(edit self, slot: u32) {
  if @limit is not none { @unlink(slot) }
}

// When a slot's countdown runs out. It's none if that's past the end of the clock, since the sum
// would stop there, and so be early.
pub inline fn Countdowns.end_of(self, slot: u32) -> MonotonicTime? {
  limit = try @limit
  began = @entries[slot].began
  if limit <= MonotonicTime.distant_future() - began { began + limit } else { none }
}

pub inline fn Countdowns.has_run_out(self, slot: u32, now: MonotonicTime) -> Bool {
  @limit is some(limit) and now - @entries[slot].began >= limit
}

// The slot whose countdown runs out first, and when.
pub fn Countdowns.first_to_end(self) -> (u32, MonotonicTime)? {
  if @first == no_slot { none } else { (@first, try @end_of(@first)) }
}

fn Countdowns.link_last(edit self, slot: u32, now: MonotonicTime) {
  @entries[slot] = Entry { began: now, previous: @last }
  if @last == no_slot { @first = slot } else { @entries[@last].next = slot }
  @last = slot
}

fn Countdowns.unlink(edit self, slot: u32) {
  Entry { previous, next, .. } = @entries[slot]
  if previous == no_slot { @first = next } else { @entries[previous].next = next }
  if next == no_slot { @last = previous } else { @entries[next].previous = previous }
}
