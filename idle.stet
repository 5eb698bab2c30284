// The sessions that haven't been packed, in the order of their last turns.
//
// Each turn adds its slot to the end of a log, and takes that entry's number as its ticket. The
// slot's earlier entries are then stale, and are skipped when they're reached. So a turn touches no
// other session's memory, and the next sessions to pack are known well ahead.

const min_log_limit = 64

// The entries that are numbered below `end`, and aren't in an earlier run, were made at this time.
type Run { end: Int, time: MonotonicTime }

pub type IdleQueue {
  pub readonly idle_time: Duration,
  log: List<u32> = [],
  log_limit: Size = min_log_limit,

  // The number of `log[0]`.
  dropped: Int = 0,

  // Where the first entry that isn't stale is, or else the log's size.
  head: Size = 0,

  // A ticket is the low 32 bits of a number, which is enough to tell all the log's entries apart.
  tickets: List<u32> = [],

  // The first run has the head, and the entries after the last were made at `latest`.
  runs: Deque<Run> = Deque(),

  // The latest time that any start, copy or turn has given. Deadlines run from this as well as idle
  // times, and `Deadlines` relies on it never going back.
  pub readonly latest: MonotonicTime = MonotonicTime.distant_past(),

  // When each slot was last touched. The code only keeps that in the runs.
  touched_at: ProofOnly<List<MonotonicTime>> = proof_only([]),
}
  claim @touched_at.size == @tickets.size
  claim every time in @touched_at { time <= @latest }
  claim @head <= @log.size <= 1 << 32
  claim every slot in @log { slot < @tickets.size }
  claim every n in 0..@runs.size {
    @runs[n].time <= @latest and @runs[n].end <= @dropped + @log.size
  }

  claim every n in 0..@runs.size {
    every earlier in 0..n { @runs[earlier].end <= @runs[n].end }
  }

  // No run makes a slot seem older than it is.
  claim every n in 0..@runs.size { @is_no_older_than(@runs[n]) }

pub fn IdleQueue.new(idle_time: Duration) -> IdleQueue { IdleQueue { idle_time } }

pub fn IdleQueue.add_slot(edit self) {
  claim every slot: u32 { @last_active(slot) == (old self).last_active(slot) }
  claim every slot: u32 { @is_queued(slot) == (old self).is_queued(slot) }

  @tickets.push(0)
  @touched_at = proof_only(@touched_at + [MonotonicTime.distant_past()])
}

pub fn IdleQueue.has(self, slot: u32) -> Bool {
  position = @position_of(slot)
  position >= @head and @log.get(position) == slot
}

// Starts a slot's idle time again. A time that's earlier than one already given counts as that one.
// This keeps the log in order, and can only delay packing and deadlines.
pub inline fn IdleQueue.touch(edit self, slot: u32, now: MonotonicTime) {
  claim @last_active(slot) == @latest == max(now, old @latest)
  claim every other: u32 {
    other == slot or @last_active(other) == (old self).last_active(other)
  }

  claim every other: u32 { @last_active(other) >= (old self).last_active(other) }
  claim every other: u32 {
    @is_queued(other) == (other == slot or (old self).is_queued(other))
  }

  if now > @latest { @begin_run(now) }

  was_first = @position_of(slot) == @head
  @tickets[slot] = @ticket_for(@log.size)
  @log.push(slot)
  @touched_at = proof_only(@touched_at.with_item_at(slot, @latest))
  if was_first or @log.size >= @log_limit { @tidy() }
}

// Does nothing if the slot isn't in the queue.
pub inline fn IdleQueue.remove(edit self, slot: u32) {
  claim every other: u32 {
    @is_queued(other) == (other != slot and (old self).is_queued(other))
  }

  was_first = @position_of(slot) == @head

  // None of its entries has this number, and it can't get another without a new ticket.
  @tickets[slot] = @ticket_for(@log.size)
  if was_first { @tidy() }
}

// Removes and returns up to `limit` slots whose idle time has passed, longest idle first.
pub fn IdleQueue.take_idle(edit self, now: MonotonicTime, limit: Size) -> List<u32> {
  claim every slot in result { now - (old self).last_active(slot) >= @idle_time }
  claim every slot: u32 {
    (old self).is_queued(slot) == (@is_queued(slot) or result.has(slot))
  }

  var slots = List<u32>()
  while slots.size < limit and @head < @log.size {
    run = @first_run()
    if now - run.time < @idle_time { break }

    @take_entries(min(run.end - @dropped, @head + limit - slots.size), edit slots)
    @drop_past_runs()
  }

  @tidy()
  slots
}

pub fn IdleQueue.next_idle_at(self) -> MonotonicTime? {
  if @head < @log.size { @first_run().time + @idle_time } else { none }
}

fn IdleQueue.ticket_for(self, position: Size) -> u32 {
  require position < 1 << 32

  u32.wrap(@dropped +% position)
}

fn IdleQueue.position_of(self, slot: u32) -> Size { @tickets[slot] -% u32.wrap(@dropped) }

fn IdleQueue.is_current(self, position: Size) -> Bool { @position_of(@log[position]) == position }

fn IdleQueue.first_run(self) -> Run {
  @runs.first() else Run { end: @dropped + @log.size, time: @latest }
}

// Moves the head to `end`, and adds the slots of the current entries that it passes. Which those
// are can't be predicted, so each is stored, and then counted or not.
inline fn IdleQueue.take_entries(edit self, end: Size, edit slots: List<u32>) {
  require @head < end <= @log.size
  claim @head == end
  claim every slot: u32 {
    slots.has(slot)
      == ((old slots).has(slot) or ((old self).is_queued(slot) and @position_of(slot) < end))
  }

  var count = slots.size
  slots.grow_by(end - @head, 0)
  for position in @head..end {
    slots[count] = @log[position]
    count += Int(@is_current(position))
  }

  slots.truncate(count)
  @head = end
}

fn IdleQueue.begin_run(edit self, now: MonotonicTime) {
  require now > @latest

  if @head < @log.size {
    @runs.push_back(Run { end: @dropped + @log.size, time: @latest })
  }

  @latest = now
}

fn IdleQueue.drop_past_runs(edit self) {
  claim every n in 0..@runs.size { @dropped + @head < @runs[n].end }

  while @runs.first() is some(run) and run.end <= @dropped + @head {
    spec before = @runs
    _ = @runs.pop_front()
    prove every n in 0..@runs.size { @runs[n] == before[n + 1] }
  }
}

// Moves the head past stale entries, and makes room in a log that has reached its limit.
fn IdleQueue.tidy(edit self) {
  claim every slot: u32 { @is_queued(slot) == (old self).is_queued(slot) }

  while @head < @log.size and not @is_current(@head) { @head += 1 }

  @drop_past_runs()
  if @log.size < @log_limit { return }

  @drop_past_entries()
  if 2 * @log.size > @log_limit { @drop_stale_entries() }
}

fn IdleQueue.drop_past_entries(edit self) {
  claim @head == 0 and @dropped == old @dropped + old @head
  claim every slot: u32 { @is_queued(slot) == (old self).is_queued(slot) }

  @log.remove_range(0, @head)
  @dropped += @head
  @head = 0
}

// Renumbers the entries that are left. The log may then double before this happens again, so the
// cost for each turn is fixed.
fn IdleQueue.drop_stale_entries(edit self) {
  proved require @head == 0 and every n in 0..@runs.size { @dropped <= @runs[n].end }
  claim every slot: u32 { @is_queued(slot) == (old self).is_queued(slot) }

  runs = replace(edit @runs, Deque())
  var start: Size = 0, kept: Size = 0, kept_runs = Deque<Run>()
  for run in runs {
    invariant @has_moved_down(old self, 0, start, 0, kept)

    invariant every n in 0..kept_runs.size {
      kept_runs[n].time <= @latest and kept_runs[n].end <= @dropped + kept
    }

    kept_before = kept
    kept = @keep_current(start, run.end - @dropped, kept)
    start = run.end - @dropped
    if kept > kept_before { kept_runs.push_back(Run { ..run, end: @dropped + kept }) }
  }

  @log.truncate(@keep_current(start, @log.size, kept))
  @runs = kept_runs
  @log_limit = min(2 * @log.size + min_log_limit, 1 << 32)
}

// Moves the current entries in `log[start..end]` down to `to`, and returns where they now end.
fn IdleQueue.keep_current(edit self, start: Size, end: Size, to: Size) -> Size {
  require to <= @log.size
  proved require @head == 0 and @runs.size == 0 and to <= start <= end <= @log.size
  proved require every slot: u32 {
    if @is_queued(slot) { not to <= @position_of(slot) < start }
  }

  claim to <= result <= end
  claim @has_moved_down(old self, start, end, to, result)

  var next = to
  for position in start..end {
    invariant to <= next <= position

    // A moved entry's old place is stale, since its ticket moves with it.
    invariant @has_moved_down(old self, start, position, to, next)

    if not @is_current(position) { continue }
    slot = @log[position]
    @log[next] = slot
    @tickets[slot] = @ticket_for(next)
    next += 1
  }

  next
}

// When a slot was last touched.
pub spec fn IdleQueue.last_active(self, slot: Int) -> MonotonicTime {
  if 0 <= slot < @touched_at.size { @touched_at[slot] } else { MonotonicTime.distant_past() }
}

// This is `has`, for any slot at all.
pub spec fn IdleQueue.is_queued(self, slot: u32) -> Bool { slot < @tickets.size and @has(slot) }

spec fn IdleQueue.is_no_older_than(self, run: Run) -> Bool {
  every slot: u32 {
    if @is_queued(slot) and @dropped + @position_of(slot) < run.end {
      @last_active(slot) <= run.time
    }
  }
}

// The same slots are queued. Those that were in `start..end` are now in `to..next`.
spec fn IdleQueue.has_moved_down(
  self,
  before: IdleQueue,
  start: Int,
  end: Int,
  to: Int,
  next: Int,
) -> Bool {
  every slot: u32 {
    @is_queued(slot) == before.is_queued(slot)
      and if @is_queued(slot) {
        if start <= before.position_of(slot) < end {
          to <= @position_of(slot) < next
        } else {
          @position_of(slot) == before.position_of(slot)
        }
      }
  }
}
