import random
import ./tests/helpers { at }

test "the queue agrees with a plain list, even as its tickets wrap around" (seed: u32) {
  var rng = random.new(seed), plain = List<(u32, MonotonicTime)>(), now = at(0s), latest = at(-9s)
  slot_count = 1 << rng.below(7)
  idle_time = rng.below(1 << rng.below(8)) * 1s
  var queue = IdleQueue { idle_time, dropped: each(0, (1 << 32) - 100) }
  for _ in 0..slot_count { queue.add_slot() }

  for _ in 0..400 {
    slot = u32(rng.below(slot_count))
    match rng.below(10) {
      0 => {
        queue.remove(slot)
        plain.retain(((other, _)) => other != slot)
      }
      1 => {
        limit = rng.below(5)
        idle_slots = plain.filter(((_, time)) => time + idle_time <= now).map(entry => entry.0)
        expect queue.take_idle(now, limit) == idle_slots.first_items(limit)
        plain.remove_range(0, min(limit, idle_slots.size))
      }
      2 | 3 => now += 1s
      else => {
        given = now - rng.below(2) * 1s
        queue.touch(slot, given)
        latest = max(latest, given)
        plain.retain(((other, _)) => other != slot)
        plain.push((slot, latest))
      }
    }

    expect queue.has(slot) == plain.any(((other, _)) => other == slot)
    expect queue.next_idle_at() == plain.first().map(((_, time)) => time + idle_time)
    expect queue.runs.size <= queue.log.size < 2 * slot_count + 64
  }

  // No call has made any slot seem to have been idle for longer.
  for (slot, time) in plain {
    expect queue.take_idle(time + idle_time - 1us, 1) == []
    expect queue.take_idle(time + idle_time, 1) == [slot]
  }
}
