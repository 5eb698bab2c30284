import random

const start = MonotonicTime.distant_past()

test "the countdowns agree with a plain list" (seed: u32) {
  var rng = random.new(seed), plain = List<(u32, MonotonicTime)>(), now = start
  slot_count = 1 << rng.below(5)
  limit = rng.below(10) * 1s
  var countdowns = Countdowns.new(limit)
  for _ in 0..200 {
    now += rng.below(2) * 1s
    slot = u32(rng.below(slot_count))
    had_countdown = plain.any(((other, _)) => other == slot)
    plain.retain(((other, _)) => other != slot)
    if had_countdown and rng.chance(0.5) {
      countdowns.remove(slot)
    } else {
      if had_countdown { countdowns.restart(slot, now) } else { countdowns.begin(slot, now) }
      plain.push((slot, now + limit))
    }

    expect countdowns.first_to_end() == plain.first()
    expect countdowns.entries.size <= slot_count
    for (other, end) in plain {
      expect countdowns.end_of(other) == end
      expect countdowns.has_run_out(other, now) == (end <= now)
    }
  }
}

test "with no limit, nothing runs out and nothing is kept" {
  var countdowns = Countdowns.new(none)
  countdowns.begin(0, start)
  countdowns.restart(0, start + 1s)
  expect countdowns.end_of(0) is none and countdowns.first_to_end() is none
  expect countdowns.entries.is_empty()
  countdowns.remove(0)
}

test "a countdown can end with the clock, but one that would end later never does" {
  end = MonotonicTime.distant_future()
  var countdowns = Countdowns.new(5s)
  countdowns.begin(0, end - 5s)
  countdowns.begin(1, end - 5s + 1us)
  expect countdowns.first_to_end() == (0, end) and countdowns.end_of(1) is none
  expect countdowns.has_run_out(0, end) and not countdowns.has_run_out(1, end)

  countdowns.remove(0)
  expect countdowns.first_to_end() is none
}
