// Compares the package with a plain version, on generated steps. steps.tests has the steps, and
// comparison.tests takes them on both.

import random
import ./comparison { Limits, Pair }
import ./steps { Step, Write, random_press, random_redial_step, random_step, random_timeout_step }

test "the package agrees with a plain version" (steps: List<Step>, limits: Limits) {
  var pair = Pair.new(each(Limits {}, limits))
  for step in [Step.publish(3), :start(3), :start(2)] { pair.take_step(step) }
  for step in steps { pair.take_step(step) }
  pair.finish()
}

// Generated lists are too short to fill a heap often, so this takes more steps.
fn take_long_run(seed: u32, limits: Limits, draw_step: fn(edit random.Rng) -> Step) {
  var pair = Pair.new(limits), rng = random.new(seed)
  for _ in 0..300 { pair.take_step(draw_step(edit rng)) }
  pair.finish()
}

test "the package agrees with a plain version over a long run" (seed: u32) {
  set_time_limit(120s)
  take_long_run(seed, Limits {}, random_step)
}

test "a large heap that has ended doesn't change the order of suspects" {
  take_long_run(202_203_588, Limits {}, random_step)
}

test "the package agrees with a plain version as callers time out" (seed: u32, limits: Limits) {
  set_time_limit(120s)
  take_long_run(seed, limits, random_timeout_step)
}

test "the package agrees with a plain version as callers dial again" (seed: u32, limits: Limits) {
  set_time_limit(120s)
  take_long_run(seed, limits, random_redial_step)
}

// This is the benchmark's load, with a few callers. Unlike random writes, many of its turns leave
// no garbage.
test "the package agrees with a plain version on a phone menu" (seed: u32) {
  set_time_limit(120s)
  var pair = Pair.new(Limits {}), rng = random.new(seed)
  for n in 1..=6 {
    pair.take_step(:publish(u8(n)))
    pair.take_step(:start(3))
  }

  for press in 1..=150 {
    n = rng.below(pair.sessions.size)
    if rng.below(10) == 0 {
      phone = Write { field: 0, source: :number(251_900_000_000 + press) }
      for step in [Step.end(u8(n)), :start(3), :turn(5, [phone])] { pair.take_step(step) }
    } else {
      pair.take_step(:turn(u8(n), random_press(pair.sessions[n].heap, edit rng)))
    }

    if press % 40 == 0 { pair.take_step(:retire(u8(press))) }
    if press % 3 == 0 {
      for step in [Step.wait_a_second, :pack_idle(2), :collect_suspects(2)] { pair.take_step(step) }
    }
  }

  pair.finish()
}
