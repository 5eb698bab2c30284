// The steps that the package and the plain version both take, and ways to draw them.

import random
import ./plain_heap { Field, PlainHeap }

// A step's u8 picks one of the sessions, texts, records or fields that there are.
pub type Step =
  | start(u8)
  | start_copy(u8)
  | end(u8)
  | publish(u8)
  | retire(u8)
  | turn(u8, List<Write>)
  | collect(u8)
  | collect_suspects(u8)
  | pack_idle(u8)
  | time_out(u8, List<Write>, Bool)  // With true, a parting turn fails after its writes.
  | wait_a_second
  | go_back_a_second

pub type Source =
  | nothing
  | number(Int)
  | record(u8)
  | blob(u8)
  | text(u8)
  | existing(u8)
  | too_large(u8)

// With no field, the value is made but not stored.
pub data Write { record: u8 = 0, field: u8? = none, source: Source }

pub fn picked(pick: u8, count: Int) -> Int? {
  if count == 0 { none } else { Int(pick) % count }
}

// Most of these are turns.
pub fn random_step(edit rng: random.Rng) -> Step {
  pick = u8(rng.below(256))
  match rng.below(40) {
    0 | 1 => :start(pick)
    2 => :end(pick)
    3 | 4 => :publish(pick % 8)
    5 => :retire(pick)
    6 => :collect(pick)
    7..=10 => :collect_suspects(pick)
    11..=13 => :pack_idle(pick)
    14..=17 => :wait_a_second
    else => :turn(pick, random_writes(edit rng))
  }
}

// These also time sessions out, and move the clock more often, in both directions.
pub fn random_timeout_step(edit rng: random.Rng) -> Step {
  pick = u8(rng.below(256))
  match rng.below(20) {
    0..=2 => :start(pick)
    3..=6 => :wait_a_second
    7 | 8 => :go_back_a_second
    9 => :time_out(pick, random_writes(edit rng), rng.chance(0.3))
    else => random_step(edit rng)
  }
}

// These also copy sessions, and end more of them.
pub fn random_redial_step(edit rng: random.Rng) -> Step {
  pick = u8(rng.below(256))
  match rng.below(20) {
    0..=2 => :start_copy(pick)
    3 | 4 => :end(pick)
    5 => :start(pick)
    6 => :go_back_a_second
    7 => :time_out(pick, random_writes(edit rng), rng.chance(0.3))
    else => random_step(edit rng)
  }
}

fn random_writes(edit rng: random.Rng) -> List<Write> {
  List.filled_by(rng.below(6), _ => random_write(edit rng))
}

fn random_write(edit rng: random.Rng) -> Write {
  pick = u8(rng.below(256))
  source: Source = match rng.below(12) {
    0 => :nothing
    1 => :number((Int(pick) - 128) * (1 << 24))
    2..=5 => :record(pick)
    6 => :blob(pick)
    7..=9 => :text(pick)
    else => :existing(pick)
  }

  if rng.below(10) == 0 { return Write { source } }
  Write { record: u8(rng.below(256)), field: u8(rng.below(256)), source }
}

// Field 2 of the root is the current page, and field 1 of a page is the one before it.
pub fn random_press(plain: PlainHeap, edit rng: random.Rng) -> List<Write> {
  live = plain.live_ids()
  current = plain.field(0, 2)
  match rng.below(9) {
    0..=4 => {
      page = u8(live.count(id => plain.object(id) is :record(_)))
      [
        Write { source: :record(3) },
        Write { record: page, field: 0, source: :text(u8(rng.below(256))) },
        Write { record: page, field: 1, source: source_of(current, live) },
        Write { field: 2, source: :existing(u8(live.size)) },
      ]
    }
    5 | 6 => {
      :object(page) = current else return []
      [Write { field: 2, source: source_of(plain.field(page, 1), live) }]
    }
    else => [Write { field: 1, source: :blob(u8(rng.between(0, 13))) }]
  }
}

fn source_of(field: Field, live: [Int]) -> Source {
  if field is :object(id) and live.find(id) is some(n) { :existing(u8(n)) } else { :nothing }
}
