// Makes one turn's writes in a session's heap and in its plain version, and compares the two.

import tinyheaps { Record, TextId, Turn, Value }
import ./plain_heap { Field, PlainHeap }
import ./steps { Source, Write, picked }

pub data PlainText { id: TextId, words: Text, is_retired: Bool = false }

// Walks both heaps, expects them to have the same contents and the same sharing, and returns the
// Value of each live plain object.
fn matched_values(turn: Turn, plain: PlainHeap, texts: [PlainText]) -> Map<Int, Value> {
  var values = Map<Int, Value>()
  values[0] = :record(turn.root())
  for id in plain.live_ids() {
    match (plain.object(id), values.get(id) else panic("its parent came first")) {
      (:record(fields), :record(record)) => {
        expect turn.field_count(record) == fields.size
        for index, field in fields { match_field(field, turn.get(record, index), edit values) }
      }
      (:blob(bytes), :blob(blob)) => expect turn.bytes(blob) == bytes
      (:big(expected), :number(number)) => expect number == expected
      (:text_claim(n), :text(held)) => {
        expect turn.text(held) == texts[n].words and turn.text_id(held) == texts[n].id
      }
      else => panic("object {id} has changed its kind")
    }
  }

  values
}

fn match_field(field: Field, value: Value, edit values: Map<Int, Value>) {
  match field {
    :nothing => expect value == :nothing
    :small(number) => expect value == :number(number)
    :object(id) => {
      if value is not :number(_) {
        expect values.all((other, seen) => (seen == value) == (other == id))
      }

      values[id] = value
    }
  }
}

// Compares the heaps before and after. Returns whether any of the writes may have dropped a claim.
pub fn apply_all(
  writes: [Write],
  edit turn: Turn,
  edit plain: PlainHeap,
  texts: [PlainText],
) -> Bool {
  var values = matched_values(turn, plain, texts), may_have_dropped_claim = false
  for write in writes {
    if apply(write, edit turn, edit plain, edit values, texts) { may_have_dropped_claim = true }
  }

  _ = matched_values(turn, plain, texts)
  may_have_dropped_claim
}

// Stores a value in one of the records that the turn has seen, which may by now be garbage.
// Returns whether it took a claim, or overwrote a way that could lead to one.
fn apply(
  write: Write,
  edit turn: Turn,
  edit plain: PlainHeap,
  edit values: Map<Int, Value>,
  texts: [PlainText],
) -> Bool {
  records: List<(Int, Record)> = values.filter_map((id, value) => {
    if value is :record(record) { (id, record) } else { none }
  })

  (id, record) = records[Int(write.record) % records.size]
  chosen = if write.field is some(pick) { picked(pick, turn.field_count(record)) } else { none }

  // A number is only made by storing it.
  if chosen is none and write.source is :number(_) { return false }
  (field, value) = make(write.source, edit turn, edit plain, values, texts) else return false
  if field is :object(made) and value is not :number(_) { values[made] = value }

  took_claim = write.source is :text(_)
  index = chosen else return took_claim
  turn.set(record, index, value)
  previous = plain.replace_field(id, index, field)
  if previous == field { return took_claim }
  took_claim or (previous is :object(lost) and plain.object(lost) is :record(_) | :text_claim(_))
}

fn make(
  source: Source,
  edit turn: Turn,
  edit plain: PlainHeap,
  values: Map<Int, Value>,
  texts: [PlainText],
) -> (Field, Value)? {
  match source {
    :nothing => (:nothing, :nothing)
    :number(number) => {
      is_small = -(1 << 30) <= number < 1 << 30
      (if is_small { :small(number) } else { :object(plain.add(:big(number))) }, :number(number))
    }
    :record(pick) => {
      fields = Int(pick) % 6
      (
        :object(plain.add(:record(List.filled(fields, Field.nothing)))),
        :record(turn.new_record(fields)),
      )
    }
    :blob(pick) => {
      // A few are too large for the arena.
      size = if pick >= 250 { (Int(pick) - 249) * 4000 } else { Int(pick) }
      bytes = List.filled_by(size, n => u8.wrap(n * 4 + size))
      (:object(plain.add(:blob(bytes))), :blob(turn.new_blob(bytes)))
    }
    :text(pick) => {
      n = try picked(pick, texts.size)
      if texts[n].is_retired {
        expect turn.new_claim(texts[n].id) fails :no_such_text
        return none
      }

      (:object(plain.add(:text_claim(n))), :text(turn.new_claim(texts[n].id)))
    }
    :existing(pick) => {
      entry = values.entry_list()[Int(pick) % values.size]
      if entry.value is :number(_) { none } else { (:object(entry.key), entry.value) }
    }
    :too_large(excess) => {
      // With no excess, only the record's header doesn't fit.
      fields = (512 * 1024 * 1024 - plain.used_bytes()) / 4 + excess
      expect turn.new_record(fields) fails :heap_full
      none
    }
  }
}
