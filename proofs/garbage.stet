// Why a turn that the watch has no doubts about leaves no garbage.

part of garbage

// This holds all through a turn. Unless the watch has given up, a group that's closed has all the
// old objects, and each stored new one if it has all the records that could be holding that.
pub spec fn GarbageWatch.follows(self, opened: SessionHeap) -> Bool {
  @used_before <= opened.tally.used
    and opened.objects().is_value(@replacement)
    and not layout.is_number(@overwritten)
    and (@has_given_up(opened) or every group: SpecSet<Int> {
      if group.has(root) and opened.is_closed(group) and @has_path_in(group) {
        @accounts_for(opened, group)
      }
    })
}

spec fn GarbageWatch.has_given_up(self, opened: SessionHeap) -> Bool {
  @is_in_doubt
    or opened.tally.used > @used_before + max_new_bytes
    or (@overwritten != layout.nothing and not layout.refers_to(@replacement, :record))
}

// The group is as it would be if the replacement held what it overwrote.
spec fn GarbageWatch.has_path_in(self, group: SpecSet<Int>) -> Bool {
  if @overwritten != layout.nothing and group.has(layout.address_in(@replacement)) {
    group.has(layout.address_in(@overwritten))
  }
}

// The replacement does hold it.
spec fn GarbageWatch.has_kept_path(self, opened: SessionHeap) -> Bool {
  holder = layout.address_in(@replacement)
  @overwritten == layout.nothing
    or (layout.refers_to(@replacement, :record)
      and if opened.has_record(holder) {
        any at: Int {
          opened.objects().is_field(holder, at) and opened.word(at) == @overwritten
        }
      })
}

spec fn GarbageWatch.accounts_for(self, opened: SessionHeap, group: SpecSet<Int>) -> Bool {
  every object: Int {
    if opened.objects().has(object) and not group.has(object) {
      object > @used_before
        and (@is_unstored(object)
          or any record: Int { may_hold(opened, record, object) and not group.has(record) })
    }
  }
}

spec fn may_hold(opened: SessionHeap, record: Int, object: Int) -> Bool {
  opened.objects().is_a(:record, record)
    and (record < object or not opened.objects().is_a(:record, object))
}

spec fn bit_number(object: Int) -> Int { object / word_bytes % 64 }

spec fn GarbageWatch.is_unstored(self, object: Int) -> Bool {
  has_bit(@unstored, bit_number(object))
}

pub spec fn GarbageWatch.has_noted_new(self, before: GarbageWatch, object: Address) -> Bool {
  identical(self, GarbageWatch { ..before, unstored: @unstored }) and every bit in 0..64 {
    has_bit(@unstored, bit) == (has_bit(before.unstored, bit) or bit == bit_number(object))
  }
}

pub spec fn GarbageWatch.has_noted_write(
  self,
  before: GarbageWatch,
  opened: SessionHeap,
  record: Address,
  previous: Word,
  word: Word,
) -> Bool {
  object = layout.address_in(word)
  is_stored = layout.is_reference(word)
    and object > @used_before
    and (record < object or layout.kind_of(word) != :record)
  has_noted_path = if layout.is_reference(previous) {
    @overwritten == previous
      and @replacement == word
      and (@is_in_doubt or before.has_kept_path(opened))
  } else {
    @overwritten == before.overwritten and @replacement == before.replacement
  }

  @used_before == before.used_before
    and (@is_in_doubt or not before.is_in_doubt)
    and has_noted_path
    and every bit in 0..64 {
      if has_bit(before.unstored, bit) and not has_bit(@unstored, bit) {
        is_stored and bit == bit_number(object)
      }
    }
}

pub proof fn new_object_is_followed(
  watch: GarbageWatch,
  before: SessionHeap,
  next: GarbageWatch,
  after: SessionHeap,
  kind: Kind,
  object: Address,
) {
  require before.is_well_formed(), watch.follows(before)
  require after.has_added(before, kind, object), next.has_noted_new(watch, object)
  claim next.follows(after)

  heap.adding_loses_no_path(before, after, kind, object)
  prove every group: SpecSet<Int> {
    if watch.accounts_for(before, group) { next.accounts_for(after, group) }
  }
}

pub proof fn write_is_followed(
  watch: GarbageWatch,
  before: SessionHeap,
  next: GarbageWatch,
  after: SessionHeap,
  record: Address,
  field: Int,
  word: Word,
) {
  require watch.follows(before), after.has_written(before, record, field, word)
  require next.has_noted_write(watch, before, record, before.word(field), word)
  claim next.follows(after)

  if next.has_given_up(after) { return }
  prove not watch.has_given_up(before)

  // An earlier overwritten reference was found in its replacement, or is still being waited for.
  prove every group: SpecSet<Int> {
    if before.is_closed(group) and next.has_path_in(group) { watch.has_path_in(group) }
  }

  // No two new objects share a bit.
  prove every object: Int {
    if before.objects().has(object)
        and object > watch.used_before
        and watch.is_unstored(object)
        and not next.is_unstored(object) {
      layout.is_reference(word)
        and object == layout.address_in(word)
        and may_hold(after, record, object)
    }
  }

  prove every group: SpecSet<Int> {
    if after.is_closed(group) and watch.accounts_for(before, group) {
      next.accounts_for(after, group)
    }
  }
}

proof fn all_are_reached(watch: GarbageWatch, opened: SessionHeap) {
  require opened.is_well_formed(), watch.follows(opened), not watch.has_given_up(opened)
  require watch.unstored == 0, watch.has_kept_path(opened)
  claim opened.has_no_garbage()

  prove every group: SpecSet<Int> {
    if watch.accounts_for(opened, group) { opened.objects().is_within(group) }
  } by {
    records_are_reached(watch, opened, group, opened.tally.used + 1)
  }
}

// Each new record is held by an older one, so none can be the first that's outside the group.
proof fn records_are_reached(
  watch: GarbageWatch,
  opened: SessionHeap,
  group: SpecSet<Int>,
  end: Int,
) {
  require watch.unstored == 0, watch.accounts_for(opened, group)
  claim every record: Int {
    if record < end and opened.objects().is_a(:record, record) { group.has(record) }
  }

  if end > 0 { records_are_reached(watch, opened, group, end - 1) }
}
