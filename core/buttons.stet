// Finds the entry that the Back or Forward button leads to.

part of history

// The nearest entry before this one that's neither a hop nor the same as it.
pub fn History.stop_before(self, from: Size) -> Size? {
  proved require from < @end

  claim if result is some(stop) {
    stop < from and @entries.has(stop) and not @is_skipped(from, stop)
  }

  claim every entry: Size {
    if (result else -1) < entry < from { @is_skipped(from, entry) }
  }

  @nearest_unlike(from, @stops.entries.count_before(from), are_before: true)
}

// The nearest entry after this one that's neither a hop nor the same as it.
pub fn History.stop_after(self, from: Size) -> Size? {
  proved require from < @end

  claim if result is some(stop) {
    from < stop and @entries.has(stop) and not @is_skipped(from, stop)
  }

  claim every entry: Size {
    if from < entry < (result else @end) { @is_skipped(from, entry) }
  }

  count = @stops.entries.size() - @stops.entries.count_before(from + 1)
  @nearest_unlike(from, count, are_before: false)
}

// Whether a button that counts from `from` passes over this entry.
pub spec fn History.is_skipped(self, from: Size, entry: Size) -> Bool {
  @is_hop(entry) or @are_alike(from, entry)
}

// Of the `count` stops on one side of `from`, finds the nearest that isn't the same as it, by a
// binary search. It tries the very nearest first, since that's usually the one.
fn History.nearest_unlike(self, from: Size, count: Size, are_before: Bool) -> Size? {
  spec stops = @stops.entries
  proved require count <= stops.size() and every i in 0..stops.size() {
    (if are_before { i < count } else { i >= stops.size() - count })
      == is_beyond(stops.at(i), from, are_before)
  }

  claim if result is some(stop) {
    stops.has(stop) and is_beyond(stop, from, are_before) and not @are_alike(from, stop)
  }

  claim every stop: Size {
    if stops.has(stop) and is_beyond(stop, from, are_before) and not @are_alike(from, stop) {
      result is some(found) and not is_beyond(found, stop, are_before)
    }
  }

  var low = 0, high = count, rank = 0
  while low < high {
    invariant 0 <= low <= rank <= high <= count and (rank < high or low == high)

    // The stops before `low` are the same as `from`, and those from `high` on aren't.
    invariant low == 0 or @are_alike(from, @ranked(count, low - 1, are_before))
    invariant high == count or not @are_alike(from, @ranked(count, high, are_before))

    if @is_same_entry(from, @ranked(count, rank, are_before)) {
      low = rank + 1
    } else {
      high = rank
    }

    rank = (low + high) / 2
  }

  prove every i in 0..stops.size() {
    if 0 <= (if are_before { count - 1 - i } else { i + count - stops.size() }) < low {
      @are_alike(from, stops.at(i))
    }
  } by {
    alike_in_a_row(self, from, stops.at(i), @ranked(count, low - 1, are_before))
  }

  if low == count { none } else { @ranked(count, low, are_before) }
}

spec fn is_beyond(entry: Size, from: Size, is_before: Bool) -> Bool {
  if is_before { entry < from } else { entry > from }
}

// Picks one of the `count` stops on one side of an entry, counting from the nearest.
fn History.ranked(self, count: Size, rank: Int, are_before: Bool) -> Size {
  proved require 0 <= rank < count <= @stops.entries.size()

  @stops.entries.at(
    if are_before { count - 1 - rank } else { @stops.entries.size() - count + rank }
  )
}

// ## Entries that are the same

// This stops at the first frame that differs, which is usually the main one.
fn History.is_same_entry(self, from: Size, other: Size) -> Bool {
  claim result == @are_alike(from, other)

  if not @is_same_visit(main_track, from, other) { return false }

  var ids: List<TrackId> = [main_track], done = 0
  while ids.get(done) is some(id) {
    invariant 0 <= done <= ids.size and ids.has(main_track)
    invariant every each in ids { @has(each) and @is_same_visit(each, from, other) }
    invariant every each in ids[..done] { @has_children_among(each, from, ids) }
    invariant every all: [TrackId] {
      if @agree_on(all, from, other) {
        every each in ids { all.has(each) }
      }
    }

    done += 1
    children = @embedded.get(@visit(id, from).document) else continue
    prove every all: [TrackId] {
      if @agree_on(all, from, other) {
        every _, child in children { all.has(child) }
      }
    }

    if children.any((_, child) => not @is_same_visit(child, from, other)) { return false }
    ids.append(children.values())
  }

  prove @agree_on(ids, from, other)
  true
}

// Whether two entries have the same frames, each with the same visit.
pub spec fn History.are_alike(self, from: Size, other: Size) -> Bool {
  opaque
  any ids: [TrackId] { @agree_on(ids, from, other) }
}

// Whether these tracks include all the frames of `from`, and each has the same visit in `other`.
spec fn History.agree_on(self, ids: [TrackId], from: Size, other: Size) -> Bool {
  ids.has(main_track) and every id in ids {
    @has(id) and @is_same_visit(id, from, other) and @has_children_among(id, from, ids)
  }
}

spec fn History.has_children_among(self, id: TrackId, entry: Size, ids: [TrackId]) -> Bool {
  document = @document_at(id, entry) else return false
  children = @embedded.get(document) else return true
  every _, child in children { ids.has(child) }
}
