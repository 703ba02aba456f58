// Finds the entry that the Back or Forward button leads to.

part of history

pub type Direction = earlier | later

// The nearest entry in this direction that's neither a hop nor the same as `from`.
pub fn History.next_stop(self, from: Size, direction: Direction) -> Size? {
  proved require from < @end

  claim if result is some(stop) {
    is_beyond(stop, from, direction) and @entries.has(stop) and not @is_skipped(from, stop)
  }

  claim every entry: Size {
    if is_beyond(entry, from, direction) and @entries.has(entry) and not @is_skipped(from, entry) {
      result is some(stop) and not is_beyond(stop, entry, direction)
    }
  }

  // These are indexes among the stops, and `outside` is just past the furthest.
  stops = @kinds.stops
  (nearest, outside): (Int, Int) = match direction {
    :earlier => (stops.count_before(from) - 1, -1)
    :later => (stops.count_before(from + 1), stops.size())
  }

  if nearest == outside { return none }
  if not @is_same_entry(from, stops.at(nearest)) { return stops.at(nearest) }

  // The stops that are the same as `from` are all in a row, so a binary search finds their end.
  var alike = nearest, unlike = outside
  while (unlike - alike).abs() > 1 {
    invariant nearest <= alike < unlike <= outside or outside <= unlike < alike <= nearest
    invariant @are_alike(from, stops.at(alike))
    invariant unlike == outside or not @are_alike(from, stops.at(unlike))

    middle = unlike + (alike - unlike) / 2
    if @is_same_entry(from, stops.at(middle)) { alike = middle } else { unlike = middle }
  }

  proof alike_in_a_row(self, from, stops.at(alike))
  if unlike == outside { none } else { stops.at(unlike) }
}

pub spec fn is_beyond(entry: Size, from: Size, direction: Direction) -> Bool {
  match direction {
    :earlier => entry < from
    :later => entry > from
  }
}

// Whether a button that counts from `from` passes over this entry.
pub spec fn History.is_skipped(self, from: Size, entry: Size) -> Bool {
  @is_hop(entry) or @are_alike(from, entry)
}

// ## Entries that are the same

// This stops at the first frame that differs, which is usually the main one.
fn History.is_same_entry(self, from: Size, other: Size) -> Bool {
  claim result == @are_alike(from, other)

  if not @is_same_visit(main_track, from, other) { return false }

  var ids: List<TrackId> = [main_track], done = 0
  while ids.get(done) is some(id) {
    invariant 0 <= done <= ids.size and ids.has(main_track)
    invariant every each in ids { @has(each) and @is_same_visit(each, from, other) }
    invariant every each in ids[..done] { @has_children_among(each, from, ids) }
    invariant every all: [TrackId] {
      if @agree_on(all, from, other) {
        every each in ids { all.has(each) }
      }
    }

    done += 1
    children = @embedded.get(@visit(id, from).document) else continue
    prove every all: [TrackId] {
      if @agree_on(all, from, other) {
        every _, child in children { all.has(child) }
      }
    }

    if children.any((_, child) => not @is_same_visit(child, from, other)) { return false }
    ids.append(children.values())
  }

  prove @agree_on(ids, from, other)
  true
}

// Whether two entries have the same frames, each with the same visit.
pub spec fn History.are_alike(self, from: Size, other: Size) -> Bool {
  opaque
  any ids: [TrackId] { @agree_on(ids, from, other) }
}

// Whether these tracks include all the frames of `from`, and each has the same visit in `other`.
spec fn History.agree_on(self, ids: [TrackId], from: Size, other: Size) -> Bool {
  ids.has(main_track) and every id in ids {
    @has(id) and @is_same_visit(id, from, other) and @has_children_among(id, from, ids)
  }
}

spec fn History.has_children_among(self, id: TrackId, entry: Size, ids: [TrackId]) -> Bool {
  document = @document_at(id, entry) else return false
  children = @embedded.get(document) else return true
  every _, child in children { ids.has(child) }
}
