// Takes entries out of the history, to fit a limit or because a new navigation removes the forward
// ones.
//
// A drop picks an entry, takes it off the lists, and frees the visits that no other entry falls in.
// `heading` is always the entry that Back or Forward is going to, or else the current one.

part of history

// ## One drop, from start to finish

// Drops entries until there are at most `limit`, but not the current one, or the one that the page
// is `heading` for.
pub fn History.drop_down_to(edit self, limit: Limit, heading: Size) {
  proved require @entries.has(heading)

  claim @length() == min((old self).length(), limit) and @entries.has(heading)
  claim @has_only_dropped(old self) and @has_dropped_in_order(old self, heading)
  claim if (old self).length() <= limit { identical(self, old self) }
  claim if (old self).length() <= limit + 1 { @has_dropped_one_at_most(old self) }

  if @length() <= limit { return }
  while @length() > limit {
    invariant min((old self).length(), limit) <= @length() <= (old self).length()
      and @entries.has(heading)
    invariant @has_only_dropped(old self) and @has_dropped_in_order(old self, heading)
    invariant if @length() == (old self).length() { identical(self, old self) }
    invariant if @length() == (old self).length() - 1 { @has_dropped_one_at_most(old self) }

    spec before = self
    @drop(next_to_drop(@entries, @kinds.hops, @position, heading))
    proof drops_add_up(old self, before, self)
  }

  spec dropped = self
  @sweep_if_due()
  proof drops_add_up(old self, dropped, self)
}

// Like `drop_down_to`, just after an entry has been added to a history that was within its limit.
pub fn History.make_room(edit self, limit: Limit) {
  proved require @end == @position + 1 and @length() <= limit + 1

  claim @length() == min((old self).length(), limit) and @end == old @end
  claim @has_only_dropped(old self) and @has_dropped_in_order(old self, @position)
  claim @has_dropped_one_at_most(old self)

  // **No trap.** The entry that the page has just left stays, unless it's a hop.
  claim if @position > 0 and (old self).is_stop(@position - 1) { @entries.has(@position - 1) }

  @drop_down_to(limit, @position)
  prove if (old self).length() > limit {
    @entries.has(@entries.at(0)) and @entries.at(0) < @position
  }
}

fn next_to_drop(entries: Entries, hops: Entries, current: Size, heading: Size) -> Size {
  proved require entries.size() > 2 and hops.is_part_of(entries)

  claim entries.has(result) and result != current and result != heading
  claim every kept: Size {
    if entries.has(kept) and kept != result { goes_before(result, kept, hops, current, heading) }
  }

  if oldest(hops, apart_from: heading) is some(hop) and hop < current { return hop }
  if oldest(entries, apart_from: heading) is some(entry) and entry < current { return entry }

  last = entries.size() - 1
  prove entries.has(entries.at(last - 2)) and entries.has(entries.at(last - 1))
  if entries.at(last) == heading { entries.at(last - 1) } else { entries.at(last) }
}

fn oldest(entries: Entries, apart_from: Size) -> Size? {
  claim if result is some(found) { entries.has(found) and found != apart_from }
  claim every other: Size {
    if entries.has(other) and other != apart_from { result is some(found) and found <= other }
  }

  first = try entries.first_from(0)
  if first == apart_from { entries.first_from(first + 1) } else { first }
}

// Drops an entry, and frees the visits that no other entry falls in.
fn History.drop(edit self, entry: Size) {
  proved require @entries.has(entry) and entry != @position

  claim @length() == (old self).length() - 1 and @has_only_dropped(old self)
  claim every other: Size {
    @entries.has(other) == (other != entry and (old @entries).has(other))
  }

  next = @entries.first_from(entry + 1) else return @remove_last_entry()
  previous = @entries.last_before(entry) else -1

  // Such a visit differs from those on both sides, so either side's changes find it. This takes the
  // side that faces the current entry, since earlier drops have left theirs on the other.
  ids = if entry < @position {
    @changes.between(entry, next)
  } else {
    @changes.between(previous, entry)
  }

  @entries.remove(entry)
  @kinds.remove(entry)
  @forget_visits(ids, previous + 1, next)
  @turnover += 1
  proof same_entries_by_visits(old self, self, @end - 1)
}

fn History.remove_last_entry(edit self) {
  proved require @end > @position + 1 and @length() > 1

  claim @has_only_dropped(old self) and @length() == (old self).length() - 1
  claim every index in 0..@length() { @entries.at(index) == (old @entries).at(index) }
  claim every entry: Size {
    @entries.has(entry) == (entry < old @end - 1 and (old @entries).has(entry))
  }

  previous = @entries.at(@length() - 2)
  @forget_visits(@changes.between(previous, @end - 1), previous + 1, @end)
  @end = previous + 1
  @entries.pop()
  @changes.remove_after(previous)
  @kinds.remove_last(previous)
  @turnover += 1
  proof same_entries_by_visits(old self, self, @end - 1)
}

// Frees these tracks' visits that are only in the entries from `low` up to `high`.
fn History.forget_visits(edit self, ids: [TrackId], low: Size, high: Size) {
  proved require 0 < low or high < @end

  claim @has_only_cut_between(old self, low, high) and @keeps_frames(old self, none)
  claim if high >= @end {
    every id, track in @tracks { not ids.has(id) or track.last_change() < low }
  }

  for done, id in ids {
    invariant @has_only_cut_between(old self, low, high) and @keeps_frames(old self, none)
    invariant if high >= @end {
      every other, track in @tracks { not ids[..done].has(other) or track.last_change() < low }
    }

    spec before = self
    @forget_visits_of(id, low, high)
    proof frames_stay_kept(old self, before, self)
  }
}

fn History.forget_visits_of(edit self, id: TrackId, low: Size, high: Size) {
  proved require 0 < low or high < @end

  claim @has_only_cut_between(old self, low, high) and @keeps_frames(old self, none)
  claim @keeps_tracks(old self, id)
  claim if high >= @end and @tracks.get(id) is some(track) { track.last_change() < low }

  edit track = @tracks.get(id) else return
  unused = if high < @end { track.cut_between(low, high) } else { track.cut_after(low - 1) }
  @forget_documents(unused)
}

// ## Removing the forward entries

pub fn History.remove_forward_entries(edit self) {
  claim @has_only_dropped(old self) and @end == @position + 1
  claim @length() == (old self).index_of(@position) + 1
  claim every entry: Size {
    @entries.has(entry) == (entry <= @position and (old @entries).has(entry))
  }

  claim every entry: Size {
    @is_hop(entry) == (entry < @position and (old self).is_hop(entry))
  }

  claim every document: DocumentId {
    if (old self).is_unused(document) { @is_unused(document) }
  }

  @remove_entries_after(@position)
}

fn History.remove_entries_after(edit self, last: Size) {
  proved require @position <= last and @entries.has(last)

  claim @has_only_dropped(old self) and @end == last + 1
  claim @length() == (old self).index_of(last) + 1
  claim every entry: Size {
    @entries.has(entry) == (entry <= last and (old @entries).has(entry))
  }

  while @end > last + 1 {
    invariant @has_only_dropped(old self) and last < @end
    invariant @index_of(last) == (old self).index_of(last)
    invariant every entry: Size {
      @entries.has(entry) == (entry < @end and (old @entries).has(entry))
    }

    spec before = self
    @remove_last_entry()
    proof drops_add_up(old self, before, self)
  }
}

// ## What may go, for claims

// Whether entry `a` may be dropped while `b` stays.
spec fn goes_before(a: Size, b: Size, hops: Entries, current: Size, heading: Size) -> Bool {
  if b == current or b == heading { return true }
  if a > current { return current < b < a }
  b > current or if hops.has(a) == hops.has(b) { a < b } else { hops.has(a) }
}

// Whether no entry has gone since `before` while one stays that should have gone first.
pub spec fn History.has_dropped_in_order(self, before: History, heading: Size) -> Bool {
  every gone: Size {
    every kept: Size {
      if before.entries.has(gone) and not @entries.has(gone) and @entries.has(kept) {
        goes_before(gone, kept, before.kinds.hops, before.position, heading)
      }
    }
  }
}

spec fn History.has_dropped_none(self, before: History) -> Bool {
  @length() == before.length()
    and @end == before.end
    and every entry: Size { @entries.has(entry) == before.entries.has(entry) }
}

pub spec fn History.has_dropped_one_at_most(self, before: History) -> Bool {
  every a: Size {
    every b: Size {
      if before.entries.has(a) and before.entries.has(b) {
        a == b or @entries.has(a) or @entries.has(b)
      }
    }
  }
}

// Whether the right entries went to make room for a new one after the current entry, leaving
// `kept`.
pub spec fn History.makes_room_in_order(self, kept: Entries, leaves_hop: Bool) -> Bool {
  opaque
  every gone: Size {
    if gone <= @position and @entries.has(gone) and not kept.has(gone) {
      is_hop = @becomes_hop(gone, leaves_hop)

      // **No crowding out.**
      (is_hop or not leaves_hop) and every other: Size {
        if other <= @position and kept.has(other) {
          if is_hop == @becomes_hop(other, leaves_hop) { gone < other } else { is_hop }
        }
      }
    }
  }
}

// Whether no track has a new visit, and only the entries from `low` up to `high` can have changed.
// It's about the tracks alone, so it holds partway through a drop.
spec fn History.has_only_cut_between(self, before: History, low: Size, high: Size) -> Bool {
  every id, track in @tracks {
    before.tracks.has(id)
      and track.source == before.tracks[id].source
      and (every document: DocumentId {
        if track.shows(document) {
          before.tracks[id].shows(document) and @has_frames_of(before, document)
        }
      })
      and (every entry: Size {
        if track.added(entry) { before.tracks[id].added(entry) }
      })
      and (every entry: Size {
        if entry < low or high <= entry < @end { track.at(entry) == before.tracks[id].at(entry) }
      })
      and every a: Size {
        every b: Size {
          if (a < low or high <= a < @end) and (b < low or high <= b < @end) {
            track.is_same_visit(a, b) == before.tracks[id].is_same_visit(a, b)
          }
        }
      }
  }
}
