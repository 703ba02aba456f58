// Lemmas about what the history's entries show.

part of history

// Entries are unchanged if the tracks that they held are, whatever has become of the others.
proof fn same_entries_by_visits(before: History, after: History, last: Size) {
  require every entry: Size {
    if entry <= last and after.entries.has(entry) {
      before.entries.has(entry) and after.keeps_visits_in(before, entry)
    }
  }

  claim after.shows_the_same_up_to(before, last)

  prove every entry: Size {
    if entry <= last and after.entries.has(entry) { after.shows_the_same(before, entry) }
  } by {
    same_entry_by_visits(before, after, entry)
  }
}

proof fn same_entry_by_visits(before: History, after: History, entry: Size) {
  require after.keeps_visits_in(before, entry)

  claim after.shows_the_same(before, entry)

  prove every path: FramePath { after.track_at(entry, path) == before.track_at(entry, path) } by {
    leads_to_the_same_track(before, after, entry, path)
  }
}

proof fn leads_to_the_same_track(before: History, after: History, entry: Size, path: FramePath) {
  require after.keeps_visits_in(before, entry)

  claim after.track_at(entry, path) == before.track_at(entry, path)

  if path is :inside(above, _) {
    leads_to_the_same_track(before, after, entry, above)
    prove if before.track_at(entry, above) is some(parent) { before.is_in_entry(parent, entry) }
  }
}

pub proof fn entries_stay_the_same(first: History, second: History, third: History, last: Size) {
  require second.shows_the_same_up_to(first, last), third.shows_the_same_up_to(second, last)

  claim third.shows_the_same_up_to(first, last)

  prove every entry: Size {
    if entry <= last and third.entries.has(entry) { third.shows_the_same(first, entry) }
  } by {
    prove second.shows_the_same(first, entry) and third.shows_the_same(second, entry)
  }
}

pub proof fn child_is_in_entry(
  history: History,
  entry: Size,
  parent: TrackId,
  name: Name,
  child: TrackId,
) {
  require history.is_in_entry(parent, entry)
  require history.document_at(parent, entry) is some(document)
    and history.child(document, name) == child

  claim history.is_in_entry(child, entry)

  prove every path: FramePath {
    if history.track_at(entry, path) == parent { history.is_in_entry(child, entry) }
  } by {
    prove history.track_at(entry, :inside(path, name)) == child
  }
}

pub proof fn keeps_current_visit(before: History, after: History, id: TrackId) {
  require after.has_only_dropped(before), before.is_in_entry(id, before.position), after.has(id)

  claim before.has(id) and after.current(id) == before.current(id)
  claim if before.has_just_begun(id) { after.has_just_begun(id) }

  prove after.shows_the_same(before, before.position)
}

// An entry holds a frame only if it holds the frame above, showing that frame's document.
proof fn is_only_in_its_document(
  history: History,
  parent: TrackId,
  document: DocumentId,
  child: TrackId,
) {
  require history.tracks.get(parent) is some(track) and track.shows(document)
  require history.embedded.get(document) is some(children) and any _, id in children { id == child }

  claim every entry: Size {
    if history.is_in_entry(child, entry) {
      history.is_in_entry(parent, entry) and history.document_at(parent, entry) == document
    }
  }

  prove every entry: Size {
    every path: FramePath {
      if history.track_at(entry, path) == child {
        path is :inside(above, _)
          and history.track_at(entry, above) == parent
          and history.document_at(parent, entry) == document
      }
    }
  }
}

// Whether the forward entries of `before` have given way to a new one, and none has been dropped
// yet.
pub spec fn History.has_grown_from(self, before: History, leaves_hop: Bool) -> Bool {
  @position == before.position + 1 and every entry: Size {
    if entry <= before.position {
      @entries.has(entry) == before.entries.has(entry)
        and @is_hop(entry) == before.becomes_hop(entry, leaves_hop)
    }
  }
}

// If a new entry leaves a hop, that one would go before any that isn't, and only one entry goes.
pub proof fn room_is_made_in_order(
  before: History,
  grown: History,
  after: History,
  leaves_hop: Bool,
) {
  require grown.has_grown_from(before, leaves_hop), after.entries.is_part_of(grown.entries)
  require after.has_dropped_in_order(grown, grown.position), after.has_dropped_one_at_most(grown)

  claim before.makes_room_in_order(after.entries, leaves_hop)
}

proof fn stays_only_in(before: History, after: History) {
  require after.shows_the_same_up_to(before, after.end - 1)

  claim every id: TrackId {
    every extent: Extent {
      if before.is_only_in(id, extent) { after.is_only_in(id, extent) }
    }
  }
}

proof fn drops_add_up(first: History, second: History, third: History) {
  require second.has_only_dropped(first), third.has_only_dropped(second)

  claim third.has_only_dropped(first)

  frames_stay_kept(first, second, third)
  entries_stay_the_same(first, second, third, third.end - 1)

  // The prover finds this by itself, but only by its longer search.
  visits_stay_shared(first, second, third)
}

proof fn visits_stay_shared(first: History, second: History, third: History) {
  require second.shares_visits_like(first), third.shares_visits_like(second)
  require second.shows_the_same_up_to(first, second.end - 1),
    third.entries.is_part_of(second.entries)

  claim third.shares_visits_like(first)
}

proof fn frames_stay_kept(first: History, second: History, third: History) {
  require second.keeps_frames(first, none), third.keeps_frames(second, none)
  require third.has_no_new_document(second)

  claim third.keeps_frames(first, none)
}

// A visit's entries are all in a row, so those that are the same as any one are too.
proof fn alike_in_a_row(history: History, from: Size, other: Size) {
  require history.are_alike(from, other)

  claim every between: Size {
    if from <= between <= other or other <= between <= from { history.are_alike(from, between) }
  }
}
