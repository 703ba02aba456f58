// The terms in which claims say that a change has left something alone. None of this is built.

part of history

// ## What the entries show
//
// Each of these three includes the one before it.

// Whether an entry has just the frames that it had in `before`, with the same visits.
spec fn History.shows_the_same(self, before: History, entry: Size) -> Bool {
  opaque
  @keeps_visits_in(before, entry)
    and every id: TrackId { @is_in_entry(id, entry) == before.is_in_entry(id, entry) }
}

// Whether that's so of all the entries that are kept, up to `last`.
pub spec fn History.shows_the_same_up_to(self, before: History, last: Size) -> Bool {
  every entry: Size {
    if entry <= last and @entries.has(entry) {
      before.entries.has(entry) and @shows_the_same(before, entry)
    }
  }
}

// Whether that's so up to the end, and nothing else has changed but that some entries may have
// gone. The last is never a hop.
pub spec fn History.has_only_dropped(self, before: History) -> Bool {
  @shows_the_same_up_to(before, @end - 1)
    and @position == before.position
    and @end <= before.end
    and @last_id == before.last_id
    and @keeps_sources(before)
    and @has_no_new_document(before)
    and @keeps_frames(before, none)
    and @shares_visits_like(before)
    and every entry: Size {
      @is_hop(entry) == (before.is_hop(entry) and @entries.has(entry) and entry < @end - 1)
    }
}

// ## What's stored
//
// Each of these is about one part of the history, and says nothing of the rest.

pub spec fn History.has_entries_of(self, before: History) -> Bool {
  @end == before.end and identical(@entries, before.entries)
}

pub spec fn History.has_hops_of(self, before: History) -> Bool { identical(@kinds, before.kinds) }

// Whether each track that's still kept is as it was in `before`, apart from `changed`.
pub spec fn History.keeps_tracks(self, before: History, changed: TrackId?) -> Bool {
  every id, track in @tracks {
    changed == id or identical(before.tracks.get(id), some(track))
  }
}

pub spec fn History.keeps_sources(self, before: History) -> Bool {
  every id, track in @tracks {
    not before.has(id) or track.source == before.tracks[id].source
  }
}

spec fn History.has_no_new_document(self, before: History) -> Bool {
  every id, track in @tracks {
    before.tracks.has(id) and every document: DocumentId {
      if track.shows(document) { before.tracks[id].shows(document) }
    }
  }
}

// Whether each track that an entry held in `before`, if it's still kept, has the same visit there,
// whose document has the same frames. That's enough for `shows_the_same`, as a lemma proves.
spec fn History.keeps_visits_in(self, before: History, entry: Size) -> Bool {
  every id, track in @tracks {
    if before.is_in_entry(id, entry) {
      before.tracks.has(id)
        and track.at(entry) == before.tracks[id].at(entry)
        and @has_frames_of(before, track.at(entry).document)
    }
  }
}

// Whether two entries that hold a frame share its visit just if they did in `before`.
spec fn History.shares_visits_like(self, before: History) -> Bool {
  opaque
  every id, track in @tracks {
    before.tracks.has(id) and every a: Size {
      every b: Size {
        if @entries.has(a)
            and @entries.has(b)
            and before.is_in_entry(id, a)
            and before.is_in_entry(id, b) {
          track.is_same_visit(a, b) == before.tracks[id].is_same_visit(a, b)
        }
      }
    }
  }
}

// Whether each document that's still in use has the frames that it had in `before`, but `removed`.
pub spec fn History.keeps_frames(self, before: History, removed: TrackId?) -> Bool {
  every _, track in @tracks {
    every document, children in before.embedded {
      every name, child in children {
        if track.shows(document) and removed != child { @child(document, name) == child }
      }
    }
  }
}

spec fn History.has_frames_of(self, before: History, document: DocumentId) -> Bool {
  identical(@embedded.get(document), before.embedded.get(document))
}

// ## Creating a frame

// Whether all that `before` had is still here, with no other entries and at the same position.
pub spec fn History.extends(self, before: History) -> Bool {
  @has_entries_of(before)
    and @position == before.position
    and @keeps_frames(before, none)
    and every id, track in before.tracks { identical(@tracks.get(id), some(track)) }
}

// Whether the only change since `before` is a new track, which shows `url` afresh in every entry,
// in place of any that it `replaced`.
pub spec fn History.has_new_frame(
  self,
  before: History,
  id: TrackId,
  url: [u8],
  replaced: TrackId?,
) -> Bool {
  @has_entries_of(before)
    and @position == before.position
    and @keeps_tracks(before, id)
    and @keeps_frames(before, replaced)
    and not (replaced is some(gone) and @has(gone))
    and not before.has(id)
    and @has(id)
    and every entry: Size {
      visit = @visit(id, entry)
      visit.url == url and visit.state.is_empty() and visit.scroll is none
    }
}
