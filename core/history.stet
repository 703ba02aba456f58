// The joint history: one list of entries for the whole frame tree.
//
// Inside the library an entry is known by a number that never changes, so dropping one renumbers no
// visit or request. The engine knows it by its index, which counts only the entries that are kept.
//
// This file stores the entries and their frames. Its parts search them for the buttons, drop them,
// and sweep up what the drops leave.

part buttons, dropping, sweeping, unchanged, proofs/history

import ./address { Address }
import ./changes { Changes }
import ./entries { Entries }
import ./entry_kinds { EntryKinds }
import ./track { DocumentId, Extent, Scroll, Track, Visit }

pub type TrackId = distinct Int

pub const main_track = TrackId(0)

// Tells a frame from the others in the same document, and finds its track again when that document
// is reloaded. It's bytes, since a page can give a frame a name that isn't valid Unicode.
pub type Name = List<u8>

// The most entries to keep. There's always room for the current one, and one that Back or Forward
// is going to.
pub type Limit = Int where it >= 2

// What one frame shows in an entry.
pub data EntryFrame {
  parent: Size?,  // Where the frame that holds it is in the same list. The main frame has none.
  name: Name,
  url: Address,
}

pub type History {
  pub readonly entries: Entries = Entries.new(),
  pub readonly end: Size = 1,       // The number after the last entry's.
  pub readonly position: Size = 0,  // The current entry's number.
  tracks: Map<TrackId, Track>,
  embedded: Map<DocumentId, Map<Name, TrackId>> = Map(),  // The frames of each document.
  changes: Changes = Changes.new(),
  kinds: EntryKinds = EntryKinds.new(),
  last_id: Int = 0,    // Documents and tracks both take their numbers from this counter.
  turnover: Size = 0,  // How many entries have gone, and frames been added, since the last sweep.
}
  claim @entries.has(@position) and @position < @end
  claim @entries.last() == @end - 1 and @kinds.last() == @end - 1
  claim every entry: Size { @entries.has(entry) == @kinds.has(entry) }

  // **No old future.** Nothing is left of an entry that was removed.
  claim every _, track in @tracks { track.last_change() < @end }

  claim @changes.are_before(@end) and every id, track in @tracks {
    every entry: Size {
      if track.added(entry) { @changes.has(entry, id) }
    }
  }

  claim @tracks.has(main_track) and @last_id >= 0
  claim every id, _ in @tracks { Int(id) <= @last_id }
  claim every _, track in @tracks {
    every document: DocumentId {
      if track.shows(document) { Int(document) <= @last_id }
    }
  }

  claim every document, _ in @embedded { Int(document) <= @last_id }

  // A document is in one track only, so freeing its frames can't harm another track's.
  claim every a, first in @tracks {
    every b, second in @tracks {
      every document: DocumentId {
        if first.shows(document) and second.shows(document) { a == b }
      }
    }
  }

  // Each frame of a document has a track, which is no other frame's.
  claim every _, children in @embedded {
    every _, id in children { id != main_track and @tracks.has(id) }
  }

  claim every a, first in @embedded {
    every b, second in @embedded {
      every a_name, a_id in first {
        every b_name, b_id in second {
          if a_id == b_id { a == b and a_name == b_name }
        }
      }
    }
  }

  // **No wrong frame.** A track keeps its source, whatever its frame goes on to show.
  claim every pub method { @keeps_sources(old self) }

pub fn History.new(url: [u8]) -> History {
  first = Visit { document: DocumentId(0), url, scroll: Scroll { x: 0, y: 0 } }
  History { tracks: Map.of_pairs([(main_track, Track.new(first))]) }
}

pub fn History.length(self) -> Size { @entries.size() }

pub fn History.index_of(self, entry: Size) -> Size {
  claim if @entries.has(entry) { result < @length() and @entries.at(result) == entry }

  @entries.count_before(entry)
}

pub fn History.visit(self, id: TrackId, entry: Size) -> read Visit {
  proved require @has(id)

  @tracks[id].at(entry)
}

pub fn History.current(self, id: TrackId) -> read Visit {
  proved require @has(id)

  @visit(id, @position)
}

pub fn History.is_same_visit(self, id: TrackId, a: Size, b: Size) -> Bool {
  proved require @has(id)

  @tracks[id].is_same_visit(a, b)
}

pub spec fn History.document_at(self, id: TrackId, entry: Size) -> DocumentId? {
  track = try @tracks.get(id)
  track.at(entry).document
}

pub spec fn History.has(self, id: TrackId) -> Bool { @tracks.has(id) }

pub spec fn History.source(self, id: TrackId) -> Address? { @tracks.get(id)?.source }

// Whether a track's current visit is in no earlier entry.
pub spec fn History.has_just_begun(self, id: TrackId) -> Bool {
  @position > 0 and @tracks.get(id) is some(track) and every entry: Size {
    if entry < @position and @entries.has(entry) and @is_in_entry(id, entry) {
      not track.is_same_visit(@position, entry)
    }
  }
}

// The track of the frame that has this name in a document.
pub fn History.child(self, parent: DocumentId, name: [u8]) -> TrackId? {
  @embedded.get(parent)?.get(name)
}

// Whether no track has a visit to this document.
pub spec fn History.is_unused(self, document: DocumentId) -> Bool {
  every _, track in @tracks { not track.shows(document) }
}

// Whether a track can be given a visit to this document: it's the track's own, or a new one.
pub spec fn History.can_show(self, id: TrackId, document: DocumentId) -> Bool {
  @document_at(id, @position) == document
    or (@has(id) and Int(document) <= @last_id and @is_unused(document))
}

// The names that lead to a frame, from the main frame down.
pub type FramePath = main | inside(FramePath, Name)

// The track of the frame at this path in an entry.
pub spec fn History.track_at(self, entry: Size, path: FramePath) -> TrackId? {
  claim if result is some(id) { @has(id) }

  :inside(above, name) = path else return main_track
  parent = try @track_at(entry, above)
  @child(try @document_at(parent, entry), name)
}

// Whether a track is that of one of an entry's frames. If not, its visit there means nothing.
pub spec fn History.is_in_entry(self, id: TrackId, entry: Size) -> Bool {
  opaque
  any path: FramePath { @track_at(entry, path) == id }
}

// Lists the frames of an entry, each followed by the frames inside it.
pub fn History.entry(self, entry: Size) -> List<EntryFrame> {
  var frames = List<EntryFrame>()
  var to_list: List<(TrackId, Size?, Name)> = [(main_track, none, [])]
  while to_list.pop() is some((id, parent, name)) {
    invariant every listed in to_list { @has(listed.0) }

    visit = @visit(id, entry)
    place = frames.size
    frames.push(EntryFrame { parent, name, url: visit.url })
    children = @embedded.get(visit.document) else continue
    for index in reverse 0..children.size {
      to_list.push((children.value_at(index), place, children.key_at(index)))
    }
  }

  frames
}

pub spec fn History.is_hop(self, entry: Size) -> Bool { @kinds.hops.has(entry) }

pub spec fn History.is_stop(self, entry: Size) -> Bool { @kinds.stops.has(entry) }

// Whether an entry is a hop once a new one follows the current entry.
pub spec fn History.becomes_hop(self, entry: Size, leaves_hop: Bool) -> Bool {
  if entry == @position { leaves_hop } else { @is_hop(entry) }
}

pub fn History.new_document(edit self) -> DocumentId {
  claim @is_unused(result) and Int(result) == @last_id
  claim @shows_the_same_up_to(old self, @position)

  @last_id += 1
  proof same_entries_by_visits(old self, self, @position)
  DocumentId(@last_id)
}

pub fn History.go_to(edit self, entry: Size) {
  proved require @entries.has(entry)

  @position = entry
}

// Adds an entry after the last one, which may become a hop. They differ only in this track.
pub fn History.add(edit self, id: TrackId, take visit: Visit, leaves_hop: Bool = false) {
  proved require @end == @position + 1 and @can_show(id, visit.document)

  // **No old future.**
  claim @position == old @position + 1 and @end == @position + 1
  claim @current(id) == old visit and @length() == (old self).length() + 1
  claim every entry: Size {
    @entries.has(entry) == (entry == @position or (old @entries).has(entry))
  }

  claim every other, track in @tracks {
    (old self).has(other) and (other == id or track.at(@position) == (old self).current(other))
  }

  // The earlier entries are as they were.
  claim @shows_the_same_up_to(old self, old @position)
  claim @has_just_begun(id)
  claim every entry: Size {
    @is_hop(entry) == if entry == old @position { leaves_hop } else { (old self).is_hop(entry) }
  }

  claim @keeps_frames(old self, none)

  prove @tracks.has(id) and @tracks[id].last_change() <= @position
  @end += 1
  @position += 1
  @entries.push(@position)
  @changes.add(@position, id)
  @kinds.add(@position, leaves_hop)
  @tracks[id].add(@position, visit)
  prove every other, track in @tracks { other == id or not track.added(@position) }
  proof same_entries_by_visits(old self, self, old @position)
}

// Changes a track's current visit, and leaves the list of entries alone.
pub fn History.set(edit self, id: TrackId, take visit: Visit) {
  proved require @can_show(id, visit.document)

  claim if @has(id) { @current(id) == old visit }
  claim if @has(id) {
    every entry: Size {
      @visit(id, entry)
        == if (old self).is_same_visit(id, @position, entry) {
          old visit
        } else {
          (old self).visit(id, entry)
        }
    }
  }

  claim if (old self).has_just_begun(id) { @shows_the_same_up_to(old self, @position - 1) } by {
    same_entries_by_visits(old self, self, @position - 1)
  }

  claim @keeps_tracks(old self, id) and @keeps_frames(old self, none)

  edit track = @tracks[id]
  replaced = track.at(@position).document
  is_same_document = visit.document == replaced
  track.set(@position, visit)
  if is_same_document { return }
  if @embedded.has(replaced) and not track.has_document(replaced) { @forget_documents([replaced]) }
}

// Returns the track of the frame that has this name and source in a document. If the history
// doesn't know that frame, its track begins at `url`, and any other of that name is forgotten.
pub fn History.embed(edit self, parent: DocumentId, name: [u8], url: [u8]) -> TrackId {
  proved require not @is_unused(parent)

  spec known = (old self).child(parent, name)
  claim @child(parent, name) == result and @source(result) == url
  claim if known is some(id) and (old self).source(id) == url {
    result == id and identical(self, old self)
  } else {
    @has_new_frame(old self, result, url, known)
  }

  claim if known is none { @extends(old self) }

  namesake = @child(parent, name)
  if namesake is some(id) and @tracks[id].source == url { return id }

  document = @new_document()
  if namesake is not none { @forget_frame(parent, name) }

  // A track takes the number of its first document. That's new, so no other track has ever had it,
  // and a forgotten track's id in `changes` can't come to mean this one.
  id = TrackId(Int(document))
  @tracks[id] = Track.new(Visit { document, url })
  @embedded.get_or_insert(parent, Map()).put(name, id)
  @turnover += 1
  id
}

// Takes a frame out of every entry. The entries that it added remain.
pub fn History.forget_frame(edit self, parent: DocumentId, name: [u8]) {
  require @child(parent, name) is not none

  claim @keeps_tracks(old self, none) and @keeps_frames(old self, (old self).child(parent, name))
  claim (old self).child(parent, name) is some(gone) and not @has(gone)

  edit children = @embedded[parent]
  id = children[name]
  children.retain((_, other) => other != id)
  documents = @tracks[id].documents()
  @tracks.swap_remove(id)
  @forget_documents(documents)
}

// Frees the tracks of all the frames in and below documents that no entry shows any more.
fn History.forget_documents(edit self, take documents: List<DocumentId>) {
  proved require every document in documents { @is_unused(document) }

  claim @keeps_tracks(old self, none) and @keeps_frames(old self, none)
  claim every other: DocumentId { @is_unused(other) or @has_frames_of(old self, other) }

  while documents.pop() is some(document) {
    invariant every other: DocumentId { @is_unused(other) or @has_frames_of(old self, other) }
    invariant every unused in documents { @is_unused(unused) }
    invariant @keeps_tracks(old self, none) and @keeps_frames(old self, none)

    children = @embedded.swap_remove(document) else continue
    for _, id in children {
      invariant every _, child in _rest { @tracks.has(child) }
      invariant every other: DocumentId { @is_unused(other) or @has_frames_of(old self, other) }
      invariant every unused in documents { @is_unused(unused) }
      invariant @keeps_tracks(old self, none) and @keeps_frames(old self, none)

      documents.append(@tracks[id].documents())
      @tracks.swap_remove(id)
    }
  }
}
