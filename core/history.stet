// The joint history: one list of entries for the whole frame tree.

import ./address { Address }
import ./track { DocumentId, Scroll, Track, Visit }

pub type TrackId = distinct Int

pub const main_track = TrackId(0)

// Tells a frame from the others in the same document, and finds its track again when that document
// is reloaded. It's bytes, since a page can give a frame a name that isn't valid Unicode.
pub type Name = List<u8>

// What one frame shows in an entry.
pub data EntryFrame {
  parent: Size?,  // Where the frame that holds it is in the same list. The main frame has none.
  name: Name,
  url: Address,
}

pub type History {
  pub readonly size: Size = 1,
  pub readonly position: Size = 0,
  tracks: Map<TrackId, Track>,
  embedded: Map<DocumentId, Map<Name, TrackId>> = Map(),  // The frames of each document.
  last_id: Int = 0,
}
  claim @position < @size

  // **No old future.** Nothing is left of an entry that was removed.
  claim every _, track in @tracks { track.last_change() < @size }

pub fn History.new(url: [u8]) -> History {
  first = Visit { document: DocumentId(0), url, scroll: Scroll { x: 0, y: 0 } }
  History { tracks: Map.of_pairs([(main_track, Track.new(first))]) }
}

pub fn History.visit(self, id: TrackId, entry: Size) -> read Visit {
  track = @tracks.get(id) else forgotten_track()
  track.at(entry)
}

pub fn History.current(self, id: TrackId) -> read Visit { @visit(id, @position) }

pub fn History.is_same_visit(self, id: TrackId, a: Size, b: Size) -> Bool {
  track = @tracks.get(id) else forgotten_track()
  track.is_same_visit(a, b)
}

pub spec fn History.document_at(self, id: TrackId, entry: Size) -> DocumentId? {
  track = try @tracks.get(id)
  track.at(entry).document
}

// Whether each track that's still kept has the visits that it had in `before`, up to entry `last`.
spec fn History.agrees_with(self, before: History, last: Size) -> Bool {
  every id, track in @tracks {
    before.tracks.has(id) and every entry: Size {
      if entry <= last { track.at(entry) == before.tracks[id].at(entry) }
    }
  }
}

fn forgotten_track() -> never {
  panic("a track is kept for as long as its frame can be shown")
}

// Lists the frames of an entry, each followed by the frames inside it.
pub fn History.entry(self, entry: Size) -> List<EntryFrame> {
  var frames = List<EntryFrame>()
  var to_list: List<(TrackId, Size?, Name)> = [(main_track, none, [])]
  while to_list.pop() is some((id, parent, name)) {
    visit = @visit(id, entry)
    place = frames.size
    frames.push(EntryFrame { parent, name, url: visit.url })
    children = @embedded.get(visit.document) else continue
    for index in reverse 0..children.size {
      to_list.push((children.value_at(index), place, children.key_at(index)))
    }
  }

  frames
}

pub fn History.new_document(edit self) -> DocumentId {
  @last_id += 1
  DocumentId(@last_id)
}

pub fn History.go_to(edit self, entry: Size) {
  if entry >= @size { panic("a traversal is aborted before its entry is removed") }
  @position = entry
}

// Adds an entry in place of the forward ones. It differs from the current one only in this track.
pub fn History.add(edit self, id: TrackId, take visit: Visit) {
  // **No old future.**
  claim @position == old @position + 1 and @size == @position + 1
  claim @current(id) == old visit
  claim every other, track in @tracks {
    other == id or track.at(@position) == (old self).current(other)
  }

  // The way back is as it was.
  claim @agrees_with(old self, old @position)

  @remove_forward_entries()
  @size += 1
  @position += 1
  edit track = @tracks.get(id) else forgotten_track()
  track.add(@position, visit)
}

// Changes a track's current visit, and leaves the list of entries alone.
pub fn History.set(edit self, id: TrackId, take visit: Visit) {
  edit track = @tracks.get(id) else forgotten_track()
  replaced = track.at(@position).document
  is_same_document = visit.document == replaced
  track.set(@position, visit)
  if is_same_document { return }
  if @embedded.has(replaced) and not track.has_document(replaced) { @forget_documents([replaced]) }
}

pub fn History.remove_forward_entries(edit self) {
  claim @position == old @position and @size == @position + 1
  claim @agrees_with(old self, @position)

  if @size == @position + 1 { return }
  var unused = List<DocumentId>()
  for _, edit track in @tracks {
    unused.append(track.documents_only_after(@position))
    track.cut_after(@position)
  }

  @size = @position + 1
  @forget_documents(unused)
}

// Returns the track of the frame that has this name in a document. If the history doesn't know that
// frame, its track begins at `url`.
pub fn History.embed(edit self, parent: DocumentId, name: [u8], url: [u8]) -> TrackId {
  if @embedded.get(parent)?.get(name) is some(known) { return known }

  document = @new_document()
  id = TrackId(Int(document))
  @tracks[id] = Track.new(Visit { document, url })
  @embedded.get_or_insert(parent, Map()).put(name, id)
  id
}

// Takes a frame out of every entry. The entries that it added remain.
pub fn History.forget_frame(edit self, parent: DocumentId, name: [u8]) {
  edit children = @embedded.get(parent) else forgotten_track()
  id = children.get(name) else forgotten_track()
  children.retain((_, other) => other != id)
  track = @tracks.swap_remove(id) else forgotten_track()
  @forget_documents(track.documents_from(0))
}

// Frees the tracks of all the frames in and below documents that no entry shows any more.
fn History.forget_documents(edit self, take documents: List<DocumentId>) {
  claim every id, track in @tracks { (old @tracks).get(id) == track }

  while documents.pop() is some(document) {
    children = @embedded.swap_remove(document) else continue
    for _, id in children {
      track = @tracks.swap_remove(id) else forgotten_track()
      documents.append(track.documents_from(0))
    }
  }
}
