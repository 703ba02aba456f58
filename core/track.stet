// What one frame showed over the whole history.
//
// The joint history doesn't copy the frame tree for each entry. Each frame has a track, which has a
// visit only for the entries where that frame navigated. A visit lasts until the next one begins.

import ./address { Address }
import ./gap_buffer { GapBuffer }

// Two visits with the same document differ only in their address, so moving between them loads
// nothing.
pub type DocumentId = distinct Int

// A scroll position, in whatever unit the engine likes.
pub data Scroll { x: Int, y: Int }

pub data Visit {
  document: DocumentId,
  url: Address,
  state: List<u8> = [],    // What a script stored with the visit, as the engine serialized it.
  scroll: Scroll? = none,  // It's none until the visit has been shown.
}

// The entries from `low` up to `high`.
pub data Extent { low: Size, high: Size }

// A visit, and the first entry that it's part of.
data Span { from: Size, visit: Visit }

pub type Track {
  pub readonly source: Address,  // The address that the frame was created with.
  spans: GapBuffer<Span>,
  // How many visits each document has, which saves a search for one.
  counts: Map<DocumentId, Size>,
}
  claim @spans.size() > 0 and @spans.items()[0].from == 0
  claim every i in 0..@spans.size() {
    every j in 0..i { @spans.items()[j].from < @spans.items()[i].from }
  }

  claim every document: DocumentId {
    (@counts.get(document) else 0) == @spans.items().count(span => span.visit.document == document)
  }

  claim every method { @source == old @source }

// The first visit covers every entry, so a frame that's created late is also in the earlier entries
// of the document that holds it.
pub fn Track.new(take first: Visit) -> Track {
  claim every document: DocumentId { result.shows(document) == (document == first.document) }
  claim every entry: Size { result.at(entry) == first and not result.added(entry) }
  claim result.source == first.url

  Track {
    source: first.url,
    counts: Map.of_pairs([(first.document, 1)]),
    spans: GapBuffer.of([Span { from: 0, visit: first }]),
  }
}

// Whether any of the visits is to this document.
pub spec fn Track.shows(self, document: DocumentId) -> Bool {
  opaque
  any span in @spans.items() { span.visit.document == document }
}

// Whether this frame's navigation is what added the entry.
pub spec fn Track.added(self, entry: Size) -> Bool {
  opaque
  entry > 0 and any span in @spans.items() { span.from == entry }
}

fn Track.index_at(self, entry: Size) -> Size {
  claim result < @spans.size() and @spans.items()[result].from <= entry
  claim every i in result + 1..@spans.size() { entry < @spans.items()[i].from }

  // Most questions are about the last visit.
  if entry >= @last_change() { return @spans.size() - 1 }
  @spans.partition_point(span => span.from <= entry) - 1
}

// The visit that an entry falls in is the last to begin at or before it.
proof fn falls_in(track: Track, entry: Size, index: Int) {
  require 0 <= index < track.spans.size() and track.spans.items()[index].from <= entry
  require index + 1 == track.spans.size() or entry < track.spans.items()[index + 1].from

  claim track.index_at(entry) == index and track.at(entry) == track.spans.items()[index].visit
}

pub fn Track.at(self, entry: Size) -> read Visit {
  claim @shows(result.document)

  @spans.at(@index_at(entry)).visit
}

pub fn Track.is_same_visit(self, a: Size, b: Size) -> Bool {
  claim result == (@index_at(a) == @index_at(b))

  @spans.at(@index_at(max(a, b))).from <= min(a, b)
}

pub fn Track.changes_at(self, entry: Size) -> Bool {
  claim result == @added(entry)

  entry > 0 and @spans.at(@index_at(entry)).from == entry
}

// The last entry at which this frame navigated.
pub fn Track.last_change(self) -> Size {
  claim result == 0 or @added(result)
  claim every entry: Size {
    if @added(entry) { entry <= result }
  }

  @spans.at(@spans.size() - 1).from
}

// Changes the visit at `entry`, and so in all the entries that share it.
pub fn Track.set(edit self, entry: Size, take visit: Visit) {
  claim @at(entry) == old visit
  claim @last_change() == (old self).last_change()
  claim every other: Size { @added(other) == (old self).added(other) }
  claim every other: Size {
    @at(other)
      == if (old self).is_same_visit(entry, other) { old visit } else { (old self).at(other) }
  }

  claim every document: DocumentId {
    if @shows(document) { (old self).shows(document) or document == visit.document }
  }

  index = @index_at(entry)
  replaced = @spans.at(index).visit.document
  if visit.document != replaced {
    release(edit @counts, replaced)
    @counts.get_or_insert(visit.document, 0) += 1
  }

  @spans.at(index).visit = visit
  prove @spans.items() == (old @spans.items()).with_item_at(index, @spans.items()[index])
  prove every other: Size { @index_at(other) == (old self).index_at(other) } by {
    falls_in(self, other, (old self).index_at(other))
  }
}

// Begins a visit at `entry`.
pub fn Track.add(edit self, entry: Size, take visit: Visit) {
  require @last_change() < entry

  claim @last_change() == entry and @at(entry) == old visit
  claim every other: Size { @added(other) == (other == entry or (old self).added(other)) }
  claim every earlier: Size {
    if earlier < entry { @at(earlier) == (old self).at(earlier) }
  }

  claim every document: DocumentId {
    if @shows(document) { (old self).shows(document) or document == visit.document }
  }

  @counts.get_or_insert(visit.document, 0) += 1
  @spans.push(Span { from: entry, visit })
  prove every earlier: Size {
    if earlier < entry { @at(earlier) == (old self).at(earlier) }
  } by {
    falls_in(self, earlier, (old self).index_at(earlier))
  }
}

// Removes the visits that begin after `entry`, and returns the documents that now have none. One
// may be listed several times.
pub fn Track.cut_after(edit self, entry: Size) -> List<DocumentId> {
  claim @last_change() <= entry
  claim every other: Size {
    @added(other) == (other <= entry and (old self).added(other))
  }

  claim every any_entry: Size { @at(any_entry) == (old self).at(min(any_entry, entry)) }
  claim every a: Size {
    every b: Size {
      max(a, b) > entry or @is_same_visit(a, b) == (old self).is_same_visit(a, b)
    }
  }

  claim every document: DocumentId {
    if @shows(document) { (old self).shows(document) }
  }

  claim every document in result { (old self).shows(document) and not @shows(document) }

  kept = @index_at(entry) + 1
  var documents = List<DocumentId>()
  while @spans.size() > kept {
    invariant kept <= @spans.size() <= old @spans.size()
    invariant @spans.items() == (old @spans.items())[..@spans.size()]
    invariant every document in documents { (old self).shows(document) }

    document = @spans.remove(@spans.size() - 1).visit.document
    release(edit @counts, document)
    documents.push(document)
  }

  prove every other: Size { @index_at(other) == (old self).index_at(min(other, entry)) }

  documents.filter(document => not @has_document(document))
}

// Like `cut_after`, for the visits that begin at `low` or later and are over by `high`.
pub fn Track.cut_between(edit self, low: Size, high: Size) -> List<DocumentId> {
  claim @last_change() <= (old self).last_change()
  claim every entry: Size {
    if @added(entry) { (old self).added(entry) }
  }

  claim every entry: Size { low <= entry < high or @at(entry) == (old self).at(entry) }
  claim every a: Size {
    every b: Size {
      low <= a < high or low <= b < high or @is_same_visit(a, b) == (old self).is_same_visit(a, b)
    }
  }

  claim every document: DocumentId {
    if @shows(document) { (old self).shows(document) }
  }

  claim every document in result { (old self).shows(document) and not @shows(document) }

  from = if low == 0 { 0 } else { @index_at(low - 1) + 1 }
  to = @index_at(high)
  if to <= from { return [] }

  removed = @spans.remove_range(from, to)
  @spans.at(0).from = 0
  prove @spans.size() == old @spans.size() - (to - from)
  prove every i in 0..@spans.size() {
    was = (old @spans).items()[if i < from { i } else { i + (to - from) }]
    @spans.items()[i].visit == was.visit
      and @spans.items()[i].from == if i == 0 { 0 } else { was.from }
  }

  for done, span in removed {
    invariant every document: DocumentId {
      (@counts.get(document) else 0)
        == @spans.items().count(kept => kept.visit.document == document)
          + removed[done..].count(gone => gone.visit.document == document)
    }

    release(edit @counts, span.visit.document)
  }

  prove every entry: Size {
    if entry < low { @index_at(entry) == (old self).index_at(entry) < from }
  }

  // Each later entry falls in the same visit as before, which has moved down the list.
  prove every entry: Size {
    if entry >= high {
      @index_at(entry) == (old self).index_at(entry) - (to - from) >= from
    }
  }

  removed.map(span => span.visit.document).filter(document => not @has_document(document))
}

// Whether two tracks have the same visits, however much room they have for more.
pub spec fn Track.is_like(self, other: Track) -> Bool {
  @source == other.source
    and @last_change() == other.last_change()
    and (every entry: Size {
      @at(entry) == other.at(entry) and @added(entry) == other.added(entry)
    })
    and (every a: Size {
      every b: Size { @is_same_visit(a, b) == other.is_same_visit(a, b) }
    })
    and every document: DocumentId { @shows(document) == other.shows(document) }
}

pub fn Track.shrink_to_fit(edit self) {
  claim @is_like(old self)

  @spans.shrink_to_fit()
  @counts.shrink_to_fit()
}

pub fn Track.has_document(self, document: DocumentId) -> Bool {
  claim result == @shows(document)

  (@counts.get(document) else 0) > 0
}

// The document of each visit. One may be listed several times.
pub fn Track.documents(self) -> List<DocumentId> {
  claim every document in result { @shows(document) }

  List.filled_by(@spans.size(), index => @spans.at(index).visit.document)
}

// Where each document lies, from the start of its first visit to the end of its last, in a history
// whose entries are all before `end`.
pub fn Track.extents(self, end: Size) -> Map<DocumentId, Extent> {
  claim every document, extent in result {
    @shows(document) and every entry: Size {
      if entry < end and @at(entry).document == document { extent.low <= entry < extent.high }
    }
  }

  var extents = Map<DocumentId, Extent>()
  for index in 0..@spans.size() {
    invariant every document, extent in extents {
      @shows(document) and index > 0 and extent.low <= @spans.at(index - 1).from
    }

    invariant every entry: Size {
      if entry < end and @index_at(entry) < index {
        extents.get(@at(entry).document) is some(extent) and extent.low <= entry < extent.high
      }
    }

    span = @spans.at(index)
    high = if index + 1 < @spans.size() { @spans.at(index + 1).from } else { end }
    extents.get_or_insert(span.visit.document, Extent { low: span.from, high }).high = high
  }

  extents
}

// Counts one visit fewer to a document.
fn release(edit counts: Map<DocumentId, Size>, document: DocumentId) {
  proved require (counts.get(document) else 0) > 0

  counts[document] -= 1
  if counts[document] == 0 { counts.swap_remove(document) }
}
