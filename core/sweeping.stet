// The sweep, which now and then frees what dropped entries have left behind.
//
// A drop frees each visit that no other entry falls in. But a frame's first visit reaches back to
// the first entry, and its last one on to the end, even through entries that don't hold the frame.
// It takes a walk down from the main frame to see that no entry shows those, or the frames inside
// them.

part of history

// A sweep visits all that the history keeps, so it waits until enough has come and gone to pay for
// that. It's sooner if there are gaps, since only a drop from the middle can leave visits behind.
fn History.sweep_if_due(edit self) {
  claim @has_only_dropped(old self) and @has_dropped_none(old self)

  enough = if @has_gaps() {
    max(@length(), @tracks.size + @changes.size()) / 4
  } else {
    max(@length(), @tracks.size)
  }

  if @turnover >= enough { @sweep() }
}

fn History.has_gaps(self) -> Bool { @entries.at(0) + @length() < @end }

fn History.sweep(edit self) {
  claim @has_only_dropped(old self) and @has_dropped_none(old self)

  if @has_gaps() { @forget_hidden_visits() }
  spec trimmed = self
  @shrink_to_fit()
  proof drops_add_up(old self, trimmed, self)
}

// Cuts each track down to the entries of the document that holds it.
fn History.forget_hidden_visits(edit self) {
  claim @has_only_dropped(old self) and @has_entries_of(old self)

  var to_trim: List<(TrackId, Extent)> = [(main_track, Extent { low: 0, high: @end })]
  while to_trim.pop() is some((id, extent)) {
    invariant @has_only_dropped(old self) and @has_entries_of(old self)
    invariant every each in to_trim { @is_only_in(each.0, each.1) }

    spec before = self
    @trim(id, extent)
    proof drops_add_up(old self, before, self)
    proof stays_only_in(before, self)
    @list_inner_tracks(id, extent, edit to_trim)
  }
}

// Frees a track's visits before the first entry in `extent`, and after the last.
fn History.trim(edit self, id: TrackId, extent: Extent) {
  proved require @is_only_in(id, extent)

  claim @has_only_dropped(old self) and @has_entries_of(old self)

  if @entries.first_from(extent.low) is some(first) { @forget_hidden_between(id, 0, first) }
  spec between = self
  proof stays_only_in(old self, between)
  if @entries.last_before(extent.high) is some(last) { @forget_hidden_between(id, last + 1, @end) }
  proof drops_add_up(old self, between, self)
}

fn History.forget_hidden_between(edit self, id: TrackId, low: Size, high: Size) {
  proved require 0 < low or high < @end
  proved require every entry: Size {
    not (low <= entry < high and @entries.has(entry) and @is_in_entry(id, entry))
  }

  claim @has_only_dropped(old self) and @has_entries_of(old self)

  @forget_visits_of(id, low, high)
  proof same_entries_by_visits(old self, self, @end - 1)
}

// Adds the tracks of the frames in each of this one's documents, and where that document lies.
fn History.list_inner_tracks(
  self,
  id: TrackId,
  extent: Extent,
  edit found: List<(TrackId, Extent)>,
) {
  proved require @is_only_in(id, extent)
  proved require every each in found { @is_only_in(each.0, each.1) }

  claim every each in found { @is_only_in(each.0, each.1) }

  track = @tracks.get(id) else return
  for document, own in track.extents(@end) {
    invariant every each in found { @is_only_in(each.0, each.1) }

    children = @embedded.get(document) else continue
    inner = Extent { low: max(own.low, extent.low), high: min(own.high, extent.high) }
    for _, child in children {
      invariant every each in found { @is_only_in(each.0, each.1) }

      proof is_only_in_its_document(self, id, document, child)
      found.push((child, inner))
    }
  }
}

// Whether no entry outside `extent` holds this track's frame.
spec fn History.is_only_in(self, id: TrackId, extent: Extent) -> Bool {
  opaque
  every entry: Size {
    if @entries.has(entry) and @is_in_entry(id, entry) { extent.low <= entry < extent.high }
  }
}

// Frees the room that dropped entries have left in the lists and maps.
fn History.shrink_to_fit(edit self) {
  claim @has_only_dropped(old self) and @has_dropped_none(old self)

  @entries.shrink_to_fit()
  @kinds.shrink_to_fit()
  @changes.retain((entry, id) => @tracks.get(id) is some(track) and track.changes_at(entry))
  @embedded.shrink_to_fit()
  shrink_each(edit @tracks)
  @turnover = 0
  proof same_entries_by_visits(old self, self, @end - 1)
}

fn shrink_each(edit tracks: Map<TrackId, Track>) {
  claim every id: TrackId { tracks.has(id) == (old tracks).has(id) }
  claim every id, track in tracks { track.is_like((old tracks)[id]) }

  for id in tracks.keys() {
    invariant every other: TrackId { tracks.has(other) == (old tracks).has(other) }
    invariant every other, track in tracks { track.is_like((old tracks)[other]) }

    tracks[id].shrink_to_fit()
  }

  tracks.shrink_to_fit()
}
