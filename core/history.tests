import random

fn History.open(edit self, id: TrackId, url: [u8]) {
  @remove_forward_entries()
  document = @new_document()
  @add(id, Visit { document, url })
}

fn History.frame(edit self, parent: TrackId, name: Str, url: [u8]) -> TrackId {
  @embed(@current(parent).document, name, url)
}

fn History.summary(self) -> Text {
  List
    .filled_by(
      @length(),
      index => @entry(@entries.at(index)).map(frame => frame.url.utf8_lossy()).join("+"),
    )
    .join(" ")
}

// Its entries are a, b+x+inner, and b+y.
fn sample() -> History {
  var history = History.new("a")
  history.open(main_track, "b")
  side = history.frame(main_track, "side", "x")
  _ = history.frame(side, "deep", "inner")
  history.open(side, "y")
  history
}

test "a navigation in any frame adds one joint entry" {
  history = sample()
  expect history.summary() == "a b+x+inner b+y" and history.position == 2
  expect history.entry(1).map(frame => frame.parent) == [none, 0, 1]
}

test "a frame that's created late is in every entry of its document" {
  var history = sample()
  _ = history.frame(main_track, "late", "z")
  expect history.summary() == "a b+x+inner+z b+y+z"
}

test "a known frame keeps its track, if it's created with the same source" {
  var history = sample()
  side = history.frame(main_track, "side", "x")
  expect history.current(side).url == "y"
}

test "a frame's forward visit doesn't come back in another frame's new entry" {
  var history = sample()
  other = history.frame(main_track, "other", "p")
  history.go_to(1)
  history.open(other, "q")
  expect history.summary() == "a b+x+inner+p b+x+inner+q"
}

test "the frames of a removed entry are freed" {
  var history = sample()
  history.go_to(0)
  history.open(main_track, "c")
  expect history.summary() == "a c"
  expect history.tracks.size == 1 and history.embedded.is_empty()
}

test "the frames of a replaced document are freed" {
  var history = sample()
  document = history.new_document()
  history.set(main_track, Visit { document, url: "c" })
  expect history.summary() == "a c c"
  expect history.tracks.size == 1 and history.embedded.is_empty()
}

test "a document keeps its frames while any visit shows it" {
  var history = sample()
  shared = history.current(main_track).document
  history.add(main_track, Visit { document: shared, url: "b#1" })
  history.add(main_track, Visit { document: shared, url: "b#2" })
  history.go_to(3)
  history.remove_forward_entries()
  document = history.new_document()
  history.set(main_track, Visit { document, url: "c" })
  expect history.summary() == "a b+x+inner b+y c"
}

test "a forgotten frame leaves every entry, with the frames inside it" {
  var history = sample()
  history.forget_frame(history.current(main_track).document, "side")
  expect history.summary() == "a b b" and history.tracks.size == 1
}

test "a dropped entry's frames are freed, and the others' stay" {
  var history = sample()
  history.open(main_track, "c")
  history.drop(0)
  history.drop(1)
  expect history.summary() == "b+y c" and history.tracks.size == 2
  history.drop(2)
  expect history.summary() == "c" and history.tracks.size == 1 and history.embedded.is_empty()
}

test "a visit that began in a dropped entry lasts until the next entry is removed" {
  var history = sample()
  other = history.frame(main_track, "other", "p")
  history.open(other, "q")
  history.drop(2)
  expect history.summary() == "a b+x+inner+p b+y+q"
  history.go_to(1)
  history.open(other, "r")
  expect history.summary() == "a b+x+inner+p b+x+inner+r"
}

// The tracks of the frames in the current entry, each with the document that holds it and its name.
fn History.on_show(self) -> List<(TrackId, DocumentId?, Name)> {
  var found: List<(TrackId, DocumentId?, Name)> = [(main_track, none, [])], done = 0
  while copy found.get(done) is some((id, _, _)) {
    done += 1
    document = @current(id).document
    children = @embedded.get(document) else continue
    for name, child in children { found.push((child, document, name)) }
  }

  found
}

// Whether the history keeps just what some entry could show, by a walk from the main frame's track.
fn History.keeps_only_what_is_used(self) -> Bool {
  var ids: List<TrackId> = [main_track], documents = Set<DocumentId>()
  var done = 0
  while copy ids.get(done) is some(id) {
    done += 1
    for index in 0..@length() {
      document = @visit(id, @entries.at(index)).document
      if documents.has(document) { continue }
      documents.add(document)
      if @embedded.get(document) is some(children) { ids.append(children.values()) }
    }
  }

  ids.size == @tracks.size and documents.has_all(Set.of(@embedded.keys()))
}

test "nothing is kept that no entry could show" (seed: u32) {
  var rng = random.new(seed), history = History.new("a")
  for _ in 0..100 {
    frames = history.on_show()
    (id, parent, name) = frames[rng.below(frames.size)]
    match rng.below(9) {
      0 | 1 => history.open(id, "link")
      2 | 3 => {
        history.remove_forward_entries()
        history.add(id, copy history.current(id))
      }
      4 => {
        document = history.new_document()
        history.set(id, Visit { document, url: "replacement" })
      }
      5 | 6 => _ = history.frame(id, "{rng.below(2)}", "frame")
      7 => history.go_to(history.entries.at(max(history.length() - 1 - rng.below(5), 0)))
      else => if parent is some(document) { history.forget_frame(document, name) }
    }

    expect history.keeps_only_what_is_used()
  }
}

// Each visit here has an address of its own.
fn History.urls(self, index: Size) -> List<Text> {
  @entry(@entries.at(index)).map(frame => frame.url.utf8_lossy())
}

test "a drop from anywhere changes no other entry, and frees all that's in none" (seed: u32) {
  var rng = random.new(seed), history = History.new("a")
  for step in 0..150 {
    frames = history.on_show()
    id = frames[rng.below(frames.size)].0
    match rng.below(12) {
      0 | 1 => history.open(id, "{step}")
      2..=6 => {
        history.remove_forward_entries()
        history.add(id, Visit { ..history.current(id), url: "{step}".bytes }, rng.below(2) == 0)
      }
      7 | 8 => _ = history.frame(id, "{rng.below(2)}", "{step}")
      9 => history.go_to(history.entries.at(max(history.length() - 1 - rng.below(4), 0)))
      else => {
        from = rng.below(history.length())
        to = min(from + 1 + rng.below(2), history.length())
        if from <= history.index_of(history.position) < to { continue }
        var expected = List.filled_by(history.length(), index => history.urls(index))
        expected.remove_range(from, to)
        for _ in from..to { history.drop(history.entries.at(from)) }
        expect List.filled_by(history.length(), index => history.urls(index)) == expected
      }
    }

    expect history.keeps_only_what_is_used()
    for _, track in history.tracks {
      in_entries =
        List.filled_by(history.length(), index => copy track.at(history.entries.at(index)).url)
      expect track.documents().size == Set.of(in_entries).size
    }
  }
}

// Takes a step in a session whose frames nest deeply, and whose innermost ones are the busiest.
// Each visit has an address of its own.
fn History.stir(edit self, edit rng: random.Rng, url: [u8]) {
  frames = @on_show()
  var index = frames.size - 1
  if frames.size < 10 {
    _ = @frame(frames[max(index - rng.below(8) / 7, 0)].0, url.utf8_lossy(), url)
    return
  }

  while index > 0 and rng.below(2) == 0 { index -= 1 }
  id = frames[index].0
  if rng.below(40) == 0 {
    return @go_to(@entries.at(max(@length() - 1 - rng.below(3), 0)))
  }

  @remove_forward_entries()
  document = if rng.below(4) == 0 { @current(id).document } else { @new_document() }
  @add(id, Visit { document, url }, leaves_hop: @position > 0 and rng.below(200) > 0)
}

fn History.visits_shown(self) -> Int {
  Set.of(List.filled_by(@length(), index => @urls(index)).flat_map(urls => urls)).size
}

fn History.visits_kept(self) -> Int { @tracks.map((_, track) => track.documents().size).sum() }

// **No leak**, by what the entries list, and not by where a track says that its visits lie.
test "the history keeps little more than its entries have needed at once" (seed: u32) {
  set_time_limit(120s)
  var rng = random.new(seed), history = History.new("a"), most_shown = 0
  limit = 2 + rng.below(8)
  for step in 0..600 {
    history.stir(edit rng, "{step}")
    history.drop_down_to(limit, history.position)
    most_shown = max(most_shown, history.visits_shown())
    expect history.visits_kept() <= 2 * most_shown
  }
}

test "a sweep frees just the visits that no entry shows, wherever entries were dropped" (
  seed: u32,
) {
  set_time_limit(120s)
  var rng = random.new(seed), history = History.new("a")
  for step in 0..200 {
    history.stir(edit rng, "{step}")
    index = rng.below(history.length())
    if history.length() < 6 or index == history.index_of(history.position) { continue }

    history.drop(history.entries.at(index))
    expected = List.filled_by(history.length(), each => history.urls(each))
    history.sweep()
    expect List.filled_by(history.length(), each => history.urls(each)) == expected
    expect history.visits_kept() == history.visits_shown()
  }
}
