fn History.open(edit self, id: TrackId, url: [u8]) {
  @remove_forward_entries()
  document = @new_document()
  @add(id, Visit { document, url })
}

fn History.frame(edit self, parent: TrackId, name: Str, url: [u8]) -> TrackId {
  @embed(@current(parent).document, name, url)
}

fn History.summary(self) -> Text {
  List
    .filled_by(@size, entry => @entry(entry).map(frame => frame.url.utf8_lossy()).join("+"))
    .join(" ")
}

// Its entries are a, b+x+inner, and b+y.
fn sample() -> History {
  var history = History.new("a")
  history.open(main_track, "b")
  side = history.frame(main_track, "side", "x")
  _ = history.frame(side, "deep", "inner")
  history.open(side, "y")
  history
}

test "a navigation in any frame adds one joint entry" {
  history = sample()
  expect history.summary() == "a b+x+inner b+y" and history.position == 2
  expect history.entry(1).map(frame => frame.parent) == [none, 0, 1]
}

test "a frame that's created late is in every entry of its document" {
  var history = sample()
  _ = history.frame(main_track, "late", "z")
  expect history.summary() == "a b+x+inner+z b+y+z"
}

test "a known frame keeps its track, whatever address it's created with" {
  var history = sample()
  side = history.frame(main_track, "side", "ignored")
  expect history.current(side).url == "y"
}

test "a frame's forward visit doesn't come back in another frame's new entry" {
  var history = sample()
  other = history.frame(main_track, "other", "p")
  history.go_to(1)
  history.open(other, "q")
  expect history.summary() == "a b+x+inner+p b+x+inner+q"
}

test "the frames of a removed entry are freed" {
  var history = sample()
  history.go_to(0)
  history.open(main_track, "c")
  expect history.summary() == "a c"
  expect history.tracks.size == 1 and history.embedded.is_empty()
}

test "the frames of a replaced document are freed" {
  var history = sample()
  document = history.new_document()
  history.set(main_track, Visit { document, url: "c" })
  expect history.summary() == "a c c"
  expect history.tracks.size == 1 and history.embedded.is_empty()
}

test "a document keeps its frames while any visit shows it" {
  var history = sample()
  shared = history.current(main_track).document
  history.add(main_track, Visit { document: shared, url: "b#1" })
  history.add(main_track, Visit { document: shared, url: "b#2" })
  history.go_to(3)
  history.remove_forward_entries()
  document = history.new_document()
  history.set(main_track, Visit { document, url: "c" })
  expect history.summary() == "a b+x+inner b+y c"
}

test "a forgotten frame leaves every entry, with the frames inside it" {
  var history = sample()
  history.forget_frame(history.current(main_track).document, "side")
  expect history.summary() == "a b b" and history.tracks.size == 1
}
