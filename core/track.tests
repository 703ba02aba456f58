fn visit(url: [u8]) -> Visit { Visit { document: DocumentId(1), url } }

fn urls(track: Track) -> Text {
  [0, 1, 2, 3, 4].map(entry => track.at(entry).url.utf8_lossy()).join(" ")
}

fn sample() -> Track {
  var track = Track.new(visit("a"))
  track.add(2, visit("b"))
  track.add(4, visit("c"))
  track
}

test "a visit lasts until the next one begins" { expect urls(sample()) == "a a b b c" }

test "changing a visit changes every entry that shares it" {
  var track = sample()
  track.set(3, visit("x"))
  expect urls(track) == "a a x x c"
}

test "a cut keeps the visit that it falls in" {
  var track = sample()
  expect track.cut_after(2).is_empty()
  expect urls(track) == "a a b b b"
  expect track.cut_after(0).is_empty()
  expect urls(track) == "a a a a a"
}

test "a cut returns just the documents that it leaves without a visit" {
  var track = sample()
  track.set(2, Visit { document: DocumentId(2), url: "x" })
  expect track.cut_after(1) == [DocumentId(2)]
}

test "a cut in the middle keeps the visits that reach past either side" {
  var track = sample()
  expect track.cut_between(3, 4).is_empty() and track.cut_between(1, 3).is_empty()
  expect urls(track) == "a a b b c"
  expect track.cut_between(2, 4).is_empty()
  expect urls(track) == "a a a a c"
  track.set(0, Visit { document: DocumentId(2), url: "x" })
  expect track.cut_between(0, 4) == [DocumentId(2)]
  expect urls(track) == "c c c c c"
}
