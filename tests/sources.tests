import ../core/instructions { FrameId, Ticket }
import ../core/track { Scroll }
import ../navhistory { Page, main_frame }
import ./helpers { embed, entries, open, press, respond, told, travel }

// Creates a frame, and returns all that the engine is told until it has loaded.
fn create(edit page: Page, name: Str, source: Str, parent: FrameId = main_frame) -> Text {
  out = page.frame_created(parent, name, source).instructions
  told(out + respond(edit page, out))
}

fn reload(edit page: Page) {
  out = page.reload(main_frame)
  respond(edit page, out)
}

test "a dialog that's opened for another order loads that order" {
  var page = Page.new("/a")
  embed(edit page, main_frame, "dialog", "/pay?order=1")
  open(edit page, main_frame, "/b")
  press(edit page, :back)
  expect create(edit page, "dialog", "/pay?order=2")
    == "load 4 frame 2 /pay?order=2; commit 4 frame 2 /pay?order=2"
  expect entries(page) == "[/a+/pay?order=2] /b"
}

test "a player doesn't get the video, state or scroll position of the one it was swapped for" {
  var page = Page.new("/a")
  first = embed(edit page, main_frame, "player", "/embed/1")
  _ = page.state_pushed(main_frame, "/a2", "")
  _ = page.frame_removed(first)
  second = embed(edit page, main_frame, "player", "/embed/2")
  page.state_replaced(second, "/embed/2", "t=95")
  page.scrolled(second, Scroll { x: 0, y: 40 })
  open(edit page, main_frame, "/b")
  travel(edit page, -2)
  expect create(edit page, "player", "/embed/1")
    == "load 5 frame 3 /embed/1; commit 5 frame 3 /embed/1"
}

test "a source outlasts redirects and links, and another one has the old frame forgotten" {
  var page = Page.new("/a")
  f = page.frame_created(main_frame, "f", "/f0").frame
  _ = page.redirected(Ticket(1), "/f1")
  _ = page.response_arrived(Ticket(2))
  open(edit page, f, "/f2")
  page.scrolled(f, Scroll { x: 0, y: 40 })
  reload(edit page)
  expect create(edit page, "f", "/f0")
    == "load 5 frame 2 /f2; commit 5 frame 2 /f2; scroll frame 2 to 0,40"
  reload(edit page)
  expect create(edit page, "f", "/g") == "load 7 frame 3 /g; commit 7 frame 3 /g"
  expect entries(page) == "/a+/g [/a+/g]" and page.button_target(:back) is none
  reload(edit page)
  expect create(edit page, "f", "/f0") == "load 9 frame 4 /f0; commit 9 frame 4 /f0"
}

test "any other bytes are another source, even the address that the frame had got to" {
  var page = Page.new("/a")
  f = embed(edit page, main_frame, "f", "/f")
  open(edit page, f, "/next")
  embed(edit page, f, "inner", "/inner")
  reload(edit page)
  source = each("/f#top", "/F", "", "/next")
  expect create(edit page, "f", source) == "load 5 frame 3 {source}; commit 5 frame 3 {source}"
  expect entries(page) == "/a+{source} [/a+{source}]"
}

test "a frame with another source is listed last, and the one beside it is still restored" {
  var page = Page.new("/a")
  embed(edit page, main_frame, "f", "/f1")
  g = embed(edit page, main_frame, "g", "/g1")
  open(edit page, g, "/g2")
  reload(edit page)
  expect create(edit page, "f", "/other") == "load 5 frame 3 /other; commit 5 frame 3 /other"
  expect create(edit page, "g", "/g1")
    == "load 6 frame 4 /g2; commit 6 frame 4 /g2; scroll frame 4 to 0,0"
  expect entries(page) == "/a+/g1+/other [/a+/g2+/other]"
}

test "an inner frame is restored only if the one that holds it has the same source too" {
  var page = Page.new("/a")
  var f = embed(edit page, main_frame, "f", "/f")
  inner = embed(edit page, f, "inner", "/i1")
  open(edit page, inner, "/i2")
  reload(edit page)
  f = embed(edit page, main_frame, "f", "/f")
  expect create(edit page, "inner", "/i1", parent: f)
    == "load 6 frame 4 /i2; commit 6 frame 4 /i2; scroll frame 4 to 0,0"
  reload(edit page)
  f = embed(edit page, main_frame, "f", "/g")
  expect create(edit page, "inner", "/i1", parent: f) == "load 9 frame 6 /i1; commit 9 frame 6 /i1"
  expect entries(page) == "/a+/g+/i1 [/a+/g+/i1]"
  expect page.button_target(:back) is none and page.button_target(:forward) is none
}
