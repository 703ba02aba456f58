import ../core/instructions { Ticket }
import ../navhistory { Page, main_frame }
import ./helpers { embed, entries, open, told }

test "a frame's first document adds no entry, and a link in it does" {
  var page = Page.new("a")
  side = embed(edit page, main_frame, "side", "x")
  expect entries(page) == "[a+x]"
  open(edit page, side, "y")
  expect entries(page) == "a+x [a+y]"
}

test "a frame's first document is recorded where its redirects end" {
  var page = Page.new("a")
  _ = page.frame_created(main_frame, "side", "x")
  _ = page.redirected(Ticket(1), "y")
  expect told(page.response_arrived(Ticket(2))) == "commit 2 frame 1 y"
  expect entries(page) == "[a+y]"
}

test "two frames navigate at once, and their entries are in the order that they commit" {
  var page = Page.new("a")
  left = embed(edit page, main_frame, "left", "l1")
  right = embed(edit page, main_frame, "right", "r1")
  expect told(page.link_clicked(left, "l2")) == "load 3 frame 1 l2"
  expect told(page.link_clicked(right, "r2")) == "load 4 frame 2 r2"
  _ = page.response_arrived(Ticket(4))
  _ = page.response_arrived(Ticket(3))
  expect entries(page) == "a+l1+r1 a+l1+r2 [a+l2+r2]"
}

test "a parent's commit ends the frames below it, and their loads" {
  var page = Page.new("a")
  side = embed(edit page, main_frame, "side", "x")
  deep = embed(edit page, side, "deep", "p")
  _ = page.link_clicked(deep, "q")
  expect told(page.link_clicked(main_frame, "b")) == "load 4 frame 0 b"
  expect told(page.response_arrived(Ticket(4))) == "abort 3; commit 4 frame 0 b"
  expect page.response_arrived(Ticket(3)).is_empty()
  expect page.link_clicked(each(side, deep), "r") fails :no_such_frame
  expect entries(page) == "a+x+p [b]"
}

test "a frame's load outlives its parent's failed one" {
  var page = Page.new("a")
  _ = page.frame_created(main_frame, "side", "x")
  _ = page.link_clicked(main_frame, "b")
  _ = page.load_failed(Ticket(2))
  expect told(page.response_arrived(Ticket(1))) == "commit 1 frame 1 x"
}

test "a removed frame's loads are aborted, and its name starts afresh" {
  var page = Page.new("a")
  side = embed(edit page, main_frame, "side", "x")
  open(edit page, side, "y")
  _ = page.frame_created(side, "deep", "p")
  expect told(page.frame_removed(side)) == "abort 3"
  expect page.frame_removed(side) fails :no_such_frame
  expect told(page.frame_created(main_frame, "side", "z").instructions) == "load 4 frame 3 z"
  expect entries(page) == "a+z [a+z]"
}

test "a frame that can't be made or removed is turned down" {
  var page = Page.new("a")
  side = page.frame_created(main_frame, "side", "x").frame
  expect page.frame_created(main_frame, "side", "y") fails :name_taken
  expect page.frame_created(side, "deep", "y") fails :empty_frame
  expect page.frame_removed(main_frame) fails :main_frame_stays
  expect entries(page) == "[a+x]"
}

test "a link in an empty frame adds an entry, and the one before keeps the frame's source" {
  var page = Page.new("a")
  side = page.frame_created(main_frame, "side", "x").frame
  open(edit page, side, "y")
  expect entries(page) == "a+x [a+y]"
}

test "a frame stays empty if Back aborts the link that superseded its first load" {
  var page = Page.new("a")
  open(edit page, main_frame, "a#1")
  side = page.frame_created(main_frame, "side", "x").frame
  expect told(page.link_clicked(side, "y")) == "abort 1; load 2 frame 1 y"
  expect told(page.go(-1)) == "abort 2; move frame 0 a; scroll frame 0 to 0,0"
}

test "replacing a visit changes all the entries that share it" {
  var page = Page.new("a")
  side = embed(edit page, main_frame, "side", "x")
  open(edit page, side, "y")
  open(edit page, main_frame, "a")
  expect entries(page) == "a [a]"
  expect page.go(-1).is_empty()
}
