import ../core/instructions { FrameId, Ticket }
import ../core/track { Scroll }
import ../navhistory { Page, main_frame }
import ./helpers { embed, entries, open, told, travel }

const side = FrameId(1)

// Its entries are a+x, a+y and a+z, it's at the middle one, and its next ticket is 5.
fn in_the_middle() -> Page {
  var page = Page.new("a")
  embed(edit page, main_frame, "side", "x")
  open(edit page, side, "y")
  open(edit page, side, "z")
  travel(edit page, -1)
  page
}

test "a script supersedes a link, and adds an entry" {
  var page = in_the_middle()
  _ = page.link_clicked(side, "slow")
  expect told(page.script_navigated(side, "w", :push)) == "abort 5; load 6 frame 1 w"
  _ = page.response_arrived(Ticket(6))
  expect entries(page) == "a+x a+y [a+w]"
}

test "a replacement adds no entry, and removes the forward ones" {
  var page = in_the_middle()
  _ = page.script_navigated(side, "w", :replace)
  expect entries(page) == "a+x [a+y] a+z"
  _ = page.response_arrived(Ticket(5))
  expect entries(page) == "a+x [a+w]"
}

test "a link to the current address replaces it" {
  var page = in_the_middle()
  open(edit page, side, "y")
  expect entries(page) == "a+x [a+y]"
}

test "a script that fills a new frame interrupts nothing, and keeps the forward entries" {
  var page = in_the_middle()
  _ = page.go(-1)
  ad = page.frame_created(main_frame, "ad", "about:blank").frame
  expect told(page.script_navigated(ad, "ad", :push)) == "abort 6; load 7 frame 2 ad"
  _ = page.response_arrived(Ticket(7))
  _ = page.response_arrived(Ticket(5))
  expect entries(page) == "[a+x+ad] a+y+ad a+z+ad"
}

test "a document that's being left can't stop Back, and nor can a frame in it" {
  var page = in_the_middle()
  deep = embed(edit page, side, "deep", "p")
  page.set_asks_before_leaving(side, each(false, true))
  _ = page.go(-1)
  frame = each(side, deep)
  expect page.script_navigated(frame, "trap", each(:push, :replace)) fails :being_left
  expect page.reload(frame) fails :being_left
}

test "a script in a frame that's staying supersedes Back" {
  var page = in_the_middle()
  _ = page.go(-1)
  expect told(page.script_navigated(main_frame, "b", :push)) == "abort 5; load 6 frame 0 b"
}

test "a reload keeps the history, and restores the frames and the scroll position" {
  var page = in_the_middle()
  page.scrolled(main_frame, Scroll { x: 0, y: 8 })
  expect told(page.reload(main_frame)) == "load 5 frame 0 a"
  expect told(page.response_arrived(Ticket(5))) == "commit 5 frame 0 a; scroll frame 0 to 0,8"
  expect told(page.frame_created(main_frame, "side", "x").instructions) == "load 6 frame 2 y"
  expect entries(page) == "a+x [a+y] a+z"
}

test "a frame whose first load failed can be reloaded" {
  var page = Page.new("a")
  _ = page.frame_created(main_frame, "side", "x")
  _ = page.load_failed(Ticket(1))
  expect told(page.reload(side)) == "load 2 frame 1 x"
}
