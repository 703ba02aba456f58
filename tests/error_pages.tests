import ../core/instructions { Ticket }
import ../core/track { Scroll }
import ../navhistory { Page, main_frame }
import ./helpers { embed, entries, open, told, travel }

test "an error page commits and enters the history as any response does" {
  var page = Page.new("a")
  open(edit page, main_frame, "b")
  travel(edit page, -1)
  _ = page.link_clicked(main_frame, "c")
  page.set_asks_before_leaving(main_frame, true)
  expect told(page.error_page_arrived(Ticket(3))) == "ask 4 frames [0]"
  expect told(page.answered(Ticket(4), true)) == "commit 3 frame 0 c"
  expect page.error_page_arrived(Ticket(3)).is_empty()
  expect entries(page) == "a [c]"
}

test "Back from an error page loads another visit of the document that it stands in for" {
  var page = Page.new("a")
  _ = page.state_pushed(main_frame, "a2", "")
  open(edit page, main_frame, "b")
  _ = page.go(-1)
  expect told(page.error_page_arrived(Ticket(2))) == "commit 2 frame 0 a2; scroll frame 0 to 0,0"
  expect told(page.go(-1)) == "load 3 frame 0 a"
  expect page.load_failed(Ticket(3)).is_empty()
  expect entries(page) == "a [a2] b"
  expect told(page.go(-1)) == "load 4 frame 0 a"
  expect told(page.response_arrived(Ticket(4))) == "commit 4 frame 0 a; scroll frame 0 to 0,0"
  expect entries(page) == "[a] a2 b"
  expect told(page.go(1)) == "move frame 0 a2; scroll frame 0 to 0,0"
}

test "Back over another frame's link leaves an error page alone, and a fragment link loads" {
  var page = Page.new("a")
  f = page.frame_created(main_frame, "f", "x").frame
  _ = page.error_page_arrived(Ticket(1))
  g = embed(edit page, main_frame, "g", "g")
  open(edit page, g, "g2")
  expect told(page.go(-1)) == "load 4 frame 2 g"
  expect told(page.response_arrived(Ticket(4))) == "commit 4 frame 2 g; scroll frame 2 to 0,0"
  expect told(page.link_clicked(f, "x#top")) == "load 5 frame 1 x#top"
  expect entries(page) == "[a+x+g] a+x+g2"
}

test "a response that's held for a question is still an error page, which Forward leaves" {
  var page = Page.new("a")
  open(edit page, main_frame, "a#1")
  travel(edit page, -1)
  _ = page.reload(main_frame)
  page.set_asks_before_leaving(main_frame, true)
  _ = page.error_page_arrived(Ticket(1))
  _ = page.answered(Ticket(2), true)
  expect told(page.go(1)) == "load 3 frame 0 a#1"
  expect page.reload(main_frame) fails :being_left
}

test "a later load of an error page's visit gets back its state and scroll position" {
  var page = Page.new("a")
  _ = page.state_pushed(main_frame, "a2", "s")
  page.scrolled(main_frame, Scroll { x: 0, y: 500 })
  open(edit page, main_frame, "b")
  _ = page.go(-1)
  _ = page.error_page_arrived(Ticket(2))
  expect page.scrolled(main_frame, Scroll { x: 0, y: 0 }) fails :error_page
  expect page.state_pushed(main_frame, "oops", "") fails :error_page
  expect page.state_replaced(main_frame, "oops", "") fails :error_page
  _ = page.reload(main_frame)
  out = page.response_arrived(Ticket(3))
  expect told(out) == "commit 3 frame 0 a2 with s; scroll frame 0 to 0,500"
  expect told(page.go(-1)) == "move frame 0 a; scroll frame 0 to 0,0"
}

test "a later load of an error page's visit gets back its frames" {
  var page = Page.new("a")
  side = embed(edit page, main_frame, "side", "x")
  open(edit page, side, "y")
  _ = page.reload(main_frame)
  _ = page.error_page_arrived(Ticket(3))
  expect page.frame_created(main_frame, each("side", "game"), "z") fails :error_page
  expect page.go(-1).is_empty()
  expect page.go(1).is_empty()
  _ = page.reload(main_frame)
  _ = page.response_arrived(Ticket(4))
  expect told(page.frame_created(main_frame, "side", "x").instructions) == "load 5 frame 2 y"
  expect entries(page) == "a+x [a+y]"
}

test "an error page gives its visit no scroll position, so a reload can scroll to the fragment" {
  var page = Page.new("/a")
  _ = page.link_clicked(main_frame, "/guide#install")
  expect told(page.error_page_arrived(Ticket(1))) == "commit 1 frame 0 /guide#install"
  _ = page.reload(main_frame)
  expect told(page.error_page_arrived(Ticket(2))) == "commit 2 frame 0 /guide#install"
  _ = page.reload(main_frame)
  expect told(page.response_arrived(Ticket(3))) == "commit 3 frame 0 /guide#install"
  _ = page.reload(main_frame)
  out = page.response_arrived(Ticket(4))
  expect told(out) == "commit 4 frame 0 /guide#install; scroll frame 0 to 0,0"
}
