import ../core/instructions { Ticket }
import ../core/track { Scroll }
import ../navhistory { Page, main_frame }
import ./helpers { embed, entries, open, told, travel }

test "a fragment link and the way back load nothing, and ask nobody" {
  var page = Page.new("a")
  embed(edit page, main_frame, "side", "x")
  page.set_asks_before_leaving(main_frame, true)
  page.scrolled(main_frame, Scroll { x: 0, y: 10 })
  expect told(page.link_clicked(main_frame, "a#end")) == "move frame 0 a#end"
  page.scrolled(main_frame, Scroll { x: 0, y: 900 })
  expect entries(page) == "a+x [a#end+x]"
  expect told(page.go(-1)) == "move frame 0 a; scroll frame 0 to 0,10"
  expect told(page.go(1)) == "move frame 0 a#end; scroll frame 0 to 0,900"
}

test "a fragment link supersedes a load, and pushState doesn't" {
  var page = Page.new("a")
  _ = page.link_clicked(main_frame, "b")
  expect told(page.link_clicked(main_frame, "a#1")) == "abort 1; move frame 0 a#1"
  _ = page.link_clicked(main_frame, "c")
  expect page.state_pushed(main_frame, "a2", "").is_empty()
  _ = page.response_arrived(Ticket(2))
  expect entries(page) == "a a#1 a2 [c]"
}

test "pushState removes the forward entries, and replaceState doesn't" {
  var page = Page.new("a")
  open(edit page, main_frame, "b")
  travel(edit page, -1)
  page.state_replaced(main_frame, "a1", "one")
  expect entries(page) == "[a1] b"
  _ = page.state_pushed(main_frame, "a2", "two")
  expect entries(page) == "a1 [a2]"
  expect told(page.go(-1)) == "move frame 0 a1 with one; scroll frame 0 to 0,0"
}

test "visits still share their document after it's been loaded again" {
  var page = Page.new("a")
  _ = page.state_pushed(main_frame, "a2", "two")
  open(edit page, main_frame, "b")
  expect told(page.go(-1)) == "load 2 frame 0 a2"
  out = page.response_arrived(Ticket(2))
  expect told(out) == "commit 2 frame 0 a2 with two; scroll frame 0 to 0,0"
  expect told(page.go(-1)) == "move frame 0 a; scroll frame 0 to 0,0"
}

test "a page that a return was redirected to gets neither the old state nor the old addresses" {
  var page = Page.new("a")
  _ = page.state_pushed(main_frame, "a2", "secret")
  open(edit page, main_frame, "b")
  _ = page.go(-1)
  _ = page.redirected(Ticket(2), "other")
  expect told(page.response_arrived(Ticket(3))) == "commit 3 frame 0 other"
  expect told(page.go(-1)) == "load 4 frame 0 a"
}

test "a move waits for the loads of the same traversal" {
  var page = Page.new("a")
  side = embed(edit page, main_frame, "side", "x")
  open(edit page, side, "y")
  open(edit page, main_frame, "a#1")
  expect told(page.go(-2)) == "load 3 frame 1 x"
  expect page.state_pushed(side, "trap", "") fails :being_left
  expect told(page.response_arrived(Ticket(3)))
    == "move frame 0 a; scroll frame 0 to 0,0; commit 3 frame 1 x; scroll frame 1 to 0,0"
}

test "a frame's first load goes on through a move within its document" {
  var page = Page.new("a")
  side = embed(edit page, main_frame, "side", "x")
  open(edit page, side, "x#1")
  open(edit page, main_frame, "b")
  travel(edit page, -1)
  expect told(page.frame_created(main_frame, "side", "x").instructions) == "load 4 frame 2 x#1"
  expect page.go(-1).is_empty()
  expect told(page.response_arrived(Ticket(4))) == "commit 4 frame 2 x; scroll frame 2 to 0,0"
  expect entries(page) == "[a+x] a+x#1 b"
}

test "Back supersedes a frame's first load if the entry has another address for it" {
  var page = Page.new("a")
  side = embed(edit page, main_frame, "side", "x1")
  _ = page.state_pushed(side, "x2", "two")
  open(edit page, main_frame, "b")
  travel(edit page, -1)
  expect told(page.frame_created(main_frame, "side", "x1").instructions) == "load 4 frame 2 x2"
  expect told(page.go(-1)) == "abort 4; load 5 frame 2 x1"
  expect page.response_arrived(Ticket(4)).is_empty()
  expect told(page.response_arrived(Ticket(5))) == "commit 5 frame 2 x1; scroll frame 2 to 0,0"
}

test "a redirect of one entry's address doesn't overwrite another entry" {
  var page = Page.new("a")
  side = embed(edit page, main_frame, "side", "x1")
  _ = page.state_pushed(side, "x2", "two")
  open(edit page, main_frame, "b")
  travel(edit page, -1)
  _ = page.frame_created(main_frame, "side", "x1")
  expect told(page.redirected(Ticket(4), "gone")) == "load 5 frame 2 gone"
  _ = page.go(-1)
  _ = page.response_arrived(Ticket(5))
  expect entries(page) == "[a+x1] a+x2 b"
}

test "a reload is shown at the address that it fetched, even if a script has since changed that" {
  var page = Page.new("inbox")
  page.scrolled(main_frame, Scroll { x: 0, y: 8 })
  expect told(page.reload(main_frame)) == "load 1 frame 0 inbox"
  pushes = each(false, true)
  if pushes {
    _ = page.state_pushed_unprompted(main_frame, "letter", "five")
  } else {
    page.state_replaced(main_frame, "letter", "five")
  }

  expect told(page.response_arrived(Ticket(1))) == "commit 1 frame 0 inbox; scroll frame 0 to 0,8"
  expect entries(page) == if pushes { "inbox [inbox]" } else { "[inbox]" }
}

test "a reload keeps a state and a fragment that a script sets while it's loading" {
  var page = Page.new("map")
  _ = page.reload(main_frame)
  page.state_replaced(main_frame, "map#north", "zoomed")
  out = page.response_arrived(Ticket(1))
  expect told(out) == "commit 1 frame 0 map#north with zoomed; scroll frame 0 to 0,0"
}
