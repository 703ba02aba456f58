import ../core/instructions { Ticket }
import ../navhistory { Button, Page, main_frame }
import ./helpers { after_a_hop, embed, entries, open, press, respond, told, travel, wander }

test "a new page's buttons lead nowhere" {
  var page = Page.new("/a")
  button = each(Button.all)
  expect page.button_target(button) is none
  expect page.button_pressed(button) fails :no_such_entry
}

test "the buttons skip a page that redirects by script, and going by a number doesn't" {
  var page = after_a_hop()
  expect entries(page) == "/a /hop [/b]"
  expect page.button_target(:back) == 0
  expect press(edit page, :back) == "load 3 frame 0 /a"
  expect press(edit page, :forward) == "load 4 frame 0 /b"
  out = page.go(-1)
  expect told(out) == "load 5 frame 0 /hop"
  respond(edit page, out)
  expect page.go_unprompted(1) fails :overrules_user
}

test "a hop outlasts a replacement of the next entry's visit" {
  var page = after_a_hop()
  open(edit page, main_frame, "/b")
  expect entries(page) == "/a /hop [/b]" and page.button_target(:back) == 0
}

test "an entry stops being a hop when the next one is removed" {
  var page = after_a_hop()
  travel(edit page, -1)
  open(edit page, main_frame, "/c")
  expect entries(page) == "/a /hop [/c]" and page.button_target(:back) == 1
}

test "a navigation is still unprompted after its question and a redirect" {
  var page = Page.new("/a")
  page.set_asks_before_leaving(main_frame, true)
  _ = page.script_navigated_unprompted(main_frame, "/x", :push)
  _ = page.answered(Ticket(1), true)
  _ = page.redirected(Ticket(2), "/y")
  _ = page.response_arrived(Ticket(3))
  expect entries(page) == "/a [/y]" and page.button_target(:back) is none
}

test "Back leads past 100,000 entries that a page pushed, after a reload of its error page" {
  var page = Page.new("/a")
  _ = page.link_clicked(main_frame, "/guide#install")
  _ = page.error_page_arrived(Ticket(1))
  _ = page.reload(main_frame)
  expect told(page.response_arrived(Ticket(2))) == "commit 2 frame 0 /guide#install"
  for _ in 0..100_000 {
    _ = page.state_pushed_unprompted(main_frame, "/more", "")
    expect page.button_target(:back) == 0
  }
}

test "a use lets a page push one entry that Back stops before, and no more once Back has arrived" {
  var page = Page.new("/a")
  open(edit page, main_frame, "/v1")
  page.frame_used(main_frame)
  _ = page.state_pushed_unprompted(main_frame, "/v2", "")
  _ = page.state_pushed_unprompted(main_frame, "/v3", "")
  if each(false, true) { page.frame_used(main_frame) }
  expect press(edit page, :back) == "move frame 0 /v1; scroll frame 0 to 0,0"
  expect page.position() == 1
  _ = page.state_pushed_unprompted(main_frame, "/v4", "")
  expect entries(page) == "/a /v1 [/v4]"
  expect press(edit page, :back) == "load 2 frame 0 /a"
}

test "a use of the main frame isn't an ad's, and a press counts from where the last was going" {
  var page = Page.new("/a")
  open(edit page, main_frame, "/b")
  open(edit page, main_frame, "/news")
  ad = embed(edit page, main_frame, "ad", "/ad")
  page.frame_used(main_frame)
  wander(edit page, ad, "/ad2")
  wander(edit page, ad, "/ad3")
  expect page.length() == 5
  expect told(page.button_pressed(:back)) == "load 6 frame 0 /b"
  expect told(page.button_pressed(:back)) == "abort 6; load 7 frame 0 /a"
  before = copy page
  expect page.button_pressed(:back) fails :no_such_entry
  expect page == before
  expect page.load_failed(Ticket(7)).is_empty()
  expect page.position() == 4 and page.button_target(:back) == 1
}

test "a use counts if it comes before the entry is added, even during the load" {
  var page = Page.new("/a")
  _ = page.script_navigated_unprompted(main_frame, "/b", :push)
  page.frame_used(main_frame)
  _ = page.response_arrived(Ticket(1))
  expect page.button_target(:back) == 0
}

test "a use ends with its document" {
  var page = Page.new("/a")
  page.frame_used(main_frame)
  out = page.reload(main_frame)
  respond(edit page, out)
  wander(edit page, main_frame, "/b")
  expect page.button_target(:back) is none
}

test "a use outlasts another frame's use and entry, and a Back that fails" {
  var page = Page.new("/a")
  f = embed(edit page, main_frame, "f", "/f")
  page.frame_used(main_frame)
  page.frame_used(f)
  wander(edit page, f, "/f2")
  _ = page.button_pressed(:back)
  _ = page.load_failed(Ticket(3))
  wander(edit page, main_frame, "/b")
  expect page.button_target(:back) == 1
}

test "an error page can be used, and an empty frame can't" {
  var page = Page.new("/a")
  f = page.frame_created(main_frame, "f", "/f").frame
  expect page.frame_used(f) fails :empty_frame
  _ = page.error_page_arrived(Ticket(1))
  page.frame_used(f)
  wander(edit page, f, "/f2")
  expect page.button_target(:back) == 0
}

test "one press leaves a shop whose payment frame was removed" {
  var page = Page.new("/a")
  open(edit page, main_frame, "/shop")
  pay = embed(edit page, main_frame, "pay", "/pay")
  open(edit page, pay, "/card")
  open(edit page, pay, "/done")
  _ = page.frame_removed(pay)
  expect entries(page) == "/a /shop /shop [/shop]"
  expect press(edit page, :back) == "load 5 frame 0 /a"
  expect press(edit page, :forward) == "load 6 frame 0 /shop"
  expect page.position() == 1 and page.button_target(:forward) is none
  expect page.button_pressed(:forward) fails :no_such_entry
}

test "entries are the same once their frame's holder is replaced, though another visit keeps it" {
  var page = Page.new("/a")
  f = embed(edit page, main_frame, "f", "/f")
  _ = page.state_pushed(main_frame, "/a2", "")
  open(edit page, f, "/f2")
  expect page.button_target(:back) == 1
  open(edit page, main_frame, "/a2")
  expect entries(page) == "/a+/f /a2 [/a2]" and page.button_target(:back) == 0
}

test "entries with the same addresses differ if their visits do, at any depth" {
  var page = Page.new("/a")
  outer = embed(edit page, main_frame, "outer", "/f")
  inner = embed(edit page, outer, "inner", "/g")
  _ = page.state_pushed(inner, "/g", "")
  expect entries(page) == "/a+/f+/g [/a+/f+/g]" and page.button_target(:back) == 0
}
