import ../core/instructions { Ticket }
import ../navhistory { Page, main_frame }
import ./helpers { after_a_hop, entries, open, respond, told }

// It's at the end of /a, /b, /c and /d, and the page's own history.go(-1) is loading as ticket 4.
fn going_back() -> Page {
  var page = Page.new("/a")
  for url in ["/b", "/c", "/d"] { open(edit page, main_frame, url) }
  expect told(page.go_unprompted(-1)) == "load 4 frame 0 /c"
  page
}

test "the menu takes me to the entry that I pick, while the page is going to another" {
  var page = going_back()
  (index, url) = each((1, "/b"), (0, "/a"))
  out = page.entry_picked(index)
  expect told(out) == "abort 4; load 5 frame 0 {url}"
  respond(edit page, out)
  expect page.position() == index
}

test "picking the entry that the page is going to does nothing" {
  var page = going_back()
  expect page.entry_picked(2).is_empty()
  expect page == going_back()
}

test "picking the current entry stops the page from leaving it" {
  var page = going_back()
  expect told(page.entry_picked(3)) == "abort 4"
  expect entries(page) == "/a /b /c [/d]"
}

test "a number that's no entry's is turned down" {
  var page = going_back()
  expect page.entry_picked(each(4, -1, Int.min_value(), Int.max_value())) fails :no_such_entry
  expect page == going_back()
}

test "I can pick a hop, and the page can't overrule that" {
  var page = after_a_hop()
  expect page.button_target(:back) == 0
  out = page.entry_picked(1)
  expect told(out) == "load 3 frame 0 /hop"
  expect page.go_unprompted(-1) fails :overrules_user
  respond(edit page, out)
  expect entries(page) == "/a [/hop] /b"
}

test "picking an entry again does nothing during its question, and asks anew after a no" {
  var page = Page.new("/a")
  open(edit page, main_frame, "/b")
  page.set_asks_before_leaving(main_frame, true)
  expect told(page.entry_picked(0)) == "ask 2 frames [0]"
  expect page.entry_picked(0).is_empty()
  expect page.answered(Ticket(2), false).is_empty()
  expect page.position() == 1
  expect told(page.entry_picked(0)) == "ask 3 frames [0]"
  out = page.answered(Ticket(3), true)
  expect told(out) == "load 4 frame 0 /a"
  respond(edit page, out)
  expect entries(page) == "[/a] /b"
}

test "picking the current entry leaves a link alone, and later picks use the new numbers" {
  var page = Page.new("/a")
  page.set_limit(2)
  open(edit page, main_frame, "/b")
  link = page.link_clicked(main_frame, "/c")
  expect page.entry_picked(1).is_empty()
  respond(edit page, link)
  expect entries(page) == "/b [/c]"
  expect page.entry_picked(2) fails :no_such_entry
  expect told(page.entry_picked(0)) == "load 3 frame 0 /b"
}
