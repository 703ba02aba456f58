import ../navhistory { Page, main_frame }
import ./helpers { entries, open, respond, told }

// It's at the end of /a, /b, /c and /d, and the page's own history.go(-1) is loading as ticket 4.
fn going_back() -> Page {
  var page = Page.new("/a")
  for url in ["/b", "/c", "/d"] { open(edit page, main_frame, url) }
  expect told(page.go_unprompted(-1)) == "load 4 frame 0 /c"
  page
}

test "the menu takes me to the entry that I pick, while the page is going to another" {
  var page = going_back()
  (index, url) = each((1, "/b"), (0, "/a"))
  out = page.entry_picked(index)
  expect told(out) == "abort 4; load 5 frame 0 {url}"
  respond(edit page, out)
  expect page.position() == index
}

test "picking the entry that the page is going to does nothing" {
  var page = going_back()
  expect page.entry_picked(2).is_empty()
  expect page == going_back()
}

test "picking the current entry stops the page from leaving it" {
  var page = going_back()
  expect told(page.entry_picked(3)) == "abort 4"
  expect entries(page) == "/a /b /c [/d]"
}

test "a number that's no entry's is turned down" {
  var page = going_back()
  expect page.entry_picked(each(4, -1, Int.min_value(), Int.max_value())) fails :no_such_entry
  expect page == going_back()
}
