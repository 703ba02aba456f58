// A pushState while something is loading.

import ../core/instructions { Ticket }
import ../navhistory { Page, main_frame }
import ./helpers { embed, entries, respond, told }

// Begins a reload as ticket 1, and tries both mine and the page's.
fn begin_reload(edit page: Page) {
  _ = if each(true, false) { page.reload(main_frame) } else { page.reload_unprompted(main_frame) }
}

fn push_letter(edit page: Page) -> Text { told(page.state_pushed(main_frame, "/letter", "draft")) }

test "my pushState aborts a reload, and keeps its draft" {
  var page = Page.new("/a")
  begin_reload(edit page)
  reply = push_letter(edit page)
  late = page.response_arrived(Ticket(1))
  expect entries(page) == "/a [/letter]"
  expect reply == "abort 1" and late.is_empty()
  out = page.reload(main_frame)
  expect told(respond(edit page, out))
    == "commit 2 frame 0 /letter with draft; scroll frame 0 to 0,0"
}

test "it aborts a reload that was redirected" {
  var page = Page.new("/a")
  begin_reload(edit page)
  _ = page.redirected(Ticket(1), "/login")
  expect push_letter(edit page) == "abort 2"
}

test "it aborts a reload's question" {
  var page = Page.new("/a")
  page.set_asks_before_leaving(main_frame, true)
  begin_reload(edit page)
  expect push_letter(edit page) == "abort 1"
  expect page.answered(Ticket(1), true).is_empty()
}

test "it aborts a reload's held response, and the late question about it" {
  var page = Page.new("/a")
  begin_reload(edit page)
  page.set_asks_before_leaving(main_frame, true)
  expect told(page.response_arrived(Ticket(1))) == "ask 2 frames [0]"
  expect push_letter(edit page) == "abort 1; abort 2"
  expect page.answered(Ticket(2), true).is_empty()
}

test "it leaves a link alone" {
  var page = Page.new("/a")
  out = page.link_clicked(main_frame, "/b")
  expect push_letter(edit page) == ""
  respond(edit page, out)
  expect entries(page) == "/a /letter [/b]"
}

test "it leaves the reloads of the frames above and below alone" {
  var page = Page.new("/a")
  f = embed(edit page, main_frame, "f", "/f")
  inner = embed(edit page, f, "inner", "/inner")
  _ = page.reload(each(main_frame, inner))
  expect page.state_pushed(f, "/letter", "draft").is_empty()
  expect told(page.response_arrived(Ticket(3))).starts_with("commit 3")
}
