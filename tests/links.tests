import ../core/instructions { FrameId, Ticket }
import ../navhistory { Page, main_frame }
import ./helpers { entries, open, told }

test "a link adds an entry only when its response arrives" {
  var page = Page.new("a")
  expect told(page.link_clicked(main_frame, "b")) == "load 1 frame 0 b"
  expect entries(page) == "[a]"
  expect told(page.response_arrived(Ticket(1))) == "commit 1 frame 0 b"
  expect entries(page) == "a [b]"
}

test "a second link supersedes the first, whose reports are then ignored" {
  var page = Page.new("a")
  _ = page.link_clicked(main_frame, "slow")
  expect told(page.link_clicked(main_frame, "b")) == "abort 1; load 2 frame 0 b"
  expect page.response_arrived(Ticket(1)).is_empty()
  expect page.redirected(Ticket(1), "elsewhere").is_empty()
  expect page.load_failed(Ticket(1)).is_empty()
  expect told(page.response_arrived(Ticket(2))) == "commit 2 frame 0 b"
  expect entries(page) == "a [b]"
}

test "a superseded link doesn't come back when the newer one fails" {
  var page = Page.new("a")
  _ = page.link_clicked(main_frame, "slow")
  _ = page.link_clicked(main_frame, "b")
  expect page.load_failed(Ticket(2)).is_empty()
  expect page.response_arrived(Ticket(each(1, 2))).is_empty()
  expect entries(page) == "[a]"
}

test "only the end of a chain of redirects is recorded" {
  var page = Page.new("a")
  _ = page.link_clicked(main_frame, "b")
  expect told(page.redirected(Ticket(1), "c")) == "load 2 frame 0 c"
  expect told(page.redirected(Ticket(2), "d")) == "load 3 frame 0 d"
  expect page.response_arrived(Ticket(1)).is_empty()
  expect told(page.response_arrived(Ticket(3))) == "commit 3 frame 0 d"
  expect entries(page) == "a [d]"
}

test "a repeated or invented response is ignored" {
  var page = Page.new("a")
  open(edit page, main_frame, "b")
  expect page.response_arrived(Ticket(each(1, 2, 0, -1, Int.max_value()))).is_empty()
  expect entries(page) == "a [b]"
}

test "an unknown frame or entry is turned down" {
  var page = Page.new("a")
  expect page.link_clicked(FrameId(7), "b") fails :no_such_frame
  expect page.entry(each(-1, 1)) fails :no_such_entry
}
