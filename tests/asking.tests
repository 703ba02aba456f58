import ../core/instructions { FrameId, Ticket }
import ../navhistory { Page, main_frame }
import ./helpers { embed, entries, open, respond, told }

const side = FrameId(1)
const form = FrameId(2)

// Its entries are a+x and a+y+form, only the form wants to be asked, and its next ticket is 4.
fn page_with_form() -> Page {
  var page = Page.new("a")
  embed(edit page, main_frame, "side", "x")
  open(edit page, side, "y")
  embed(edit page, side, "form", "form")
  page.set_asks_before_leaving(form, true)
  page
}

test "a refusal from deep in the tree stops a link or Back, for good" {
  var page = page_with_form()
  out = if each(false, true) { page.link_clicked(main_frame, "b") } else { page.go(-1) }
  expect told(out) == "ask 4 frames [2]"
  expect page.answered(Ticket(4), false).is_empty()
  expect page.answered(Ticket(4), true).is_empty()
  expect entries(page) == "a+x [a+y+form]"
}

test "Back asks only the documents that it would leave, and then loads" {
  var page = page_with_form()
  page.set_asks_before_leaving(main_frame, true)
  page.set_asks_before_leaving(side, true)
  expect told(page.go(-1)) == "ask 4 frames [1, 2]"
  expect told(page.answered(Ticket(4), true)) == "load 5 frame 1 x"
}

test "a question can't be got past by a report that's meant for a load" {
  var page = page_with_form()
  _ = page.link_clicked(main_frame, "b")
  expect page.response_arrived(Ticket(4)).is_empty()
  expect page.redirected(Ticket(4), "c").is_empty()
  expect page.load_failed(Ticket(4)).is_empty()
  expect told(page.answered(Ticket(4), true)) == "load 5 frame 0 b"
  expect page.answered(Ticket(5), false).is_empty()
  expect told(page.redirected(Ticket(5), "c")) == "load 6 frame 0 c"
}

test "a superseded question is dismissed, and its answer ignored" {
  var page = page_with_form()
  _ = page.go(-1)
  expect told(page.link_clicked(side, "z")) == "abort 4; ask 5 frames [2]"
  expect page.answered(Ticket(4), true).is_empty()
}

test "a document's wish to be asked can be withdrawn, and ends with it" {
  var page = page_with_form()
  if each(false, true) {
    page.set_asks_before_leaving(form, false)
  } else {
    _ = page.link_clicked(form, "thanks")
    out = page.answered(Ticket(4), true)
    respond(edit page, out)
  }

  expect page.link_clicked(main_frame, "b") is [:load(_)]
}

test "a no also aborts a link in the document that was asked about, even after its yes" {
  var page = page_with_form()
  _ = page.link_clicked(form, "thanks")
  expect told(page.answered(Ticket(4), true)) == "load 5 frame 2 thanks"
  expect told(page.link_clicked(main_frame, "b")) == "ask 6 frames [2]"
  expect told(page.answered(Ticket(6), false)) == "abort 5"
  expect page.response_arrived(Ticket(5)).is_empty()
}

test "a no aborts a link above the document that was asked about, and not one beside it" {
  var page = Page.new("a")
  f = embed(edit page, main_frame, "f", "f")
  g = embed(edit page, main_frame, "g", "g")
  page.set_asks_before_leaving(f, true)
  expect told(page.link_clicked(g, "g2")) == "load 3 frame 2 g2"
  _ = page.link_clicked(main_frame, "b")
  expect told(page.answered(Ticket(4), true)) == "load 5 frame 0 b"
  expect told(page.link_clicked(f, "f2")) == "ask 6 frames [1]"
  expect told(page.answered(Ticket(6), false)) == "abort 5"
  expect page.response_arrived(Ticket(5)).is_empty()
  expect told(page.response_arrived(Ticket(3))) == "commit 3 frame 2 g2"
  expect entries(page) == "a+f+g [a+f+g2]"
}

test "a no dismisses other questions about the document, even if it no longer wants to be asked" {
  var page = page_with_form()
  page.set_asks_before_leaving(form, false)
  _ = page.link_clicked(main_frame, "b")
  page.set_asks_before_leaving(form, true)
  expect told(page.response_arrived(Ticket(4))) == "ask 5 frames [2]"
  expect told(page.link_clicked(side, "z")) == "ask 6 frames [2]"
  page.set_asks_before_leaving(form, each(false, true))
  if each(false, true) {
    expect told(page.answered(Ticket(6), false)) == "abort 4; abort 5"
  } else {
    expect told(page.answered(Ticket(5), false)) == "abort 4; abort 6"
  }
}

test "a no about a document that has since gone doesn't stop its frame's next link" {
  var page = page_with_form()
  _ = page.link_clicked(form, "thanks")
  _ = page.answered(Ticket(4), true)
  expect told(page.link_clicked(main_frame, "b")) == "ask 6 frames [2]"
  expect told(page.response_arrived(Ticket(5))) == "commit 5 frame 2 thanks"
  expect told(page.link_clicked(form, "next")) == "load 7 frame 2 next"
  expect page.answered(Ticket(6), false).is_empty()
  expect told(page.response_arrived(Ticket(7))) == "commit 7 frame 2 next"
}
