// Documents that start wanting to be asked while a navigation is under way.

import ../core/instructions { FrameId, Ticket }
import ../navhistory { Page, main_frame }
import ./helpers { embed, entries, open, told, two_frames }

const f = FrameId(1)
const g = FrameId(2)

// Going back by 2 from a+f2+g2 is loading f under ticket 5 and g under 6, and f wants to be asked.
fn going_back_in_both() -> Page {
  var page = two_frames("a", "f", "g")
  open(edit page, f, "f2")
  open(edit page, g, "g2")
  expect told(page.go(-2)) == "load 5 frame 1 f; load 6 frame 2 g"
  page.set_asks_before_leaving(f, true)
  page
}

test "a form that's filled in during a slow link gets a question before the commit" {
  var page = Page.new("a")
  _ = page.link_clicked(main_frame, "b")
  page.set_asks_before_leaving(main_frame, true)
  expect told(page.response_arrived(Ticket(1))) == "ask 2 frames [0]"
  expect page.response_arrived(Ticket(each(1, 2))).is_empty()
  if each(false, true) {
    expect told(page.answered(Ticket(2), true)) == "commit 1 frame 0 b"
    expect entries(page) == "a [b]"
  } else {
    expect told(page.answered(Ticket(2), false)) == "abort 1"
    expect entries(page) == "[a]"
  }
}

test "a script and a reload ask late too, at any depth" {
  var page = two_frames("a", "f", "g")
  deep = embed(edit page, g, "deep", "p")
  _ = if each(false, true) {
    page.reload(main_frame)
  } else {
    page.script_navigated(main_frame, "b", each(:push, :replace))
  }

  page.set_asks_before_leaving(deep, true)
  expect told(page.response_arrived(Ticket(4))) == "ask 5 frames [3]"
}

test "a yes lasts through a redirect, and a late one covers all that's taken" {
  var page = two_frames("a", "f", "g")
  page.set_asks_before_leaving(f, true)
  expect told(page.link_clicked(main_frame, "b")) == "ask 3 frames [1]"
  expect told(page.answered(Ticket(3), true)) == "load 4 frame 0 b"
  expect told(page.redirected(Ticket(4), "c")) == "load 5 frame 0 c"
  page.set_asks_before_leaving(g, true)
  expect told(page.response_arrived(Ticket(5))) == "ask 6 frames [2]"
  page.set_asks_before_leaving(main_frame, true)
  expect told(page.answered(Ticket(6), true)) == "commit 5 frame 0 c"
}

test "a yes doesn't cover the next document in the same frame, even after a reload" {
  var page = two_frames("a", "f", "g")
  page.set_asks_before_leaving(f, true)
  _ = page.link_clicked(main_frame, "b")
  expect told(page.answered(Ticket(3), true)) == "load 4 frame 0 b"
  _ = if each(false, true) { page.reload(f) } else { page.link_clicked(f, "f2") }
  _ = page.answered(Ticket(5), true)
  expect page.response_arrived(Ticket(6)) is [:commit(_), ..]
  page.set_asks_before_leaving(f, true)
  expect told(page.response_arrived(Ticket(4))) == "ask 7 frames [1]"
}

test "a yes to one Back doesn't cover the next" {
  var page = Page.new("a")
  open(edit page, main_frame, "b")
  page.set_asks_before_leaving(main_frame, true)
  _ = page.go(-1)
  _ = page.answered(Ticket(2), true)
  _ = page.load_failed(Ticket(3))
  page.set_asks_before_leaving(main_frame, false)
  expect told(page.go(-1)) == "load 4 frame 0 a"
  page.set_asks_before_leaving(main_frame, true)
  expect told(page.response_arrived(Ticket(4))) == "ask 5 frames [0]"
}

test "a link aborts Back's late question and its held response, and asks anew" {
  var page = Page.new("a")
  open(edit page, main_frame, "b")
  _ = page.go(-1)
  page.set_asks_before_leaving(main_frame, true)
  expect told(page.response_arrived(Ticket(2))) == "ask 3 frames [0]"
  expect page.position() == 1
  expect told(page.link_clicked(main_frame, "c")) == "abort 2; abort 3; ask 4 frames [0]"
  expect page.answered(Ticket(3), true).is_empty()
  expect entries(page) == "a [b]"
}

test "a held response that's lost takes its question with it" {
  var page = Page.new("a")
  open(edit page, main_frame, "b")
  _ = if each(false, true) { page.go(-1) } else { page.link_clicked(main_frame, "c") }
  page.set_asks_before_leaving(main_frame, true)
  _ = page.response_arrived(Ticket(2))
  expect told(page.load_failed(Ticket(2))) == "abort 3"
  expect page.answered(Ticket(3), true).is_empty()
  expect entries(page) == "a [b]"
}

test "Back asks once its last response has arrived, and a no aborts them all" {
  var page = going_back_in_both()
  expect page.response_arrived(Ticket(5)).is_empty()
  expect told(page.response_arrived(Ticket(6))) == "ask 7 frames [1]"
  expect told(page.answered(Ticket(7), false)) == "abort 5; abort 6"
  expect entries(page) == "a+f+g a+f2+g [a+f2+g2]"
}

test "Back also asks if the frame that it waited for is removed" {
  var page = going_back_in_both()
  _ = page.response_arrived(Ticket(5))
  expect told(page.frame_removed(g)) == "abort 6; ask 7 frames [1]"
  expect told(page.answered(Ticket(7), true)) == "commit 5 frame 1 f; scroll frame 1 to 0,0"
}

test "removing the frame that was asked about doesn't answer Back's late question" {
  var page = going_back_in_both()
  _ = page.response_arrived(Ticket(5))
  _ = page.response_arrived(Ticket(6))
  expect told(page.frame_removed(f)) == "abort 5"
  expect told(page.answered(Ticket(7), true)) == "commit 6 frame 2 g; scroll frame 2 to 0,0"
}

// Back holds frame 3's response under ticket 7, and since its late yes is loading frame 4 under 10.
fn loading_after_a_late_yes() -> Page {
  var page = two_frames("a", "f", "g")
  open(edit page, f, "f2")
  open(edit page, g, "g2")
  _ = page.reload(main_frame)
  _ = page.response_arrived(Ticket(5))
  first = embed(edit page, main_frame, "f", "f")
  expect told(page.go(-2)) == "load 7 frame 3 f"
  page.set_asks_before_leaving(first, true)
  expect told(page.response_arrived(Ticket(7))) == "ask 8 frames [3]"
  second = embed(edit page, main_frame, "g", "g")
  page.set_asks_before_leaving(second, true)
  expect told(page.answered(Ticket(8), true)) == "load 10 frame 4 g"
  page
}

test "Back doesn't ask again about a frame that it only has to load after its late yes" {
  var page = loading_after_a_late_yes()
  expect told(page.response_arrived(Ticket(10)))
    == "commit 7 frame 3 f; scroll frame 3 to 0,0; commit 10 frame 4 g; scroll frame 4 to 0,0"
}

test "Back keeps its late yes when the only frame that has loaded since is removed" {
  var page = loading_after_a_late_yes()
  expect told(page.frame_removed(FrameId(4)))
    == "abort 10; commit 7 frame 3 f; scroll frame 3 to 0,0"
}
