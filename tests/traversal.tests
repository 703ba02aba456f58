import ../core/instructions { FrameId, Ticket }
import ../navhistory { Page, main_frame }
import ./helpers { embed, entries, open, told, travel }

const left = FrameId(1)
const right = FrameId(2)

// Its entries are a+l1+r1, a+l2+r1 and a+l2+r2, and its next ticket is 5.
fn after_a_link_in_each() -> Page {
  var page = Page.new("a")
  embed(edit page, main_frame, "left", "l1")
  embed(edit page, main_frame, "right", "r1")
  open(edit page, left, "l2")
  open(edit page, right, "r2")
  page
}

const at_the_end = "a+l1+r1 a+l2+r1 [a+l2+r2]"

test "going back reloads only the frame that differs" {
  var page = after_a_link_in_each()
  expect told(page.go(-1)) == "load 5 frame 2 r1"
  expect entries(page) == at_the_end
  expect told(page.response_arrived(Ticket(5))) == "commit 5 frame 2 r1; scroll frame 2 to 0,0"
  expect entries(page) == "a+l1+r1 [a+l2+r1] a+l2+r2"
}

test "the frames of one traversal commit together" {
  var page = after_a_link_in_each()
  expect told(page.go(-2)) == "load 5 frame 1 l1; load 6 frame 2 r1"
  expect page.response_arrived(Ticket(6)).is_empty()
  expect page.redirected(Ticket(6), "too late").is_empty()
  expect entries(page) == at_the_end
  expect told(page.response_arrived(Ticket(5)))
    == "commit 5 frame 1 l1; scroll frame 1 to 0,0; commit 6 frame 2 r1; scroll frame 2 to 0,0"
  expect page.position() == 0
}

test "if one frame fails, none changes" {
  var page = after_a_link_in_each()
  _ = page.go(-2)
  _ = page.redirected(Ticket(5), "moved")
  _ = page.response_arrived(Ticket(7))
  expect told(page.load_failed(Ticket(6))) == "abort 7"
  expect entries(page) == at_the_end
}

test "a second press counts from the first one's entry" {
  var page = after_a_link_in_each()
  _ = page.go(-1)
  expect told(page.go(-1)) == "abort 5; load 6 frame 1 l1; load 7 frame 2 r1"
  expect page.go(each(-1, 3, Int.min_value(), Int.max_value())) fails :no_such_entry
  expect page.go(0).is_empty()
  expect told(page.go(2)) == "abort 6; abort 7"
  expect entries(page) == at_the_end
}

test "Back interrupts a link, and a link interrupts Back" {
  var page = after_a_link_in_each()
  _ = page.link_clicked(main_frame, "b")
  expect told(page.go(-1)) == "abort 5; load 6 frame 2 r1"
  expect told(page.link_clicked(left, "l3")) == "abort 6; load 7 frame 1 l3"
  expect page.response_arrived(Ticket(each(5, 6))).is_empty()
  expect entries(page) == at_the_end
}

test "a link removes the forward entries when it commits, and not if it fails" {
  var page = after_a_link_in_each()
  travel(edit page, -2)
  _ = page.link_clicked(right, "r3")
  _ = page.load_failed(Ticket(7))
  expect entries(page) == "[a+l1+r1] a+l2+r1 a+l2+r2"
  open(edit page, right, "r3")
  expect entries(page) == "a+l1+r1 [a+l1+r3]"
  expect page.go(1) fails :no_such_entry
}

test "a reloaded document's frames get what they showed, in any order, and Forward still works" {
  var page = after_a_link_in_each()
  open(edit page, main_frame, "b")
  travel(edit page, -2)
  expect told(page.frame_created(main_frame, "right", "r1").instructions) == "load 7 frame 3 r1"
  expect told(page.frame_created(main_frame, "left", "l1").instructions) == "load 8 frame 4 l2"
  _ = page.response_arrived(Ticket(8))
  expect entries(page) == "a+l1+r1 [a+l2+r1] a+l2+r2 b"
}

test "two documents from one address are different documents" {
  var page = Page.new("a")
  open(edit page, main_frame, "b")
  open(edit page, main_frame, "a")
  expect told(page.go(-2)) == "load 3 frame 0 a"
}

test "a redirected return doesn't give the old document's frames to the new one" {
  var page = after_a_link_in_each()
  open(edit page, main_frame, "b")
  _ = page.go(-1)
  _ = page.redirected(Ticket(6), "login")
  _ = page.response_arrived(Ticket(7))
  expect entries(page) == "login login [login] b"
  expect told(page.frame_created(main_frame, "left", "form").instructions) == "load 8 frame 3 form"
}

test "removing the frame that a traversal waits for finishes it" {
  var page = after_a_link_in_each()
  _ = page.go(-2)
  _ = page.response_arrived(Ticket(5))
  expect told(page.frame_removed(right)) == "abort 6; commit 5 frame 1 l1; scroll frame 1 to 0,0"
  expect entries(page) == "[a+l1] a+l2 a+l2"
}

test "a frame that's created during a traversal ends up with the destination's document" {
  var page = after_a_link_in_each()
  open(edit page, main_frame, "b")
  travel(edit page, -1)
  embed(edit page, main_frame, "left", "l1")
  expect told(page.go(-2)) == "load 8 frame 3 l1"
  expect told(page.frame_created(main_frame, "right", "r1").instructions) == "load 9 frame 4 r2"
  if each(false, true) {
    _ = page.response_arrived(Ticket(9))
    expect told(page.response_arrived(Ticket(8))) == "load 10 frame 4 r1"
    expect told(page.response_arrived(Ticket(10)))
      == "commit 8 frame 3 l1; scroll frame 3 to 0,0; commit 10 frame 4 r1; scroll frame 4 to 0,0"
  } else {
    out = page.response_arrived(Ticket(8))
    expect told(out) == "commit 8 frame 3 l1; scroll frame 3 to 0,0; abort 9; load 10 frame 4 r1"
  }

  expect page.position() == 0
}

test "the loads inside the documents that are left are aborted before anything changes" {
  var page = after_a_link_in_each()
  _ = page.frame_created(right, "deep", "p")
  expect told(page.go(-2)) == "load 6 frame 1 l1; load 7 frame 2 r1"
  _ = page.response_arrived(Ticket(6))
  expect told(page.response_arrived(Ticket(7)))
    == "abort 5; commit 6 frame 1 l1; scroll frame 1 to 0,0; commit 7 frame 2 r1; scroll frame 2 to 0,0"
}
