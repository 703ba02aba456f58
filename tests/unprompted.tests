import ../core/instructions { FrameId, Ticket }
import ../navhistory { Page, main_frame }
import ./helpers { entries, open, told, travel, two_frames }

const f = FrameId(1)
const ad = FrameId(2)

test "a page can't overrule a link, even after a redirect, but it can push an entry" {
  var page = Page.new("/a")
  _ = page.link_clicked(main_frame, "/b")
  expect page.script_navigated_unprompted(main_frame, "/x", :push) fails :overrules_user
  expect page.reload_unprompted(main_frame) fails :overrules_user
  expect page.script_navigated_unprompted(main_frame, "/a#top", :push) fails :overrules_user
  expect page.state_pushed_unprompted(main_frame, "/a2", "").is_empty()
  expect page.go_unprompted(-1) fails :overrules_user
  expect page.go_unprompted(0).is_empty()
  expect told(page.redirected(Ticket(1), "/c")) == "load 2 frame 0 /c"
  expect page.script_navigated_unprompted(main_frame, "/x", :push) fails :overrules_user
  expect told(page.response_arrived(Ticket(2))) == "commit 2 frame 0 /c"
  expect entries(page) == "/a /a2 [/c]"
  expect page.button_target(:back) == 1
}

test "a script that I prompted is mine through both its questions" {
  var page = two_frames("/a", "/f", "/ad")
  page.set_asks_before_leaving(f, true)
  expect told(page.script_navigated(main_frame, "/b", :push)) == "ask 3 frames [1]"
  expect page.reload_unprompted(main_frame) fails :overrules_user
  _ = page.answered(Ticket(3), true)
  expect page.reload_unprompted(main_frame) fails :overrules_user
  page.set_asks_before_leaving(ad, true)
  expect told(page.response_arrived(Ticket(4))) == "ask 5 frames [2]"
  expect page.reload_unprompted(main_frame) fails :overrules_user
}

test "a page may supersede its own navigation, and navigate beside or below mine" {
  var page = two_frames("/a", "/f", "/ad")
  _ = page.link_clicked(each(main_frame, f), "/b")
  expect told(page.script_navigated_unprompted(ad, "/x", :push)) == "load 4 frame 2 /x"
  _ = page.redirected(Ticket(4), "/y")
  expect told(page.reload_unprompted(ad)) == "abort 5; load 6 frame 2 /ad"
}

test "a frame's first load is nobody's, but a link that targets an empty frame is mine" {
  var page = Page.new("/a")
  _ = page.frame_created(main_frame, "f", "/f")
  _ = page.script_navigated(f, "/f2", :push)
  expect told(page.script_navigated_unprompted(f, "/f3", :push)) == "abort 2; load 3 frame 1 /f3"
  expect told(page.link_clicked(f, "/mine")) == "abort 3; load 4 frame 1 /mine"
  expect page.script_navigated_unprompted(f, "/f4", :push) fails :overrules_user
  expect page.reload_unprompted(f) fails :overrules_user
}

test "a page can go back by itself, but not forward" {
  var page = Page.new("/a")
  open(edit page, main_frame, "/b")
  open(edit page, main_frame, "/c")
  travel(edit page, -1)
  expect page.go_unprompted(1) fails :overrules_user
  expect page.go_unprompted(2) fails :no_such_entry
  expect told(page.go_unprompted(-1)) == "load 4 frame 0 /a"
  expect page.go_unprompted(1) fails :overrules_user
}

test "an ad can cancel a page's own Back, but not mine" {
  var page = two_frames("/a", "/f", "/ad")
  open(edit page, f, "/f2")
  expect told(page.go(-1)) == "load 4 frame 1 /f"
  expect page.state_pushed_unprompted(ad, "/x", "") fails :overrules_user
  _ = page.load_failed(Ticket(4))
  expect told(page.go_unprompted(-1)) == "load 5 frame 1 /f"
  expect told(page.state_pushed_unprompted(ad, "/x", "")) == "abort 5"
}

test "my link aborts an unprompted navigation above it, which has to wait until it has committed" {
  var page = two_frames("/a", "/f", "/ad")
  expect told(page.script_navigated_unprompted(main_frame, "/x", :push)) == "load 3 frame 0 /x"
  expect told(page.link_clicked(f, "/f2")) == "abort 3; load 4 frame 1 /f2"
  expect page.script_navigated_unprompted(main_frame, "/x", :push) fails :overrules_user
  out = page.script_navigated_unprompted(main_frame, "/a#top", :push)
  expect told(out) == "move frame 0 /a#top"
  expect told(page.response_arrived(Ticket(4))) == "commit 4 frame 1 /f2"
  expect told(page.script_navigated_unprompted(main_frame, "/x", :push)) == "load 5 frame 0 /x"
}

test "my reload aborts a held response above it, and its late question, before it asks" {
  var page = two_frames("/a", "/f", "/ad")
  _ = page.reload_unprompted(main_frame)
  page.set_asks_before_leaving(f, true)
  expect told(page.response_arrived(Ticket(3))) == "ask 4 frames [1]"
  expect told(page.reload(f)) == "abort 3; abort 4; ask 5 frames [1]"
}

test "my jump, my pushState and a first load leave an unprompted navigation above them alone" {
  var page = two_frames("/a", "/f", "/ad")
  _ = page.script_navigated_unprompted(main_frame, "/x", :push)
  expect told(page.link_clicked(f, "/f#top")) == "move frame 1 /f#top"
  expect page.state_pushed(f, "/f2", "").is_empty()
  empty = page.frame_created(main_frame, "empty", "/e").frame
  expect told(page.script_navigated(empty, "/e2", :push)) == "abort 4; load 5 frame 3 /e2"
  expect told(page.response_arrived(Ticket(3))) == "abort 5; commit 3 frame 0 /x"
}

test "my no to an ad's own navigation keeps the ad, so it ends my link too" {
  var page = two_frames("/a", "/f", "/ad")
  _ = page.link_clicked(main_frame, "/b")
  page.set_asks_before_leaving(ad, true)
  expect told(page.script_navigated_unprompted(ad, "/x", :push)) == "ask 4 frames [2]"
  expect told(page.answered(Ticket(4), false)) == "abort 3"
}

test "an ad can't cancel a press of Back, and a frame that's being left gets the old problem" {
  var page = two_frames("/a", "/f", "/ad")
  open(edit page, f, "/f2")
  expect told(page.button_pressed(:back)) == "load 4 frame 1 /f"
  expect page.script_navigated_unprompted(ad, "/x", :push) fails :overrules_user
  expect page.state_pushed_unprompted(ad, "/x", "") fails :overrules_user
  expect page.script_navigated_unprompted(f, "/x", :push) fails :being_left
  expect page.state_pushed_unprompted(f, "/x", "") fails :being_left
  expect told(page.response_arrived(Ticket(4))) == "commit 4 frame 1 /f; scroll frame 1 to 0,0"
  expect entries(page) == "[/a+/f+/ad] /a+/f2+/ad"
}

test "my link stops a page's own Back, and my reload doesn't" {
  var page = Page.new("/a")
  open(edit page, main_frame, "/b")
  expect told(page.go_unprompted(-1)) == "load 2 frame 0 /a"
  expect page.reload(main_frame) fails :being_left
  expect told(page.link_clicked(main_frame, "/c")) == "abort 2; load 3 frame 0 /c"
  before = copy page
  expect page.response_arrived(Ticket(2)).is_empty()
  expect page == before
  _ = page.response_arrived(Ticket(3))
  expect entries(page) == "/a /b [/c]"
}

test "a Back keeps its owner through its question and a redirect" {
  var page = two_frames("/a", "/f", "/ad")
  open(edit page, f, "/f2")
  page.set_asks_before_leaving(f, true)
  is_mine = each(false, true)
  _ = if is_mine { page.go(-1) } else { page.go_unprompted(-1) }
  _ = page.answered(Ticket(4), true)
  _ = page.redirected(Ticket(5), "/moved")
  if is_mine {
    expect page.state_pushed_unprompted(ad, "/x", "") fails :overrules_user
  } else {
    expect told(page.state_pushed_unprompted(ad, "/x", "")) == "abort 6"
  }
}
