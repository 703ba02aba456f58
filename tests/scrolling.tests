import ../core/instructions { Ticket }
import ../core/track { Scroll }
import ../navhistory { Page, main_frame }
import ./helpers { embed, open, told, travel }

test "a return restores where the user was at the last moment, in both directions" {
  var page = Page.new("a")
  _ = page.link_clicked(main_frame, "b")
  page.scrolled(main_frame, Scroll { x: -5, y: 70 })
  expect told(page.response_arrived(Ticket(1))) == "commit 1 frame 0 b"
  page.scrolled(main_frame, Scroll { x: 0, y: 9 })
  _ = page.go(-1)
  expect told(page.response_arrived(Ticket(2))) == "commit 2 frame 0 a; scroll frame 0 to -5,70"
  _ = page.go(1)
  expect told(page.response_arrived(Ticket(3))) == "commit 3 frame 0 b; scroll frame 0 to 0,9"
}

test "a recreated frame gets its position, which can't be overwritten while it's empty" {
  var page = Page.new("a")
  side = embed(edit page, main_frame, "side", "x")
  page.scrolled(side, Scroll { x: 0, y: 30 })
  open(edit page, main_frame, "b")
  travel(edit page, -1)
  again = page.frame_created(main_frame, "side", "x").frame
  expect page.scrolled(again, Scroll { x: 0, y: 0 }) fails :empty_frame
  expect told(page.response_arrived(Ticket(4))) == "commit 4 frame 2 x; scroll frame 2 to 0,30"
}

test "a redirected return isn't scrolled, unless it ends where it began" {
  var page = Page.new("a")
  page.scrolled(main_frame, Scroll { x: 0, y: 70 })
  open(edit page, main_frame, "b")
  _ = page.go(-1)
  _ = page.redirected(Ticket(2), "login")
  if each(false, true) {
    _ = page.redirected(Ticket(3), "a")
    expect told(page.response_arrived(Ticket(4))) == "commit 4 frame 0 a; scroll frame 0 to 0,70"
  } else {
    expect told(page.response_arrived(Ticket(3))) == "commit 3 frame 0 login"
  }
}
