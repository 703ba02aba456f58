import ../core/instructions { Ticket }
import ../navhistory { Page, main_frame }
import ./helpers { entries, open, told, travel }

test "an error page commits and enters the history as any response does" {
  var page = Page.new("a")
  open(edit page, main_frame, "b")
  travel(edit page, -1)
  _ = page.link_clicked(main_frame, "c")
  page.set_asks_before_leaving(main_frame, true)
  expect told(page.error_page_arrived(Ticket(3))) == "ask 4 frames [0]"
  expect told(page.answered(Ticket(4), true)) == "commit 3 frame 0 c"
  expect page.error_page_arrived(Ticket(3)).is_empty()
  expect entries(page) == "a [c]"
}
