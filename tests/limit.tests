import random
import ../core/instructions { FrameId, Ticket }
import ../core/track { Scroll }
import ../navhistory { Page, main_frame }
import ./helpers { after_a_hop, embed, entries, open, press, respond, told, travel, wander }

fn limited_to(limit: Int) -> Page {
  var page = Page.new("/a")
  page.set_limit(limit)
  page
}

fn open_each(edit page: Page, urls: Str) {
  for url in urls.words() { open(edit page, main_frame, url) }
}

test "the oldest entry goes, and the rest are numbered from 0" {
  var page = limited_to(3)
  open_each(edit page, "/b /c /d")
  expect entries(page) == "/b /c [/d]" and page.position() == 2
  expect page.go(-3) fails :no_such_entry
  expect page.entry(3) fails :no_such_entry
  out = page.go(-2)
  expect told(out) == "load 4 frame 0 /b"
  respond(edit page, out)
  expect page.button_target(:back) is none and page.button_target(:forward) == 1
}

test "forward entries make room first, and a reload or a replacement needs none" {
  var page = limited_to(3)
  open_each(edit page, "/b /c")
  travel(edit page, -1)
  open(edit page, main_frame, "/x")
  expect entries(page) == "/a /b [/x]"
  reload = page.reload(main_frame)
  respond(edit page, reload)
  replace = page.script_navigated(main_frame, "/y", :replace)
  respond(edit page, replace)
  expect entries(page) == "/a /b [/y]"
  open(edit page, main_frame, "/y#top")
  expect entries(page) == "/b /y [/y#top]"
}

test "a visit stays when the entry that it began in is dropped" {
  var page = limited_to(3)
  f = embed(edit page, main_frame, "f", "/f1")
  for url in ["/f2", "/f3", "/f4"] { open(edit page, f, url) }
  expect entries(page) == "/a+/f2 /a+/f3 [/a+/f4]"
  expect told(page.go(-2)) == "load 5 frame 1 /f2"
}

test "the oldest entry that's left keeps its frames and their scroll positions" {
  var page = limited_to(3)
  f = embed(edit page, main_frame, "f", "/f1")
  open(edit page, f, "/f2")
  page.scrolled(f, Scroll { x: 0, y: 40 })
  open_each(edit page, "/b /c")
  out = page.go(-2)
  expect told(out) == "load 5 frame 0 /a"
  respond(edit page, out)
  expect page.position() == 0
  made = page.frame_created(main_frame, "f", "/f1")
  expect told(made.instructions) == "load 6 frame 2 /f2"
  expect told(respond(edit page, made.instructions))
    == "commit 6 frame 2 /f2; scroll frame 2 to 0,40"
}

test "a lower limit drops the earlier entries and then the furthest, and a higher one brings none back" {
  var page = Page.new("/a")
  open_each(edit page, "/b /c /d /e")
  travel(edit page, -3)
  page.set_limit(3)
  expect entries(page) == "[/b] /c /d"
  page.set_limit(10)
  expect entries(page) == "[/b] /c /d"
}

test "a limit below 2 is turned down" {
  var page = limited_to(2)
  expect page.set_limit(each(1, 0, -1, Int.min_value())) fails :limit_too_low
  open_each(edit page, "/b /c")
  expect entries(page) == "/b [/c]"
}

test "a load that fails drops nothing" {
  var page = limited_to(2)
  open(edit page, main_frame, "/b")
  _ = page.link_clicked(main_frame, "/c")
  _ = page.load_failed(Ticket(2))
  expect entries(page) == "/a [/b]"
}

test "the entry that Back is going to stays, with the current one" {
  var page = Page.new("/a")
  open_each(edit page, "/b /c /d /e")
  out = page.go(-3)
  page.set_limit(3)
  expect entries(page) == "/b /d [/e]" and page.button_target(:forward) == 1
  page.set_limit(2)
  expect entries(page) == "/b [/e]"
  expect told(respond(edit page, out)) == "commit 5 frame 0 /b; scroll frame 0 to 0,0"
  expect entries(page) == "[/b] /e"
  open(edit page, main_frame, "/x")
  expect entries(page) == "/b [/x]"
}

test "the entry that Forward is asking about stays too" {
  var page = Page.new("/a")
  open_each(edit page, "/b /c /d /e /f")
  travel(edit page, -4)
  page.set_asks_before_leaving(main_frame, true)
  expect told(page.go(3)) == "ask 7 frames [0]"
  page.set_limit(3)
  expect entries(page) == "[/b] /c /e"
  out = page.answered(Ticket(7), true)
  respond(edit page, out)
  expect entries(page) == "/b /c [/e]"
  expect press(edit page, :back) == "load 9 frame 0 /c"
}

test "a page can't push out the entry that Back leads to" {
  var page = limited_to(4)
  open_each(edit page, "/b /trap")
  for count in 1..=100 { _ = page.state_pushed_unprompted(main_frame, "/{count}", "") }
  expect entries(page) == "/a /b /99 [/100]" and page.button_target(:back) == 1
  expect press(edit page, :back) == "load 3 frame 0 /b"
  expect page.button_target(:forward) == 3
}

test "nor can a redirect by script, at the lowest limit" {
  var page = limited_to(2)
  open(edit page, main_frame, "/hop")
  wander(edit page, main_frame, "/b")
  expect entries(page) == "/a [/b]" and page.button_target(:back) == 0
  open(edit page, main_frame, "/c")
  expect entries(page) == "/b [/c]"
}

test "a hop goes before an older entry of mine" {
  var page = limited_to(3)
  open_each(edit page, "/b /hop")
  wander(edit page, main_frame, "/c")
  expect entries(page) == "/a /b [/c]" and page.button_target(:back) == 1
  open(edit page, main_frame, "/d")
  expect entries(page) == "/b /c [/d]" and page.button_target(:back) == 1
  travel(edit page, -1)
  expect page.button_target(:back) == 0
}

test "a lower limit drops the hops behind me, then my way back, and then forward entries" {
  var page = after_a_hop()
  open_each(edit page, "/c /d")
  travel(edit page, -2)
  page.set_limit(4)
  expect entries(page) == "/a [/b] /c /d"
  page.set_limit(2)
  expect entries(page) == "[/b] /c"
}

test "a hop that the page is going back to is still one when the next entry is dropped" {
  var page = Page.new("/a")
  open(edit page, main_frame, "/hop")
  wander(edit page, main_frame, "/hop2")
  wander(edit page, main_frame, "/b")
  _ = page.go_unprompted(-2)
  page.set_limit(3)
  _ = page.load_failed(Ticket(4))
  expect entries(page) == "/a /hop [/b]" and page.button_target(:back) == 0
}

test "an ad that comes and goes doesn't gray out Back" {
  var page = limited_to(3)
  open(edit page, main_frame, "/b")
  f = embed(edit page, main_frame, "f", "/f1")
  open(edit page, f, "/f2")
  _ = page.frame_removed(f)
  ad = embed(edit page, main_frame, "ad", "/ad1")
  wander(edit page, ad, "/ad2")
  _ = page.frame_removed(ad)
  expect entries(page) == "/a /b [/b]" and page.button_target(:back) == 0
}

test "hops go before my own entries, oldest first" {
  var page = limited_to(5)
  open(edit page, main_frame, "/b")
  page.frame_used(main_frame)
  for count in 1..=10 {
    _ = page.state_pushed_unprompted(main_frame, "/x{count}", "")
  }

  expect entries(page) == "/a /b /x8 /x9 [/x10]" and page.button_target(:back) == 1
  open(edit page, main_frame, "/c")
  expect entries(page) == "/a /b /x9 /x10 [/c]"
  page.set_limit(3)
  expect entries(page) == "/b /x10 [/c]"
}

test "Forward skips a hop until a lower limit makes it the last entry" {
  var page = after_a_hop()
  open(edit page, main_frame, "/c")
  out = page.entry_picked(0)
  respond(edit page, out)
  page.set_limit(3)
  expect entries(page) == "[/a] /hop /b" and page.button_target(:forward) == 2
  page.set_limit(2)
  expect entries(page) == "[/a] /hop" and page.button_target(:forward) == 1
}

// Does one thing unprompted in `frame`, and moves on to any frame that it creates.
fn act_unprompted(edit page: Page, edit frame: FrameId, edit rng: random.Rng, name: Str) {
  match rng.below(4) {
    0 => _ = page.state_pushed_unprompted(frame, "/pushed", "")
    1 => wander(edit page, frame, "/{rng.below(2)}#{rng.below(2)}")
    2 => frame = embed(edit page, frame, name, "/ad")
    else => {
      if frame != main_frame { _ = page.frame_removed(frame) }
      frame = main_frame
    }
  }
}

// **No trap**, without a rule for which entries go.
test "Back still leads to where I came from, whatever a page adds unprompted" (seed: u32) {
  var page = limited_to(2 + seed % 4)
  open_each(edit page, "/b /home /trap")
  var rng = random.new(seed), frame = main_frame
  for count in 0..100 {
    act_unprompted(edit page, edit frame, edit rng, "{count}")
    expect page.button_target(:back) is some(index) and page.entry(index)[0].url == "/home"
  }
}

fn pages_left_by_link(page: Page) -> List<Text> {
  List
    .filled_by(page.length(), index => page.entry(index)[0].url.utf8_lossy())
    .filter(url => url.starts_with("/mine"))
}

// **No crowding out**, without one too.
test "no page that I left by a link is lost to what pages add unprompted" (seed: u32) {
  var page = limited_to(2 + seed % 8), rng = random.new(seed), frame = main_frame
  for count in 0..100 {
    if rng.below(8) == 0 {
      open_each(edit page, "/mine{count} /next")
      frame = main_frame
    }

    mine = pages_left_by_link(page)
    act_unprompted(edit page, edit frame, edit rng, "{count}")
    expect pages_left_by_link(page) == mine
  }
}
