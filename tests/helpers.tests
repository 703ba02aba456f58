import ../core/instructions { FrameId, Instruction, Ticket }
import ../navhistory { Button, Page, main_frame }

// Writes instructions as in "abort 1; load 2 frame 0 b", where the first number is the ticket.
pub fn told(out: [Instruction]) -> Text { out.map(describe).join("; ") }

fn describe(instruction: Instruction) -> Text {
  match instruction {
    :load(load) => "load {Int(load.ticket)} frame {Int(load.frame)} {load.url.utf8_lossy()}"
    :ask_before_leaving(ask) => "ask {Int(ask.ticket)} frames {ask.frames.map(id => Int(id))}"
    :abort(ticket) => "abort {Int(ticket)}"
    :commit(to) => "commit {Int(to.ticket)} {place(to.frame, to.url, to.state)}"
    :change_address(to) => "move {place(to.frame, to.url, to.state)}"
    :restore_scroll(scroll) => "scroll frame {Int(scroll.frame)} to {scroll.to.x},{scroll.to.y}"
  }
}

fn place(frame: FrameId, url: [u8], state: [u8]) -> Text {
  label = if state.is_empty() { "" } else { " with {state.utf8_lossy()}" }
  "frame {Int(frame)} {url.utf8_lossy()}{label}"
}

// Writes the history as in "a [b+x] b+y", with each entry's frames, and the current one in
// brackets.
pub fn entries(page: Page) -> Text {
  var words = List<Text>()
  for index in 0..page.length() {
    urls = page.entry(index).map(frame => frame.url.utf8_lossy()).join("+")
    words.push(if index == page.position() { "[{urls}]" } else { urls })
  }

  words.join(" ")
}

// Responds to each of the loads, and returns what the page says to that.
pub fn respond(edit page: Page, out: [Instruction]) -> ignorable List<Instruction> {
  var next = List<Instruction>()
  for instruction in out {
    if instruction is :load(load) { next.append(page.response_arrived(load.ticket)) }
  }

  next
}

// Follows a link all the way.
pub fn open(edit page: Page, frame: FrameId, url: Str) {
  out = page.link_clicked(frame, url)
  respond(edit page, out)
}

// Creates a frame, and lets its first load commit.
pub fn embed(edit page: Page, parent: FrameId, name: Str, url: Str) -> ignorable FrameId {
  made = page.frame_created(parent, name, url)
  respond(edit page, made.instructions)
  made.frame
}

// Goes back or forward all the way.
pub fn travel(edit page: Page, delta: Int) {
  out = page.go(delta)
  respond(edit page, out)
}

// Presses a button, and lets its loads commit. Returns the reply to the press.
pub fn press(edit page: Page, button: Button) -> ignorable Text {
  out = page.button_pressed(button)
  respond(edit page, out)
  told(out)
}

// Lets a script go somewhere unprompted, all the way.
pub fn wander(edit page: Page, frame: FrameId, url: Str) {
  out = page.script_navigated_unprompted(frame, url, :push)
  respond(edit page, out)
}

// Its entries are /a, /hop and /b, and its next ticket is 3.
pub fn after_a_hop() -> Page {
  var page = Page.new("/a")
  open(edit page, main_frame, "/hop")
  wander(edit page, main_frame, "/b")
  page
}

// A page with one entry, whose frames 1 and 2 are named for their sources. Its next ticket is 3.
pub fn two_frames(url: Str, first: Str, second: Str) -> Page {
  var page = Page.new(url)
  embed(edit page, main_frame, first, first)
  embed(edit page, main_frame, second, second)
  page
}
