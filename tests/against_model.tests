// Gives the same reports to a Page and to the model, in any order, including late and repeated
// ones, and ones about frames that have gone.

import ../core/instructions { FrameId, Instruction, Ticket }
import ../core/track { Scroll }
import ../navhistory { Page, Problem, main_frame }
import ./model { Model, Said }
import ./reports { Event, FrameReport, HistoryReport, Step, TicketReport, draw_steps, report_of }
import ./user { User }

type Waiting = for_answer | for_response | for_commit

// What an engine knows from the instructions that it has been given.
type Engine {
  page: Page,
  model: Model,
  user: User = User.new(),
  paths: Map<FrameId, Text> = Map.of_pairs([(main_frame, "")]),
  open: Map<Ticket, (Text, Waiting)> = Map(),
  closed: List<Ticket> = [Ticket(0)],
  fetched: Map<Ticket, Text> = Map(),
  error_responses: Set<Ticket> = Set(),
  error_pages: Set<FrameId> = Set(),  // The frames whose last commit was of one of those.
  heard: List<Said> = [],
}

fn Engine.step(edit self, step: Step) {
  was_open = copy @open
  was_at = @addresses(@page.position())
  report = report_of(step)
  match report {
    :on_frame(call) if step.pick % 11 == 10 => @report_on_missing_frame(call, step.pick / 11)
    :on_frame(call) => @report_on_frame(call, step.pick)
    :on_history(call) => @report_on_history(call)
    :on_ticket(call) => @report_on_ticket(call, step.pick)
  }

  // Whatever the model says, the engine never holds a response with nothing left to wait for.
  if @open.any((_, open) => open.1 is :for_commit) {
    expect @open.any((_, open) => open.1 is :for_response | :for_answer)
  }

  // Nor does a ticket outlast its frame's address, unless the document's own script changed that.
  // Its response would be shown in an entry that it wasn't meant for.
  if report is not :on_frame(:push_state(_, _) | :replace_state(_)) {
    is_at = @addresses(@page.position())
    for ticket, (path, _) in was_open {
      if @open.has(ticket) { expect resource(is_at[path]) == resource(was_at[path]) }
    }
  }

  @compare_with_model()
}

fn Engine.compare_with_model(edit self) {
  for said in @heard + @model.said {
    expect order_down_to(said.path, @heard) == order_down_to(said.path, @model.said)
  }

  @heard.clear()
  @model.said.clear()
  expect @page.position() == @model.position and @page.length() == @model.entries.size
  expect @page.button_target(:back) == @model.target(-1)
  expect @page.button_target(:forward) == @model.target(1)
  for index, entry in @model.entries {
    expect @addresses(index) == Map.of_pairs(entry.map((path, shown) => (path, shown.url)))
  }
}

fn resource(url: Str) -> Text { url.cut('#').0 }

// The engine carries out a reply in order, so this keeps the order of all that's said to a frame
// and those above it. No rule orders frames that are side by side, or aborts that come in a row.
fn order_down_to(path: Str, reply: [Said]) -> List<Text> {
  var lines = List<Text>(), aborts = List<Text>()
  for said in reply.filter(said => path.starts_with(said.path)) {
    line = "/{said.path} {said.words}"
    if said.words == "abort" {
      aborts.push(line)
    } else {
      lines += aborts.sorted() + [line]
      aborts.clear()
    }
  }

  lines + aborts.sorted()
}

// Ids only grow, so the last frame that had this path is the one that has it now.
fn Engine.frame_at(self, path: Str) -> FrameId {
  @paths.filter((_, other) => other == path).keys().last() else panic("it was created")
}

// The address of each frame in one of the page's entries, by its path.
fn Engine.addresses(self, index: Int) -> Map<Text, Text> {
  var paths = List<Text>(), urls_by_path = Map<Text, Text>()
  for frame in @page.entry(index) {
    above = if frame.parent is some(at) { paths[at] } else { "" }
    path = "{above}{frame.name.utf8_lossy()}"
    urls_by_path[path] = frame.url.utf8_lossy()
    paths.push(path)
  }

  urls_by_path
}

// ## Reports on a frame

fn Engine.report_on_frame(edit self, report: FrameReport, pick: u8) {
  paths = @model.paths().sorted()
  path = paths[pick % paths.size]
  frame = @frame_at(path)
  @tell_model_of_frame(path, report) catch refused {
    return @expect_refusal(refused.why, engine => engine.tell_page_of_frame(frame, report))
  }

  out = @tell_page_of_frame(frame, report)
  navigation = @user.see_frame_report(path, report)
  @obey(out, navigation, path)
}

// The frame has gone, or was never created.
fn Engine.report_on_missing_frame(edit self, report: FrameReport, pick: u8) {
  live = @model.paths().map(path => @frame_at(path))
  gone = @paths.keys().filter(frame => not live.has(frame))
  frames = gone.last_items(6) + [FrameId(@paths.size), FrameId(-1)]
  missing = frames[pick % frames.size]
  @expect_refusal("no_such_frame", engine => engine.tell_page_of_frame(missing, report))
}

fn Engine.tell_model_of_frame(edit self, path: Str, report: FrameReport) {
  match report {
    :create(child) => @model.create("{path}{child.name}", child.source)
    :remove => @model.remove(path)
    :scroll(y) => @model.scroll(path, y)
    :set_asks(asks) => @model.set_asks(path, asks)
    :use => @model.use(path)
    :link(url) => @model.link(path, url, replaces: false, is_mine: true)
    :script(url, handling, owner) => @model.script(path, url, handling is :replace, owner is :mine)
    :reload(owner) => @model.reload(path, owner is :mine)
    :push_state(to, owner) => @model.push_state(path, to.url, to.state, owner is :mine)
    :replace_state(to) => @model.replace_state(path, to.url, to.state)
  }
}

fn Engine.tell_page_of_frame(edit self, frame: FrameId, report: FrameReport) -> List<Instruction> {
  var out = List<Instruction>()
  match report {
    :create(child) => {
      made = @page.frame_created(frame, child.name, child.source)
      expect not @paths.has(made.frame)
      @paths[made.frame] = "{@paths[frame]}{child.name}"
      out = made.instructions
    }
    :remove => out = @page.frame_removed(frame)
    :scroll(y) => @page.scrolled(frame, Scroll { x: 0, y })
    :set_asks(asks) => @page.set_asks_before_leaving(frame, asks)
    :use => @page.frame_used(frame)
    :link(url) => out = @page.link_clicked(frame, url)
    :script(url, how, :mine) => out = @page.script_navigated(frame, url, how)
    :script(url, how, :unprompted) => out = @page.script_navigated_unprompted(frame, url, how)
    :reload(:mine) => out = @page.reload(frame)
    :reload(:unprompted) => out = @page.reload_unprompted(frame)
    :push_state(to, :mine) => out = @page.state_pushed(frame, to.url, to.state)
    :push_state(to, :unprompted) => out = @page.state_pushed_unprompted(frame, to.url, to.state)
    :replace_state(to) => @page.state_replaced(frame, to.url, to.state)
  }

  out
}

// ## Reports on the history

fn Engine.report_on_history(edit self, report: HistoryReport) {
  @tell_model_of_history(report) catch refused {
    return @expect_refusal(refused.why, engine => engine.tell_page_of_history(report))
  }

  out = @tell_page_of_history(report)
  navigation = @user.see_history_report(report, out)
  @obey(out, navigation, "")
}

fn Engine.tell_model_of_history(edit self, report: HistoryReport) {
  match report {
    :go(delta, owner) => @model.go(delta, owner is :mine)
    :press(:back) => @model.press(-1)
    :press(:forward) => @model.press(1)
    :pick(index) => @model.pick(index)
    :set_limit(limit) => @model.set_limit(limit)
  }
}

fn Engine.tell_page_of_history(edit self, report: HistoryReport) -> List<Instruction> {
  match report {
    :go(delta, :mine) => @page.go(delta)
    :go(delta, :unprompted) => @page.go_unprompted(delta)
    :press(button) => @page.button_pressed(button)
    :pick(index) => @page.entry_picked(index)
    :set_limit(limit) => {
      @page.set_limit(limit)
      []
    }
  }
}

// ## Reports on a ticket

// One report in five is about a ticket that has ended.
fn Engine.report_on_ticket(edit self, report: TicketReport, pick: u8) {
  tickets = if pick % 5 == 4 or @open.is_empty() {
    @closed.last_items(6).reversed()
  } else {
    @open.keys()
  }

  ticket = tickets[pick % tickets.size]
  path = copy @open.get(ticket)?.0 else ""
  @settle(ticket, report)
  out = match report {
    :answer(may_leave) => @page.answered(ticket, may_leave)
    :redirect(url) => @page.redirected(ticket, url)
    :response => @page.response_arrived(ticket)
    :error_page => @page.error_page_arrived(ticket)
    :lose => @page.load_failed(ticket)
  }

  navigation = @user.see_ticket_report(ticket, report)
  @obey(out, navigation, path)
}

// If the ticket was waiting for this report, moves it on and tells the model, which hears no
// others.
fn Engine.settle(edit self, ticket: Ticket, report: TicketReport) {
  (path, waiting) = copy @open.get(ticket) else return
  match (report, waiting) {
    (:answer(may_leave), :for_answer) => {
      @close(ticket)
      @model.answer(path, may_leave)
    }
    (:redirect(url), :for_response) => {
      @close(ticket)
      @model.redirect(path, url)
    }
    (:lose, :for_response | :for_commit) => {
      @close(ticket)
      @model.lose(path)
    }
    (:response | :error_page, :for_response) => {
      @open[ticket] = (path, :for_commit)
      if report is :error_page { @error_responses.add(ticket) }
      @model.respond(path, report is :error_page)
    }
    else => {}
  }
}

// ## Replies

fn Engine.expect_refusal(
  edit self,
  why: Str,
  call: fn(edit Engine) -> List<Instruction> fails Problem,
) {
  before = copy @page
  _ = call(edit self) catch problem {
    expect problem.name == why and @page == before
    return
  }

  panic("the page accepted a call that should fail with {why}")
}

// Carries out the reply to a report about this navigation, in the frame at `path`.
fn Engine.obey(edit self, out: [Instruction], navigation: Int, path: Str) {
  // Back or Forward asks its questions as the main frame.
  asker = if navigation == @user.last_traversal { "" } else { path }
  for instruction in out {
    @user.watch(instruction, navigation, @paths)
    match instruction {
      :load(load) => {
        @begin(load.ticket, @paths[load.frame], :for_response)
        @fetched[load.ticket] = load.url.utf8_lossy()
        @hear(load.frame, "load {load.url.utf8_lossy()}")
      }
      :ask_before_leaving(question) => {
        @begin(question.ticket, asker, :for_answer)
        asked = question.frames.map(frame => copy @paths[frame]).sorted()
        @heard.push(Said { path: asker, words: "ask {asked}" })
      }
      :abort(ticket) => {
        @heard.push(Said { path: @open[ticket].0, words: "abort" })
        @close(ticket)
      }
      :commit(to) => {
        expect @open.get(to.ticket) == (@paths[to.frame], :for_commit)
        expect resource(to.url.utf8_lossy()) == resource(@fetched[to.ticket])
        @close(to.ticket)
        @error_pages.swap_remove(to.frame)
        if @error_responses.has(to.ticket) { @error_pages.add(to.frame) }

        // The frames in the old document are gone now, so their tickets have to be over already.
        expect @open.all((_, open) => not open.0.starts_with(@paths[to.frame]))
        @hear(to.frame, "commit {to.url.utf8_lossy()} {to.state.utf8_lossy()}")
      }
      :change_address(to) => {
        // An error page is never moved to another visit's address in place of a load.
        expect not @error_pages.has(to.frame)
        @hear(to.frame, "move {to.url.utf8_lossy()} {to.state.utf8_lossy()}")
      }
      :restore_scroll(scroll) => @hear(scroll.frame, "scroll {scroll.to.y}")
    }
  }
}

fn Engine.hear(edit self, frame: FrameId, words: Str) {
  path = copy @paths[frame]
  expect frame == @frame_at(path)
  @heard.push(Said { path, words })
}

fn Engine.begin(edit self, ticket: Ticket, path: Str, waiting: Waiting) {
  expect not @open.has(ticket) and not @closed.has(ticket)

  // A frame has one ticket at a time, apart from a question about the response that it holds.
  for _, other in @open {
    if other.0 == path { expect other.1 is :for_commit and waiting is :for_answer }
  }

  @open[ticket] = (path, waiting)
}

fn Engine.close(edit self, ticket: Ticket) {
  @open.swap_remove(ticket)
  @closed.push(ticket)
}

fn run(steps: [Step]) {
  var engine = Engine { page: Page.new("a"), model: Model.new("a") }
  for step in steps { engine.step(step) }
}

test "a page agrees with the model" (steps: List<Step>) { run(steps) }

fn run_long(seed: u32, weight_of: fn(Event) -> Int, unprompted_percent: Int = 0) {
  run(draw_steps(seed, 400, weight_of, unprompted_percent))
}

test "a page agrees with the model through a long session" (seed: u32) {
  set_time_limit(120s)
  run_long(seed, event => event.plain)
}

test "no work is lost in a long session that has plenty" (seed: u32) {
  set_time_limit(120s)
  run_long(seed, event => event.with_work)
}

test "a page agrees with the model through a long session of unprompted reports" (seed: u32) {
  set_time_limit(120s)
  run_long(seed, event => event.with_scripts, unprompted_percent: 75)
}

test "a page agrees with the model through a long session whose limit keeps changing" (seed: u32) {
  set_time_limit(120s)
  run_long(seed, event => event.with_limits, unprompted_percent: 60)
}

// **No trap**, and **No misleading button**, without the model's idea of a hop.
test "Back keeps getting me further back, whatever pages do unprompted" (seed: u32, next: u32) {
  set_time_limit(120s)
  var engine = Engine { page: Page.new("a"), model: Model.new("a") }
  for step in draw_steps(seed, 200, event => event.with_scripts, unprompted_percent: 20) {
    engine.step(step)
  }

  var last_landing: Int? = none, pressed_for: Int? = none
  for step in draw_steps(next, 200, event => event.with_scripts, unprompted_percent: 100) {
    if step.event is :link | :use | :forward | :menu { continue }

    target = engine.page.button_target(:back)
    was_at = engine.page.position()
    engine.step(step)
    if step.event is :back and target is some(entry) { pressed_for = entry }
    entry = pressed_for else continue
    if engine.open.any((ticket, _) => engine.user.is_waiting_for(ticket)) { continue }

    // The press is over, so it has either arrived or left the page where it was.
    pressed_for = none
    if engine.page.position() == was_at { continue }
    expect engine.page.position() == entry
    if last_landing is some(last) { expect entry < last }
    last_landing = entry
  }
}
