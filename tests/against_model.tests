// Gives the same reports to a Page and to the model, in any order, including late and repeated
// ones, and ones about frames that have gone.

import random
import ../core/instructions { FrameId, Instruction, Ticket }
import ../core/track { Scroll }
import ../navhistory { Page, main_frame }
import ./model { Model, Said }
import ./user { Origin, User }

// How often each happens in a long session, in one where many documents have unsaved work, and in
// one where scripts are busy.
table Event     | weight: Int | weight_with_work: Int | weight_with_scripts: Int {
  create        | 8           | 8                     | 8
  remove        | 1           | 1                     | 2
  scroll        | 2           | 0                     | 0
  set_asks      | 1           | 12                    | 2
  use           | 0           | 0                     | 6
  link          | 6           | 6                     | 5
  assign        | 2           | 1                     | 10
  replace       | 1           | 1                     | 2
  reload        | 1           | 2                     | 2
  push_state    | 1           | 1                     | 5
  replace_state | 1           | 0                     | 0
  go            | 6           | 4                     | 4
  back          | 0           | 0                     | 3
  forward       | 0           | 0                     | 2
  menu          | 1           | 1                     | 2
  answer        | 4           | 18                    | 6
  redirect      | 2           | 2                     | 2
  respond       | 24          | 24                    | 28
  lose          | 1           | 1                     | 1
  set_limit     | 0           | 0                     | 0
}

// `pick` chooses the frame or the ticket, and `value` chooses everything else. Only a script's
// navigation, a reload, a pushState and a go can be unprompted.
data Step { event: Event, pick: u8, value: u8, is_unprompted: Bool }

const urls: List<Text> = ["a", "b", "c", "d", "a#1", "a#2", "b#1"]
const deltas: List<Int> = [-1, -1, -1, 1, 1, -2, 2, -3, -5, 4, 0]
const limits: List<Int> = [2, 3, 3, 4, 5, 7, 12, 12, 99, 99, 1]

type Waiting = for_answer | for_response | for_commit

// What an engine knows from the instructions that it has been given.
type Engine {
  page: Page,
  model: Model,
  user: User = User.new(),
  last_traversal: Int = 0,  // The user's number for the latest Back or Forward.
  paths: Map<FrameId, Text> = Map.of_pairs([(main_frame, "")]),
  open: Map<Ticket, (Text, Waiting)> = Map(),
  closed: List<Ticket> = [Ticket(0)],
  fetched: Map<Ticket, Text> = Map(),
  error_responses: Set<Ticket> = Set(),
  error_pages: Set<FrameId> = Set(),  // The frames whose last commit was of one of those.
  heard: List<Said> = [],
}

fn Engine.step(edit self, step: Step) {
  was_open = copy @open
  was_at = @addresses(@page.position())
  if step.event is :answer | :redirect | :respond | :lose {
    @report_on_ticket(step)
  } else if step.event is not :go | :back | :forward | :menu | :set_limit and step.pick % 11 == 10 {
    @report_on_missing_frame(step)
  } else {
    @report_on_frame(step)
  }

  // Whatever the model says, the engine never holds a response with nothing left to wait for.
  if @open.any((_, open) => open.1 is :for_commit) {
    expect @open.any((_, open) => open.1 is :for_response | :for_answer)
  }

  // Nor does a ticket outlast its frame's address, unless the document's own script changed that.
  // Its response would be shown in an entry that it wasn't meant for.
  if step.event is not :push_state | :replace_state {
    is_at = @addresses(@page.position())
    for ticket, (path, _) in was_open {
      if @open.has(ticket) { expect resource(is_at[path]) == resource(was_at[path]) }
    }
  }

  for said in @heard + @model.said {
    expect order_down_to(said.path, @heard) == order_down_to(said.path, @model.said)
  }

  @heard.clear()
  @model.said.clear()
  expect @page.position() == @model.position and @page.length() == @model.entries.size
  expect @page.button_target(:back) == @model.target(-1)
  expect @page.button_target(:forward) == @model.target(1)
  for index, entry in @model.entries {
    expect @addresses(index) == Map.of_pairs(entry.map((path, shown) => (path, shown.url)))
  }
}

fn resource(url: Str) -> Text { url.cut('#').0 }

// The engine carries out a reply in order, so this keeps the order of all that's said to a frame
// and those above it. No rule orders frames that are side by side, or aborts that come in a row.
fn order_down_to(path: Str, reply: [Said]) -> List<Text> {
  var lines = List<Text>(), aborts = List<Text>()
  for said in reply.filter(said => path.starts_with(said.path)) {
    line = "/{said.path} {said.words}"
    if said.words == "abort" {
      aborts.push(line)
    } else {
      lines += aborts.sorted() + [line]
      aborts.clear()
    }
  }

  lines + aborts.sorted()
}

fn Engine.report_on_frame(edit self, step: Step) {
  paths = @model.paths().sorted()
  path = paths[step.pick % paths.size]
  frame = @frame_at(path)
  @tell_model(path, step) catch refused { return @expect_refusal(frame, step, refused.why) }
  @tell_page(frame, step)
}

// The frame has gone, or was never created.
fn Engine.report_on_missing_frame(edit self, step: Step) {
  live = @model.paths().map(path => @frame_at(path))
  gone = @paths.keys().filter(frame => not live.has(frame))
  frames = gone.last_items(6) + [FrameId(@paths.size), FrameId(-1)]
  @expect_refusal(frames[step.pick / 11 % frames.size], step, "no_such_frame")
}

fn Engine.expect_refusal(edit self, frame: FrameId, step: Step, why: Str) {
  before = copy @page
  @tell_page(frame, step) catch problem {
    expect problem.name == why and @page == before
    return
  }

  panic("the page accepted a call that should fail with {why}")
}

// Ids only grow, so the last frame that had this path is the one that has it now.
fn Engine.frame_at(self, path: Str) -> FrameId {
  @paths.filter((_, other) => other == path).keys().last() else panic("it was created")
}

// The address of each frame in one of the page's entries, by its path.
fn Engine.addresses(self, index: Int) -> Map<Text, Text> {
  var paths = List<Text>(), urls_by_path = Map<Text, Text>()
  for frame in @page.entry(index) {
    above = if frame.parent is some(at) { paths[at] } else { "" }
    path = "{above}{frame.name.utf8_lossy()}"
    urls_by_path[path] = frame.url.utf8_lossy()
    paths.push(path)
  }

  urls_by_path
}

fn name_in(step: Step) -> Text {
  if step.value % 2 == 0 { "l" } else { "r" }
}

fn url_in(step: Step) -> Text { urls[step.value % urls.size] }
fn delta_in(step: Step) -> Int { deltas[step.value % deltas.size] }
fn index_in(step: Step) -> Int { Int(step.value % 12) - 1 }
fn limit_in(step: Step) -> Int { limits[step.value % limits.size] }

// A frame usually has the same source each time, or else few would be restored.
fn source_in(step: Step) -> Text {
  if step.value < 64 { url_in(step) } else { urls[step.value % 2] }
}

fn origin_of(step: Step) -> Origin {
  match step.event {
    :link => :my_link
    :back | :forward | :menu => :my_other_action
    :assign | :replace | :reload | :push_state | :go if not step.is_unprompted => :my_other_action
    else => :page
  }
}

fn Engine.tell_model(edit self, path: Str, step: Step) {
  url = url_in(step)
  is_mine = not step.is_unprompted
  match step.event {
    :create => @model.create("{path}{name_in(step)}", source_in(step))
    :remove => @model.remove(path)
    :scroll => @model.scroll(path, step.value)
    :set_asks => @model.set_asks(path, step.value % 3 > 0)
    :use => @model.use(path)
    :link => @model.link(path, url, false, is_mine: true)
    :assign => @model.script(path, url, false, is_mine)
    :replace => @model.script(path, url, true, is_mine)
    :reload => @model.reload(path, is_mine)
    :push_state => @model.push_state(path, url, "{step.value}", is_mine)
    :replace_state => @model.replace_state(path, url, "{step.value}")
    :go => @model.go(delta_in(step), is_mine)
    :back => @model.press(-1)
    :forward => @model.press(1)
    :menu => @model.pick(index_in(step))
    :set_limit => @model.set_limit(limit_in(step))
    :answer | :redirect | :respond | :lose => panic("those are about tickets")
  }
}

fn Engine.tell_page(edit self, frame: FrameId, step: Step) {
  url = url_in(step)
  var out = List<Instruction>()
  match step.event {
    :create => {
      made = @page.frame_created(frame, name_in(step), source_in(step))
      expect not @paths.has(made.frame)
      @paths[made.frame] = "{@paths[frame]}{name_in(step)}"
      out = made.instructions
    }
    :remove => out = @page.frame_removed(frame)
    :scroll => @page.scrolled(frame, Scroll { x: 0, y: step.value })
    :set_asks => @page.set_asks_before_leaving(frame, step.value % 3 > 0)
    :use => @page.frame_used(frame)
    :link => out = @page.link_clicked(frame, url)
    :assign if step.is_unprompted => out = @page.script_navigated_unprompted(frame, url, :push)
    :replace if step.is_unprompted => out = @page.script_navigated_unprompted(frame, url, :replace)
    :reload if step.is_unprompted => out = @page.reload_unprompted(frame)
    :push_state if step.is_unprompted =>
      out = @page.state_pushed_unprompted(frame, url, "{step.value}")
    :go if step.is_unprompted => out = @page.go_unprompted(delta_in(step))
    :assign => out = @page.script_navigated(frame, url, :push)
    :replace => out = @page.script_navigated(frame, url, :replace)
    :reload => out = @page.reload(frame)
    :push_state => out = @page.state_pushed(frame, url, "{step.value}")
    :replace_state => @page.state_replaced(frame, url, "{step.value}")
    :go => out = @page.go(delta_in(step))
    :back => out = @page.button_pressed(:back)
    :forward => out = @page.button_pressed(:forward)
    :menu => out = @page.entry_picked(index_in(step))
    :set_limit => @page.set_limit(limit_in(step))
    :answer | :redirect | :respond | :lose => panic("those are about tickets")
  }

  if step.event is :set_asks { @user.set_work(@paths[frame], step.value % 3 > 0) }
  if step.event is :remove { @user.forget_frame(@paths[frame]) }
  origin = origin_of(step)
  @user.may_be_interrupted = origin is not :page or step.event is :remove
  if step.event is :back | :forward
      or (step.event is :go and delta_in(step) != 0)
      or (step.event is :menu and not out.is_empty()) {
    @last_traversal = @user.begin_navigation(origin)
  }

  // A removal can let a traversal go on.
  if step.event is :go | :back | :forward | :menu | :remove {
    @obey(out, @last_traversal, asker: "")
  } else {
    navigation = @user.begin_navigation(origin, is_reload: step.event is :reload)
    if step.event is :push_state and not step.is_unprompted {
      @user.push(@paths[frame], navigation, url, "{step.value}")
    }

    @obey(out, navigation, asker: copy @paths[frame])
  }
}

// One report in five is about a ticket that has ended. The model hears only the reports that count.
fn Engine.report_on_ticket(edit self, step: Step) {
  tickets = if step.pick % 5 == 4 or @open.is_empty() {
    @closed.last_items(6).reversed()
  } else {
    @open.keys()
  }

  ticket = tickets[step.pick % tickets.size]
  may_leave = step.value % 4 > 0
  is_error_page = step.value % 8 == 7
  navigation = @user.navigation(ticket)
  @user.may_be_interrupted =
    @user.is_waiting_for(ticket) or (step.event is :answer and not may_leave)
  asker = if navigation == @last_traversal { "" } else { copy @open.get(ticket)?.0 else "" }
  if copy @open.get(ticket) is some((path, waiting)) {
    match (step.event, waiting) {
      (:answer, :for_answer) => {
        @close(ticket)
        @model.answer(path, may_leave)
        @user.answer(ticket, may_leave)
      }
      (:redirect, :for_response) => {
        @close(ticket)
        @model.redirect(path, url_in(step))
      }
      (:lose, :for_response | :for_commit) => {
        @close(ticket)
        @model.lose(path)
      }
      (:respond, :for_response) => {
        @open[ticket] = (path, :for_commit)
        if is_error_page { @error_responses.add(ticket) }
        @model.respond(path, is_error_page)
      }
      else => {}
    }
  }

  out = match step.event {
    :answer => @page.answered(ticket, may_leave)
    :redirect => @page.redirected(ticket, url_in(step))
    :respond if is_error_page => @page.error_page_arrived(ticket)
    :respond => @page.response_arrived(ticket)
    else => @page.load_failed(ticket)
  }

  @obey(out, navigation, asker)
}

// `asker` is the frame whose navigation a question would be about.
fn Engine.obey(edit self, out: [Instruction], navigation: Int, asker: Str) {
  for instruction in out {
    @user.watch(instruction, navigation, @paths)
    match instruction {
      :load(load) => {
        @begin(load.ticket, @paths[load.frame], :for_response)
        @fetched[load.ticket] = load.url.utf8_lossy()
        @hear(load.frame, "load {load.url.utf8_lossy()}")
      }
      :ask_before_leaving(question) => {
        @begin(question.ticket, asker, :for_answer)
        asked = question.frames.map(frame => copy @paths[frame]).sorted()
        @heard.push(Said { path: asker, words: "ask {asked}" })
      }
      :abort(ticket) => {
        @heard.push(Said { path: @open[ticket].0, words: "abort" })
        @close(ticket)
      }
      :commit(to) => {
        expect @open.get(to.ticket) == (@paths[to.frame], :for_commit)
        expect resource(to.url.utf8_lossy()) == resource(@fetched[to.ticket])
        @close(to.ticket)
        @error_pages.swap_remove(to.frame)
        if @error_responses.has(to.ticket) { @error_pages.add(to.frame) }

        // The frames in the old document are gone now, so their tickets have to be over already.
        expect @open.all((_, open) => not open.0.starts_with(@paths[to.frame]))
        @hear(to.frame, "commit {to.url.utf8_lossy()} {to.state.utf8_lossy()}")
      }
      :change_address(to) => {
        // An error page is never moved to another visit's address in place of a load.
        expect not @error_pages.has(to.frame)
        @hear(to.frame, "move {to.url.utf8_lossy()} {to.state.utf8_lossy()}")
      }
      :restore_scroll(scroll) => @hear(scroll.frame, "scroll {scroll.to.y}")
    }
  }
}

fn Engine.hear(edit self, frame: FrameId, words: Str) {
  path = copy @paths[frame]
  expect frame == @frame_at(path)
  @heard.push(Said { path, words })
}

fn Engine.begin(edit self, ticket: Ticket, path: Str, waiting: Waiting) {
  expect not @open.has(ticket) and not @closed.has(ticket)

  // A frame has one ticket at a time, apart from a question about the response that it holds.
  for _, other in @open {
    if other.0 == path { expect other.1 is :for_commit and waiting is :for_answer }
  }

  @open[ticket] = (path, waiting)
}

fn Engine.close(edit self, ticket: Ticket) {
  @open.swap_remove(ticket)
  @closed.push(ticket)
}

fn run(steps: [Step]) {
  var engine = Engine { page: Page.new("a"), model: Model.new("a") }
  for step in steps { engine.step(step) }
}

test "a page agrees with the model" (steps: List<Step>) { run(steps) }

// Generated lists seldom get as far as a deep tree with a long history.
fn draw_steps(
  seed: u32,
  count: Int,
  weight_of: fn(Event) -> Int,
  unprompted_percent: Int,
) -> List<Step> {
  var rng = random.new(seed), events = List<Event>(), steps = List<Step>()
  for event in Event.all { events.grow_by(weight_of(event), event) }
  for _ in 0..count {
    event = events[rng.below(events.size)]
    is_unprompted = rng.below(100) < unprompted_percent
    steps.push(Step { event, pick: u8(rng.below(256)), value: u8(rng.below(256)), is_unprompted })
  }

  steps
}

fn run_long(seed: u32, weight_of: fn(Event) -> Int, unprompted_percent: Int = 0) {
  run(draw_steps(seed, 400, weight_of, unprompted_percent))
}

test "a page agrees with the model through a long session" (seed: u32) {
  set_time_limit(120s)
  run_long(seed, event => event.weight)
}

test "no work is lost in a long session that has plenty" (seed: u32) {
  set_time_limit(120s)
  run_long(seed, event => event.weight_with_work)
}

test "a page agrees with the model through a long session of unprompted reports" (seed: u32) {
  set_time_limit(120s)
  run_long(seed, event => event.weight_with_scripts, unprompted_percent: 75)
}

test "a page agrees with the model through a long session whose limit keeps changing" (seed: u32) {
  set_time_limit(120s)
  run_long(
    seed,
    event => if event is :set_limit { 3 } else { event.weight + event.weight_with_scripts },
    unprompted_percent: 60,
  )
}

// **No trap**, and **No misleading button**, without the model's idea of a hop.
test "Back keeps getting me further back, whatever pages do unprompted" (seed: u32, next: u32) {
  set_time_limit(120s)
  var engine = Engine { page: Page.new("a"), model: Model.new("a") }
  for step in draw_steps(seed, 200, event => event.weight_with_scripts, unprompted_percent: 20) {
    engine.step(step)
  }

  var last_landing: Int? = none, pressed_for: Int? = none
  for step in draw_steps(next, 200, event => event.weight_with_scripts, unprompted_percent: 100) {
    if step.event is :link | :use | :forward | :menu { continue }

    target = engine.page.button_target(:back)
    was_at = engine.page.position()
    engine.step(step)
    if step.event is :back and target is some(entry) { pressed_for = entry }
    entry = pressed_for else continue
    if engine.open.any((ticket, _) => engine.user.is_waiting_for(ticket)) { continue }

    // The press is over, so it has either arrived or left the page where it was.
    pressed_for = none
    if engine.page.position() == was_at { continue }
    expect engine.page.position() == entry
    if last_landing is some(last) { expect entry < last }
    last_landing = entry
  }
}
