// A slow, plain version of the rules in SPEC.md and NOTES.md, which shares nothing with the
// library. Each entry is a full copy of the frame tree, and there are no tickets. A frame is known
// by its path, with a letter for each level, so "" is the main frame and "lr" is inside "l".

pub data Shown {
  document: Int,
  visit: Int,
  url: Text,
  source: Text,  // What its frame was created with.
  state: Text = "",
  scroll: Int? = none,
}

// Each commit makes one with a new number.
data Live {
  is_empty: Bool = true,
  is_error: Bool = false,
  asks: Bool = false,
  is_used: Bool = false,
  number: Int = 0,
}

type Kind = add | replace | reload | first | travel
type Stage = asking | loading | held

// `asked` has the numbers of the documents that a job has asked about.
data Job {
  kind: Kind,
  url: Text,
  recorded: Text? = none,
  stage: Stage = :loading,
  asked: List<Int> = [],
  is_error: Bool = false,
  is_mine: Bool = false,
}

// An instruction, and the frame that it's for.
pub data Said { path: Text, words: Text }

pub data Refused { why: Text }

pub type Model {
  pub readonly entries: List<Map<Text, Shown>>,
  pub readonly position: Int = 0,
  pub said: List<Said> = [],
  live: Map<Text, Live>,
  jobs: Map<Text, Job> = Map(),
  late_questions: Map<Text, Job> = Map(),
  destination: Int? = none,
  travel_asked: List<Int> = [],
  travel_asked_late: Bool = false,
  travel_is_mine: Bool = false,
  is_hop: List<Bool> = [false],  // For each entry.
  limit: Int? = none,
  count: Int = 0,
}

pub fn Model.new(url: Str) -> Model {
  Model {
    entries: [Map.of_pairs([("", Shown { document: 0, visit: 0, url, source: url, scroll: 0 })])],
    live: Map.of_pairs([("", Live { is_empty: false })]),
  }
}

pub fn Model.paths(self) -> List<Text> { @live.keys() }

fn resource(url: Str) -> Text { url.cut('#').0 }

fn parent_of(path: Str) -> Text { path[..path.size - 1] }

pub fn Model.create(edit self, path: Str, url: Str) {
  @check_owns_visit(parent_of(path))
  if @live.has(path) { fail Refused { why: "name_taken" } }
  if @entries[@position].get(path)?.source != url {
    @forget(path)
    shown = @fresh(url, source: url)
    for index in @entries_with_parent(path) { @entries[index][path] = shown }
  }

  @live[path] = Live {}
  @start(path, @job_for(path, @position, :first))
}

pub fn Model.remove(edit self, path: Str) {
  if path == "" { fail Refused { why: "main_frame_stays" } }
  @forget(path)
  @abort((other, _) => other.starts_with(path))
  @live.retain((other, _) => not other.starts_with(path))
  @try_to_arrive()
}

pub fn Model.scroll(edit self, path: Str, y: Int) {
  @check_owns_visit(path)
  @overwrite(path, Shown { ..@now(path), scroll: y })
}

pub fn Model.set_asks(edit self, path: Str, asks: Bool) {
  @check_has_document(path)
  @live[path].asks = asks
}

pub fn Model.use(edit self, path: Str) {
  @check_has_document(path)
  @live[path].is_used = true
}

pub fn Model.set_limit(edit self, limit: Int) {
  if limit < 2 { fail Refused { why: "limit_too_low" } }
  @limit = limit
  @fit()
}

pub fn Model.link(edit self, path: Str, url: Str, replaces: Bool, is_mine: Bool) {
  now = @now(path)
  can_jump = not @live[path].is_empty and not @live[path].is_error
  jumps = can_jump and url.has('#') and resource(url) == resource(now.url)
  @check_may_end(is_mine, (other, job) => {
    job.kind == :travel or other == path or (not jumps and other.starts_with(path))
  })

  @stop_traveling()
  kind: Kind = if replaces or url == now.url { :replace } else { :add }
  if jumps {
    @abort((other, _) => other == path)
    shown = @fresh(url, now.source)
    @write(path, kind, Shown { ..shown, document: now.document, scroll: now.scroll }, is_mine)
    @say(path, "move {url} ")
  } else {
    @begin(path, Job { kind, url, is_mine })
  }
}

pub fn Model.script(edit self, path: Str, url: Str, replaces: Bool, is_mine: Bool) {
  if @live[path].is_empty {
    @check_may_end(is_mine, (other, _) => other == path)
    return @start(path, Job { ..@job_for(path, @position, :first), url })
  }

  @check_is_staying(path)
  @link(path, url, replaces, is_mine)
}

pub fn Model.reload(edit self, path: Str, is_mine: Bool) {
  if @live[path].is_empty { return @script(path, @now(path).url, false, is_mine) }
  @check_is_staying(path)
  @check_may_end(is_mine, (other, job) => job.kind == :travel or other.starts_with(path))
  @stop_traveling()
  @begin(path, Job { ..@job_for(path, @position, :reload), is_mine })
}

pub fn Model.push_state(edit self, path: Str, url: Str, state: Str, is_mine: Bool) {
  @check_owns_visit(path)
  @check_is_staying(path)
  @check_may_end(is_mine, (_, job) => job.kind == :travel)
  @stop_traveling()
  if is_mine {
    @abort((other, job) => other == path and job.kind == :reload)
  }

  @count += 1
  @write(path, :add, Shown { ..@now(path), visit: @count, url, state }, is_mine)
}

pub fn Model.replace_state(edit self, path: Str, url: Str, state: Str) {
  @check_owns_visit(path)
  @overwrite(path, Shown { ..@now(path), url, state })
}

pub fn Model.go(edit self, delta: Int, is_mine: Bool) {
  entry = (@destination else @position) + delta
  if entry < 0 or entry >= @entries.size { fail Refused { why: "no_such_entry" } }
  if delta == 0 { return }
  if delta > 0 and not is_mine { fail Refused { why: "overrules_user" } }
  @check_may_end(is_mine, (_, _) => true)
  @abort((_, job) => job.kind != :first)
  @destination = entry
  @travel_asked = []
  @travel_asked_late = false
  @travel_is_mine = is_mine
  if not @ask(@leaving(entry), "", Job { kind: :travel, url: "", is_mine }) { @try_to_arrive() }
}

// `direction` is -1 for the Back button, and 1 for Forward.
pub fn Model.target(self, direction: Int) -> Int? {
  from = @destination else @position
  var entry = from + direction
  while 0 <= entry < @entries.size {
    if not @is_hop[entry] and @visits_in(entry) != @visits_in(from) { return entry }
    entry += direction
  }

  none
}

pub fn Model.press(edit self, direction: Int) {
  entry = @target(direction) else fail Refused { why: "no_such_entry" }
  @pick(entry)
}

pub fn Model.pick(edit self, entry: Int) {
  @go(entry - (@destination else @position), is_mine: true)
}

// The next four are only called for a frame that's waiting for that report.
pub fn Model.answer(edit self, path: Str, may_leave: Bool) {
  is_late = @late_questions.has(path)
  job = @late_questions.swap_remove(path) else @end(path)
  if not may_leave {
    if job.kind == :travel { @stop_traveling() } else { @abort((other, _) => other == path) }
    staying =
      @paths().filter(other => not @live[other].is_empty and job.asked.has(@live[other].number))
    @abort((root, _) => staying.any(other => other.starts_with(root)))
  } else if job.kind == :travel {
    @travel_asked = job.asked
    @travel_asked_late = is_late
    @try_to_arrive()
  } else if is_late {
    @commit(path)
  } else {
    @start(path, Job { ..job, stage: :loading })
  }
}

pub fn Model.redirect(edit self, path: Str, url: Str) {
  job = @end(path)
  @start(path, Job { ..job, url })
}

pub fn Model.respond(edit self, path: Str, is_error: Bool) {
  @jobs[path].stage = :held
  @jobs[path].is_error = is_error
  job = copy @jobs[path]
  if job.kind == :travel { return @try_to_arrive() }
  if not @ask_late([path], path, job) { @commit(path) }
}

pub fn Model.lose(edit self, path: Str) {
  if @end(path).kind == :travel { @stop_traveling() } else { @abort((other, _) => other == path) }
}

fn Model.say(edit self, path: Str, words: Str) { @said.push(Said { path, words }) }

fn Model.now(self, path: Str) -> Shown { @entries[@position][path] }

fn Model.visits_in(self, entry: Int) -> Map<Text, Int> {
  Map.of_pairs(@entries[entry].map((path, shown) => (path, shown.visit)))
}

fn Model.fresh(edit self, url: Str, source: Str) -> Shown {
  @count += 1
  Shown { document: @count, visit: @count, url, source }
}

fn Model.forget(edit self, path: Str) {
  for index in @entries_with_parent(path) {
    @entries[index].retain((other, _) => not other.starts_with(path))
  }
}

fn Model.entries_with_parent(self, path: Str) -> List<Int> {
  parent = parent_of(path)
  List
    .filled_by(@entries.size, index => Int(index))
    .filter(index => @entries[index].get(parent)?.document == @now(parent).document)
}

fn Model.job_for(self, path: Str, entry: Int, kind: Kind) -> Job {
  url = @entries[entry][path].url
  Job { kind, url, recorded: url, is_mine: kind == :travel and @travel_is_mine }
}

fn Model.begin(edit self, path: Str, job: Job) {
  if job.is_mine {
    @abort((above, other) => path.starts_with(above) and not other.is_mine and other.kind != :first)
  }

  if not @ask([path], path, job) { @start(path, job) }
}

fn Model.start(edit self, path: Str, job: Job) {
  @abort((other, _) => other == path)
  @jobs[path] = job
  if job.stage == :loading { @say(path, "load {job.url}") }
}

fn Model.end(edit self, path: Str) -> Job { @jobs.swap_remove(path) else panic("it has a job") }

fn Model.abort(edit self, picks: fn(Text, Job) -> Bool) {
  for path, _ in @jobs.filter(picks) {
    _ = @end(path)
    @say(path, "abort")
  }

  for path, _ in @late_questions.filter(picks) {
    @late_questions.swap_remove(path)
    @say(path, "abort")
  }
}

fn Model.wanting_to_be_asked(self, leaving: [Text]) -> List<Text> {
  @paths().filter(other => @live[other].asks and leaving.any(root => other.starts_with(root)))
}

// This and the next return whether there was anyone to ask.
fn Model.ask(edit self, leaving: [Text], path: Str, job: Job) -> Bool {
  asked = @wanting_to_be_asked(leaving)
  if asked.is_empty() { return false }
  @start(path, Job { ..job, stage: :asking, asked: asked.map(other => @live[other].number) })
  @say(path, "ask {asked.sorted()}")
  true
}

fn Model.ask_late(edit self, leaving: [Text], path: Str, job: Job) -> Bool {
  asked = @wanting_to_be_asked(leaving).filter(other => not job.asked.has(@live[other].number))
  if asked.is_empty() { return false }
  @late_questions[path] = Job { ..job, asked: asked.map(other => @live[other].number) }
  @say(path, "ask {asked.sorted()}")
  true
}

fn Model.stop_traveling(edit self) {
  @abort((_, job) => job.kind == :travel)
  @destination = none
}

// The frames that are in both entries, but with different documents.
fn Model.differing(self, entry: Int) -> List<Text> {
  same = @paths().filter(path => {
    there = @entries[entry].get(path) else return false
    if @live[path].is_error {
      there.visit == @now(path).visit
    } else {
      there.document == @now(path).document
    }
  })

  @paths().filter(path => not same.has(path) and (path == "" or same.has(parent_of(path))))
}

fn Model.leaving(self, entry: Int) -> List<Text> {
  @differing(entry).filter(path => not @live[path].is_empty)
}

fn Model.check_has_document(self, path: Str) {
  if @live[path].is_empty { fail Refused { why: "empty_frame" } }
}

fn Model.check_owns_visit(self, path: Str) {
  @check_has_document(path)
  if @live[path].is_error { fail Refused { why: "error_page" } }
}

fn Model.check_is_staying(self, path: Str) {
  entry = @destination else return
  if @leaving(entry).any(root => path.starts_with(root)) { fail Refused { why: "being_left" } }
}

// `picks` says which jobs a report would end.
fn Model.check_may_end(self, is_mine: Bool, picks: fn(Text, Job) -> Bool) {
  if is_mine { return }
  for jobs in [@jobs, @late_questions] {
    if jobs.any((path, job) => job.is_mine and picks(path, job)) {
      fail Refused { why: "overrules_user" }
    }
  }
}

fn Model.try_to_arrive(edit self) {
  entry = @destination else return
  if @jobs.any((_, job) => job.kind == :travel and job.stage != :held) { return }
  if not @late_questions.is_empty() { return }
  missing = @leaving(entry).filter(path => not @jobs.has(path))
  for path in missing { @start(path, @job_for(path, entry, :travel)) }
  if not missing.is_empty() { return }
  whole = Job { kind: :travel, url: "", asked: @travel_asked, is_mine: @travel_is_mine }
  if not @travel_asked_late and @ask_late(@leaving(entry), "", whole) { return }

  differing = @differing(entry)
  for path in @leaving(entry) {
    @abort((other, _) => other != path and other.starts_with(path))
  }

  before = copy @entries[@position]
  @position = entry
  for path in @paths() { @live[path].is_used = false }
  @destination = none
  for path, live in copy @live {
    now = copy @entries[entry].get(path) else continue
    if not live.is_empty
        and not live.is_error
        and now.document == before[path].document
        and now.visit != before[path].visit {
      @say(path, "move {now.url} {now.state}")
      @restore_scroll(path)
    }

    if live.is_empty
        and now.document == before[path].document
        and resource(now.url) != resource(before[path].url) {
      @start(path, @job_for(path, entry, :first))
    }
  }

  for path in differing {
    if @live[path].is_empty { @start(path, @job_for(path, entry, :first)) } else { @commit(path) }
  }
}

fn Model.commit(edit self, path: Str) {
  job = @end(path)
  @abort((other, _) => other.starts_with(path))
  if job.recorded != job.url {
    shown = @fresh(job.url, @now(path).source)
    @write(path, job.kind, shown, job.is_mine)
  } else if resource(@now(path).url) != resource(job.url) {
    @overwrite(path, Shown { ..@now(path), url: job.url, state: "" })
  }

  @live.retain((other, _) => not other.starts_with(path))
  @count += 1
  @live[path] = Live { is_empty: false, is_error: job.is_error, number: @count }
  @say(path, "commit {@now(path).url} {@now(path).state}")
  @restore_scroll(path)
}

fn Model.restore_scroll(edit self, path: Str) {
  if @now(path).scroll is some(y) { return @say(path, "scroll {y}") }
  if not @live[path].is_error { @overwrite(path, Shown { ..@now(path), scroll: 0 }) }
}

fn Model.write(edit self, path: Str, kind: Kind, shown: Shown, is_mine: Bool) {
  if kind is :add | :replace {
    @entries.truncate(@position + 1)
    @is_hop.truncate(@position + 1)
    @is_hop[@position] = false
  }

  if kind != :add { return @overwrite(path, shown) }
  @is_hop[@position] = not is_mine and not @live[path].is_used
  @is_hop.push(false)
  @live[path].is_used = false
  @entries.push(copy @entries[@position])
  @position += 1
  put(edit @entries[@position], path, shown)
  @fit()
}

fn Model.fit(edit self) {
  limit = @limit else return
  while @entries.size > limit {
    earlier = List.filled_by(@position, index => Int(index))
    hops = earlier.filter(index => @is_hop[index])
    others = earlier.filter(index => not @is_hop[index])
    later = List.filled_by(@entries.size - 1 - @position, index => @entries.size - 1 - index)
    going = (hops + others + later).filter(index => @destination != index)[0]
    @entries.remove(going)
    @is_hop.remove(going)
    @is_hop[@entries.size - 1] = false
    if going < @position { @position -= 1 }
    if @destination is some(entry) and going < entry { @destination = entry - 1 }
  }
}

// Changes a frame's current visit in every entry that has it.
fn Model.overwrite(edit self, path: Str, shown: Shown) {
  visit = @now(path).visit
  for edit entry in @entries {
    if entry.get(path)?.visit == visit { put(edit entry, path, shown) }
  }
}

fn put(edit entry: Map<Text, Shown>, path: Str, shown: Shown) {
  if entry[path].document != shown.document {
    entry.retain((other, _) => other == path or not other.starts_with(path))
  }

  entry[path] = shown
}
