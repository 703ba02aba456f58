// The steps of a navigation, from asking and loading to the commit.

part of navhistory

fn Page.check_exists(self, frame: FrameId) fails Problem {
  if not @frames.has(frame) { fail :no_such_frame }
}

fn Page.check_has_document(self, frame: FrameId) fails Problem {
  @check_exists(frame)
  if @frames.at(frame).is_empty { fail :empty_frame }
}

// Without this, a page could trap its user by navigating whenever Back is pressed.
fn Page.check_is_staying(self, frame: FrameId) fails Problem {
  claim fails == @is_being_left(frame)

  entry = @requests.destination() else return
  leaving = traversal.plan(@history, @frames, entry).leaving
  if leaving.any(root => @frames.subtree(root).has(frame)) { fail :being_left }
}

fn Page.current_visit(self, frame: FrameId) -> read Visit {
  proved require @frames.has(frame)

  claim result == @visit_in(frame, @history.position)

  @history.current(@frames.at(frame).track)
}

// A request for what a frame shows in an entry.
fn Page.return_to(self, frame: FrameId, entry: Size, purpose: Purpose) -> Request {
  proved require @frames.has(frame)

  claim result.frame == frame and result.purpose == purpose and result.stage is :loading
  claim result.url == @visit_in(frame, entry).url and result.recorded_url == result.url

  url = @history.visit(@frames.at(frame).track, entry).url
  Request { frame, purpose, url, recorded_url: url }
}

fn Page.first_load(self, frame: FrameId) -> Request {
  proved require @frames.has(frame)

  claim result.frame == frame
    and result.purpose is :first_document
    and result.url == @current_visit(frame).url

  @return_to(frame, @history.position, :first_document)
}

fn Page.abort_traversal(edit self, edit out: List<Instruction>) {
  claim every ticket, request in old @requests.open {
    if request.purpose is :traversal(_) {
      not @is_open(ticket)
    } else {
      @requests.open.get(ticket) == request
    }
  }

  @requests.abort_where(request => request.purpose is :traversal(_), edit out)
}

fn Page.navigate(
  edit self,
  frame: FrameId,
  url: [u8],
  handling: Handling,
  edit out: List<Instruction>,
) {
  proved require @frames.has(frame) and out.is_empty()

  claim @has_superseded(old self, frame) and @has_begun(old self, frame, url, handling, out)

  @abort_traversal(edit out)
  current = copy @current_visit(frame)
  replaces = handling is :replace or url == current.url
  purpose: Purpose = if replaces { :replacement } else { :new_entry }
  if not @frames.at(frame).is_empty and is_fragment_link(current.url, url) {
    @requests.abort_where(request => request.frame == frame, edit out)
    @record(frame, purpose, Visit { document: current.document, url, scroll: current.scroll })
    @change_address(frame, edit out)
  } else {
    @depart(Request { frame, purpose, url }, [frame], edit out)
  }
}

// Begins a navigation that would leave the documents of these frames.
fn Page.depart(edit self, request: Request, leaving: [FrameId], edit out: List<Instruction>) {
  proved require @can_start(request) and request.stage is :loading and loaded_frames(out).is_empty()
  proved require match request.purpose {
    :traversal(entry) => not @is_traversing() and @are_leaving(leaving, entry)
    else => leaving == [request.frame]
  }

  claim commits(out) == commits(old out) and @frames.keeps_documents(old @frames, none)
  claim @has_departed(old self, request, out)
  claim if request.purpose is not :traversal(_) { @has_superseded(old self, request.frame) }

  frames = @frames.to_ask(leaving)
  if frames.is_empty() { return @proceed(request, edit out) }

  prove @frames.has(frames[0]) and @has_to_ask(request, frames[0])
  ticket = @requests.start(Request { ..request, stage: :asking }, edit out)
  out.push(:ask_before_leaving(Question { ticket, frames }))
}

fn Page.proceed(edit self, request: Request, edit out: List<Instruction>) {
  proved require @can_start(request)
  proved require request.stage is :loading
    and (request.purpose is not :traversal(_) or not @is_traversing())

  claim @has_gone_ahead(old self, request, out)

  if request.purpose is :traversal(entry) {
    @advance_traversal(entry, edit out)
    proof sets_out_by_advancing(old self, self, entry, out)
  } else {
    @load(request, edit out)
  }
}

// Starts the loads that a traversal lacks, or finishes it once all their responses are held.
fn Page.advance_traversal(edit self, entry: Size, edit out: List<Instruction>) {
  proved require @can_travel_to(entry)

  claim @accounts_for_commits(old self, old out, out) and @frames.is_part_of(old @frames)
  claim if not (old self).is_waiting_to_traverse() { @has_advanced(old self, entry, out) }
  claim @keeps_wishes(old self, out)
  claim if not (old self).is_traversing() {
    commits(out) == commits(old out) and @frames.keeps_documents(old @frames, none)
  }

  claim if not (old self).is_traversing() and @is_traversing() { @has_history_of(old self) }
  claim if (old self).is_waiting_to_traverse() { identical(self, old self) and out == old out }
  claim if (old self).needs_all_loads(old out, entry) { (old self).needs_all_loads(out, entry) }

  held = @requests.held_traversal() else return

  // The plan is made afresh, since frames may have come, gone or loaded since the traversal began.
  plan = traversal.plan(@history, @frames, entry)
  missing = plan.leaving.filter(frame => not held.has(frame))
  prove every id, _ in @frames.by_id { held.has(id) == @is_in_traversal(id) }
  if missing.is_empty() {
    @arrive(entry, plan, held, edit out)
  } else {
    prove @has_to_leave(missing[0], entry) and not @is_in_traversal(missing[0])
    @load_each(missing, entry, :traversal(entry), edit out)
  }
}

// Finishes a traversal, once a response is held for each frame that's leaving.
fn Page.arrive(
  edit self,
  entry: Size,
  plan: Plan,
  held: Map<FrameId, Ticket>,
  edit out: List<Instruction>,
) {
  proved require entry < @history.size and traversal.is_right(plan, @history, @frames, entry)
  proved require every frame in plan.leaving {
    held.has(frame)
      and @requests.open.get(held[frame]) is some(request)
      and request.frame == frame
      and request.purpose is :traversal(_)
      and request.stage is :held
  }

  claim @has_arrived(old self, entry, out) and (old self).has_responses_shown(entry, out)
  claim @accounts_for_commits(old self, old out, out) and @frames.is_part_of(old @frames)
  claim @keeps_wishes(old self, out) and @has_only_started(old self, :first_document)
  claim loaded_frames(out) == loaded_frames(old out) + plan.refilling
  claim if plan.leaving.is_empty() {
    commits(out) == commits(old out) and @frames.keeps_documents(old @frames, none)
  }

  spec before = self
  @move_to(entry, plan.leaving, edit out)
  prove every id, _ in @frames.by_id { @current_visit(id) == before.visit_in(id, entry) }
  prove every frame in plan.leaving {
    @holds(held[frame], frame)
      and @requests.open[held[frame]] == before.requests.open[held[frame]]
      and not plan.moving.has(frame)
  }

  prove every frame in plan.refilling {
    @frames.has(frame)
      and not @has_document(frame)
      and not plan.leaving.has(frame)
      and not plan.moving.has(frame)
  }

  @move_each(plan.moving, edit out)
  prove every frame in plan.moving { tells_to_move(out, frame, before.visit_in(frame, entry)) }
  prove every frame in plan.leaving { @current_visit(frame) == before.visit_in(frame, entry) }
  @commit_each(plan.leaving, held, edit out)
  prove every frame in plan.moving { tells_to_move(out, frame, before.visit_in(frame, entry)) }
  prove every frame in plan.leaving {
    tells_to_show(
      out,
      held[frame],
      before.requests.open[held[frame]],
      before.visit_in(frame, entry),
    )
  }

  prove every frame in plan.refilling {
    @return_to(frame, entry, :first_document) == before.return_to(frame, entry, :first_document)
  }

  prove @accounts_for_commits(old self, old out, out)
  prove @requests.follows(old @requests)
  prove @keeps_wishes(old self, out)
  @load_each(plan.refilling, entry, :first_document, edit out)
  prove every frame in plan.moving { tells_to_move(out, frame, before.visit_in(frame, entry)) }
  prove every frame in plan.leaving {
    tells_to_show(
      out,
      held[frame],
      before.requests.open[held[frame]],
      before.visit_in(frame, entry),
    )
  }

  prove every frame in plan.refilling {
    @is_loading(out, before.return_to(frame, entry, :first_document))
  }
}

// Loads what each of these frames shows in `entry`.
fn Page.load_each(
  edit self,
  frames: [FrameId],
  entry: Size,
  purpose: Purpose,
  edit out: List<Instruction>,
) {
  proved require every frame in frames { @can_start(Request { frame, purpose, url: [] }) }

  claim commits(out) == commits(old out) and loaded_frames(out) == loaded_frames(old out) + frames
  claim (old out).is_prefix_of(out)
  claim every frame in frames {
    @is_loading(out, (old self).return_to(frame, entry, purpose))
  }

  claim @has_page_of(old self) and @has_only_started(old self, purpose)

  for done, frame in frames {
    invariant commits(out) == commits(old out)
      and loaded_frames(out) == loaded_frames(old out) + frames[..done]
    invariant (old out).is_prefix_of(out)
    invariant every earlier in frames[..done] {
      @is_loading(out, (old self).return_to(earlier, entry, purpose))
    }

    invariant @has_page_of(old self)
      and @has_only_started(old self, purpose)
      and @requests.follows(old @requests)

    @load(@return_to(frame, entry, purpose), edit out)
  }
}

// Has each of these frames show its current visit, in the document that it already has.
fn Page.move_each(edit self, frames: [FrameId], edit out: List<Instruction>) {
  proved require has_no_repeats(frames)
  proved require every frame in frames { @frames.has(frame) }

  claim commits(out) == commits(old out) and loaded_frames(out) == loaded_frames(old out)
  claim every frame in frames { tells_to_move(out, frame, (old self).current_visit(frame)) }
  claim @keeps_visits(old self, frames)
  claim identical(@frames, old @frames) and identical(@requests, old @requests)

  for done, frame in frames {
    invariant every earlier in frames[..done] {
      tells_to_move(out, earlier, (old self).current_visit(earlier))
    }

    invariant @keeps_visits(old self, frames[..done])
    invariant commits(out) == commits(old out) and loaded_frames(out) == loaded_frames(old out)
    invariant identical(@frames, old @frames) and identical(@requests, old @requests)

    @change_address(frame, edit out)
    @restore_scroll(frame, edit out)
  }
}

// Commits the response that's held for each of these frames.
fn Page.commit_each(
  edit self,
  frames: [FrameId],
  held: Map<FrameId, Ticket>,
  edit out: List<Instruction>,
) {
  proved require has_no_repeats(frames)
  proved require every frame in frames { held.has(frame) and @holds(held[frame], frame) }

  claim loaded_frames(out) == loaded_frames(old out) and @has_only_committed(old self, frames)
  claim every to in commits(out) {
    commits(old out).has(to)
      or (frames.has(to.frame) and held.get(to.frame) == to.ticket and not @is_open(to.ticket))
  }

  claim every frame in frames {
    any to in commits(out) { to.frame == frame }
  }

  claim (old out).is_prefix_of(out)
  claim @keeps_visits(old self, frames)
  claim every frame in frames {
    tells_to_show(
      out,
      held[frame],
      (old @requests.open)[held[frame]],
      (old self).current_visit(frame),
    )
  }

  claim if frames.is_empty() { out == old out }

  for done, frame in frames {
    invariant every index in done..frames.size { @holds(held[frames[index]], frames[index]) }
    invariant loaded_frames(out) == loaded_frames(old out) and @has_only_committed(old self, frames)
    invariant every to in commits(out) {
      commits(old out).has(to)
        or (frames.has(to.frame) and held.get(to.frame) == to.ticket and not @is_open(to.ticket))
    }

    invariant every earlier in frames[..done] {
      any to in commits(out) { to.frame == earlier }
    }

    invariant (old out).is_prefix_of(out) and @keeps_visits(old self, frames[..done])
    invariant every earlier in frames[..done] {
      tells_to_show(
        out,
        held[earlier],
        (old @requests.open)[held[earlier]],
        (old self).current_visit(earlier),
      )
    }

    invariant if done == 0 { out == old out }

    @commit(held[frame], edit out)
  }
}

// Makes `entry` the current one, once the frames that aren't in it have ended.
fn Page.move_to(edit self, entry: Size, leaving: [FrameId], edit out: List<Instruction>) {
  spec before = old self
  proved require entry < @history.size and @are_leaving(leaving, entry)

  claim commits(out) == commits(old out) and loaded_frames(out) == loaded_frames(old out)
  claim @history.position == entry
    and @history.size == before.history.size
    and @history.keeps_tracks(before.history, none)
  claim @keeps_reached(before, entry)
  claim every id in leaving { @frames.holds_nothing(id) }

  for done, frame in leaving {
    invariant commits(out) == commits(old out)
    invariant @has_history_of(before) and @keeps_reached(before, entry)
    invariant every id in leaving[..done] { @frames.holds_nothing(id) }

    prove every id, _ in @frames.by_id {
      if id != frame and @frames.is_within(id, frame) {
        not traversal.is_reached(before.history, before.frames, id, entry)
      }
    } by {
      traversal.below_is_not_reached(before.history, before.frames, @frames, id, frame, entry)
    }

    @end_inner_frames(frame, edit out)
  }

  prove every id, _ in @frames.by_id {
    traversal.is_reached(before.history, before.frames, id, entry)
  } by {
    traversal.rest_is_reached(before.history, before.frames, @frames, id, entry)
  }

  @history.go_to(entry)
  proof stay_recorded(@frames, before.history, @history, none)
}

fn Page.load(edit self, request: Request, edit out: List<Instruction>) {
  proved require @can_start(request)

  claim (old out).is_prefix_of(out)
  claim @is_loading(out, request)
  claim commits(out) == commits(old out)
  claim loaded_frames(out) == loaded_frames(old out) + [request.frame]

  ticket = @requests.start(request, edit out)
  out.push(:load(Load { ticket, frame: request.frame, url: request.url }))
}

// Ends the frames in a document that's being left, and their tickets. A `commit` has to follow.
fn Page.end_inner_frames(edit self, frame: FrameId, edit out: List<Instruction>) {
  proved require @frames.has(frame)

  claim commits(out) == commits(old out) and loaded_frames(out) == loaded_frames(old out)
  claim every id, _ in old @frames.by_id {
    @frames.has(id) == (id == frame or not (old @frames).is_within(id, frame))
  }

  claim @frames.holds_nothing(frame) and @has_remains_of(old self)

  // Most frames hold none, and a traversal would scan all its tickets once for each of them.
  if @frames.at(frame).children.is_empty() {
    prove every id, _ in @frames.by_id { id == frame or not @frames.is_within(id, frame) } by {
      below_has_gone(@frames, @frames, id, frame)
    }

    return
  }

  within = Set.of(@frames.subtree(frame))
  @requests.abort_where(request => request.frame != frame and within.has(request.frame), edit out)
  @frames.remove_below(frame)
}

fn Page.commit(edit self, ticket: Ticket, edit out: List<Instruction>) {
  proved require @requests.open.get(ticket) is some(request)
    and @frames.holds_nothing(request.frame)

  spec request_was = (old @requests.open)[ticket]
  claim commits(out) == commits(old out) + [@commit_of(ticket, request_was.frame)]
  claim loaded_frames(out) == loaded_frames(old out)
  claim not @is_open(ticket) and every other: Ticket {
    other == ticket or @requests.open.get(other) == (old @requests.open).get(other)
  }

  claim @frames.is_part_of(old @frames) and (old @frames).is_part_of(@frames)
  claim @frames.keeps_documents(old @frames, request_was.frame)

  claim (old out).is_prefix_of(out)
  claim tells_to_show(out, ticket, request_was, (old self).current_visit(request_was.frame))
  claim if request_was.purpose is :traversal(_) { @keeps_visits(old self, [request_was.frame]) }
  claim @has_recorded(old self, request_was)

  request = copy @requests.open[ticket]
  spec adds_entry = request.purpose is :new_entry
  @requests.finish(ticket)
  @frames.show_new_document(request.frame)
  if request.purpose is :new_entry | :replacement or request.recorded_url != request.url {
    document = @history.new_document()
    prove document != (old self).current_visit(request.frame).document
    @record(request.frame, request.purpose, Visit { document, url: request.url })
  }

  // The frame may have moved within the document while that was loading, so this isn't always the
  // address that was fetched.
  visit = @current_visit(request.frame)
  out.push(:commit(Commit { ticket, frame: request.frame, url: visit.url, state: visit.state }))
  spec recorded = self
  prove if adds_entry { @has_added_entry(old self) }
  @restore_scroll(request.frame, edit out)
  prove if adds_entry {
    @history.agrees_with(recorded.history, old @history.position)
  }

  prove if adds_entry { @has_added_entry(old self) }
}

fn Page.change_address(self, frame: FrameId, edit out: List<Instruction>) {
  proved require @frames.has(frame)

  visit = @current_visit(frame)
  out.push(:change_address(ChangeAddress { frame, url: visit.url, state: visit.state }))
}

// A visit that's shown for the first time gets no instruction, so that the engine can scroll to its
// fragment. It's at the top until the engine says otherwise.
fn Page.restore_scroll(edit self, frame: FrameId, edit out: List<Instruction>) {
  proved require @frames.has(frame)

  spec was = (old self).current_visit(frame)
  claim @current_visit(frame) == Visit { ..was, scroll: was.scroll else Scroll { x: 0, y: 0 } }
  claim (old out).is_prefix_of(out)
  claim tells_to_scroll(out, frame, was) and @keeps_visits(old self, [frame])
  claim if (old @history).has_just_begun(@frames.by_id[frame].track) {
    @history.agrees_with(old @history, @history.position - 1)
  }

  match @current_visit(frame).scroll {
    some(to) => out.push(:restore_scroll(RestoreScroll { frame, to }))
    none => @save_scroll(frame, Scroll { x: 0, y: 0 })
  }
}

fn Page.save_scroll(edit self, frame: FrameId, to: Scroll) {
  proved require @frames.has(frame)

  @overwrite(frame, Visit { ..@current_visit(frame), scroll: to })
}

fn Page.record(edit self, frame: FrameId, purpose: Purpose, take visit: Visit) {
  proved require @can_show(frame, visit.document) and @requests.admits(purpose)

  claim @current_visit(frame) == old visit
  claim @history.position == old @history.position + (if purpose is :new_entry { 1 } else { 0 })
  claim @history.size
    == if purpose is :new_entry | :replacement { @history.position + 1 } else { old @history.size }
  claim if purpose is :traversal(_) { @keeps_visits(old self, [frame]) }
  claim if purpose is :new_entry {
    @has_added_entry(old self) and @history.has_just_begun(@frames.by_id[frame].track)
  }

  if purpose is :new_entry | :replacement {
    @history.remove_forward_entries()
    proof stay_recorded(@frames, old @history, @history, none)
  }

  if purpose is not :new_entry { return @overwrite(frame, visit) }

  spec before = @history
  @history.add(@frames.at(frame).track, visit)
  proof stay_recorded(@frames, before, @history, none)
}

// Changes a frame's current visit, and leaves the list of entries alone.
fn Page.overwrite(edit self, frame: FrameId, take visit: Visit) {
  proved require @can_show(frame, visit.document)

  claim @current_visit(frame) == old visit
  claim @keeps_visits(old self, [frame])
  claim @has_relabeled(old self, frame, visit)
  claim if (old @history).has_just_begun(@frames.by_id[frame].track) {
    @history.agrees_with(old @history, @history.position - 1)
  }

  @history.set(@frames.at(frame).track, visit)
  proof stay_recorded(@frames, old @history, @history, none)
}

proof fn commits_end_inner_frames(before: Page, after: Page, out: [Instruction]) {
  require after.frames.is_part_of(before.frames), after.requests.follows(before.requests)
  require every to in commits(out) { after.has_committed(before, to) }

  claim after.commits_only_live(before, out)

  prove every to in commits(out) {
    every id, _ in before.frames.by_id {
      if id != to.frame and before.frames.is_within(id, to.frame) { not after.frames.has(id) }
    }
  } by {
    below_has_gone(before.frames, after.frames, id, to.frame)
  }
}

proof fn sets_out_by_advancing(before: Page, after: Page, entry: Size, out: [Instruction]) {
  require not before.is_traversing(), after.has_advanced(before, entry, out)

  claim after.has_set_out(before, entry, out)
}

// Setting out doesn't depend on which tickets were open.
proof fn sets_out_from_either(
  first: Page,
  second: Page,
  after: Page,
  entry: Size,
  out: [Instruction],
) {
  require second.has_page_of(first)

  claim if after.has_set_out(second, entry, out) { after.has_set_out(first, entry, out) }

  prove after.has_arrived(first, entry, out) == after.has_arrived(second, entry, out)
}

// Advancing doesn't depend on whether this response had been held yet.
proof fn advances_from_either(
  first: Page,
  second: Page,
  after: Page,
  ticket: Ticket,
  entry: Size,
  out: [Instruction],
) {
  require second.has_page_of(first)
  require first.requests.open.get(ticket) is some(request)
    and second.requests.open.get(ticket) == Request { ..request, stage: :held }
  require every other: Ticket {
    other == ticket or second.requests.open.get(other) == first.requests.open.get(other)
  }

  claim if after.has_advanced(second, entry, out) { after.has_advanced(first, entry, out) }

  prove every id, _ in first.frames.by_id {
    first.is_in_traversal(id) == second.is_in_traversal(id)
  }

  prove if after.has_arrived(second, entry, out) { after.has_arrived(first, entry, out) } by {
    unfold after.has_arrived(first, entry, out)
    unfold after.has_arrived(second, entry, out)
  }

  prove if second.has_responses_shown(entry, out) { first.has_responses_shown(entry, out) }

  unfold after.has_advanced(first, entry, out)
  unfold after.has_advanced(second, entry, out)
}
