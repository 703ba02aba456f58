// The steps of a navigation, from asking and loading to the commit.

part of navhistory

// Whether a navigation to `url` only jumps to a fragment of the frame's document.
fn Page.is_jump(self, frame: FrameId, url: [u8]) -> Bool {
  proved require @frames.has(frame)

  live = @frames.at(frame)
  not live.is_empty and not live.is_error_page and is_fragment_link(@current_visit(frame).url, url)
}

// The entry that the page is on its way to, or else the current one.
fn Page.heading(self) -> Size {
  claim if @is_traversing() {
    any _, request in @requests.open { request.purpose == :traversal(result) }
  } else {
    result == @history.position
  }

  @requests.destination() else @history.position
}

fn Page.current_visit(self, frame: FrameId) -> read Visit {
  proved require @frames.has(frame)

  claim result == @visit_in(frame, @history.position)

  @history.current(@frames.at(frame).track)
}

// A navigation's request for what a frame shows in an entry.
fn Page.return_to(self, frame: FrameId, entry: Size, take navigation: Navigation) -> Request {
  proved require @frames.has(frame)

  claim result.frame == frame and result.navigation() == old navigation and result.stage is :loading
  claim result.url == @visit_in(frame, entry).url and result.recorded_url == result.url

  Navigation { purpose, is_unprompted, consent } = take navigation
  url = @history.visit(@frames.at(frame).track, entry).url
  Request { frame, purpose, url, is_unprompted, recorded_url: url, consent }
}

fn Page.first_load(self, frame: FrameId) -> Request {
  proved require @frames.has(frame)

  claim result.frame == frame
    and result.navigation() == Navigation { purpose: :first_document }
    and result.url == @current_visit(frame).url

  @return_to(frame, @history.position, Navigation { purpose: :first_document })
}

fn Page.abort_traversal(edit self, edit out: List<Instruction>) {
  claim every ticket, request in old @requests.open {
    if request.purpose is :traversal(_) {
      not @is_open(ticket)
    } else {
      @requests.open.get(ticket) == request
    }
  }

  @requests.abort_where(request => request.purpose is :traversal(_), edit out)
}

fn Page.navigate(
  edit self,
  frame: FrameId,
  url: [u8],
  handling: Handling,
  is_unprompted: Bool,
  edit out: List<Instruction>,
) {
  proved require @frames.has(frame) and out.is_empty()
  proved require not (is_unprompted and @script_overrules(frame, url))
  proved require @has_document(frame) or not is_unprompted

  claim if is_unprompted { @keeps_users_tickets(old self) and @sets_no_trap(old self) }
  claim @travels_only_for(old self, none)
  claim commits(out).is_empty() and identical(@frames, old @frames)
  claim @has_superseded(old self, frame)
    and @has_begun(old self, frame, url, handling, is_unprompted, out)

  @abort_traversal(edit out)
  current = copy @current_visit(frame)
  replaces = handling is :replace or url == current.url
  purpose: Purpose = if replaces { :replacement } else { :new_entry }
  if @is_jump(frame, url) {
    @requests.abort_where(request => request.frame == frame, edit out)
    visit = Visit { document: current.document, url, scroll: current.scroll }
    @record(frame, purpose, visit, is_unprompted)
    @change_address(frame, edit out)
  } else {
    @depart_alone(Request { frame, purpose, url, is_unprompted }, edit out)
  }
}

// Begins a link's, a script's or a reload's navigation of one frame.
fn Page.depart_alone(edit self, request: Request, edit out: List<Instruction>) {
  proved require @can_start(request) and request.stage is :loading and loaded_frames(out).is_empty()
  proved require request.purpose is :new_entry | :replacement | :reload

  claim commits(out) == commits(old out) and @has_page_of(old self)
  claim @has_departed(old self, request, out) and @has_superseded(old self, request.frame)
  claim if request.is_unprompted { @keeps_users_tickets(old self) }
  claim if (old self).cannot_trap(request) { @sets_no_trap(old self) }
  claim @travels_only_for(old self, none)

  if not request.is_unprompted { @abort_unprompted_above(request.frame, edit out) }
  @depart(request, [request.frame], edit out)
}

// Begins a navigation that would leave the documents of these frames.
fn Page.depart(edit self, request: Request, leaving: [FrameId], edit out: List<Instruction>) {
  proved require @can_start(request) and request.stage is :loading and loaded_frames(out).is_empty()
  proved require @is_safe_from_pages(request)
  proved require match request.purpose {
    :traversal(entry) => not @is_traversing() and @are_leaving(leaving, entry)
    :first_document => false
    else => leaving == [request.frame]
  }

  claim commits(out) == commits(old out) and @frames.keeps_documents(old @frames, none)
  claim @has_departed(old self, request, out)
  claim if request.purpose is not :traversal(_) { @has_superseded(old self, request.frame) }
  claim if request.is_unprompted { @keeps_users_tickets(old self) }
  claim if (old self).cannot_trap(request) { @sets_no_trap(old self) }
  claim @travels_only_for(old self, request.navigation())

  frames = @frames.to_ask(leaving)
  if frames.is_empty() { return @proceed(request, edit out) }

  prove @frames.has(frames[0]) and @has_to_ask(request, frames[0])
  consent = Consent.about(@frames, frames, is_late: false)
  ticket =
    @requests.start(Request { ..request, stage: :asking, consent: Frozen.of(consent) }, edit out)
  out.push(:ask_before_leaving(Question { ticket, frames }))
}

// Any of those would end the user's navigation in this frame, by replacing a document above it.
fn Page.abort_unprompted_above(edit self, frame: FrameId, edit out: List<Instruction>) {
  proved require @frames.has(frame)

  claim commits(out) == commits(old out) and loaded_frames(out) == loaded_frames(old out)
  claim @requests.issued == old @requests.issued
  claim every ticket, other in @requests.open { (old @requests.open).get(ticket) == other }
  claim every ticket, other in old @requests.open {
    @is_open(ticket) == not (other.is_unprompted and @frames.is_within(frame, other.frame))
  }

  // Usually there are none, which saves a walk up the tree.
  if not @requests.open.any((_, request) => request.is_unprompted) { return }

  above = @frames.with_ancestors([frame])
  @requests.abort_where(request => request.is_unprompted and above.has(request.frame), edit out)
}

// Asks about these frames' documents, while the navigation's responses stay held.
fn Page.ask_late(edit self, request: Request, frames: [FrameId], edit out: List<Instruction>) {
  proved require can_serve(@history, @frames, request) and @can_ask_late(request)
  proved require every id in frames { @frames.has(id) }

  claim commits(out) == commits(old out) and loaded_frames(out) == loaded_frames(old out)
  claim every ticket, other in old @requests.open { @requests.open.get(ticket) == other }
  claim if @cannot_trap(request) { @sets_no_trap(old self) }
  claim @travels_only_for(old self, request.navigation())
  claim out.last() is some(:ask_before_leaving(question))
    and question.frames == frames
    and @has_opened(old self, question, request, is_late: true)

  consent = Consent.about(@frames, frames, is_late: true)
  ticket = @requests.add(Request { ..request, stage: :asking, consent: Frozen.of(consent) })
  out.push(:ask_before_leaving(Question { ticket, frames }))
}

// After a no, aborts the rest of that navigation, and any other that would take a document that was
// asked about. Only first loads go on beside a traversal, and those take nothing.
fn Page.stay(edit self, question: Request, edit out: List<Instruction>) {
  proved require out.is_empty()

  claim only_aborts(out) and commits(out).is_empty() and loaded_frames(out).is_empty()
  claim @requests.issued == old @requests.issued
  claim every ticket, other in @requests.open { (old @requests.open).get(ticket) == other }
  claim every ticket, other in old @requests.open {
    @is_open(ticket)
      == not (other.is_same_navigation(question)
        or question.consent.is_at_stake(@frames, other.frame))
  }

  at_stake = question.consent.frames_at_stake(@frames)
  @requests.abort_where(
    other => other.is_same_navigation(question) or at_stake.has(other.frame),
    edit out,
  )
}

fn Page.proceed(edit self, request: Request, edit out: List<Instruction>) {
  proved require @can_start(request) and @is_safe_from_pages(request)
  proved require request.stage is :loading
    and (request.purpose is not :traversal(_) or not @is_traversing())

  claim @has_gone_ahead(old self, request, out)
  claim if request.is_unprompted { @keeps_users_tickets(old self) }
  claim if (old self).cannot_trap(request) { @sets_no_trap(old self) }
  claim @travels_only_for(old self, request.navigation())

  if request.purpose is :traversal(entry) {
    @advance_traversal(entry, request.navigation(), edit out)
    proof sets_out_by_advancing(old self, self, entry, request.navigation(), out)
  } else {
    @load(request, edit out)
  }
}

fn Page.load(edit self, request: Request, edit out: List<Instruction>) {
  proved require @can_start(request) and @is_safe_from_pages(request)

  claim (old out).is_prefix_of(out)
  claim @is_loading(out, request)
  claim every ticket, other in @requests.open {
    other == request or (old @requests.open).get(ticket) == other
  }

  claim every ticket, other in old @requests.open {
    other.frame == request.frame or @requests.open.get(ticket) == other
  }

  claim commits(out) == commits(old out)
  claim loaded_frames(out) == loaded_frames(old out) + [request.frame]

  ticket = @requests.start(request, edit out)
  out.push(:load(Load { ticket, frame: request.frame, url: request.url }))
}

fn Page.receive(edit self, ticket: Ticket, is_error_page: Bool) -> List<Instruction> {
  // **No stale page.**
  claim if not (old self).is_at(ticket, :loading) {
    result.is_empty() and identical(self, old self)
  }

  claim @commits_only_live(old self, result)
  claim not @is_at(ticket, :loading) and @has_noted(old self, ticket, is_error_page, result)

  // **No old future.**
  spec arrived = (old @requests).at_stage(ticket, :loading)
  claim if arrived?.purpose is some(:new_entry | :replacement) and not @is_open(ticket) {
    @has_no_forward_entries()
  }

  // Unless it's part of a traversal, a response commits at once, or else is held for a question
  // about the documents that lack a yes.
  claim if arrived is some(load) and load.purpose is not :traversal(_) {
    if (old self).has_to_ask_late(load, load.consent.value) {
      @has_asked_late(
        old self,
        Request { ..as_held(load, is_error_page), response: ticket },
        load.consent.value,
        result,
      )
        and commits(result).is_empty()
        and loaded_frames(result).is_empty()
    } else {
      @has_shown(old self, ticket, load, result) and @has_no_new_question(old self)
    }
  }

  // **No lost work.**
  claim @keeps_wishes(old self, result)
  claim @travels_only_for(old self, (old @requests).loading_traversal())
  claim if arrived is some(load) {
    every id, _ in old @frames.by_id {
      (old self).keeps_work_in(id, load.consent.value, commits(result))
    }
  }

  claim if arrived is some(load) and load.consent.is_late { @has_no_new_question(old self) }

  // **No needless reload.**
  claim if (old @requests.open).get(ticket)?.purpose is some(:traversal(entry)) {
    (old self).needs_all_loads(result, entry)
  }

  // **Back means back.** The last response of a traversal lets it go on.
  claim if arrived is some(load) and load.purpose is :traversal(entry) {
    if every other, part in old @requests.open {
      other == ticket or part.purpose is not :traversal(_) or part.stage is :held
    } {
      @has_advanced(old self, entry, load.navigation(), result)
    }
  }

  // **No lost place.** One frame's response changes nothing while another's may still fail.
  claim if (old @requests.open).get(ticket)?.purpose is some(:traversal(_)) {
    every other, part in old @requests.open {
      if other != ticket and part.purpose is :traversal(_) and part.stage is :loading {
        @has_history_of(old self)
      }
    }
  }

  // **No overruling.**
  claim if not (old self).is_users_ticket(ticket) { @keeps_users_tickets(old self) }

  // **No trap.**
  claim @sets_no_trap(old self)

  request = @requests.at_stage(ticket, :loading) else return []

  var out = List<Instruction>()
  @requests.hold(ticket, is_error_page)
  spec holding = self
  prove request.is_users() or @keeps_users_tickets(old self)
  if request.purpose is :traversal(entry) {
    prove request.is_users() or not (old self).user_is_navigating()
    @advance_traversal(entry, request.navigation(), edit out)
    proof advances_from_either(old self, holding, self, entry, request.navigation(), out)
  } else {
    prove @is_users_ticket(ticket) == request.is_users()
    @show_or_ask(ticket, edit out)
  }

  proof commits_end_inner_frames(old self, self, out)
  out
}

// Commits a response that isn't part of a traversal, unless there are documents to ask about first.
fn Page.show_or_ask(edit self, ticket: Ticket, edit out: List<Instruction>) {
  proved require @can_commit_alone(ticket) and out.is_empty()

  spec held = (old @requests.open)[ticket]
  claim if (old self).has_to_ask_late(held, held.consent.value) {
    @has_asked_late(old self, Request { ..held, response: ticket }, held.consent.value, out)
      and commits(out).is_empty()
      and @requests.open.get(ticket) == held
  } else {
    @has_shown(old self, ticket, held, out) and @has_no_new_question(old self)
  }

  claim if not (old self).is_users_ticket(ticket) { @keeps_users_tickets(old self) }
  claim @sets_no_trap(old self)
  claim @travels_only_for(old self, none)
  claim every to in commits(out) { @has_committed(old self, to) }
  claim loaded_frames(out).is_empty()
    and @frames.is_part_of(old @frames)
    and @keeps_wishes(old self, out)

  request = @requests.open[ticket]
  frames = request.consent.still_to_ask(@frames, [request.frame])
  if frames.is_empty() { return @show(ticket, edit out) }

  prove @frames.has(frames[0]) and @lacks_yes(request, request.consent.value, frames[0])
  proof if request.purpose is :first_document {
    below_has_gone(@frames, @frames, frames[0], request.frame)
  }

  @ask_late(Request { ..request, response: ticket }, frames, edit out)
}

fn Page.show(edit self, ticket: Ticket, edit out: List<Instruction>) {
  proved require @can_commit_alone(ticket) and out.is_empty()

  claim @has_shown(old self, ticket, (old @requests.open)[ticket], out)
  claim if not (old self).is_users_ticket(ticket) { @keeps_users_tickets(old self) }
  claim @sets_no_trap(old self)
  claim @travels_only_for(old self, none)
  claim every to in commits(out) { @has_committed(old self, to) }
  claim loaded_frames(out).is_empty() and @has_no_new_question(old self)
  claim @frames.is_part_of(old @frames) and @keeps_wishes(old self, out)

  proof is_alone_unless_users(self, ticket)
  @end_inner_frames(@requests.open[ticket].frame, edit out)
  prove @sets_no_trap(old self)
  spec emptied = self
  @commit(ticket, edit out)
  prove if emptied.is_left_alone() { @is_left_alone() }
  prove @sets_no_trap(emptied)
}

// Ends the frames in a document that's being left, and their tickets. A `commit` has to follow.
fn Page.end_inner_frames(edit self, frame: FrameId, edit out: List<Instruction>) {
  proved require @frames.has(frame)

  claim commits(out) == commits(old out) and loaded_frames(out) == loaded_frames(old out)
  claim every id, _ in old @frames.by_id {
    @frames.has(id) == (id == frame or not (old @frames).is_within(id, frame))
  }

  claim @frames.holds_nothing(frame) and @has_remains_of(old self)
  claim @has_no_new_use(old self) and @used.has(frame) == (old @used).has(frame)

  // Most frames hold none, and a traversal would scan all its tickets once for each of them.
  if @frames.at(frame).children.is_empty() {
    prove every id, _ in @frames.by_id { id == frame or not @frames.is_within(id, frame) } by {
      below_has_gone(@frames, @frames, id, frame)
    }

    return
  }

  var below = Set.of(@frames.subtree(frame))
  below.swap_remove(frame)
  @requests.abort_where(request => below.has(request.frame), edit out)
  @frames.remove_below(frame)
  @used.remove_all(below)
  proof nesting_is_kept(old @frames, @frames)
}

fn Page.commit(edit self, ticket: Ticket, edit out: List<Instruction>) {
  proved require @requests.open.get(ticket) is some(request)
    and @frames.holds_nothing(request.frame)
  proved require every _, question in @requests.open { question.response != ticket }

  spec request_was = (old @requests.open)[ticket]
  claim commits(out) == commits(old out) + [@commit_of(ticket, request_was.frame)]
  claim is_same_resource(@current_visit(request_was.frame).url, request_was.url)
  claim loaded_frames(out) == loaded_frames(old out)
  claim not @is_open(ticket) and every other: Ticket {
    other == ticket or @requests.open.get(other) == (old @requests.open).get(other)
  }

  claim @frames.is_part_of(old @frames) and (old @frames).is_part_of(@frames)
  claim @frames.keeps_documents(old @frames, request_was.frame)
  claim @frames.by_id.get(request_was.frame)?.response == ticket
    and @shows_error_page(request_was.frame) == request_was.is_error_page

  claim (old out).is_prefix_of(out)
  claim tells_to_show(out, ticket, request_was, (old self).current_visit(request_was.frame))
  claim if request_was.purpose is :traversal(_) { @keeps_visits(old self, [request_was.frame]) }
  claim @has_recorded(old self, request_was) and @has_no_new_use(old self)

  request = copy @requests.open[ticket]
  spec adds_entry = request.purpose is :new_entry
  @requests.finish(ticket)
  @frames.show_new_document(request.frame, ticket, request.is_error_page)
  proof nesting_is_kept(old @frames, @frames)
  if request.purpose is :new_entry | :replacement or request.recorded_url != request.url {
    document = @history.new_document()
    prove document != (old self).current_visit(request.frame).document
    spec unrecorded = @history
    @record(
      request.frame,
      request.purpose,
      Visit { document, url: request.url },
      request.is_unprompted,
    )

    proof if adds_entry {
      entries_stay_the_same(old @history, unrecorded, @history, old @history.position)
    }
  } else if not is_same_resource(@current_visit(request.frame).url, request.url) {
    // A script changed the address during a reload, but the response is for the one before.
    @overwrite(request.frame, Visit {
      ..@current_visit(request.frame),
      url: request.url,
      state: [],
    })
  }

  // This comes after the entry is added, since that depends on whether the old document was used.
  @used.swap_remove(request.frame)
  visit = @current_visit(request.frame)
  out.push(:commit(Commit { ticket, frame: request.frame, url: visit.url, state: visit.state }))
  spec recorded = self
  prove if adds_entry { @has_added_entry(old self) }
  @restore_scroll(request.frame, edit out)
  proof if adds_entry {
    entries_stay_the_same(old @history, recorded.history, @history, old @history.position)
  }

  prove if adds_entry { @has_added_entry(old self) }
}

fn Page.change_address(self, frame: FrameId, edit out: List<Instruction>) {
  // **No stuck error page.** It's never moved to another visit's address in place of a load.
  proved require @frames.has(frame) and not @shows_error_page(frame)

  visit = @current_visit(frame)
  out.push(:change_address(ChangeAddress { frame, url: visit.url, state: visit.state }))
}

// A visit that's shown for the first time gets no instruction, so that the engine can scroll to its
// fragment. It's at the top until the engine says otherwise. An error page doesn't count as showing
// it.
fn Page.restore_scroll(edit self, frame: FrameId, edit out: List<Instruction>) {
  proved require @frames.has(frame)

  spec was = (old self).current_visit(frame)
  claim @current_visit(frame) == Visit { ..was, scroll: @scroll_once_shown(frame, was) }
  claim (old out).is_prefix_of(out)
  claim commits(out) == commits(old out) and loaded_frames(out) == loaded_frames(old out)
  claim tells_to_scroll(out, frame, was) and @keeps_visits(old self, [frame])
  claim if (old @history).has_just_begun(@frames.by_id[frame].track) {
    @history.shows_the_same_up_to(old @history, @history.position - 1)
  }

  match @current_visit(frame).scroll {
    some(to) => out.push(:restore_scroll(RestoreScroll { frame, to }))
    none => if not @frames.at(frame).is_error_page { @save_scroll(frame, Scroll { x: 0, y: 0 }) }
  }
}

fn Page.save_scroll(edit self, frame: FrameId, to: Scroll) {
  proved require @frames.has(frame)

  @overwrite(frame, Visit { ..@current_visit(frame), scroll: to })
}

fn Page.record(
  edit self,
  frame: FrameId,
  purpose: Purpose,
  take visit: Visit,
  is_unprompted: Bool,
) {
  proved require @can_show(frame, visit.document) and @requests.admits(purpose)

  claim @current_visit(frame) == old visit
  claim @history.position == old @history.position + (if purpose is :new_entry { 1 } else { 0 })
  claim @history.end
    == if purpose is :new_entry | :replacement { @history.position + 1 } else { old @history.end }
  claim if purpose is :traversal(_) { @keeps_visits(old self, [frame]) }
  claim @has_marked_hops(old self, frame, is_unprompted)
  claim @has_made_room(old self, frame, is_unprompted)
  claim every id: FrameId {
    @used.has(id) == ((old @used).has(id) and not (id == frame and purpose is :new_entry))
  }

  claim if purpose is :new_entry {
    @has_added_entry(old self) and @history.has_just_begun(@frames.by_id[frame].track)
  }

  if purpose is :new_entry | :replacement {
    @history.remove_forward_entries()
    proof outlast_a_drop(@frames, old @history, @history)
  }

  if purpose is not :new_entry { return @overwrite(frame, visit) }

  spec before = @history
  was_used = @used.swap_remove(frame)
  leaves_hop = is_unprompted and not was_used
  @history.add(@frames.at(frame).track, visit, leaves_hop)
  proof stay_recorded(@frames, before, @history, none)
  spec added = @history
  proof entries_stay_the_same(old @history, before, added, old @history.position)
  if @limit is some(limit) {
    @history.make_room(limit)
    proof outlast_a_drop(@frames, added, @history)
    proof entries_stay_the_same(old @history, added, @history, old @history.position)
  }

  proof room_is_made_in_order(old @history, added, @history, leaves_hop)
}

// Changes a frame's current visit, and leaves the list of entries alone.
fn Page.overwrite(edit self, frame: FrameId, take visit: Visit) {
  proved require @can_show(frame, visit.document)

  claim @current_visit(frame) == old visit
  claim @keeps_visits(old self, [frame])
  claim @has_relabeled(old self, frame, visit)
  claim if (old @history).has_just_begun(@frames.by_id[frame].track) {
    @history.shows_the_same_up_to(old @history, @history.position - 1)
  }

  @history.set(@frames.at(frame).track, visit)
  proof stay_recorded(@frames, old @history, @history, none)
}
