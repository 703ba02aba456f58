// The terms that the exports' claims are written in. None of this is built.

part of navhistory

// ## Frames and the history

// Whether a request's frame and entry exist. Only an empty frame can have a first load.
spec fn can_serve(history: History, frames: Frames, request: Request) -> Bool {
  frames.by_id.get(request.frame) is some(frame) and match request.purpose {
    :first_document => frame.is_empty
    :traversal(entry) => history.entries.has(entry)
    :new_entry | :replacement | :reload => true
  }
}

spec fn Page.has_document(self, frame: FrameId) -> Bool {
  @frames.by_id.get(frame)?.is_empty == false
}

spec fn Page.shows_error_page(self, frame: FrameId) -> Bool {
  @frames.by_id.get(frame)?.is_error_page == true
}

// Whether a frame shows the very document of its current visit.
spec fn Page.owns_visit(self, frame: FrameId) -> Bool {
  @has_document(frame) and not @shows_error_page(frame)
}

spec fn Page.visit_in(self, frame: FrameId, entry: Size) -> Visit {
  require @frames.has(frame)

  @history.visit(@frames.by_id[frame].track, entry)
}

spec fn Page.has_history_of(self, before: Page) -> Bool { identical(@history, before.history) }

pub spec fn Page.has_page_of(self, before: Page) -> Bool {
  @has_history_of(before) and identical(@frames, before.frames)
}

spec fn Page.has_no_forward_entries(self) -> Bool { @history.end == @history.position + 1 }

// Whether there's a new last entry after the one that was current, and the way back is as it was,
// less the entries that the limit leaves no room for.
spec fn Page.has_added_entry(self, before: Page) -> Bool {
  @history.position == before.history.position + 1
    and @has_no_forward_entries()
    and @history.shows_the_same_up_to(before.history, before.history.position)
    and @length() == min(before.position() + 2, before.limit else before.position() + 2)
}

// Whether a frame's current visit is now this one, and the history has no other change.
spec fn Page.has_relabeled(self, before: Page, frame: FrameId, visit: Visit) -> Bool {
  if not @frames.has(frame) or not before.frames.has(frame) { return false }
  track = @frames.by_id[frame].track
  @history.position == before.history.position
    and @history.has_entries_of(before.history)
    and @history.keeps_tracks(before.history, track)
    and @history.keeps_frames(before.history, none)
    and every entry: Size {
      @visit_in(frame, entry)
        == if before.history.is_same_visit(track, before.history.position, entry) {
          visit
        } else {
          before.visit_in(frame, entry)
        }
    }
}

// ## Tickets

spec fn Page.is_open(self, ticket: Ticket) -> Bool { @requests.open.has(ticket) }

pub spec fn Page.is_at(self, ticket: Ticket, stage: Stage) -> Bool {
  @requests.open.get(ticket)?.stage == stage
}

pub spec fn Page.is_over(self, ticket: Ticket) -> Bool {
  Int(ticket) <= @requests.issued and not @is_open(ticket)
}

pub spec fn Page.is_link(self, ticket: Ticket) -> Bool {
  @requests.open.get(ticket)?.purpose is some(:new_entry | :replacement)
}

// Whether every ticket that this frame had in `before` has ended.
spec fn Page.has_superseded(self, before: Page, frame: FrameId) -> Bool {
  every ticket, request in before.requests.open { request.frame != frame or not @is_open(ticket) }
}

// Whether a frame of `before` has gone, and all its tickets have ended.
spec fn Page.has_ended(self, before: Page, frame: FrameId) -> Bool {
  not @frames.has(frame) and @has_superseded(before, frame)
}

// Whether the reply loads this request, under a ticket that's open.
spec fn Page.is_loading(self, out: [Instruction], request: Request) -> Bool {
  any ticket, other in @requests.open {
    other == request and out.has(:load(Load { ticket, frame: request.frame, url: request.url }))
  }
}

// ## Who may begin a navigation

spec fn Page.may_navigate(self, frame: FrameId) -> Bool {
  @frames.has(frame) and not (@has_document(frame) and @is_being_left(frame))
}

spec fn Page.may_push(self, frame: FrameId) -> Bool {
  @owns_visit(frame) and not @is_being_left(frame)
}

spec fn Page.reaches(self, delta: Int) -> Bool {
  0 <= @history.index_of(@heading()) + delta < @length()
}

// The entry that going by `delta` leads to, if the history reaches that far.
spec fn Page.entry_after(self, delta: Int) -> Size {
  if not @reaches(delta) { return @heading() }
  @history.entries.at(@history.index_of(@heading()) + delta)
}

// The number that the library knows an entry by, which no drop changes.
pub spec fn Page.number_at(self, index: Int) -> Int {
  require 0 <= index < @length()

  @history.entries.at(index)
}

spec fn Page.button_skips(self, index: Size) -> Bool {
  index < @length() and @history.is_skipped(@heading(), @history.entries.at(index))
}

spec fn Page.user_is_navigating(self) -> Bool {
  any _, request in @requests.open { request.is_users() }
}

spec fn Page.user_is_traversing(self) -> Bool {
  any _, request in @requests.open { request.is_users() and request.purpose is :traversal(_) }
}

spec fn Page.user_navigates_in(self, frame: FrameId) -> Bool {
  any _, request in @requests.open { request.is_users() and request.frame == frame }
}

// Whether a load in this frame would end one of the user's navigations, as it begins or commits.
spec fn Page.load_overrules(self, frame: FrameId) -> Bool {
  if not @has_document(frame) { return @user_navigates_in(frame) }
  @user_is_traversing() or any _, request in @requests.open {
    request.is_users() and @frames.is_within(request.frame, frame)
  }
}

spec fn Page.script_overrules(self, frame: FrameId, url: [u8]) -> Bool {
  if @owns_visit(frame) and is_fragment_link(@current_visit(frame).url, url) {
    @user_is_traversing() or @user_navigates_in(frame)
  } else {
    @load_overrules(frame)
  }
}

spec fn Page.go_overrules(self, delta: Int) -> Bool {
  delta > 0 or (delta < 0 and @user_is_navigating())
}

// Whether `first` is unprompted, and would end `second`, which is the user's, by committing.
spec fn would_overrule(frames: Frames, first: Request, second: Request) -> Bool {
  first.is_unprompted and second.is_users() and frames.is_within(second.frame, first.frame)
}

spec fn Page.is_users_ticket(self, ticket: Ticket) -> Bool {
  @requests.open.get(ticket) is some(request) and request.is_users()
}

// Whether each ticket that was the user's in `before` is still open, and unchanged.
spec fn Page.keeps_users_tickets(self, before: Page) -> Bool {
  every ticket, request in before.requests.open {
    if request.is_users() { @requests.open.get(ticket) == request }
  }
}

// ## Beginning a navigation

// Whether a link or a script has been taken up: a jump to a fragment has committed, and anything
// else is waiting to, with the page as it was.
spec fn Page.has_begun(
  self,
  before: Page,
  frame: FrameId,
  url: [u8],
  handling: Handling,
  is_unprompted: Bool,
  out: [Instruction],
) -> Bool {
  if not before.frames.has(frame) or not @frames.has(frame) { return false }
  was = before.current_visit(frame)
  adds_entry = handling is :push and url != was.url
  if before.owns_visit(frame) and is_fragment_link(was.url, url) {
    @has_no_forward_entries()
      and (if adds_entry {
        @has_added_entry(before)
      } else {
        @history.position == before.history.position
      })
      and @has_marked_hops(before, frame, is_unprompted)
      and @has_made_room(before, frame, is_unprompted)
      and not (adds_entry and @used.has(frame))
      and out.last() == :change_address(ChangeAddress { frame, url, state: [] })
      and @current_visit(frame) == Visit { document: was.document, url, scroll: was.scroll }
  } else {
    purpose: Purpose = if adds_entry { :new_entry } else { :replacement }
    @has_departed(before, Request { frame, purpose, url, is_unprompted }, out)
  }
}

// Whether a request has begun by asking, if anyone has to be asked, or else by going ahead.
spec fn Page.has_departed(self, before: Page, request: Request, out: [Instruction]) -> Bool {
  if any id, _ in before.frames.by_id { before.has_to_ask(request, id) } {
    @has_asked(before, request, out)
  } else {
    @has_gone_ahead(before, request, out)
  }
}

// Whether this frame's document wants to be asked, and the request would leave it.
spec fn Page.has_to_ask(self, request: Request, id: FrameId) -> Bool {
  @frames.by_id.get(id)?.asks_before_leaving == true and @would_take(request, id)
}

spec fn Page.would_take(self, request: Request, id: FrameId) -> Bool {
  if request.purpose is :traversal(entry) {
    any root, _ in @frames.by_id { @has_to_leave(root, entry) and @frames.is_within(id, root) }
  } else {
    @frames.is_within(id, request.frame)
  }
}

// Whether the reply loads nothing, and ends by asking just those who have to be asked.
spec fn Page.has_asked(self, before: Page, request: Request, out: [Instruction]) -> Bool {
  @has_page_of(before)
    and loaded_frames(out).is_empty()
    and out.last() is some(:ask_before_leaving(question))
    and @has_opened(before, question, request, is_late: false)
    and (every id in question.frames { before.has_to_ask(request, id) })
    and every id, _ in before.frames.by_id {
      question.frames.has(id) or not before.has_to_ask(request, id)
    }
}

// Whether a question has a new ticket for this request, and is about the documents that its frames
// show now.
spec fn Page.has_opened(
  self,
  before: Page,
  question: Question,
  request: Request,
  is_late: Bool,
) -> Bool {
  Int(question.ticket) > before.requests.issued
    and @requests.open.get(question.ticket) is some(asking)
    and asking == Request { ..request, stage: :asking, consent: asking.consent }
    and asking.consent.is_late == is_late
    and asking.consent.is_about(before.frames, question.frames)
}

spec fn Page.has_gone_ahead(self, before: Page, request: Request, out: [Instruction]) -> Bool {
  if request.purpose is :traversal(entry) {
    @has_set_out(before, entry, request.navigation(), out)
  } else {
    @has_started(before, request, out)
  }
}

// Whether the reply ends by loading this request under a new ticket, with the page as it was.
spec fn Page.has_started(self, before: Page, request: Request, out: [Instruction]) -> Bool {
  @has_page_of(before)
    and out.last() is some(:load(load))
    and load.frame == request.frame
    and load.url == request.url
    and Int(load.ticket) > before.requests.issued
    and @requests.open.get(load.ticket) == request
}

// Whether each frame has the document and the wish to be asked that it had in `before`, unless the
// reply commits another in it.
spec fn Page.keeps_wishes(self, before: Page, out: [Instruction]) -> Bool {
  every id, frame in @frames.by_id {
    before.frames.has_document_of(id, frame) or any to in commits(out) { to.frame == id }
  }
}

// ## Asking late

spec fn Page.lacks_yes(self, request: Request, consent: Consent, id: FrameId) -> Bool {
  @has_to_ask(request, id) and not consent.covers(@frames, id)
}

spec fn Page.has_to_ask_late(self, request: Request, consent: Consent) -> Bool {
  any id, _ in @frames.by_id { @lacks_yes(request, consent, id) }
}

// Whether a ticket's navigation has a yes for all that it would take now, or is asking for one.
pub spec fn Page.is_cleared(self, ticket: Ticket) -> Bool {
  @requests.open.get(ticket) is some(request)
    and not request.consent.is_late
    and not @has_to_ask_late(request, request.consent.value)
}

// Whether the reply ends by asking just those who lack a yes, with the page as it was.
spec fn Page.has_asked_late(
  self,
  before: Page,
  request: Request,
  consent: Consent,
  out: [Instruction],
) -> Bool {
  @has_page_of(before)
    and out.last() is some(:ask_before_leaving(question))
    and @has_opened(before, question, request, is_late: true)
    and (every id in question.frames { before.lacks_yes(request, consent, id) })
    and every id, _ in before.frames.by_id {
      question.frames.has(id) or not before.lacks_yes(request, consent, id)
    }
}

spec fn Page.has_no_new_question(self, before: Page) -> Bool {
  every ticket, request in @requests.open { request.stage is not :asking or before.is_open(ticket) }
}

// Whether these commits leave this frame's document alone, if it wants to be asked and has no yes.
spec fn Page.keeps_work_in(self, id: FrameId, consent: Consent, made: [Commit]) -> Bool {
  @frames.by_id.get(id)?.asks_before_leaving != true
    or consent.covers(@frames, id)
    or every to in made { not @frames.is_within(id, to.frame) }
}

// ## Committing

// Whether the reply commits just this response, which isn't a traversal's, and the history has it.
spec fn Page.has_shown(
  self,
  before: Page,
  ticket: Ticket,
  load: Request,
  out: [Instruction],
) -> Bool {
  not @is_open(ticket)
    and @has_recorded(before, load)
    and tells_to_show(out, ticket, load, before.current_visit(load.frame))
    and commits(out) == [@commit_of(ticket, load.frame)]
}

// Whether a response that has just arrived is held or shown as an error page just if it is one.
spec fn Page.has_noted(
  self,
  before: Page,
  ticket: Ticket,
  is_error_page: Bool,
  out: [Instruction],
) -> Bool {
  load = before.requests.at_stage(ticket, :loading) else return true
  (not @is_open(ticket) or @requests.open.get(ticket) == as_held(load, is_error_page))
    and every to in commits(out) {
      to.ticket != ticket or @shows_error_page(to.frame) == is_error_page
    }
}

// Whether each commit in the reply is for a ticket that was open in `before` and past any question,
// at the address that it fetched. That ticket has now ended, along with all the frames below its
// own and all their tickets.
spec fn Page.commits_only_live(self, before: Page, out: [Instruction]) -> Bool {
  every to in commits(out) {
    @has_committed(before, to) and every id, _ in before.frames.by_id {
      if id != to.frame and before.frames.is_within(id, to.frame) { @has_ended(before, id) }
    }
  }
}

spec fn Page.has_committed(self, before: Page, to: Commit) -> Bool {
  before.requests.open.get(to.ticket) is some(request)
    and request.frame == to.frame
    and request.stage is not :asking
    and is_same_resource(to.url, request.url)
    and not @is_open(to.ticket)
    and @frames.holds_nothing(to.frame)
    and @frames.by_id.get(to.frame)?.response == to.ticket
    and (request.stage is :loading or @shows_error_page(to.frame) == request.is_error_page)
}

// A commit of this ticket, with the address and state of the frame's current visit.
spec fn Page.commit_of(self, ticket: Ticket, frame: FrameId) -> Commit {
  require @frames.has(frame)

  visit = @current_visit(frame)
  Commit { ticket, frame, url: visit.url, state: visit.state }
}

// Whether a load is for a visit that's in the history, and has ended at that visit's address.
spec fn is_return(request: Request) -> Bool {
  request.purpose is not :new_entry | :replacement and request.recorded_url == request.url
}

// What a return makes of a visit. A script may have changed its address since the load began.
spec fn as_fetched(visit: Visit, request: Request) -> Visit {
  if is_same_resource(visit.url, request.url) { return visit }
  Visit { ..visit, url: request.url, state: [] }
}

// A visit that had no scroll position is at the top, unless an error page stands in for it.
spec fn Page.scroll_once_shown(self, frame: FrameId, visit: Visit) -> Scroll? {
  if visit.scroll is none and not @shows_error_page(frame) { return Scroll { x: 0, y: 0 } }
  visit.scroll
}

// Whether the history has taken in a response. Only a new entry moves the position, and only a new
// navigation or a redirect gives the visit another document.
spec fn Page.has_recorded(self, before: Page, request: Request) -> Bool {
  if not @has_document(request.frame) or not before.frames.has(request.frame) { return false }
  visit = @current_visit(request.frame)
  was = before.current_visit(request.frame)
  @history.position == before.history.position + (if request.purpose is :new_entry { 1 } else { 0 })
    and @history.end
      == (if request.purpose is :new_entry | :replacement {
        @history.position + 1
      } else {
        before.history.end
      })
    and (request.purpose is not :new_entry or @has_added_entry(before))
    and @has_marked_hops(before, request.frame, request.is_unprompted)
    and @has_made_room(before, request.frame, request.is_unprompted)
    and not @used.has(request.frame)
    and if is_return(request) {
      visit == Visit { ..as_fetched(was, request), scroll: @scroll_once_shown(request.frame, was) }
    } else {
      visit.url == request.url
        and visit.state.is_empty()
        and visit.document != was.document
        and (visit.scroll is none) == @shows_error_page(request.frame)
    }
}

// Whether the reply shows `visit` again, or else the address that the request was redirected to.
spec fn tells_to_show(out: [Instruction], ticket: Ticket, request: Request, visit: Visit) -> Bool {
  frame = request.frame
  if not is_return(request) {
    return out.has(:commit(Commit { ticket, frame, url: request.url, state: [] }))
  }

  shown = as_fetched(visit, request)
  out.has(:commit(Commit { ticket, frame, url: shown.url, state: shown.state }))
    and tells_to_scroll(out, frame, visit)
}

spec fn tells_to_move(out: [Instruction], frame: FrameId, visit: Visit) -> Bool {
  out.has(:change_address(ChangeAddress { frame, url: visit.url, state: visit.state }))
    and tells_to_scroll(out, frame, visit)
}

spec fn tells_to_scroll(out: [Instruction], frame: FrameId, visit: Visit) -> Bool {
  if visit.scroll is some(to) {
    out.has(:restore_scroll(RestoreScroll { frame, to }))
  } else {
    true
  }
}

// ## Hops

spec fn Page.would_leave_hop(self, frame: FrameId, is_unprompted: Bool) -> Bool {
  is_unprompted and not @used.has(frame)
}

// Whether the hops behind the page are as they were. If this frame has added an entry, the one that
// it left is a hop just if that was unprompted and the frame didn't count as used.
spec fn Page.has_marked_hops(self, before: Page, frame: FrameId, is_unprompted: Bool) -> Bool {
  leaves_hop = before.would_leave_hop(frame, is_unprompted)
  every entry: Size {
    if entry < @history.position and @history.entries.has(entry) {
      before.history.entries.has(entry)
        and @history.is_hop(entry) == before.history.becomes_hop(entry, leaves_hop)
    }
  }
}

// Whether any entry that went to make room for this frame's new one was the right one. The entry
// that the frame left can go only if it's a hop.
spec fn Page.has_made_room(self, before: Page, frame: FrameId, is_unprompted: Bool) -> Bool {
  left = before.history.position
  if @history.position == left { return true }
  leaves_hop = before.would_leave_hop(frame, is_unprompted)
  before.history.makes_room_in_order(@history.entries, leaves_hop)
    and (leaves_hop or @history.entries.has(left))
}

spec fn Page.has_no_new_use(self, before: Page) -> Bool {
  every id in @used { before.used.has(id) }
}

// Whether a request can take the page past its current entry only by leaving a hop, if no frame
// counts as used.
spec fn Page.cannot_trap(self, request: Request) -> Bool {
  match request.purpose {
    :first_document => true
    :traversal(entry) => entry <= @history.position
    :new_entry | :replacement | :reload => request.is_unprompted
  }
}

// Whether the user has done nothing but go back and answer questions, as far as the page remembers.
// It's so whenever Back or Forward has just arrived.
pub spec fn Page.is_left_alone(self) -> Bool {
  (every id: FrameId { not @used.has(id) })
    and every _, request in @requests.open { @cannot_trap(request) }
}

// Whether a page that was left alone still is, and has put only hops between itself and where it
// was.
pub spec fn Page.sets_no_trap(self, before: Page) -> Bool {
  if not before.is_left_alone() { return true }
  @is_left_alone() and every entry: Size {
    if entry < @history.position and @history.is_stop(entry) {
      entry < before.history.position and before.history.is_stop(entry)
    }
  }
}

// ## Going back and forward

spec fn Page.is_traversing(self) -> Bool {
  any _, request in @requests.open { request.purpose is :traversal(_) }
}

spec fn is_traversal_load(request: Request) -> Bool {
  request.purpose is :traversal(_) and request.stage is not :asking
}

// Whether a traversal has a load or a response for this frame.
spec fn Page.is_in_traversal(self, frame: FrameId) -> Bool {
  any _, request in @requests.open { request.frame == frame and is_traversal_load(request) }
}

spec fn Page.has_to_leave(self, frame: FrameId, entry: Size) -> Bool {
  traversal.has_to_leave(@history, @frames, frame, entry)
}

// Whether Back or Forward is on its way to replace this frame's document, or one above it.
spec fn Page.is_being_left(self, frame: FrameId) -> Bool {
  @requests.destination() is some(entry) and any root, _ in @frames.by_id {
    @has_to_leave(root, entry) and @frames.is_within(frame, root)
  }
}

// Whether these instructions load only frames whose documents differ between here and `entry`, and
// empty ones whose addresses do.
spec fn Page.needs_all_loads(self, out: [Instruction], entry: Size) -> Bool {
  every frame in loaded_frames(out) { traversal.needs_load(@history, @frames, frame, entry) }
}

// Whether each traversal's ticket that's new since `before` has this navigation's entry and owner,
// and its consent too, unless it's a question. With no navigation, there are no such tickets.
spec fn Page.travels_only_for(self, before: Page, navigation: Navigation?) -> Bool {
  every ticket, request in @requests.open {
    if request.purpose is :traversal(_) and not before.is_open(ticket) {
      navigation is some(own)
        and request.purpose == own.purpose
        and request.is_unprompted == own.is_unprompted
        and (request.stage is :asking or request.consent == own.consent)
    }
  }
}

// Whether a traversal to `entry` has begun, which is the user's and has no yes from an earlier one.
spec fn Page.has_sent_user_to(self, before: Page, entry: Size, out: [Instruction]) -> Bool {
  navigation = Navigation { purpose: :traversal(entry) }
  @has_departed(before, before.return_to(main_frame, entry, navigation), out)
    and every _, request in @requests.open {
      if request.purpose is :traversal(_) {
        request.is_users() and (request.stage is :asking or request.consent.value == Consent {})
      }
    }
}

// Whether a traversal that had no loads has started all that it needs, or arrived if it needs none.
spec fn Page.has_set_out(
  self,
  before: Page,
  entry: Size,
  navigation: Navigation,
  out: [Instruction],
) -> Bool {
  opaque
  if every id, _ in before.frames.by_id { not before.has_to_leave(id, entry) } {
    return @has_arrived(before, entry, out)
  }

  @has_page_of(before) and every id, _ in before.frames.by_id {
    if before.has_to_leave(id, entry) { @is_loading(out, before.return_to(id, entry, navigation)) }
  }
}

// Whether a traversal has started the loads that it lacked. If it lacked none, it has arrived,
// unless it had to ask first.
spec fn Page.has_advanced(
  self,
  before: Page,
  entry: Size,
  navigation: Navigation,
  out: [Instruction],
) -> Bool {
  opaque
  if every id, _ in before.frames.by_id {
    before.is_in_traversal(id) or not before.has_to_leave(id, entry)
  } {
    whole = before.return_to(main_frame, entry, navigation)
    if before.has_to_ask_late(whole, navigation.consent.value) {
      return @has_asked_late(before, whole, navigation.consent.value, out)
    }

    return @has_arrived(before, entry, out) and before.has_responses_shown(entry, out)
  }

  @has_page_of(before) and every id, _ in before.frames.by_id {
    if before.has_to_leave(id, entry) and not before.is_in_traversal(id) {
      @is_loading(out, before.return_to(id, entry, navigation))
    }
  }
}

// Whether the page is at `entry`, and the reply has each frame show what the history has for it
// there.
spec fn Page.has_arrived(self, before: Page, entry: Size, out: [Instruction]) -> Bool {
  opaque
  @history.position == entry
    and @history.has_entries_of(before.history)
    and @history.has_hops_of(before.history)
    and @is_left_alone()
    and (every id, _ in before.frames.by_id {
      if traversal.has_to_move(before.history, before.frames, id, entry) {
        tells_to_move(out, id, before.visit_in(id, entry))
      }
    })
    and (every id, _ in before.frames.by_id {
      if traversal.has_to_refill(before.history, before.frames, id, entry) {
        @is_loading(out, before.return_to(id, entry, Navigation { purpose: :first_document }))
      }
    })
}

// Whether the reply commits the traversal's response in each frame that has to leave its document.
spec fn Page.has_responses_shown(self, entry: Size, out: [Instruction]) -> Bool {
  every ticket, request in @requests.open {
    if is_traversal_load(request) and @has_to_leave(request.frame, entry) {
      tells_to_show(out, ticket, request, @visit_in(request.frame, entry))
    }
  }
}
