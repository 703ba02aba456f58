// The terms that only Page's private steps use, and the lemmas that they cite.

part of navhistory

spec fn Page.can_start(self, request: Request) -> Bool {
  can_serve(@history, @frames, request)
    and request.makes_sense()
    and not request.is_late_question()
    and @requests.admits(request.purpose)
    and every _, other in @requests.open {
      not clash(request, other) and not would_overrule(@frames, request, other)
    }
}

spec fn Page.is_safe_from_pages(self, request: Request) -> Bool {
  every _, other in @requests.open { not would_overrule(@frames, other, request) }
}

// Whether a ticket's response is held, and waits for no question and no other frame.
spec fn Page.can_commit_alone(self, ticket: Ticket) -> Bool {
  @requests.open.get(ticket) is some(request)
    and request.stage is :held
    and request.purpose is not :traversal(_)
    and every other, each in @requests.open { other == ticket or each.frame != request.frame }
}

// Whether all of a navigation's responses are held, and it has no question open.
spec fn Page.can_ask_late(self, request: Request) -> Bool {
  if not @requests.admits(request.purpose) or request.purpose is :first_document { return false }
  if request.purpose is :traversal(_) {
    return request.frame == main_frame
      and request.response is none
      and every _, part in @requests.open {
        if part.purpose is :traversal(_) {
          part.stage is :held and part.is_unprompted == request.is_unprompted
        }
      }
  }

  request.response is some(ticket)
    and @can_commit_alone(ticket)
    and @requests.open[ticket].frame == request.frame
    and @requests.open[ticket].purpose == request.purpose
    and @requests.open[ticket].is_unprompted == request.is_unprompted
}

spec fn Page.can_travel_to(self, entry: Size) -> Bool {
  @history.entries.has(entry) and @requests.admits(:traversal(entry))
}

// Whether a frame can be given a visit to this document. It has to hold no frames to get another.
spec fn Page.can_show(self, frame: FrameId, document: DocumentId) -> Bool {
  @frames.track_of(frame) is some(track)
    and @history.can_show(track, document)
    and (@history.document_at(track, @history.position) == document or @frames.holds_nothing(frame))
}

spec fn Page.are_leaving(self, frames: [FrameId], entry: Size) -> Bool {
  (every id in frames { @has_to_leave(id, entry) })
    and every id, _ in @frames.by_id { frames.has(id) or not @has_to_leave(id, entry) }
}

spec fn Page.is_waiting_to_traverse(self) -> Bool {
  any _, request in @requests.open {
    request.purpose is :traversal(_) and request.stage is not :held
  }
}

// Whether a traversal's ticket is for this frame, and can commit now.
spec fn Page.can_commit_in_traversal(self, ticket: Ticket, frame: FrameId) -> Bool {
  @requests.open.get(ticket) is some(request)
    and request.frame == frame
    and request.purpose is :traversal(_)
    and request.stage is :held
    and @frames.holds_nothing(frame)
}

// Whether the frames and tickets are those of `before`, less some frames and just their tickets.
spec fn Page.has_remains_of(self, before: Page) -> Bool {
  @frames.is_part_of(before.frames)
    and @frames.keeps_documents(before.frames, none)
    and (every ticket, request in @requests.open { before.requests.open.get(ticket) == request })
    and every ticket, request in before.requests.open {
      @is_open(ticket) == @frames.has(request.frame)
    }
}

// Whether the only frames that have gone since `before` are ones that aren't in `entry`.
spec fn Page.keeps_reached(self, before: Page, entry: Size) -> Bool {
  @has_remains_of(before) and every id, _ in before.frames.by_id {
    if traversal.is_reached(before.history, before.frames, id, entry) { @frames.has(id) }
  }
}

// Whether the position is as it was in `before`, and so are the hops, and the visits of all frames
// but these.
spec fn Page.keeps_visits(self, before: Page, changed: [FrameId]) -> Bool {
  @history.position == before.history.position
    and @history.has_entries_of(before.history)
    and @history.has_hops_of(before.history)
    and every id, _ in @frames.by_id {
      before.frames.has(id) and (changed.has(id) or @current_visit(id) == before.current_visit(id))
    }
}

// Whether each commit in `out` was already in `earlier`, or has been made since `before`.
spec fn Page.accounts_for_commits(
  self,
  before: Page,
  earlier: [Instruction],
  out: [Instruction],
) -> Bool {
  every to in commits(out) { commits(earlier).has(to) or @has_committed(before, to) }
}

// Whether each open ticket was open in `before`, or else is a load of this navigation.
spec fn Page.has_only_started(self, before: Page, navigation: Navigation) -> Bool {
  every ticket, request in @requests.open {
    before.requests.open.get(ticket) == request
      or (request.navigation() == navigation and request.stage is :loading)
  }
}

// Whether no ticket has begun since `before`, no frame has come or gone, and only these frames can
// have new documents.
spec fn Page.has_only_committed(self, before: Page, frames: [FrameId]) -> Bool {
  @requests.issued == before.requests.issued
    and @has_no_new_use(before)
    and (every ticket, request in @requests.open { before.requests.open.get(ticket) == request })
    and @frames.is_part_of(before.frames)
    and before.frames.is_part_of(@frames)
    and every id, frame in @frames.by_id {
      frames.has(id) or before.frames.has_document_of(id, frame)
    }
}

// A frame that has committed holds nothing, so all that was below it has gone, with its tickets.
proof fn commits_end_inner_frames(before: Page, after: Page, out: [Instruction]) {
  require after.frames.is_part_of(before.frames), after.requests.follows(before.requests)
  require every to in commits(out) { after.has_committed(before, to) }

  claim after.commits_only_live(before, out)

  prove every to in commits(out) {
    every id, _ in before.frames.by_id {
      if id != to.frame and before.frames.is_within(id, to.frame) { not after.frames.has(id) }
    }
  } by {
    below_has_gone(before.frames, after.frames, id, to.frame)
  }
}

// If commits take no work from the frames that remain, that's so in the whole tree of `before` too.
proof fn keeps_the_work_that_remains(before: Page, rest: Page, consent: Consent, made: [Commit]) {
  require rest.frames.is_part_of(before.frames), rest.frames.keeps_documents(before.frames, none)
  require every id, _ in rest.frames.by_id { rest.keeps_work_in(id, consent, made) }

  claim every id, _ in rest.frames.by_id { before.keeps_work_in(id, consent, made) }

  prove every id, _ in rest.frames.by_id {
    every to in made {
      if before.frames.is_within(id, to.frame) { rest.frames.is_within(id, to.frame) }
    }
  } by {
    stays_within(before.frames, rest.frames, id, to.frame)
  }
}

// For a traversal that has no tickets yet, advancing is setting out.
proof fn sets_out_by_advancing(
  before: Page,
  after: Page,
  entry: Size,
  navigation: Navigation,
  out: [Instruction],
) {
  require navigation.purpose == :traversal(entry)

  claim if not before.is_traversing() and after.has_advanced(before, entry, navigation, out) {
    after.has_set_out(before, entry, navigation, out)
  }
}

// Setting out doesn't depend on which tickets were open.
proof fn sets_out_from_either(
  first: Page,
  second: Page,
  after: Page,
  entry: Size,
  navigation: Navigation,
  out: [Instruction],
) {
  require second.has_page_of(first)

  claim if after.has_set_out(second, entry, navigation, out) {
    after.has_set_out(first, entry, navigation, out)
  }

  prove after.has_arrived(first, entry, out) == after.has_arrived(second, entry, out)
}

// Whether each load of this page's traversal is one of `other`'s too, though it may be held there.
spec fn Page.has_loads_in(self, other: Page) -> Bool {
  every ticket, request in @requests.open {
    if is_traversal_load(request) {
      other.requests.open.get(ticket) is some(same)
        and is_traversal_load(same)
        and as_held(same, false) == as_held(request, false)
    }
  }
}

// Advancing doesn't depend on whether a response had been held yet, or a question had been closed.
proof fn advances_from_either(
  first: Page,
  second: Page,
  after: Page,
  entry: Size,
  navigation: Navigation,
  out: [Instruction],
) {
  require second.has_page_of(first), second.requests.issued == first.requests.issued
  require first.has_loads_in(second), second.has_loads_in(first)

  claim if after.has_advanced(second, entry, navigation, out) {
    after.has_advanced(first, entry, navigation, out)
  }

  prove every id, _ in first.frames.by_id {
    first.is_in_traversal(id) == second.is_in_traversal(id)
  }

  prove if after.has_arrived(second, entry, out) { after.has_arrived(first, entry, out) } by {
    unfold after.has_arrived(first, entry, out)
    unfold after.has_arrived(second, entry, out)
  }

  prove if second.has_responses_shown(entry, out) { first.has_responses_shown(entry, out) }

  unfold after.has_advanced(first, entry, navigation, out)
  unfold after.has_advanced(second, entry, navigation, out)
}

// None of the user's navigations is in or below a frame that's loading unprompted, or for the first
// time.
proof fn is_alone_unless_users(page: Page, ticket: Ticket) {
  require page.can_commit_alone(ticket)

  spec load = page.requests.open[ticket]
  claim every _, other in page.requests.open {
    if other.is_users() and page.frames.is_within(other.frame, load.frame) { load.is_users() }
  }

  prove every _, other in page.requests.open {
    if load.purpose is :first_document and page.frames.is_within(other.frame, load.frame) {
      other.frame == load.frame
    }
  } by {
    below_has_gone(page.frames, page.frames, other.frame, load.frame)
  }
}

proof fn remains_add_up(first: Page, second: Page, third: Page) {
  require second.has_remains_of(first), third.has_remains_of(second)

  claim third.has_remains_of(first)
}

// A frame that remains needs a load just if it did before.
proof fn needs_the_same_loads(before: Page, rest: Page, entry: Size) {
  require rest.frames.is_part_of(before.frames), rest.frames.keeps_documents(before.frames, none)
  require rest.history.keeps_tracks(before.history, none)
  require rest.history.position == before.history.position

  claim every id, _ in rest.frames.by_id {
    traversal.needs_load(rest.history, rest.frames, id, entry)
      == traversal.needs_load(before.history, before.frames, id, entry)
  }
}
