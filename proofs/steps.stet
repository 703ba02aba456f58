// The terms that only Page's private steps use, and the lemmas that they cite.

part of navhistory

spec fn Page.can_start(self, request: Request) -> Bool {
  can_serve(@history, @frames, request)
    and @requests.admits(request.purpose)
    and every _, other in @requests.open { not clash(request, other) }
}

spec fn Page.can_travel_to(self, entry: Size) -> Bool {
  entry < @history.size and @requests.admits(:traversal(entry))
}

// Whether a frame can be given a visit to this document. It has to hold no frames to get another.
spec fn Page.can_show(self, frame: FrameId, document: DocumentId) -> Bool {
  @frames.track_of(frame) is some(track)
    and @history.can_show(track, document)
    and (@history.document_at(track, @history.position) == document or @frames.holds_nothing(frame))
}

spec fn Page.are_leaving(self, frames: [FrameId], entry: Size) -> Bool {
  (every id in frames { @has_to_leave(id, entry) })
    and every id, _ in @frames.by_id { frames.has(id) or not @has_to_leave(id, entry) }
}

spec fn Page.is_waiting_to_traverse(self) -> Bool {
  any _, request in @requests.open {
    request.purpose is :traversal(_) and request.stage is not :held
  }
}

// Whether a traversal's ticket is for this frame, and can commit now.
spec fn Page.holds(self, ticket: Ticket, frame: FrameId) -> Bool {
  @requests.open.get(ticket) is some(request)
    and request.frame == frame
    and request.purpose is :traversal(_)
    and request.stage is :held
    and @frames.holds_nothing(frame)
}

// Whether the frames and tickets are those of `before`, less some frames and just their tickets.
spec fn Page.has_remains_of(self, before: Page) -> Bool {
  @frames.is_part_of(before.frames)
    and @frames.keeps_documents(before.frames, none)
    and (every ticket, request in @requests.open { before.requests.open.get(ticket) == request })
    and every ticket, request in before.requests.open {
      @is_open(ticket) == @frames.has(request.frame)
    }
}

// Whether the only frames that have gone since `before` are ones that aren't in `entry`.
spec fn Page.keeps_reached(self, before: Page, entry: Size) -> Bool {
  @has_remains_of(before) and every id, _ in before.frames.by_id {
    if traversal.is_reached(before.history, before.frames, id, entry) { @frames.has(id) }
  }
}

// Whether the position is as it was in `before`, and so are the visits of all frames but these.
spec fn Page.keeps_visits(self, before: Page, changed: [FrameId]) -> Bool {
  @history.position == before.history.position
    and @history.size == before.history.size
    and every id, _ in @frames.by_id {
      before.frames.has(id) and (changed.has(id) or @current_visit(id) == before.current_visit(id))
    }
}

// Whether each commit in `out` was already in `earlier`, or has been made since `before`.
spec fn Page.accounts_for_commits(
  self,
  before: Page,
  earlier: [Instruction],
  out: [Instruction],
) -> Bool {
  every to in commits(out) { commits(earlier).has(to) or @has_committed(before, to) }
}

// Whether each open ticket was open in `before`, or else has this purpose.
spec fn Page.has_only_started(self, before: Page, purpose: Purpose) -> Bool {
  every ticket, request in @requests.open {
    before.requests.open.get(ticket) == request or request.purpose == purpose
  }
}

// Whether no ticket has begun since `before`, no frame has come or gone, and only these frames can
// have new documents.
spec fn Page.has_only_committed(self, before: Page, frames: [FrameId]) -> Bool {
  @requests.issued == before.requests.issued
    and (every ticket, request in @requests.open { before.requests.open.get(ticket) == request })
    and @frames.is_part_of(before.frames)
    and before.frames.is_part_of(@frames)
    and every id, frame in @frames.by_id {
      frames.has(id) or before.frames.has_document_of(id, frame)
    }
}

// A frame that has committed holds nothing, so all that was below it has gone, with its tickets.
proof fn commits_end_inner_frames(before: Page, after: Page, out: [Instruction]) {
  require after.frames.is_part_of(before.frames), after.requests.follows(before.requests)
  require every to in commits(out) { after.has_committed(before, to) }

  claim after.commits_only_live(before, out)

  prove every to in commits(out) {
    every id, _ in before.frames.by_id {
      if id != to.frame and before.frames.is_within(id, to.frame) { not after.frames.has(id) }
    }
  } by {
    below_has_gone(before.frames, after.frames, id, to.frame)
  }
}

// For a traversal that has no tickets yet, advancing is setting out.
proof fn sets_out_by_advancing(before: Page, after: Page, entry: Size, out: [Instruction]) {
  require not before.is_traversing(), after.has_advanced(before, entry, out)

  claim after.has_set_out(before, entry, out)
}

// Setting out doesn't depend on which tickets were open.
proof fn sets_out_from_either(
  first: Page,
  second: Page,
  after: Page,
  entry: Size,
  out: [Instruction],
) {
  require second.has_page_of(first)

  claim if after.has_set_out(second, entry, out) { after.has_set_out(first, entry, out) }

  prove after.has_arrived(first, entry, out) == after.has_arrived(second, entry, out)
}

// Advancing doesn't depend on whether this response had been held yet.
proof fn advances_from_either(
  first: Page,
  second: Page,
  after: Page,
  ticket: Ticket,
  entry: Size,
  out: [Instruction],
) {
  require second.has_page_of(first)
  require first.requests.open.get(ticket) is some(request)
    and second.requests.open.get(ticket) == Request { ..request, stage: :held }
  require every other: Ticket {
    other == ticket or second.requests.open.get(other) == first.requests.open.get(other)
  }

  claim if after.has_advanced(second, entry, out) { after.has_advanced(first, entry, out) }

  prove every id, _ in first.frames.by_id {
    first.is_in_traversal(id) == second.is_in_traversal(id)
  }

  prove if after.has_arrived(second, entry, out) { after.has_arrived(first, entry, out) } by {
    unfold after.has_arrived(first, entry, out)
    unfold after.has_arrived(second, entry, out)
  }

  prove if second.has_responses_shown(entry, out) { first.has_responses_shown(entry, out) }

  unfold after.has_advanced(first, entry, out)
  unfold after.has_advanced(second, entry, out)
}
