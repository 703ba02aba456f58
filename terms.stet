// The terms that Page's claims are written in. None of this is built.

part of navhistory

spec fn Page.is_open(self, ticket: Ticket) -> Bool { @requests.open.has(ticket) }

// Whether every ticket that this frame had in `before` has ended.
spec fn Page.has_superseded(self, before: Page, frame: FrameId) -> Bool {
  every ticket, request in before.requests.open { request.frame != frame or not @is_open(ticket) }
}

spec fn Page.is_traversing(self) -> Bool {
  any _, request in @requests.open { request.purpose is :traversal(_) }
}

spec fn Page.is_waiting_to_traverse(self) -> Bool {
  any _, request in @requests.open {
    request.purpose is :traversal(_) and request.stage is not :held
  }
}

spec fn Page.has_no_forward_entries(self) -> Bool { @history.size == @history.position + 1 }

spec fn Page.has_history_of(self, before: Page) -> Bool { identical(@history, before.history) }

// Whether a link or a script has been taken up: a jump to a fragment has committed, and anything
// else is waiting to, with the history as it was.
spec fn Page.has_begun(self, before: Page, frame: FrameId, url: [u8]) -> Bool {
  if not before.frames.at(frame).is_empty
      and is_fragment_link(before.current_visit(frame).url, url) {
    @has_no_forward_entries()
  } else {
    @has_history_of(before) and any _, request in @requests.open {
      request.frame == frame and request.url == url and request.purpose is :new_entry | :replacement
    }
  }
}

// Whether these instructions load only frames whose documents differ between here and `entry`.
spec fn Page.needs_all_loads(self, out: [Instruction], entry: Size) -> Bool {
  every frame in loaded_frames(out) { traversal.differs(@history, @frames, frame, entry) }
}
