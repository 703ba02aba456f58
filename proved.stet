// Rules about several calls in a row, for any Page. Each function plays the engine, and is proved
// to return true. Nothing calls them.

import ./core/address { Address }
import ./core/instructions { FrameId, Instruction, Ticket }
import ./core/track { Scroll }
import ./navhistory { Handling, Page }

// **No stale page.** Once a second link is clicked, the first one's response does nothing, even if
// the second has since failed or committed.
pub fn superseded_link_is_ignored(
  take page: Page,
  frame: FrameId,
  first: [u8],
  second: [u8],
  second_fails: Bool,
) -> ProofOnly<Bool> {
  claim if succeeds { result }

  stale = last_ticket(page.link_clicked(frame, first)) else return proof_only(true)
  reply = page.link_clicked(frame, second)
  prove page.is_over(stale)
  if last_ticket(reply) is some(ticket) {
    _ = if second_fails { page.load_failed(ticket) } else { page.response_arrived(ticket) }
  }

  spec before = page
  out = page.response_arrived(stale)
  proof_only(out.is_empty() and identical(page, before))
}

// **No old future.** A link that gets through leaves no forward entry, after its question if it has
// one, and after any number of redirects.
pub fn link_leaves_no_forward_entry(
  take page: Page,
  frame: FrameId,
  url: [u8],
  redirects: [Address],
) -> Bool {
  claim if succeeds { result }

  out = page.link_clicked(frame, url)
  if load_link(edit page, out, redirects) is some(ticket) { _ = page.response_arrived(ticket) }
  page.length() == page.position() + 1
}

// **No lost place.** If that link fails in the end, the history and the frames are as they were.
pub fn failed_link_changes_nothing(
  take page: Page,
  frame: FrameId,
  url: [u8],
  redirects: [Address],
) -> ProofOnly<Bool> {
  claim if succeeds { result }

  spec before = page
  out = page.link_clicked(frame, url)
  ticket = load_link(edit page, out, redirects) else return proof_only(true)
  _ = page.load_failed(ticket)
  proof_only(page.has_page_of(before))
}

// **No lost work.** After a no, not even a later yes or a response on that ticket leaves.
pub fn refusal_is_final(take page: Page, ticket: Ticket) -> ProofOnly<Bool> {
  proved require page.is_at(ticket, :asking)

  claim result

  spec before = page
  _ = page.answered(ticket, false)
  after_yes = page.answered(ticket, true)
  after_response = page.response_arrived(ticket)
  proof_only(after_yes.is_empty() and after_response.is_empty() and page.has_page_of(before))
}

// All that an engine can report while its user only presses Back and answers questions.
pub type Report =
  | back_pressed
  | answered(Ticket, Bool)
  | navigated(FrameId, Address, Handling)
  | pushed(FrameId, Address, List<u8>)
  | relabeled(FrameId, Address, List<u8>)
  | reloaded(FrameId)
  | went(Int)
  | created(FrameId, List<u8>, Address)
  | removed(FrameId)
  | scrolled(FrameId, Scroll)
  | set_asks(FrameId, Bool)
  | redirected(Ticket, Address)
  | responded(Ticket)
  | got_error_page(Ticket)
  | failed(Ticket)
  | limited(Int)

// **No trap.** Every Back or Forward leaves the page alone as it arrives. From then on, the Back
// button only ever leads to entries before that one, and a press goes where it leads.
pub fn back_keeps_going_back(take page: Page, reports: [Report]) -> ProofOnly<Bool> {
  proved require page.is_left_alone()

  claim result

  spec landing = page.number_at(page.position())
  spec arrived = page
  for report in reports {
    invariant page.sets_no_trap(arrived)

    tell(edit page, report) catch _ {}
  }

  target = page.button_target(:back) else return proof_only(true)
  proof_only(page.number_at(target) < landing)
}

fn tell(edit page: Page, report: Report) {
  claim page.sets_no_trap(old page)

  match report {
    :back_pressed => _ = page.button_pressed(:back)
    :answered(ticket, may_leave) => _ = page.answered(ticket, may_leave)
    :navigated(frame, url, handling) => _ = page.script_navigated_unprompted(frame, url, handling)
    :pushed(frame, url, state) => _ = page.state_pushed_unprompted(frame, url, state)
    :relabeled(frame, url, state) => page.state_replaced(frame, url, state)
    :reloaded(frame) => _ = page.reload_unprompted(frame)
    :went(delta) => _ = page.go_unprompted(delta)
    :created(parent, name, url) => _ = page.frame_created(parent, name, url)
    :removed(frame) => _ = page.frame_removed(frame)
    :scrolled(frame, to) => page.scrolled(frame, to)
    :set_asks(frame, asks) => page.set_asks_before_leaving(frame, asks)
    :redirected(ticket, url) => _ = page.redirected(ticket, url)
    :responded(ticket) => _ = page.response_arrived(ticket)
    :got_error_page(ticket) => _ = page.error_page_arrived(ticket)
    :failed(ticket) => _ = page.load_failed(ticket)
    :limited(limit) => page.set_limit(limit)
  }
}

// Says yes to a link's question and follows its redirects. Returns the ticket of its last load.
fn load_link(edit page: Page, reply: [Instruction], redirects: [Address]) -> Ticket? {
  proved require if last_ticket(reply) is some(first) {
    page.is_link(first)
      and page.is_cleared(first)
      and page.is_at(first, if reply.last() is some(:load(_)) { :loading } else { :asking })
  }

  claim page.has_page_of(old page) and (result is none) == (last_ticket(reply) is none)
  claim if result is some(last) {
    page.is_link(last) and page.is_cleared(last) and page.is_at(last, :loading)
  }

  var ticket = try last_ticket(reply)
  if reply.last() is some(:ask_before_leaving(_)) {
    ticket = try last_ticket(page.answered(ticket, true))
  }

  for address in redirects {
    invariant page.is_link(ticket) and page.is_at(ticket, :loading) and page.has_page_of(old page)
    invariant page.is_cleared(ticket)

    ticket = try last_ticket(page.redirected(ticket, address))
  }

  ticket
}

fn last_ticket(reply: [Instruction]) -> Ticket? {
  match try reply.last() {
    :load(load) => load.ticket
    :ask_before_leaving(question) => question.ticket
    else => none
  }
}
