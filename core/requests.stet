// The navigations that are under way. A report from the engine counts only while its ticket is
// here.

import ./address { Address }
import ./consent { Consent }
import ./instructions { FrameId, Instruction, Ticket, commits, loaded_frames, only_aborts }

pub type Purpose =
  // Adds an entry after the current one.
  | new_entry
  // Takes the place of the frame's current visit, and removes the forward entries.
  | replacement
  // Loads the frame's current visit again.
  | reload
  // Gives an empty frame a document, within the current entry.
  | first_document
  // Part of going back or forward to this entry. The parts commit together or not at all.
  | traversal(Size)

pub type Stage =
  // Nothing loads or commits until the question is answered. A traversal asks as the main frame.
  | asking
  | loading
  // The response has arrived, and is waiting for the other parts of its traversal, or an answer.
  | held

pub data Request {
  frame: FrameId,
  purpose: Purpose,
  url: Address,
  stage: Stage = :loading,
  is_error_page: Bool = false,  // It's known once the response is held.
  is_unprompted: Bool = false,  // Whether a page began it with no click or key.

  // For a return to a visit that's in the history, the address that it had. A load that ends at any
  // other address is a new document, which mustn't get that visit's frames.
  recorded_url: Address? = none,

  // For a question, what a yes would give. For a load, what had been given when it began. It's
  // behind a pointer, since a traversal's loads share it, and an abort moves requests.
  consent: Frozen<Consent> = Frozen.of(Consent {}),

  // For a late question that isn't a traversal's, the ticket whose response is held for it.
  response: Ticket? = none,
}

// What a request hands on to the next ones of its navigation.
pub data Navigation {
  purpose: Purpose,
  is_unprompted: Bool = false,
  consent: Frozen<Consent> = Frozen.of(Consent {}),
}

pub fn Request.navigation(self) -> Navigation {
  claim result.purpose == @purpose and result.is_unprompted == @is_unprompted
  claim result.consent == @consent

  Navigation { purpose: @purpose, is_unprompted: @is_unprompted, consent: @consent }
}

// A frame's first load is nobody's.
pub fn Request.is_users(self) -> Bool { not @is_unprompted and @purpose is not :first_document }

// Whether two requests that are open together belong to one navigation.
pub fn Request.is_same_navigation(self, other: Request) -> Bool {
  @frame == other.frame or (@purpose is :traversal(_) and other.purpose is :traversal(_))
}

// A first load is nobody's, and takes no document, so it never asks. A late yes commits a single
// frame's response, so only a traversal can have loads that carry one.
pub spec fn Request.makes_sense(self) -> Bool {
  if @purpose is :first_document and (@is_unprompted or @stage is :asking) { return false }
  if @purpose is :traversal(_) { return @response is none }
  if @consent.is_late { @stage is :asking and @response is not none } else { @response is none }
}

pub spec fn Request.is_late_question(self) -> Bool { @stage is :asking and @consent.is_late }

pub type Requests {
  pub readonly open: Map<Ticket, Request> = Map(),
  pub readonly issued: Int = 0,  // The tickets so far are numbered from 1 to this.
}
  claim every ticket, _ in @open { Int(ticket) <= @issued }

  // **No stale page.** A frame has one navigation at a time, and a closed ticket stays closed.
  claim every a, first in @open {
    every b, second in @open {
      a == b or first.frame != second.frame or go_together(first, second)
    }
  }

  claim every _, request in @open { request.makes_sense() }

  // A late question never outlasts its response.
  claim every _, question in @open { @has_response_of(question) }

  // Only frames' first loads go on during a traversal, so nothing can remove the entry it's going
  // to.
  claim every _, request in @open { @admits(request.purpose) }

  // A traversal's requests agree with one another.
  claim every a, first in @open {
    every b, second in @open { a == b or not clash(first, second) }
  }

  claim every method { @follows(old self) }

pub fn Requests.new() -> Requests { Requests {} }

// Whether every ticket that had been closed in `before` is still closed, and each that's still open
// stands for the same request. All that can happen to one is that its response is held.
pub spec fn Requests.follows(self, before: Requests) -> Bool {
  @issued >= before.issued and every ticket, request in @open {
    match before.open.get(ticket) {
      some(was) =>
        request == was or (was.stage is :loading and request == as_held(was, request.is_error_page))
      none => Int(ticket) > before.issued
    }
  }
}

pub spec fn as_held(request: Request, is_error_page: Bool) -> Request {
  Request { ..request, stage: :held, is_error_page }
}

// Whether a request with this purpose can be open beside these.
pub spec fn Requests.admits(self, purpose: Purpose) -> Bool {
  every _, request in @open {
    if purpose is :traversal(_) or request.purpose is :traversal(_) {
      purpose == request.purpose or purpose is :first_document or request.purpose is :first_document
    }
  }
}

// Whether two requests of a traversal can't be open together. They all have one owner, and those
// that are loading have one consent. A question has nothing beside it but responses that wait for
// it.
pub spec fn clash(a: Request, b: Request) -> Bool {
  if a.purpose is not :traversal(_) or b.purpose is not :traversal(_) { return false }
  a.is_unprompted != b.is_unprompted
    or (a.stage is :loading and b.stage is :loading and a.consent != b.consent)
    or ((a.stage is :asking or b.stage is :asking) and not go_together(a, b))
}

// Whether one is a late question, and the other a response that's held until it's answered.
spec fn go_together(a: Request, b: Request) -> Bool { waits_for(a, b) or waits_for(b, a) }

pub spec fn waits_for(response: Request, question: Request) -> Bool {
  response.stage is :held
    and question.stage is :asking
    and question.consent.is_late
    and response.purpose == question.purpose
}

pub spec fn Requests.has_response_of(self, question: Request) -> Bool {
  ticket = question.response else return true
  @open.get(ticket) is some(response)
    and waits_for(response, question)
    and response.frame == question.frame
    and response.is_unprompted == question.is_unprompted
}

// The entry that the page is going back or forward to, if it is.
pub fn Requests.destination(self) -> Size? {
  claim match result {
    some(entry) => any _, request in @open { request.purpose == :traversal(entry) }
    none => every _, request in @open { request.purpose is not :traversal(_) }
  }

  for _, request in @open {
    if request.purpose is :traversal(entry) { return entry }
  }

  none
}

// The Back or Forward that's waiting for a load, if there is one. A held response won't do in place
// of that load, since it may be from before a late yes.
pub fn Requests.loading_traversal(self) -> Navigation? {
  claim (result is not none) == any _, request in @open {
    request.purpose is :traversal(_) and request.stage is :loading
  }

  claim every _, request in @open {
    if request.purpose is :traversal(_) and request.stage is :loading {
      result == request.navigation()
    }
  }

  for _, request in @open {
    if request.purpose is :traversal(_) and request.stage is :loading {
      return request.navigation()
    }
  }

  none
}

// Returns the ticket of each frame in the traversal, or none if any of them is still waiting.
pub fn Requests.held_traversal(self) -> Map<FrameId, Ticket>? {
  claim (result is none) == any _, request in @open {
    request.purpose is :traversal(_) and request.stage is not :held
  }

  claim if result is some(tickets) and not tickets.is_empty() {
    any _, request in @open { request.purpose is :traversal(_) }
  }

  claim if result is some(tickets) {
    every frame, ticket in tickets {
      @open.get(ticket) is some(request)
        and request.frame == frame
        and request.purpose is :traversal(_)
    }
  }

  claim if result is some(tickets) {
    every ticket, request in @open {
      if request.purpose is :traversal(_) { tickets.get(request.frame) == ticket }
    }
  }

  var held = Map<FrameId, Ticket>()
  for ticket, request in @open {
    if request.purpose is not :traversal(_) { continue }
    if request.stage is not :held { return none }
    held[request.frame] = ticket
  }

  held
}

// Returns a ticket's request, if it's open and at this stage.
pub fn Requests.at_stage(self, ticket: Ticket, stage: Stage) -> Request? {
  claim result == if @open.get(ticket)?.stage == stage { @open.get(ticket) } else { none }

  request = try @open.get(ticket)
  if request.stage == stage { request } else { none }
}

pub fn Requests.hold(edit self, ticket: Ticket, is_error_page: Bool) {
  proved require @open.get(ticket)?.stage == :loading

  edit request = @open[ticket]
  request.stage = :held
  request.is_error_page = is_error_page
}

// Starts a request, which supersedes whatever its frame was waiting for.
pub fn Requests.start(edit self, take request: Request, edit out: List<Instruction>) -> Ticket {
  proved require @admits(request.purpose) and every _, other in @open { not clash(request, other) }
  proved require request.makes_sense() and not request.is_late_question()

  claim every ticket, other in @open { ticket == result or (old @open).get(ticket) == other }
  claim every ticket, other in old @open {
    other.frame == (old request).frame or @open.get(ticket) == other
  }

  claim (old out).is_prefix_of(out)
  claim loaded_frames(out) == loaded_frames(old out) and commits(out) == commits(old out)
  claim Int(result) > old @issued and @open.get(result) == old request
  claim every ticket, other in old @open {
    other.frame != (old request).frame or not @open.has(ticket)
  }

  @abort_where(other => other.frame == request.frame, edit out)
  @add(request)
}

// Opens a ticket, and supersedes nothing.
pub fn Requests.add(edit self, take request: Request) -> Ticket {
  proved require @admits(request.purpose) and request.makes_sense() and @has_response_of(request)
  proved require every _, other in @open {
    not clash(request, other) and (other.frame != request.frame or waits_for(other, request))
  }

  claim @issued == old @issued + 1 and Int(result) == @issued and @open.get(result) == old request
  claim every other: Ticket {
    other == result or @open.get(other) == (old @open).get(other)
  }

  @issued += 1
  @open[Ticket(@issued)] = request
  Ticket(@issued)
}

// Closes a ticket that the engine has finished with.
pub fn Requests.finish(edit self, ticket: Ticket) {
  proved require every _, question in @open { question.response != ticket }

  @open.swap_remove(ticket)
}

// Closes tickets that the engine is still working on, and tells it to stop.
pub fn Requests.abort_where(
  edit self,
  is_unwanted: pure fn(Request) -> Bool,
  edit out: List<Instruction>,
) {
  claim @issued == old @issued
  claim (old out).is_prefix_of(out)
  claim loaded_frames(out) == loaded_frames(old out) and commits(out) == commits(old out)
  claim every ticket, request in old @open {
    if is_unwanted(request) { not @open.has(ticket) } else { @open.get(ticket) == request }
  }

  claim every ticket, request in @open { (old @open).get(ticket) == request }
  claim if only_aborts(old out) { only_aborts(out) }

  for ticket, request in @open {
    if is_unwanted(request) { out.push(:abort(ticket)) }
  }

  @open.retain((_, request) => not is_unwanted(request))
}
