// Decides what each frame of a page should load. The engine reports what happens to a Page, and
// carries out the instructions that each call returns.

// A panic would take the engine's process with it, so a release has to prove each index.
must only panic explicitly

import ./core/frames { Frames, main_id }
import ./core/history { EntryFrame, History }
import ./core/instructions { Commit, FrameId, Instruction, Load, Ticket }
import ./core/requests { Request, Requests }
import ./core/track { Visit }

// Why a call was turned down. Such a call changes nothing.
pub type Problem =
  // The frame has gone, or never existed.
  | no_such_frame
  // The history doesn't reach that far.
  | no_such_entry

// One tab: its frames, their joint history, and the navigations that are under way.
pub type Page { history: History, frames: Frames, requests: Requests = Requests.new() }

export const main_frame: FrameId = main_id

// Begins with one entry, whose main frame already shows `url`.
export fn Page.new(url: [u8]) -> Page { Page { history: History.new(url), frames: Frames.new() } }

// How many entries the history has.
export fn Page.length(self) -> Int { @history.size }

// The index of the current entry, from 0. It doesn't move until a navigation commits.
export fn Page.position(self) -> Int { @history.position }

// Lists the frames of an entry, each followed by the frames inside it.
export fn Page.entry(self, index: Int) -> List<EntryFrame> fails Problem {
  if not 0 <= index < @history.size { fail :no_such_entry }
  @history.entry(index)
}

// The user followed a link that targets this frame.
export fn Page.link_clicked(edit self, frame: FrameId, url: [u8]) -> List<Instruction>
    fails Problem {
  if not @frames.has(frame) { fail :no_such_frame }

  var out = List<Instruction>()
  @load(Request { frame, url }, edit out)
  out
}

// A load was answered by a redirect. That ends its ticket, and the next load has a new one.
export fn Page.redirected(edit self, ticket: Ticket, url: [u8]) -> List<Instruction> {
  request = @requests.open.get(ticket) else return []

  var out = List<Instruction>()
  @requests.finish(ticket)
  @load(Request { ..request, url }, edit out)
  out
}

// A load has a document to show, which may be an error page. Hold it until it's committed or
// aborted.
export fn Page.response_arrived(edit self, ticket: Ticket) -> List<Instruction> {
  request = @requests.open.get(ticket) else return []

  var out = List<Instruction>()
  @commit(ticket, request, edit out)
  out
}

// A load ended with nothing to show, as after a network error, a 204 or a download.
export fn Page.load_failed(edit self, ticket: Ticket) -> List<Instruction> {
  @requests.finish(ticket)
  []
}

fn Page.load(edit self, request: Request, edit out: List<Instruction>) {
  ticket = @requests.start(request, edit out)
  out.push(:load(Load { ticket, frame: request.frame, url: request.url }))
}

fn Page.commit(edit self, ticket: Ticket, request: Request, edit out: List<Instruction>) {
  @requests.finish(ticket)
  document = @history.new_document()
  @history.add(@frames.at(request.frame).track, Visit { document, url: request.url })
  out.push(:commit(Commit { ticket, frame: request.frame, url: request.url }))
}
