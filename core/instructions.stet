// What the library tells the engine to do.

import ./track { Address, Scroll }

// Names a frame until it's removed, or its parent shows another document. It's never used again.
pub type FrameId = distinct Int

// Names one request to the engine, which reports back with it. It's never used again.
pub type Ticket = distinct Int

pub data Load { ticket: Ticket, frame: FrameId, url: Address }

pub data Commit { ticket: Ticket, frame: FrameId, url: Address }

pub data RestoreScroll { frame: FrameId, to: Scroll }

// The engine carries out a call's instructions in order.
pub type Instruction =
  // Fetch this address, and report a redirect, a response or a failure. Don't show anything yet.
  | load(Load)
  // Give up this ticket, and discard its response if that has arrived.
  | abort(Ticket)
  // Show this ticket's response in place of the frame's document. The frames in that one are gone.
  | commit(Commit)
  // Scroll this frame, once its document is long enough.
  | restore_scroll(RestoreScroll)
