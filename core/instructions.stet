// What the library tells the engine to do.

import ./address { Address }
import ./track { Scroll }

// Names a frame until it's removed, or its parent shows another document. It's never used again.
pub type FrameId = distinct Int

// Names one request to the engine, which reports back with it. It's never used again.
pub type Ticket = distinct Int

pub data Load { ticket: Ticket, frame: FrameId, url: Address }

pub data Question { ticket: Ticket, frames: List<FrameId> }

// `state` is what a script last stored with the visit, and is empty if none did.
pub data Commit { ticket: Ticket, frame: FrameId, url: Address, state: List<u8> }

pub data ChangeAddress { frame: FrameId, url: Address, state: List<u8> }

pub data RestoreScroll { frame: FrameId, to: Scroll }

// The engine carries out a call's instructions in order.
pub type Instruction =
  // Fetch this address, and report a redirect, a response or a failure. Don't show anything yet.
  | load(Load)
  // Ask whether these frames' documents may be left, and report one answer for them all.
  | ask_before_leaving(Question)
  // Give up this ticket: dismiss its question, stop its fetch, or discard its response.
  | abort(Ticket)
  // Show this ticket's response in place of the frame's document. The frames in that one are gone.
  | commit(Commit)
  // Keep the frame's document, and give it this address. If no `restore_scroll` follows, scroll to
  // the address's fragment.
  | change_address(ChangeAddress)
  // Scroll this frame, once its document is long enough.
  | restore_scroll(RestoreScroll)

// The frames that these instructions load something in.
pub spec fn loaded_frames(out: [Instruction]) -> [FrameId] {
  out.filter_map(instruction => if instruction is :load(load) { load.frame } else { none })
}

pub spec fn commits(out: [Instruction]) -> [Commit] {
  out.filter_map(instruction => if instruction is :commit(to) { to } else { none })
}

pub spec fn only_aborts(out: [Instruction]) -> Bool {
  every instruction in out { instruction is :abort(_) }
}
