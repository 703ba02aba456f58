// What the user has let one navigation take.

import ./frames { Frames }
import ./instructions { FrameId, Ticket }

// A frame's next document is another one, even if it's a reload of the same visit.
pub data LiveDocument { frame: FrameId, response: Ticket }

// What a yes to one question gives.
pub data Consent {
  documents: List<LiveDocument> = [],  // The ones that the question was about.

  // A yes to a late question covers any others too, so that a page can't keep asking.
  is_late: Bool = false,
}

pub fn Consent.about(frames: Frames, ids: [FrameId], is_late: Bool) -> Consent {
  proved require every id in ids { frames.has(id) }

  claim result.is_late == is_late and result.is_about(frames, ids)

  Consent {
    documents: ids.map(id => LiveDocument { frame: id, response: frames.at(id).response }),
    is_late,
  }
}

// Whether the question was about the document that this frame shows now.
pub spec fn Consent.names(self, frames: Frames, id: FrameId) -> Bool {
  frames.by_id.get(id) is some(frame)
    and @documents.has(LiveDocument { frame: id, response: frame.response })
}

// Whether the question is about just the documents in these frames.
pub spec fn Consent.is_about(self, frames: Frames, ids: [FrameId]) -> Bool {
  (every id in ids { @names(frames, id) }) and every document in @documents {
    ids.has(document.frame) and frames.by_id.get(document.frame)?.response == document.response
  }
}

pub spec fn Consent.covers(self, frames: Frames, id: FrameId) -> Bool {
  @is_late or @names(frames, id)
}

// Lists the frames that still show the documents that the question was about.
fn Consent.still_showing(self, frames: Frames) -> List<FrameId> {
  claim every id in result { @names(frames, id) }
  claim every id, _ in frames.by_id { result.has(id) or not @names(frames, id) }

  @documents
    .filter(document => frames.by_id.get(document.frame)?.response == document.response)
    .map(document => document.frame)
}

// Lists the frames that still have to be asked before these ones' documents are left.
pub fn Consent.still_to_ask(self, frames: Frames, leaving: [FrameId]) -> List<FrameId> {
  proved require every root in leaving { frames.has(root) }

  // **No lost work.**
  claim every id, frame in frames.by_id {
    every root in leaving {
      if frame.asks_before_leaving and frames.is_within(id, root) {
        result.has(id) or @covers(frames, id)
      }
    }
  }

  claim every id in result {
    frames.by_id.get(id)?.asks_before_leaving == true
      and not @covers(frames, id)
      and any root in leaving { frames.is_within(id, root) }
  }

  if @is_late { return [] }
  covered = Set.of(@still_showing(frames))
  frames.to_ask(leaving).filter(id => not covered.has(id))
}

// Returns the frames in which a commit would take a document that the question was about.
pub fn Consent.frames_at_stake(self, frames: Frames) -> Set<FrameId> {
  claim every root, _ in frames.by_id { result.has(root) == @is_at_stake(frames, root) }

  frames.with_ancestors(@still_showing(frames))
}

pub spec fn Consent.is_at_stake(self, frames: Frames, root: FrameId) -> Bool {
  any id, _ in frames.by_id { @names(frames, id) and frames.is_within(id, root) }
}
