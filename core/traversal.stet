// Works out what going back or forward does to the frames that are on the page.

import ./frames { Frames, main_id }
import ./history { History }
import ./instructions { FrameId }

// A frame that's in none of these lists is left alone, or goes with a document that's being left.
pub data Plan {
  // These show a document, and have to load another before the page can change.
  leaving: List<FrameId> = [],

  // These keep their documents, and move to another visit.
  moving: List<FrameId> = [],

  // These are still empty, and need another first document. The page doesn't wait for them.
  refilling: List<FrameId> = [],
}

pub fn plan(history: History, frames: Frames, destination: Size) -> Plan {
  // **No needless reload.**
  claim every id in result.leaving { differs(history, frames, id, destination) }
  claim every id in result.refilling { differs(history, frames, id, destination) }

  var found = Plan {}, ids: List<FrameId> = [main_id], done = 0
  while ids.get(done) is some(id) {
    done += 1
    frame = frames.at(id)
    here = history.current(frame.track)
    there = history.visit(frame.track, destination)
    if here.document == there.document {
      ids.append(frame.children.values())
      if frame.is_empty or history.is_same_visit(frame.track, history.position, destination) {
        continue
      }

      found.moving.push(id)
    } else if frame.is_empty {
      found.refilling.push(id)
    } else {
      found.leaving.push(id)
    }
  }

  found
}

// Whether a frame's document in `entry` isn't the one that it has in the current entry.
pub spec fn differs(history: History, frames: Frames, id: FrameId, entry: Size) -> Bool {
  track = frames.track_of(id) else return false
  history.document_at(track, entry) != history.document_at(track, history.position)
}
