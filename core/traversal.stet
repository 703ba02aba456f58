// Works out what going back or forward does to the frames that are on the page.

part proofs/traversal

import ./address { is_same_resource }
import ./frames { Frames, has_no_repeats, main_id }
import ./history { History }
import ./instructions { FrameId }

// A frame that's in none of these lists is left alone, or goes with a document that's being left.
pub data Plan {
  // These show a document, and have to load another before the page can change.
  leaving: List<FrameId> = [],

  // These keep their documents, and move to another visit.
  moving: List<FrameId> = [],

  // These are still empty, and need another first document. The page doesn't wait for them.
  refilling: List<FrameId> = [],
}

pub fn plan(history: History, frames: Frames, destination: Size) -> Plan {
  proved require frames.are_recorded_in(history)

  claim is_right(result, history, frames, destination)

  var found = Plan {}, ids: List<FrameId> = [main_id], done = 0
  while ids.get(done) is some(id) {
    invariant 0 <= done <= ids.size and ids.has(main_id) and has_no_repeats(ids)
    invariant every each in ids { is_reached(history, frames, each, destination) }
    invariant every child, frame in frames.by_id {
      if frame.parent is some(parent) {
        ids.has(child)
          == (ids[..done].has(parent) and not differs(history, frames, parent, destination))
      }
    }

    invariant every each in ids[..done] { is_planned(found, history, frames, each, destination) }
    invariant every each in found.leaving {
      ids[..done].has(each) and has_to_leave(history, frames, each, destination)
    }

    invariant every each in found.moving {
      ids[..done].has(each) and has_to_move(history, frames, each, destination)
    }

    invariant every each in found.refilling { has_to_refill(history, frames, each, destination) }
    invariant has_no_repeats(found.leaving) and has_no_repeats(found.moving)

    prove not ids[..done].has(id)
    done += 1
    frame = frames.at(id)
    here = history.current(frame.track)
    there = history.visit(frame.track, destination)
    is_same_visit = history.is_same_visit(frame.track, history.position, destination)
    stays = here.document == there.document and (is_same_visit or not frame.is_error_page)
    prove differs(history, frames, id, destination) == not stays
    if stays {
      ids.append(frames.children(id))
      if frame.is_empty {
        if not is_same_resource(here.url, there.url) { found.refilling.push(id) }
      } else if not is_same_visit {
        found.moving.push(id)
      }
    } else if frame.is_empty {
      found.refilling.push(id)
    } else {
      found.leaving.push(id)
    }
  }

  prove every id, _ in frames.by_id {
    if is_reached(history, frames, id, destination) { ids.has(id) }
  } by {
    holds_all_reached(history, frames, ids, id, destination)
  }

  found
}

// **No needless reload**, and **Back means back.** Each list has just the frames that belong in it.
pub spec fn is_right(found: Plan, history: History, frames: Frames, entry: Size) -> Bool {
  has_no_repeats(found.leaving)
    and has_no_repeats(found.moving)
    and (every id in found.leaving { has_to_leave(history, frames, id, entry) })
    and (every id in found.moving { has_to_move(history, frames, id, entry) })
    and (every id in found.refilling { has_to_refill(history, frames, id, entry) })
    and every id, _ in frames.by_id { is_planned(found, history, frames, id, entry) }
}

// Whether a frame's document in `entry` isn't the one that it has in the current entry. An error
// page belongs to its own visit alone.
pub spec fn differs(history: History, frames: Frames, id: FrameId, entry: Size) -> Bool {
  frame = frames.by_id.get(id) else return false
  history.document_at(frame.track, entry) != history.document_at(frame.track, history.position)
    or (frame.is_error_page
      and history.has(frame.track)
      and not history.is_same_visit(frame.track, history.position, entry))
}

// Whether a frame can't get to `entry` without a load. An empty one has no document to move within,
// so any other address needs one.
pub spec fn needs_load(history: History, frames: Frames, id: FrameId, entry: Size) -> Bool {
  frame = frames.by_id.get(id) else return false
  differs(history, frames, id, entry)
    or (frame.is_empty
      and history.has(frame.track)
      and not is_same_resource(
        history.current(frame.track).url,
        history.visit(frame.track, entry).url,
      ))
}

// Whether a frame is in `entry` too, because all the frames above it have the same documents there.
pub spec fn is_reached(history: History, frames: Frames, id: FrameId, entry: Size) -> Bool {
  decreases Int(id)
  claim if result { frames.by_id.has(id) }

  frame = frames.by_id.get(id) else return false
  parent = frame.parent else return true
  not differs(history, frames, parent, entry) and is_reached(history, frames, parent, entry)
}

pub spec fn has_to_leave(history: History, frames: Frames, id: FrameId, entry: Size) -> Bool {
  is_reached(history, frames, id, entry)
    and differs(history, frames, id, entry)
    and not frames.by_id[id].is_empty
}

pub spec fn has_to_refill(history: History, frames: Frames, id: FrameId, entry: Size) -> Bool {
  is_reached(history, frames, id, entry)
    and needs_load(history, frames, id, entry)
    and frames.by_id[id].is_empty
}

pub spec fn has_to_move(history: History, frames: Frames, id: FrameId, entry: Size) -> Bool {
  is_reached(history, frames, id, entry)
    and not differs(history, frames, id, entry)
    and not frames.by_id[id].is_empty
    and history.has(frames.by_id[id].track)
    and not history.is_same_visit(frames.by_id[id].track, history.position, entry)
}

// Whether a frame is in the list that it belongs in, if there is one.
pub spec fn is_planned(
  found: Plan,
  history: History,
  frames: Frames,
  id: FrameId,
  entry: Size,
) -> Bool {
  (not has_to_leave(history, frames, id, entry) or found.leaving.has(id))
    and (not has_to_move(history, frames, id, entry) or found.moving.has(id))
    and (not has_to_refill(history, frames, id, entry) or found.refilling.has(id))
}
