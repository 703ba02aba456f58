// Lemmas about the frames that a plan reaches. Most go by induction from a frame to its parent.

part of traversal

// A list that has the main frame, and the children of each of its frames that keeps its document,
// has every frame that's reached.
proof fn holds_all_reached(
  history: History,
  frames: Frames,
  ids: [FrameId],
  id: FrameId,
  entry: Size,
) {
  require ids.has(main_id)
  require every child, frame in frames.by_id {
    if frame.parent is some(parent)
        and ids.has(parent)
        and not differs(history, frames, parent, entry) {
      ids.has(child)
    }
  }

  decreases Int(id)

  claim if is_reached(history, frames, id, entry) { ids.has(id) }

  if frames.by_id.get(id)?.parent is some(parent) {
    holds_all_reached(history, frames, ids, parent, entry)
  }
}

// A frame that's below one whose document differs isn't reached. `rest` is what's left of `frames`.
pub proof fn below_is_not_reached(
  history: History,
  frames: Frames,
  rest: Frames,
  id: FrameId,
  root: FrameId,
  entry: Size,
) {
  require rest.is_part_of(frames), differs(history, frames, root, entry)
  decreases Int(id)

  claim if id != root and rest.is_within(id, root) { not is_reached(history, frames, id, entry) }

  if rest.by_id.get(id)?.parent is some(parent) {
    below_is_not_reached(history, frames, rest, parent, root, entry)
  }
}

// Once the documents that are being left hold nothing, all the frames that remain are reached.
pub proof fn rest_is_reached(
  history: History,
  frames: Frames,
  rest: Frames,
  id: FrameId,
  entry: Size,
) {
  require rest.is_part_of(frames)
  require every _, frame in rest.by_id {
    if frame.parent is some(parent) { not has_to_leave(history, frames, parent, entry) }
  }

  decreases Int(id)

  claim if rest.by_id.has(id) { is_reached(history, frames, id, entry) }

  if rest.by_id.get(id)?.parent is some(parent) {
    rest_is_reached(history, frames, rest, parent, entry)
  }
}
