// Lemmas about the frame tree. Most go by induction from a frame to its parent.

part of frames

// A list that has `root`, and the children of all that it has, has every frame within `root`.
proof fn holds_all_within(frames: Frames, ids: [FrameId], id: FrameId, root: FrameId) {
  require ids.has(root)
  require every child, frame in frames.by_id {
    if frame.parent is some(parent) and ids.has(parent) { ids.has(child) }
  }

  decreases Int(id)

  claim if frames.is_within(id, root) { ids.has(id) }

  if frames.by_id.get(id)?.parent is some(parent) { holds_all_within(frames, ids, parent, root) }
}

// A set that has a frame, and the parent of all that it has, has every frame above that one.
proof fn holds_all_above(frames: Frames, ids: Set<FrameId>, id: FrameId, root: FrameId) {
  require ids.has(id)
  require every child, frame in frames.by_id {
    if ids.has(child) and frame.parent is some(parent) { ids.has(parent) }
  }

  decreases Int(id)

  claim if frames.is_within(id, root) { ids.has(root) }

  if frames.by_id.get(id)?.parent is some(parent) { holds_all_above(frames, ids, parent, root) }
}

// What's within a frame is within that frame's parent too.
proof fn is_within_parent(frames: Frames, id: FrameId, root: FrameId, above: FrameId) {
  require frames.by_id.get(root)?.parent == above
  decreases Int(id)

  claim if frames.is_within(id, root) { frames.is_within(id, above) }

  if frames.by_id.get(id)?.parent is some(parent) { is_within_parent(frames, parent, root, above) }
}

// The definition of `is_within`, for all the frames at once.
pub proof fn within_by_parent(frames: Frames, root: FrameId) {
  claim frames.is_within(root, root) == frames.by_id.has(root)
  claim every id, frame in frames.by_id {
    if frame.parent is some(parent) {
      frames.is_within(id, root) == (id == root or frames.is_within(parent, root))
    }
  }
}

// A change to the history can't free a live frame's track, so long as each frame that holds others
// keeps its document.
pub proof fn stay_recorded(frames: Frames, before: History, after: History, removed: TrackId?) {
  require frames.are_recorded_in(before), keeps_live_frames(frames, before, after, removed)

  claim frames.are_recorded_in(after)

  prove every id, frame in frames.by_id { frames.has_record(after, frame) } by {
    stays_recorded(frames, before, after, removed, id)
  }
}

// Whether no frame on the page was `removed`, and each that holds others still has its document.
spec fn keeps_live_frames(
  frames: Frames,
  before: History,
  after: History,
  removed: TrackId?,
) -> Bool {
  after.keeps_frames(before, removed) and every _, frame in frames.by_id {
    removed != frame.track
      and if frame.parent is some(parent)
          and frames.track_of(parent) is some(track)
          and after.has(track) {
            after.document_at(track, after.position) == before.document_at(track, before.position)
          }
  }
}

proof fn stays_recorded(
  frames: Frames,
  before: History,
  after: History,
  removed: TrackId?,
  id: FrameId,
) {
  require frames.are_recorded_in(before),
    keeps_live_frames(frames, before, after, removed),
    frames.by_id.has(id)
  decreases Int(id)

  claim frames.has_record(after, frames.by_id[id])

  if frames.by_id[id].parent is some(parent) {
    stays_recorded(frames, before, after, removed, parent)

    // The prover finds these by itself, but only by its longer search.
    holder = frames.by_id[parent].track
    prove after.has(holder) and before.has(holder)
    document = after.current(holder).document
    prove before.child(document, frames.by_id[id].name) == frames.by_id[id].track
    prove after.child(document, frames.by_id[id].name) == frames.by_id[id].track
  }
}

// The frames on the page are in the current entry, so a drop changes none of their visits.
pub proof fn outlast_a_drop(frames: Frames, before: History, after: History) {
  require frames.are_recorded_in(before), after.has_only_dropped(before)

  claim frames.are_recorded_in(after)
  claim every _, frame in frames.by_id {
    after.current(frame.track) == before.current(frame.track)
      and if before.has_just_begun(frame.track) { after.has_just_begun(frame.track) }
  }

  prove every id, frame in frames.by_id { before.is_in_entry(frame.track, before.position) } by {
    is_in_current_entry(frames, before, id)
  }

  prove every _, frame in frames.by_id {
    if after.has(frame.track) {
      after.current(frame.track) == before.current(frame.track)
        and if before.has_just_begun(frame.track) { after.has_just_begun(frame.track) }
    }
  } by {
    keeps_current_visit(before, after, frame.track)
  }

  stay_recorded(frames, before, after, none)
}

proof fn is_in_current_entry(frames: Frames, history: History, id: FrameId) {
  require frames.are_recorded_in(history), frames.by_id.has(id)
  decreases Int(id)

  claim history.is_in_entry(frames.by_id[id].track, history.position)

  frame = frames.by_id[id]
  if frame.parent is some(parent) {
    is_in_current_entry(frames, history, parent)
    child_is_in_entry(
      history,
      history.position,
      frames.by_id[parent].track,
      frame.name,
      frame.track,
    )
  } else {
    prove history.track_at(history.position, :main) == main_track
  }
}

// If a frame holds nothing in `rest`, all that was below it in `frames` has gone.
pub proof fn below_has_gone(frames: Frames, rest: Frames, id: FrameId, root: FrameId) {
  require rest.is_part_of(frames), rest.holds_nothing(root)
  decreases Int(id)

  claim if id != root and frames.is_within(id, root) { not rest.by_id.has(id) }

  if frames.by_id.get(id)?.parent is some(parent) { below_has_gone(frames, rest, parent, root) }
}

// A frame that's still in `rest` is below all that it was below in `frames`.
pub proof fn stays_within(frames: Frames, rest: Frames, id: FrameId, root: FrameId) {
  require rest.is_part_of(frames), rest.by_id.has(id)
  decreases Int(id)

  claim if frames.is_within(id, root) { rest.is_within(id, root) }

  if rest.by_id[id].parent is some(parent) { stays_within(frames, rest, parent, root) }
}

// No frame comes to be below another, so long as each keeps its parent.
pub proof fn nesting_is_kept(before: Frames, after: Frames) {
  require every id, frame in after.by_id {
    not before.by_id.has(id) or before.by_id[id].parent == frame.parent
  }

  claim every id, _ in before.by_id {
    every root, _ in before.by_id {
      if after.is_within(id, root) { before.is_within(id, root) }
    }
  }

  prove every id, _ in before.by_id {
    every root, _ in before.by_id {
      if after.is_within(id, root) { before.is_within(id, root) }
    }
  } by {
    was_within(before, after, id, root)
  }
}

proof fn was_within(before: Frames, after: Frames, id: FrameId, root: FrameId) {
  require before.by_id.has(id)
  require every other, frame in after.by_id {
    not before.by_id.has(other) or before.by_id[other].parent == frame.parent
  }

  decreases Int(id)

  claim if after.is_within(id, root) { before.is_within(id, root) }

  if before.by_id[id].parent is some(parent) { was_within(before, after, parent, root) }
}
