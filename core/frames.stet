// The frames that are on the page now.

import ./history { Name, TrackId, main_track }
import ./instructions { FrameId }

pub const main_id = FrameId(0)

pub data Frame {
  track: TrackId,
  parent: FrameId?,
  name: Name,
  children: Map<Name, FrameId> = Map(),

  // A new frame is empty until a load commits in it. After that it always shows the document of its
  // track's current visit.
  is_empty: Bool,
  asks_before_leaving: Bool = false,
}

pub type Frames { by_id: Map<FrameId, Frame>, last_id: Int = 0 }

pub fn Frames.new() -> Frames {
  main = Frame { track: main_track, parent: none, name: [], is_empty: false }
  Frames { by_id: Map.of_pairs([(main_id, main)]) }
}

pub fn Frames.has(self, id: FrameId) -> Bool { @by_id.has(id) }

// An id from the engine has to be tested with `has` first.
pub fn Frames.at(self, id: FrameId) -> edit Frame {
  @by_id.get(id) else panic("a frame's id is dropped everywhere when the frame goes")
}

pub spec fn Frames.track_of(self, id: FrameId) -> TrackId? { @by_id.get(id)?.track }

// Lists a frame and all the frames below it, with each parent before its children.
pub fn Frames.subtree(self, root: FrameId) -> List<FrameId> {
  var ids: List<FrameId> = [root], done = 0
  while ids.get(done) is some(id) {
    ids.append(@at(id).children.values())
    done += 1
  }

  ids
}

// Lists the frames to ask before these ones' documents are left, along with all that they hold.
pub fn Frames.to_ask(self, leaving: [FrameId]) -> List<FrameId> {
  leaving.flat_map(root => @subtree(root)).filter(id => @at(id).asks_before_leaving)
}

pub fn Frames.add(edit self, parent: FrameId, name: [u8], track: TrackId) -> FrameId {
  @last_id += 1
  id = FrameId(@last_id)
  @by_id[id] = Frame { track, parent, name, is_empty: true }
  @at(parent).children.put(name, id)
  id
}

// Removes a frame and all the frames below it.
pub fn Frames.remove(edit self, root: FrameId) {
  frame = @at(root)
  if frame.parent is some(parent) { @at(parent).children.swap_remove(frame.name) }
  for id in @subtree(root) { @by_id.swap_remove(id) }
}

// Gives a frame a new document, which has no frames in it yet.
pub fn Frames.show_new_document(edit self, id: FrameId) {
  for child in @at(id).children.values() { @remove(child) }
  @at(id).is_empty = false
  @at(id).asks_before_leaving = false
}
