// The frames that are on the page now.

import ./history { TrackId, main_track }
import ./instructions { FrameId }

pub const main_id = FrameId(0)

pub data Frame { track: TrackId }

pub type Frames { by_id: Map<FrameId, Frame> }

pub fn Frames.new() -> Frames {
  Frames { by_id: Map.of_pairs([(main_id, Frame { track: main_track })]) }
}

pub fn Frames.has(self, id: FrameId) -> Bool { @by_id.has(id) }

// An id from the engine has to be tested with `has` first.
pub fn Frames.at(self, id: FrameId) -> edit Frame {
  @by_id.get(id) else panic("a frame's id is dropped everywhere when the frame goes")
}
