// The frames that are on the page now.

part proofs/frames

import ./history { History, Name, TrackId, child_is_in_entry, keeps_current_visit, main_track }
import ./instructions { FrameId, Ticket }

pub const main_id = FrameId(0)

pub data Frame {
  track: TrackId,
  parent: FrameId?,
  name: Name,
  children: Map<Name, FrameId> = Map(),

  // A new frame is empty until a load commits in it. After that it always shows the document of its
  // track's current visit, or an error page that stands in for it.
  is_empty: Bool,
  is_error_page: Bool = false,
  asks_before_leaving: Bool = false,

  // The last ticket to commit here, which tells this document from the next. It's 0 if none has.
  response: Ticket = Ticket(0),
}

pub type Frames { pub readonly by_id: Map<FrameId, Frame>, last_id: Int = 0 }
  claim @by_id.get(main_id) is some(main) and main.track == main_track and not main.is_empty
  claim every id, _ in @by_id { 0 <= Int(id) <= @last_id }

  claim every _, frame in @by_id { not (frame.is_empty and frame.asks_before_leaving) }

  // The frames form a tree: each is held by an older one's document, apart from the main frame.
  claim every id, frame in @by_id { (frame.parent is none) == (id == main_id) }
  claim every id, frame in @by_id {
    if frame.parent is some(parent) {
      Int(parent) < Int(id)
        and @by_id.get(parent) is some(holder)
        and not holder.is_empty
        and holder.children.get(frame.name) == id
    }
  }

  claim every id, frame in @by_id {
    every name, child in frame.children {
      @by_id.get(child) is some(inner) and inner.parent == id and inner.name == name
    }
  }

  claim every a, first in @by_id {
    every b, second in @by_id { a == b or first.track != second.track }
  }

pub fn Frames.new() -> Frames {
  main = Frame { track: main_track, parent: none, name: [], is_empty: false }
  Frames { by_id: Map.of_pairs([(main_id, main)]) }
}

pub fn Frames.has(self, id: FrameId) -> Bool { @by_id.has(id) }

// An id from the engine has to be tested with `has` first.
pub fn Frames.at(self, id: FrameId) -> read Frame {
  proved require @has(id)

  @by_id[id]
}

pub spec fn Frames.track_of(self, id: FrameId) -> TrackId? { @by_id.get(id)?.track }

// Whether a frame is on the page, and is `root` or any number of levels below it.
pub spec fn Frames.is_within(self, id: FrameId, root: FrameId) -> Bool {
  decreases Int(id)
  claim if result { @by_id.has(id) and @by_id.has(root) and Int(root) <= Int(id) }

  frame = @by_id.get(id) else return false
  id == root or (frame.parent is some(parent) and @is_within(parent, root))
}

pub spec fn Frames.holds_nothing(self, id: FrameId) -> Bool {
  every _, frame in @by_id { frame.parent != id }
}

// Whether there's a frame with this id, in the same place as `frame` and with the same track.
pub spec fn Frames.places(self, id: FrameId, frame: Frame) -> Bool {
  @by_id.get(id) is some(own)
    and own.parent == frame.parent
    and own.name == frame.name
    and own.track == frame.track
}

pub spec fn Frames.is_part_of(self, before: Frames) -> Bool {
  every id, frame in @by_id { before.places(id, frame) }
}

// Whether the history has a frame's track, under its name in the document that its parent shows.
pub spec fn Frames.has_record(self, history: History, frame: Frame) -> Bool {
  if not history.has(frame.track) { return false }
  parent = frame.parent else return true
  @track_of(parent) is some(track)
    and history.document_at(track, history.position) is some(document)
    and history.child(document, frame.name) == frame.track
}

pub spec fn Frames.are_recorded_in(self, history: History) -> Bool {
  every _, frame in @by_id { @has_record(history, frame) }
}

// Whether there's a frame with this id that shows what `frame` does, and has its wish to be asked.
pub spec fn Frames.has_document_of(self, id: FrameId, frame: Frame) -> Bool {
  @by_id.get(id) is some(own)
    and own.is_empty == frame.is_empty
    and own.is_error_page == frame.is_error_page
    and own.response == frame.response
    and own.asks_before_leaving == frame.asks_before_leaving
}

// Whether each of these frames has the document that it had in `before`, apart from `changed`.
pub spec fn Frames.keeps_documents(self, before: Frames, changed: FrameId?) -> Bool {
  every id, frame in @by_id { changed == id or before.has_document_of(id, frame) }
}

pub spec fn has_no_repeats(ids: [FrameId]) -> Bool {
  every j in 0..ids.size {
    every i in 0..j { ids[i] != ids[j] }
  }
}

// Lists the frames in this one's document.
pub fn Frames.children(self, id: FrameId) -> List<FrameId> {
  proved require @has(id)

  claim every child in result { @by_id.get(child)?.parent == id }
  claim every child, frame in @by_id {
    if frame.parent == id { result.has(child) }
  }

  claim has_no_repeats(result)

  @at(id).children.values()
}

// Lists a frame and all the frames below it, with each parent before its children.
pub fn Frames.subtree(self, root: FrameId) -> List<FrameId> {
  proved require @has(root)

  claim every id in result { @is_within(id, root) }
  claim every id, _ in @by_id {
    if @is_within(id, root) { result.has(id) }
  }

  proof within_by_parent(self, root)
  var ids: List<FrameId> = [root], done = 0
  while ids.get(done) is some(id) {
    invariant 0 <= done <= ids.size and ids.has(root)
    invariant every each in ids { @is_within(each, root) }
    invariant every child, frame in @by_id {
      if frame.parent is some(parent) and ids[..done].has(parent) { ids.has(child) }
    }

    ids.append(@children(id))
    done += 1
  }

  prove every id, _ in @by_id {
    if @is_within(id, root) { ids.has(id) }
  } by {
    holds_all_within(self, ids, id, root)
  }

  ids
}

// Returns these frames and all the frames above them.
pub fn Frames.with_ancestors(self, ids: [FrameId]) -> Set<FrameId> {
  proved require every id in ids { @has(id) }

  claim every root, _ in @by_id {
    result.has(root) == any id in ids { @is_within(id, root) }
  }

  var found = Set<FrameId>(), to_add = copy ids
  while to_add.pop() is some(id) {
    invariant every root in found {
      any each in ids { @is_within(each, root) }
    }

    invariant every root in to_add {
      any each in ids { @is_within(each, root) }
    }

    invariant every each in ids { found.has(each) or to_add.has(each) }
    invariant every child, frame in @by_id {
      if found.has(child) and frame.parent is some(parent) {
        found.has(parent) or to_add.has(parent)
      }
    }

    if found.has(id) { continue }
    found.add(id)
    parent = @at(id).parent else continue
    prove every each in ids {
      if @is_within(each, id) { @is_within(each, parent) }
    } by {
      is_within_parent(self, each, id, parent)
    }

    to_add.push(parent)
  }

  prove every root, _ in @by_id {
    every id in ids {
      if @is_within(id, root) { found.has(root) }
    }
  } by {
    holds_all_above(self, found, id, root)
  }

  found
}

// Lists the frames to ask before these ones' documents are left, along with all that they hold.
pub fn Frames.to_ask(self, leaving: [FrameId]) -> List<FrameId> {
  proved require every root in leaving { @has(root) }

  // **No lost work.**
  claim every id, frame in @by_id {
    every root in leaving {
      if frame.asks_before_leaving and @is_within(id, root) { result.has(id) }
    }
  }

  claim every id in result {
    @by_id.get(id) is some(frame)
      and frame.asks_before_leaving
      and any root in leaving { @is_within(id, root) }
  }

  var ids = List<FrameId>()
  for done, root in leaving {
    invariant every id, _ in @by_id {
      every earlier in leaving[..done] {
        if @is_within(id, earlier) { ids.has(id) }
      }
    }

    invariant every id in ids {
      any other in leaving { @is_within(id, other) }
    }

    ids.append(@subtree(root))
  }

  ids.filter(id => @by_id[id].asks_before_leaving)
}

pub fn Frames.set_asks(edit self, id: FrameId, asks: Bool) {
  proved require @by_id.get(id)?.is_empty == false

  @by_id[id].asks_before_leaving = asks
}

pub fn Frames.add(edit self, parent: FrameId, name: [u8], track: TrackId) -> FrameId {
  proved require @by_id.get(parent) is some(holder)
    and not holder.is_empty
    and not holder.children.has(name)
  proved require every _, frame in @by_id { frame.track != track }

  claim not (old @by_id).has(result) and @keeps_documents(old self, result)
  claim @by_id.get(result) is some(frame)
    and frame.parent == parent
    and frame.name == name
    and frame.track == track
    and frame.is_empty
  claim every id, frame in @by_id { id == result or (old self).places(id, frame) }
  claim every id, _ in old @by_id { @by_id.has(id) }

  @last_id += 1
  id = FrameId(@last_id)
  @by_id[id] = Frame { track, parent, name, is_empty: true }
  @by_id[parent].children.put(name, id)
  id
}

// Removes a frame and all the frames below it.
pub fn Frames.remove(edit self, root: FrameId) {
  proved require @has(root) and root != main_id

  claim every id, _ in old @by_id { @by_id.has(id) == not (old self).is_within(id, root) }
  claim @is_part_of(old self) and @keeps_documents(old self, none)

  proof within_by_parent(self, root)
  gone = @subtree(root)
  frame = @at(root)
  if frame.parent is some(parent) { @by_id[parent].children.swap_remove(frame.name) }
  spec unlinked = @by_id
  for index, id in gone {
    invariant every other, kept in @by_id { identical(unlinked.get(other), some(kept)) }
    invariant every other, _ in unlinked { @by_id.has(other) == not gone[..index].has(other) }

    @by_id.swap_remove(id)
  }

  prove every id, _ in old @by_id { @by_id.has(id) == not (old self).is_within(id, root) }
  prove every id, kept in @by_id {
    every name, child in kept.children {
      @by_id.get(child) is some(inner) and inner.parent == id and inner.name == name
    }
  } by {
    prove (old @by_id)[id].children.get(name) == child
    prove (old @by_id).has(child)
      and (old @by_id)[child].parent == id
      and (old @by_id)[child].name == name
    prove child != root
    prove not (old self).is_within(child, root)
    prove @by_id.has(child)
  }
}

// Removes all the frames below this one.
pub fn Frames.remove_below(edit self, id: FrameId) {
  proved require @has(id)

  claim every other, _ in old @by_id {
    @by_id.has(other) == (other == id or not (old self).is_within(other, id))
  }

  claim @is_part_of(old self) and @keeps_documents(old self, none)
  claim @by_id.has(id) and @holds_nothing(id)

  proof within_by_parent(self, id)
  gone = @subtree(id)
  for index, other in gone {
    invariant every each, kept in @by_id { identical((old @by_id).get(each), some(kept)) }
    invariant every each, _ in old @by_id {
      @by_id.has(each) == (each == id or not gone[..index].has(each))
    }

    if other != id { @by_id.swap_remove(other) }
  }

  prove every other, _ in old @by_id {
    @by_id.has(other) == (other == id or not (old self).is_within(other, id))
  }

  prove every _, kept in @by_id {
    if kept.parent is some(parent) { parent != id and @by_id.has(parent) }
  }

  @by_id[id].children.clear()
}

pub fn Frames.show_new_document(edit self, id: FrameId, response: Ticket, is_error_page: Bool) {
  proved require @has(id)

  edit frame = @by_id[id]
  frame.is_empty = false
  frame.is_error_page = is_error_page
  frame.response = response
  frame.asks_before_leaving = false
}
