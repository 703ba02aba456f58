// Which frame's navigation added each entry, so that the history can find the tracks that differ
// between two entries without looking at the rest. A visit can outlast the entry that it began in,
// so a dropped entry stays in this list until the next sweep.

import ./history { TrackId }

// That track may be gone.
data Change { entry: Size, track: TrackId }

pub type Changes { list: List<Change> = [] }
  claim every i in 0..@list.size {
    every j in 0..i { @list[j].entry < @list[i].entry }
  }

pub fn Changes.new() -> Changes { Changes {} }

pub fn Changes.size(self) -> Size { @list.size }

pub spec fn Changes.has(self, entry: Size, track: TrackId) -> Bool {
  opaque
  @list.has(Change { entry, track })
}

pub spec fn Changes.are_before(self, end: Size) -> Bool {
  every change in @list { change.entry < end }
}

pub fn Changes.add(edit self, entry: Size, track: TrackId) {
  proved require @are_before(entry)

  claim @has(entry, track) and @list == old @list + [Change { entry, track }]
  claim every other: Size {
    every id: TrackId {
      if (old self).has(other, id) { @has(other, id) }
    }
  }

  @list.push(Change { entry, track })
}

// Lists the tracks whose visits may differ between two entries. One may be listed several times.
pub fn Changes.between(self, earlier: Int, later: Size) -> List<TrackId> {
  proved require earlier <= later

  claim every entry: Size {
    every id: TrackId {
      if earlier < entry <= later and @has(entry, id) { result.has(id) }
    }
  }

  @list[@count_up_to(earlier)..@count_up_to(later)].map(change => change.track)
}

pub fn Changes.remove_after(edit self, last: Size) {
  claim every change in @list { change.entry <= last }
  claim every entry: Size {
    every id: TrackId {
      if entry <= last and (old self).has(entry, id) { @has(entry, id) }
    }
  }

  @list.truncate(@count_up_to(last))
}

// Removes the others, and frees their room.
pub fn Changes.retain(edit self, is_needed: pure fn(Size, TrackId) -> Bool) {
  claim every change in @list { (old @list).has(change) }
  claim every entry: Size {
    every id: TrackId {
      if (old self).has(entry, id) and is_needed(entry, id) { @has(entry, id) }
    }
  }

  @list.retain(change => is_needed(change.entry, change.track))
  @list.shrink_to_fit()
}

fn Changes.count_up_to(self, entry: Int) -> Size {
  claim result <= @list.size
  claim every index in 0..@list.size { (index < result) == (@list[index].entry <= entry) }

  @list.partition_point(change => change.entry <= entry)
}
