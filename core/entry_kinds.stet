// Sorts the history's entries into two kinds. An entry is a *hop* if the next one was added
// unprompted, by a frame that didn't count as used. Any other is a *stop*, where a button may stop.
// One that has been dropped is neither.
//
// With a list of each, neither a button nor a drop has to search through the other kind.

import ./entries { Entries }

pub type EntryKinds {
  pub readonly stops: Entries = Entries.new(),
  pub readonly hops: Entries = Entries.empty(),
}
  claim @stops.size() > 0
  claim every entry: Size {
    if @hops.has(entry) { entry < @last() and not @stops.has(entry) }
  }

pub fn EntryKinds.new() -> EntryKinds { EntryKinds {} }

// The last entry of the history, which has no next one to make it a hop.
pub fn EntryKinds.last(self) -> Size { @stops.at(@stops.size() - 1) }

pub spec fn EntryKinds.has(self, entry: Size) -> Bool { @stops.has(entry) or @hops.has(entry) }

// Adds an entry after the last one, which may become a hop.
pub fn EntryKinds.add(edit self, entry: Size, leaves_hop: Bool) {
  proved require entry == @last() + 1

  claim @last() == entry
  claim every other: Size { @has(other) == (other == entry or (old self).has(other)) }
  claim every other: Size {
    @hops.has(other) == if other == entry - 1 { leaves_hop } else { (old @hops).has(other) }
  }

  if leaves_hop {
    @hops.push(@last())
    @stops.pop()
  }

  @stops.push(entry)
}

// Removes the last entry, so that the one before it is no longer a hop.
pub fn EntryKinds.remove_last(edit self, previous: Size) {
  proved require previous < @last() and @has(previous)
  proved require every entry: Size { not (previous < entry < @last() and @has(entry)) }

  claim @last() == previous
  claim every entry: Size { @has(entry) == (entry <= previous and (old self).has(entry)) }
  claim every entry: Size {
    @hops.has(entry) == (entry < previous and (old @hops).has(entry))
  }

  @stops.pop()
  if @hops.last() == previous {
    @hops.pop()
    @stops.push(previous)
  }
}

// Removes an entry that isn't the last. Each of the others is a hop just if it was one.
pub fn EntryKinds.remove(edit self, entry: Size) {
  proved require entry < @last()

  claim @last() == (old self).last()
  claim every other: Size { @has(other) == (other != entry and (old self).has(other)) }
  claim every other: Size {
    @hops.has(other) == (other != entry and (old @hops).has(other))
  }

  @stops.remove(entry)
  @hops.remove(entry)
}

pub fn EntryKinds.shrink_to_fit(edit self) {
  @stops.shrink_to_fit()
  @hops.shrink_to_fit()
}
