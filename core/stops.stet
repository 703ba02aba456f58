// Sorts the history's entries into the hops and the rest, which are those that a button can stop
// at. With a list of each, neither a button nor a drop has to search through the other kind.

import ./entries { Entries }

pub type Stops {
  pub readonly entries: Entries = Entries.new(),
  pub readonly hops: Entries = Entries.empty(),
}
  claim @entries.size() > 0
  claim every entry: Size {
    if @hops.has(entry) { @is_hop(entry) }
  }

pub fn Stops.new() -> Stops { Stops {} }

// The last entry of the history, which has no next one to make it a hop.
pub fn Stops.last(self) -> Size { @entries.at(@entries.size() - 1) }

// An entry that has been dropped counts as one too, since no button stops there.
pub spec fn Stops.is_hop(self, entry: Size) -> Bool { entry < @last() and not @entries.has(entry) }

// Whether an entry is in either list.
pub spec fn Stops.lists(self, entry: Size) -> Bool { @entries.has(entry) or @hops.has(entry) }

// Adds an entry after the last one, which may become a hop.
pub fn Stops.add(edit self, entry: Size, leaves_hop: Bool) {
  proved require entry == @last() + 1

  claim @last() == entry
  claim every other: Size { @lists(other) == (other == entry or (old self).lists(other)) }
  claim every other: Size {
    @is_hop(other) == if other == entry - 1 { leaves_hop } else { (old self).is_hop(other) }
  }

  if leaves_hop {
    @hops.push(@last())
    @entries.pop()
  }

  @entries.push(entry)
}

// Removes the last entry, so that the one before it is no longer a hop.
pub fn Stops.remove_last(edit self, previous: Size) {
  proved require previous < @last() and @lists(previous)
  proved require every entry: Size { not (previous < entry < @last() and @lists(entry)) }

  claim @last() == previous
  claim every entry: Size {
    @lists(entry) == (entry <= previous and (old self).lists(entry))
  }

  claim every entry: Size {
    @is_hop(entry) == (entry < @last() and (old self).is_hop(entry))
  }

  @entries.pop()
  if @hops.last() == previous {
    @hops.pop()
    @entries.push(previous)
  }
}

// Removes an entry that isn't the last. Each of the others is a hop just if it was one.
pub fn Stops.remove(edit self, entry: Size) {
  proved require entry < @last()

  claim @last() == (old self).last()
  claim every other: Size {
    @lists(other) == (other != entry and (old self).lists(other))
  }

  claim every other: Size {
    @is_hop(other) == (other == entry or (old self).is_hop(other))
  }

  @entries.remove(entry)
  @hops.remove(entry)
}

pub fn Stops.shrink_to_fit(edit self) {
  @entries.shrink_to_fit()
  @hops.shrink_to_fit()
}
