// The entries that a button can stop at, which are those that aren't hops. Listing these, and not
// the hops, keeps a search from taking longer as hops pile up.

import ./entries { Entries }

pub type Stops { pub readonly entries: Entries = Entries.new() }
  claim @entries.size() > 0

pub fn Stops.new() -> Stops { Stops {} }

// The last entry of the history, which has no next one to make it a hop.
pub fn Stops.last(self) -> Size { @entries.at(@entries.size() - 1) }

// An entry that has been dropped counts as one too, since no button stops there.
pub spec fn Stops.is_hop(self, entry: Size) -> Bool { entry < @last() and not @entries.has(entry) }

// Adds an entry after the last one, which may become a hop.
pub fn Stops.add(edit self, entry: Size, leaves_hop: Bool) {
  proved require entry == @last() + 1

  claim @last() == entry
  claim every other: Size {
    @is_hop(other) == if other == entry - 1 { leaves_hop } else { (old self).is_hop(other) }
  }

  if leaves_hop { @entries.pop() }
  @entries.push(entry)
}

// Removes the last entry, so that the one before it is no longer a hop.
pub fn Stops.remove_last(edit self, previous: Size) {
  proved require previous < @last()
  proved require every entry: Size { not (previous < entry < @last() and @entries.has(entry)) }

  claim @last() == previous
  claim every entry: Size {
    @is_hop(entry) == (entry < @last() and (old self).is_hop(entry))
  }

  @entries.pop()
  if @entries.last() != previous { @entries.push(previous) }
}

// Removes the entries from `low` up to `high`. Each of the others is a hop just if it was one.
pub fn Stops.remove_between(edit self, low: Size, high: Size) {
  proved require low <= high <= @last()

  claim @last() == (old self).last()
  claim every entry: Size {
    @is_hop(entry) == (low <= entry < high or (old self).is_hop(entry))
  }

  @entries.remove_between(low, high)
}

pub fn Stops.shrink_to_fit(edit self) { @entries.shrink_to_fit() }
