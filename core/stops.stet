// The entries that a button can stop at, which are those that aren't hops. Listing these, and not
// the hops, keeps a search from taking longer as hops pile up.

pub type Stops { pub readonly entries: List<Size> = [0] }
  claim @entries.size > 0 and is_rising(@entries)

pub spec fn is_rising(entries: [Size]) -> Bool {
  every i in 0..entries.size {
    every j in 0..i { entries[j] < entries[i] }
  }
}

pub fn Stops.new() -> Stops { Stops {} }

// The last entry of the history, which has no next one to make it a hop.
pub fn Stops.last(self) -> Size { @entries[@entries.size - 1] }

pub spec fn Stops.is_hop(self, entry: Size) -> Bool {
  opaque
  entry < @last() and not @entries.has(entry)
}

// Adds an entry after the last one, which may become a hop.
pub fn Stops.add(edit self, entry: Size, leaves_hop: Bool) {
  proved require entry == @last() + 1

  claim @last() == entry
  claim every other: Size {
    @is_hop(other) == if other == entry - 1 { leaves_hop } else { (old self).is_hop(other) }
  }

  if leaves_hop { @entries[@entries.size - 1] = entry } else { @entries.push(entry) }
}

// Removes the last entry, so that the one before it is no longer a hop.
pub fn Stops.remove_last(edit self) {
  proved require @last() > 0

  claim @last() == (old self).last() - 1
  claim every entry: Size {
    @is_hop(entry) == (entry < @last() and (old self).is_hop(entry))
  }

  previous = @entries.remove(@entries.size - 1) - 1
  if @entries.last() != previous { @entries.push(previous) }
}

pub fn Stops.before(self, entry: Size) -> [Size] {
  claim is_rising(result)
  claim every stop in result { stop < entry and stop <= @last() and not @is_hop(stop) }
  claim every other: Size {
    if other < entry and other <= @last() { @is_hop(other) or result.has(other) }
  }

  @entries[..@entries.partition_point(stop => stop < entry)]
}

pub fn Stops.after(self, entry: Size) -> [Size] {
  claim is_rising(result)
  claim every stop in result { entry < stop <= @last() and not @is_hop(stop) }
  claim every other: Size {
    if entry < other <= @last() { @is_hop(other) or result.has(other) }
  }

  @entries[@entries.partition_point(stop => stop <= entry)..]
}
