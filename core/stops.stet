// The entries that a button can stop at, which are those that aren't hops. Listing these, and not
// the hops, keeps a search from taking longer as hops pile up.

pub type Stops { pub readonly entries: List<Size> = [0] }
  claim @entries.size > 0
  claim every i in 0..@entries.size {
    every j in 0..i { @entries[j] < @entries[i] }
  }

pub fn Stops.new() -> Stops { Stops {} }

// The last entry of the history, which has no next one to make it a hop.
pub fn Stops.last(self) -> Size { @entries[@entries.size - 1] }

// Adds an entry after the last one, which may become a hop.
pub fn Stops.add(edit self, leaves_hop: Bool) {
  next = @last() + 1
  if leaves_hop { @entries[@entries.size - 1] = next } else { @entries.push(next) }
}

// Removes the last entry, so that the one before it is no longer a hop.
pub fn Stops.remove_last(edit self) {
  proved require @last() > 0

  previous = @entries.remove(@entries.size - 1) - 1
  if @entries.last() != previous { @entries.push(previous) }
}

pub fn Stops.before(self, entry: Size) -> [Size] {
  @entries[..@entries.partition_point(stop => stop < entry)]
}

pub fn Stops.after(self, entry: Size) -> [Size] {
  @entries[@entries.partition_point(stop => stop <= entry)..]
}
