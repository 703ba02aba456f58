// Decides which entries go when the history is too long. They're all known by index here.

// Returns the start and the end of the next run of entries to drop, which has at most `excess`.
pub fn next_to_drop(length: Size, excess: Size, current: Size, heading: Size) -> (Size, Size) {
  proved require 0 < excess <= length - 2 and current < length and heading < length

  oldest = if heading == 0 { 1 } else { 0 }
  if oldest < current {
    end = if oldest < heading < current { heading } else { current }
    return (oldest, min(oldest + excess, end))
  }

  end = if heading == length - 1 { heading } else { length }
  start = if current < heading < end { heading + 1 } else { current + 1 }
  (max(start, end - excess), end)
}
