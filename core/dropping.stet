// Decides which entries go when the history is too long. They're all known by index here.

// The entries that don't simply go by age.
pub data Landmarks {
  current: Size,
  heading: Size,    // Where Back or Forward is going, or else the current entry.
  way_back: Size?,  // The nearest entry before the current one that isn't a hop.
}

// Returns the start and the end of the next run of entries to drop, which has at most `excess`.
pub fn next_to_drop(length: Size, excess: Size, marks: Landmarks) -> (Size, Size) {
  proved require 0 < excess <= length - 2 and marks.current < length and marks.heading < length
  proved require (marks.way_back else -1) < marks.current

  var from = 0
  while from < marks.current and not goes_by_age(marks, from) { from += 1 }
  var to = from
  while to < from + excess and goes_by_age(marks, to) { to += 1 }
  if from < to { return (from, to) }

  // **No trap.** This outlasts the hops after it, or else a page could push it out with them.
  if marks.way_back is some(index) and index != marks.heading { return (index, index + 1) }

  end = if marks.heading == length - 1 { marks.heading } else { length }
  last_kept = if marks.current < marks.heading < end { marks.heading } else { marks.current }
  (max(last_kept + 1, end - excess), end)
}

fn goes_by_age(marks: Landmarks, index: Int) -> Bool {
  index < marks.current and index != marks.heading and marks.way_back != index
}
