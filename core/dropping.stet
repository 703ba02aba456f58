// Decides which entries go when the history is too long. They're all known by index here.

// The entries that don't simply go by age.
pub data Landmarks {
  current: Size,
  heading: Size,    // Where Back or Forward is going, or else the current entry.
  way_back: Size?,  // The nearest entry before the current one that isn't a hop.
}

// Whether entry `a` may be dropped while `b` stays. It holds of numbers just as it does of indexes.
pub spec fn goes_before(a: Int, b: Int, current: Size, heading: Size, way_back: Size?) -> Bool {
  if b == current or b == heading { return true }
  if a > current { return current < b < a }
  b > current or way_back == b or (a < b and way_back != a)
}

// Returns the start and the end of the next run of entries to drop, which has at most `excess`.
pub fn next_to_drop(length: Size, excess: Size, marks: Landmarks) -> (Size, Size) {
  proved require 0 < excess <= length - 2 and marks.current < length and marks.heading < length
  proved require (marks.way_back else -1) < marks.current

  claim result.0 < result.1 <= min(length, result.0 + excess)
  claim not result.0 <= marks.current < result.1 and not result.0 <= marks.heading < result.1
  claim every gone in result.0..result.1 {
    every kept in 0..length {
      result.0 <= kept < result.1
        or goes_before(gone, kept, marks.current, marks.heading, marks.way_back)
    }
  }

  var from = 0
  while from < marks.current and not goes_by_age(marks, from) {
    invariant 0 <= from <= marks.current
      and every index in 0..from { not goes_by_age(marks, index) }

    from += 1
  }

  var to = from
  while to < from + excess and goes_by_age(marks, to) { to += 1 }

  if from < to { return (from, to) }

  // **No trap.** This outlasts the hops after it, or else a page could push it out with them.
  if marks.way_back is some(index) and index != marks.heading { return (index, index + 1) }

  end = if marks.heading == length - 1 { marks.heading } else { length }
  last_kept = if marks.current < marks.heading < end { marks.heading } else { marks.current }
  (max(last_kept + 1, end - excess), end)
}

fn goes_by_age(marks: Landmarks, index: Int) -> Bool {
  index < marks.current and index != marks.heading and marks.way_back != index
}
