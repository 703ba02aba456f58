// Decides which entry goes when the history is too long. `heading` is the entry that Back or
// Forward is going to, or else the current one.

import ./entries { Entries }

// Whether entry `a` may be dropped while `b` stays.
pub spec fn goes_before(a: Size, b: Size, hops: Entries, current: Size, heading: Size) -> Bool {
  if b == current or b == heading { return true }
  if a > current { return current < b < a }
  b > current or if hops.has(a) == hops.has(b) { a < b } else { hops.has(a) }
}

pub fn next_to_drop(entries: Entries, hops: Entries, current: Size, heading: Size) -> Size {
  proved require entries.size() > 2 and hops.is_part_of(entries)

  claim entries.has(result) and result != current and result != heading
  claim every kept: Size {
    if entries.has(kept) and kept != result { goes_before(result, kept, hops, current, heading) }
  }

  if oldest(hops, apart_from: heading) is some(hop) and hop < current { return hop }
  if oldest(entries, apart_from: heading) is some(entry) and entry < current { return entry }

  last = entries.size() - 1
  prove entries.has(entries.at(last - 2)) and entries.has(entries.at(last - 1))
  if entries.at(last) == heading { entries.at(last - 1) } else { entries.at(last) }
}

fn oldest(entries: Entries, apart_from: Size) -> Size? {
  claim if result is some(found) { entries.has(found) and found != apart_from }
  claim every other: Size {
    if entries.has(other) and other != apart_from { result is some(found) and found <= other }
  }

  first = try entries.first_from(0)
  if first == apart_from { entries.first_from(first + 1) } else { first }
}
