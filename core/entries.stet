// Some of the history's entries, in order.

import ./gap_buffer { GapBuffer }

pub type Entries { numbers: GapBuffer<Size> }
  claim every i in 0..@numbers.size() {
    every j in 0..i { @numbers.items()[j] < @numbers.items()[i] }
  }

// Begins with entry 0.
pub fn Entries.new() -> Entries { Entries { numbers: GapBuffer.of([0]) } }

pub fn Entries.empty() -> Entries { Entries { numbers: GapBuffer.of([]) } }

pub fn Entries.size(self) -> Size { @numbers.size() }

pub fn Entries.at(self, index: Int) -> Size {
  proved require 0 <= index < @size()

  @numbers.at(index)
}

pub fn Entries.last(self) -> Size? {
  claim if result is some(last) { @has(last) }
  claim every entry: Size {
    if @has(entry) { result is some(last) and entry <= last }
  }

  if @size() == 0 { none } else { @at(@size() - 1) }
}

pub spec fn Entries.has(self, entry: Size) -> Bool {
  opaque
  any index in 0..@size() { @at(index) == entry }
}

pub spec fn Entries.is_part_of(self, other: Entries) -> Bool {
  every entry: Size {
    if @has(entry) { other.has(entry) }
  }
}

// How many of these come before an entry, which is its index if it's one of them.
pub fn Entries.count_before(self, entry: Int) -> Size {
  claim result <= @size()
  claim every index in 0..@size() { (index < result) == (@at(index) < entry) }

  // No search is needed at either end, or if all the entries from this one on are here.
  last = @last() else return 0
  if entry <= @at(0) { return 0 }
  if entry > last { return @size() }
  guess = @size() - 1 - (last - entry)
  if guess >= 0 and @at(guess) == entry { return guess }

  @numbers.partition_point(number => number < entry)
}

// The nearest of these before an entry.
pub fn Entries.last_before(self, entry: Size) -> Size? {
  claim if result is some(found) { found < entry and @has(found) }
  claim every other: Size { not ((result else -1) < other < entry and @has(other)) }

  count = @count_before(entry)
  if count == 0 { none } else { @at(count - 1) }
}

// The first of these that's not before an entry.
pub fn Entries.first_from(self, entry: Int) -> Size? {
  claim if result is some(found) { entry <= found and @has(found) }
  claim every other: Size {
    if entry <= other and @has(other) { result is some(found) and found <= other }
  }

  count = @count_before(entry)
  if count == @size() { none } else { @at(count) }
}

pub fn Entries.push(edit self, entry: Size) {
  proved require (@last() else -1) < entry

  claim @numbers.items() == old @numbers.items() + [entry]
  claim every other: Size { @has(other) == (other == entry or (old self).has(other)) }

  @numbers.push(entry)
}

pub fn Entries.pop(edit self) {
  proved require @size() > 0

  claim @numbers.items() == (old @numbers.items())[..(old self).size() - 1]
  claim every other: Size {
    @has(other) == ((old self).last() != other and (old self).has(other))
  }

  @numbers.remove(@size() - 1)
}

// Removes an entry, if it's one of these.
pub fn Entries.remove(edit self, entry: Size) {
  claim @size() == (old self).size() - if (old self).has(entry) { 1 } else { 0 }
  claim (old self).last() == entry or @last() == (old self).last()
  claim every other: Size { @has(other) == (other != entry and (old self).has(other)) }

  index = @count_before(entry)
  if index == @size() or @at(index) != entry { return }

  @numbers.remove(index)
  prove every i in 0..@size() {
    @at(i) == (old self).at(if i < index { i } else { i + 1 })
  }

  prove every i in 0..(old self).size() {
    i == index or @at(if i < index { i } else { i - 1 }) == (old self).at(i)
  }
}

pub fn Entries.shrink_to_fit(edit self) {
  claim @numbers.items() == old @numbers.items()
  claim every entry: Size { @has(entry) == (old self).has(entry) }

  @numbers.shrink_to_fit()
}
