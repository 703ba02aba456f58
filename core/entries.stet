// Some of the history's entries, in order.

import ./deques { partition_point }

pub type Entries { numbers: Deque<Size> }
  claim every i in 0..@numbers.size {
    every j in 0..i { @numbers[j] < @numbers[i] }
  }

// Begins with entry 0.
pub fn Entries.new() -> Entries { Entries { numbers: Deque.of([0]) } }

pub fn Entries.size(self) -> Size { @numbers.size }

pub fn Entries.at(self, index: Int) -> Size {
  proved require 0 <= index < @size()

  @numbers[index]
}

pub fn Entries.last(self) -> Size? { @numbers.last() }

pub spec fn Entries.has(self, entry: Size) -> Bool {
  opaque
  any index in 0..@size() { @at(index) == entry }
}

pub spec fn Entries.is_part_of(self, other: Entries) -> Bool {
  every entry: Size {
    if @has(entry) { other.has(entry) }
  }
}

// How many of these come before an entry, which is its index if it's one of them.
pub fn Entries.count_before(self, entry: Int) -> Size {
  claim result <= @size()
  claim every index in 0..@size() { (index < result) == (@at(index) < entry) }

  // No search is needed if all the entries from this one on are here.
  if @last() is some(last) and 0 <= entry <= last {
    guess = @size() - 1 - (last - entry)
    if @numbers.get(guess) == entry { return guess }
  }

  partition_point(@numbers, number => number < entry)
}

pub fn Entries.push(edit self, entry: Size) {
  proved require @size() == 0 or @at(@size() - 1) < entry

  @numbers.push_back(entry)
}

pub fn Entries.pop(edit self) { @numbers.pop_back() }
