// What a slice or a List can do, and a Deque can't. The history keeps its lists in deques, since
// it drops entries near the front.

// Finds where `is_before` stops being true, by a binary search.
pub fn partition_point<T>(items: Deque<T>, is_before: pure fn(T) -> Bool) -> Size {
  claim result <= items.size
  claim result == 0 or is_before(items[result - 1])
  claim result == items.size or not is_before(items[result])

  var low = 0, high = items.size
  while low < high {
    invariant 0 <= low <= high <= items.size
    invariant low == 0 or is_before(items[low - 1])
    invariant high == items.size or not is_before(items[high])

    middle = (low + high) / 2
    if is_before(items[middle]) { low = middle + 1 } else { high = middle }
  }

  low
}

expect partition_point(Deque.of([1, 3, 5]), n => n < 0) == 0
expect partition_point(Deque.of([1, 3, 5]), n => n < 5) == 2
expect partition_point(Deque.of([1, 3, 5]), n => n < 9) == 3
