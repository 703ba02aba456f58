// What a slice or a List can do, and a Deque can't. The history keeps its lists in deques, since
// it drops entries near the front.

// Finds where `is_before` stops being true, by a binary search.
pub fn partition_point<T>(items: Deque<T>, is_before: pure fn(T) -> Bool) -> Size {
  claim result <= items.size
  claim result == 0 or is_before(items[result - 1])
  claim result == items.size or not is_before(items[result])

  var low = 0, high = items.size
  while low < high {
    invariant 0 <= low <= high <= items.size

    middle = (low + high) / 2
    if is_before(items[middle]) { low = middle + 1 } else { high = middle }
  }

  low
}

expect partition_point(Deque.of([1, 3, 5]), n => n < 0) == 0
expect partition_point(Deque.of([1, 3, 5]), n => n < 5) == 2
expect partition_point(Deque.of([1, 3, 5]), n => n < 9) == 3

// Removes and returns the items from `from` up to `to`. It doesn't touch the items after those.
pub fn remove_range<T>(edit items: Deque<T>, from: Size, to: Size) -> ignorable List<T> {
  proved require from <= to <= items.size

  spec all = old items.items()
  claim identical(result, all[from..to]) and identical(items.items(), all[..from] + all[to..])
  claim items.size == all.size - (to - from) and every i in 0..items.size {
    identical(items[i], all[if i < from { i } else { i + (to - from) }])
  }

  var front = List<T>()
  for done in 0..to {
    invariant identical(front, all[..done]) and identical(items.items(), all[done..])

    front.push(items.remove(0))
  }

  removed = front.split_off(from)
  while front.pop() is some(item) {
    invariant identical(front + items.items(), all[..from] + all[to..])

    items.push_front(item)
  }

  removed
}

test "a range is removed from the middle of a deque" {
  var items = Deque.of([0, 1, 2, 3, 4])
  expect remove_range(edit items, 2, 4) == [2, 3]
  expect items == Deque.of([0, 1, 4])
}
