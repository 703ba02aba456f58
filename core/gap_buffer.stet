// A list that's quick to remove from at either end, and near the last place in between where it was
// removed from. That suits the history, which drops entries from its middle in order.

pub type GapBuffer<T> { front: Deque<T>, back: Deque<T> }

pub fn GapBuffer.of(take items: List<T>) -> GapBuffer<T> {
  claim identical(result.items(), old items)

  GapBuffer { front: Deque(), back: Deque.of(items) }
}

pub spec fn GapBuffer.items(self) -> [T] { @front.items() + @back.items() }

pub fn GapBuffer.size(self) -> Size {
  claim result == @items().size

  @front.size + @back.size
}

pub fn GapBuffer.at(self, index: Int) -> edit T {
  require 0 <= index < @size()

  if index < @front.size { @front[index] } else { @back[index - @front.size] }
}

// Finds where `is_before` stops being true, by a binary search.
pub fn GapBuffer.partition_point(self, is_before: pure fn(T) -> Bool) -> Size {
  claim result <= @size()
  claim result == 0 or is_before(@items()[result - 1])
  claim result == @size() or not is_before(@items()[result])

  var low = 0, high = @size()
  while low < high {
    invariant 0 <= low <= high <= @size()

    middle = (low + high) / 2
    if is_before(@at(middle)) { low = middle + 1 } else { high = middle }
  }

  low
}

pub fn GapBuffer.push(edit self, take item: T) {
  claim identical(@items(), (old self).items() + [old item])

  @back.push_back(item)
}

pub fn GapBuffer.remove(edit self, index: Int) -> ignorable T {
  proved require 0 <= index < @size()

  spec all = (old self).items()
  claim identical(result, all[index]) and identical(@items(), all[..index] + all[index + 1..])

  if index == 0 and not @front.is_empty() { return @front.remove(0) }
  if index == @size() - 1 and not @back.is_empty() { return @back.remove(@back.size - 1) }
  @move_gap_to(index)
  @back.remove(0)
}

// Removes and returns the items from `from` up to `to`.
pub fn GapBuffer.remove_range(edit self, from: Size, to: Size) -> ignorable List<T> {
  proved require from <= to <= @size()

  spec all = (old self).items()
  claim identical(result, all[from..to]) and identical(@items(), all[..from] + all[to..])
  claim @size() == all.size - (to - from) and every i in 0..@size() {
    identical(@items()[i], all[if i < from { i } else { i + (to - from) }])
  }

  var removed = List<T>()
  for next in from..to {
    invariant identical(removed, all[from..next]) and identical(@items(), all[..from] + all[next..])

    removed.push(@remove(from))
  }

  removed
}

pub fn GapBuffer.shrink_to_fit(edit self) {
  claim identical(@items(), (old self).items())

  @front.shrink_to_fit()
  @back.shrink_to_fit()
}

fn GapBuffer.move_gap_to(edit self, index: Int) {
  proved require 0 <= index <= @size()

  claim @front.size == index and identical(@items(), (old self).items())

  while @front.size != index {
    if @front.size < index {
      @front.push_back(@back.remove(0))
    } else {
      @back.push_front(@front.remove(@front.size - 1))
    }
  }
}
