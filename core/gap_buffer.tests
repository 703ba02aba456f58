fn listed(buffer: GapBuffer<Int>) -> List<Int> {
  List.filled_by(buffer.size(), index => buffer.at(index))
}

expect GapBuffer.of([1, 3, 5]).partition_point(n => n < 0) == 0
expect GapBuffer.of([1, 3, 5]).partition_point(n => n < 5) == 2
expect GapBuffer.of([1, 3, 5]).partition_point(n => n < 9) == 3

test "a range is removed from the middle" {
  var buffer = GapBuffer.of([0, 1, 2, 3, 4])
  expect buffer.remove_range(2, 4) == [2, 3]
  expect listed(buffer) == [0, 1, 4]
}

test "it has the items that a list would, wherever its gap has been" (steps: List<u8>) {
  var buffer = GapBuffer<Int>.of([]), list = List<Int>()
  for number, step in steps {
    if step % 3 > 0 or list.is_empty() {
      buffer.push(number)
      list.push(number)
    } else {
      index = step / 3 % list.size
      expect buffer.remove(index) == list.remove(index)
    }

    expect listed(buffer) == list
  }
}
