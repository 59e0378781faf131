// A scanner or the shelf can have tens of thousands of boxes waiting, and nearly always gives up
// its first or its last.

// Finds an item in a time that depends on how near it is to either end, as `Deque.remove` does.
pub fn find_from_ends<T>(queue: Deque<T>, is_wanted: fn(T) -> Bool) -> Size? {
  claim if result is some(at) { at < queue.size and is_wanted(queue[at]) }
  claim if result is none {
    every item in queue { not is_wanted(item) }
  }

  for front in 0..(queue.size + 1) / 2 {
    back = queue.size - 1 - front
    if is_wanted(queue[front]) { return front }
    if is_wanted(queue[back]) { return back }
  }

  none
}

test "an item is found wherever it is" {
  size = each(0..=5)
  queue = Deque.of(List.filled_by(size, at => at))
  for wanted in 0..size {
    expect find_from_ends(queue, item => item == wanted) == wanted
  }

  expect find_from_ends(queue, item => item == size) is none
}
