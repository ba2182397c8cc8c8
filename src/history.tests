fn history_of(count: Int) -> History {
  var history = History()
  for time in 0..count { history.add(time, "event") }
  history
}

fn numbers_after(history: History, number: Int) -> List<Int> {
  history.page_after(number).map(event => event.number)
}

test "a reader gets what came after the last event that it saw" {
  history = history_of(3)
  expect numbers_after(history, 0) == [1, 2, 3]
  expect numbers_after(history, 2) == [3]
  expect numbers_after(history, 3).is_empty()
  expect history.page_after(4) fails :no_such_event
}

test "a full history drops its oldest events, and is read a page at a time" {
  history = history_of(100_005)
  expect numbers_after(history, 0) == List.filled_by(1_000, offset => 6 + offset)
  expect numbers_after(history, 100_003) == [100_004, 100_005]
}

// The claims stop at `told`, so this checks that the queue gives back what was added.
test "each event is read back once, with its own time and text, across pages" {
  var history = History(), added = List<Event>(), pages = List<Event>()
  for number in 1..=2_500 {
    history.add(number / 3, "event {number}")
    added.push(Event { number, time: number / 3, text: "event {number}" })
  }

  for _ in 0..3 { pages.append(history.page_after(pages.size)) }
  expect pages == added
}
