test "a day begins at Dutch midnight" {
  date = Date { year: 2027, month: 1, day: 8 }
  expect start_of(date) == date.start_of_day().seconds() - 3600
  expect date_of(start_of(date)) == date
  expect date_of(start_of(date) - 1) == date.with_day(7)
}

type Edge = Int where 0 <= it <= 4

// With no end, a span's last second here is 5.
test "spans are set against each other by their seconds" (edges: [(Edge, Edge); 2]) {
  [one, other] = edges.map(((from, to)) => Span { from, to: if from < to { to } else { none } })[..]
    else panic("there are two")
  seconds = [0, 1, 2, 3, 4, 5].filter(second => other.has(second))
  expect one.has_any(other) == seconds.any(second => one.has(second))
  expect one.has_all(other) == seconds.all(second => one.has(second))
}
