// This crane lifts less at 3 m than at 5 m.
const chart = Chart {
  entries: [
    Entry { radius: 30, capacity: 15_000 },
    Entry { radius: 50, capacity: 20_000 },
    Entry { radius: 100, capacity: 12_000 },
    Entry { radius: 200, capacity: 5_000 },
  ],
}

fn capacity_over(near: Int, far: Int) -> Weight? { chart.capacity(Span { near, far }) }

test "on an entry, its own capacity applies" {
  entry = chart.entries[each(0..4)]
  expect capacity_over(entry.radius, entry.radius) == entry.capacity
}

test "between two entries the lower applies, whichever side it's on" {
  expect capacity_over(101, 101) == 5_000 and capacity_over(100, 101) == 5_000
  expect capacity_over(99, 100) == 12_000
  expect capacity_over(49, 50) == 15_000
}

test "a span gets the least of all that it passes" {
  expect capacity_over(30, 100) == 12_000 and capacity_over(30, 200) == 5_000
}

test "there's no capacity outside the chart" {
  expect capacity_over(29, 30) is none and capacity_over(200, 201) is none
}

test "a weight that equals the capacity can be carried" {
  span = Span { near: 60, far: 70 }
  expect chart.can_carry(span, 12_000) and not chart.can_carry(span, 12_001)
}

test "the limits for a weight are the entries between which it can be carried" {
  expect chart.limits_for(5_000) == [30, 200] and chart.limits_for(12_000) == [30, 100]
  expect chart.limits_for(25_000) == []
}
