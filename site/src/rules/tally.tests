import ./fixtures { probes }

test "lost probes are counted, and left out of the mean" {
  tally = Tally.of(probes([none, 10, none, 30, none]))
  expect (tally.sent(), tally.lost) == (5, 3)
  expect tally.mean() == 20_000 and tally.fastest() == 10_000 and tally.slowest() == 30_000
}

test "probes that were all lost have no mean" {
  tally = Tally.of(probes([none, none]))
  expect tally.lost == 2 and tally.mean() is none and tally.fastest() is none
}

test "each probe in a span goes in the column for its time" {
  found =
    columns(probes([none, 10, none, 30, 50, none, none, none]), Span { from: 1000, to: 7000 }, 3)
  expect found.map(column => column.lost) == [1, 0, 2]
  expect found.map(column => column.mean()) == [10_000, 40_000, none]
}
