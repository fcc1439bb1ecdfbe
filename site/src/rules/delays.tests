test "a percentile is a delay that some probe had, and the least that's enough" {
  delays = Delays.of([40, 10, 30, 20])
  expect [25, 26, 50, 95].map(it => delays.percentile(it))
    == [10, 20, 20, 40].map(it => some(Delay.took(it)))
  expect [9, 10, 39, 40].map(it => delays.within(it)) == [0, 1, 3, 4]
}

test "losses count toward a percentile, until it can't be reached" {
  (lost, expected) = each((6, Delay.took(23)), (7, Delay.lost))
  delays = Delays.of(List.filled_by(124, i => if i < lost { none } else { some(23) }))
  expect delays.percentile(95) == expected and delays.median() == Delay.took(23)
  expect (delays.sent(), delays.lost) == (124, lost)
}

test "no probes have no percentile, which isn't the same as all lost" {
  expect Delays.of([]).median() is none
  expect Delays.of([none]).median() == Delay.lost
}
