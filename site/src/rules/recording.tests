import ./fixtures { calm, probes, record }

test "a span has its start but not its end" {
  expect answers(during(probes([1, 2, 3, 4]), Span { from: 1000, to: 3000 })) == [2000, 3000]
  expect during(probes([1, 2]), Span { from: 5000, to: 6000 }).is_empty()
}

test "the probes around a time stop at the ends of the recording" {
  sent = probes([1, 2, 3, 4, 5])
  expect answers(around(sent, 2000, 1)) == [2000, 3000, 4000]
  expect answers(around(sent, 0, 1)) == [1000, 2000]
  expect answers(around(sent, 9000, 1)) == [5000]
  expect nearest(sent, 2400)?.at == 2000
  expect nearest(sent, 2600)?.at == 3000
}

expect record(calm(10)).span() == Span { from: 0, to: 10_000 }
expect Recording {}.span() == Span { from: 0, to: 1000 }
