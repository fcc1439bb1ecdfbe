import ./fixtures { calm, probe, probes, record }

test "a span has its start but not its end" {
  expect answers(during(probes([1, 2, 3, 4]), Span { from: 1000, to: 3000 })) == [2000, 3000]
  expect during(probes([1, 2]), Span { from: 5000, to: 6000 }).is_empty()
}

test "the probes around a time stop at the ends of the recording" {
  sent = probes([1, 2, 3, 4, 5])
  expect answers(around(sent, 2000, 1)) == [2000, 3000, 4000]
  expect answers(around(sent, 0, 1)) == [1000, 2000]
  expect answers(around(sent, 9000, 1)) == [5000]
  expect nearest(sent, 2400)?.at == 2000
  expect nearest(sent, 2600)?.at == 3000
}

expect record(calm(10)).span() == Span { from: 0, to: 10_000 }
expect record([]).span() == Span { from: 0, to: 1000 }

test "each list is put in order, and entries of one time keep the order that they came in" {
  sent = [probe(2, 30), probe(1, none), probe(1, 10)]
  rates = [Rate { at: 9, speed: 1 }, Rate { at: 3, speed: 2 }]
  made = Recording(Entries { router: sent, beyond: sent, upload: rates, download: rates })
  expect made.router == [probe(1, none), probe(1, 10), probe(2, 30)] and made.beyond == made.router
  expect made.upload == rates.reversed() and made.download == made.upload
}

test "a span is split around each stop, and leaves no empty parts" {
  expect Span { from: 0, to: 10 }.split_at([0, 3, 3, 4, 9])
    == [Span { from: 1, to: 3 }, Span { from: 5, to: 9 }]
}

type Pace = Int where 1 <= it <= 60_000
type Count = Int where 0 <= it <= 900
type Ties = Int where 1 <= it <= 4

test "the usual pace is that of most of a recording, wherever the rest is" (
  usual: Pace,
  other: Pace,
  counts: [Count; 3],
  ties: Ties,
) {
  gaps = List.filled(counts[0], Int(other))
    + List.filled(3001 + counts[1], Int(usual))
    + List.filled(counts[2], Int(other))
  var rates = List<Rate>(), at = 0
  for gap in gaps {
    rates.grow_by(ties, Rate { at, speed: 0 })
    at += gap
  }

  expect usual_pace(rates) == usual
}
