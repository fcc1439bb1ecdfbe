import ./fixtures { Tick, calm, entries, hold, record }

// Each upload's first second, the second after its last, and its speed in megabits.
fn uploads(ticks: [Tick]) -> List<(Int, Int, Int)> {
  find_transfers(record(ticks), :upload)
    .map(it => (it.span.from / 1000, it.span.to / 1000, it.speed / 1000))
}

const upload = hold(30, Tick { up: 20 })

test "a transfer goes on through a stall of up to four seconds" {
  expect uploads(calm(10) + upload + calm(4) + upload + calm(10)) == [(10, 74, 20)]
  expect uploads(calm(10) + upload + calm(5) + upload + calm(10)) == [(10, 40, 20), (45, 75, 20)]
}

test "a transfer inside another is found if it doubles the speed" {
  (call, faster_call) = (hold(60, Tick { up: 10 }), hold(60, Tick { up: 11 }))
  expect uploads(calm(10) + call + upload + call) == [(10, 160, 10), (70, 100, 20)]
  expect uploads(calm(10) + faster_call + upload + faster_call) == [(10, 160, 11)]
}

test "acknowledgments are no transfer" {
  expect uploads(calm(10) + hold(30, Tick { up: 10, down: 151 })).is_empty()
  expect uploads(calm(10) + hold(30, Tick { up: 10, down: 150 })) == [(10, 40, 10)]
}

test "a trickle is no transfer" {
  (kbps, count) = each((500, 0), (501, 1))
  var made = entries(calm(10) + upload + calm(10))
  for edit rate in made.upload { rate.speed = min(rate.speed, kbps) }
  expect find_transfers(Recording(made), :upload).size == count
}

test "a spurt is no transfer" {
  expect uploads(calm(10) + upload[..2] + calm(10) + upload[..3] + calm(10)) == [(22, 25, 20)]
}

test "a fast line has a faster trickle" {
  expect uploads(upload + calm(10) + hold(9, Tick { up: 2000 })) == [(40, 49, 2000)]
}

test "a cover has each transfer with its unsure ends, and no more" {
  cover = Cover([(30, 40), (10, 20), (12, 14)].map(((from, to)) => Transfer {
    direction: :upload,
    span: Span { from, to },
    speed: 1,
    beat: 1,
  }))

  for at in 0..50 { expect cover.has(at) == (8 <= at < 22 or 28 <= at < 42) }
}
