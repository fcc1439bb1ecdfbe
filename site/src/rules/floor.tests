import ./fixtures { Tick, calm, entries, hold, paused, record }
import ./recording { second }
import ./results { plateaus, unaided_floor }
import ./survey { Survey }

test "a new route moves the floor at the very probe, up and then down" {
  ticks = calm(607) + hold(911, Tick { beyond: 32 }) + calm(600)
  expect plateaus(Survey(record(ticks))) == [(0, 20, 2), (607, 32, 2), (1518, 20, 2)]
}

test "a brief return to the lower route doesn't move the step" {
  detour = hold(1000, Tick { beyond: 50 })
  expect plateaus(Survey(record(calm(600) + detour + calm(1) + detour + detour)))
    == [(0, 20, 2), (600, 50, 2)]
  expect plateaus(Survey(record(detour + detour + calm(30) + detour + calm(600))))
    == [(0, 50, 2), (3030, 20, 2)]
}

test "the router's floor moves when the laptop does" {
  expect plateaus(Survey(record(calm(607) + hold(600, Tick { router: 9, beyond: 27 }))))
    == [(0, 20, 2), (607, 27, 9)]
}

test "a queue that's full for most of the recording isn't a floor" {
  survey = Survey(record(calm(400) + hold(3000, Tick { beyond: 250, up: 20 }) + calm(400)))
  expect plateaus(survey) == [(0, 20, 2)]

  // Its speed alone keeps it out, even if it isn't known as a transfer.
  expect unaided_floor(survey.recording) == survey.floor
}

test "a level that's brief, or barely different, isn't a floor" {
  expect plateaus(Survey(record(calm(600) + hold(200, Tick { beyond: 60 }) + calm(600))))
    == [(0, 20, 2)]
  expect plateaus(Survey(record(calm(600) + hold(600, Tick { beyond: 23 })))) == [(0, 20, 2)]
}

test "scattered congestion isn't a floor" {
  congested = List.filled_by(900, i => Tick { beyond: 40 + i * 7 % 30 })
  expect plateaus(Survey(record(calm(600) + congested + calm(600)))) == [(0, 20, 2)]
}

test "lost probes don't pull the floor down" {
  expect plateaus(
    Survey(record(calm(400) + hold(900, Tick { router: none, beyond: none }) + calm(400)))
  ) == [(0, 20, 2)]
  expect plateaus(Survey(record(hold(50, Tick { beyond: none })))).is_empty()
}

test "a short recording's floor is its fastest probe" {
  expect plateaus(Survey(record([Tick { beyond: 30 }, Tick { beyond: 25 }]))) == [(0, 25, 2)]
}

type Stay = Int where 1 <= it <= 500
type Height = Int where 1 <= it <= 40

test "the plateaus cover any recording, and each differs from the last" (
  stays: [(Stay, Height); 5],
) {
  made = record(stays.flat_map(((seconds, ms)) => hold(seconds, Tick { beyond: Int(ms) })))
  floor = Survey(made).floor
  expect floor.first()?.span.from == 0 and floor.last()?.span.to == made.span().to
  for i in 1..floor.size {
    expect floor[i].span.from == floor[i - 1].span.to
    expect (floor[i].beyond - floor[i - 1].beyond).abs() >= 4000
  }
}

test "a router that was probed only during the provider's trouble doesn't take the blame for it" {
  var made = entries(calm(100) + hold(100, Tick { beyond: 80 }))
  made.router.remove_range(0, 100)
  expect Survey(Recording(made)).floor.map(it => it.router) == [0]
}

type Lasting = Int where 340 <= it <= 1500
type Dip = Int where 0 <= it <= 200

// The route goes long for three stays, with a dip to the short one between each two.
test "the floor steps where the route changed for good, and for a dip of a minute and 15 ms" (
  stays: [Lasting; 5],
  dips: [Dip; 2],
  height: Height,
) {
  long = Tick { beyond: 24 + Int(height) }
  detour = hold(stays[1], long)
    + calm(dips[0])
    + hold(stays[2], long)
    + calm(dips[1])
    + hold(stays[3], long)
  var expected: List<(Int, Int, Int?)> = [(0, 20, 2), (stays[0], 24 + Int(height), 2)]
  var at: Int = stays[0]
  for i, dip in dips {
    at += stays[i + 1] + dip
    if dip >= 60 and 4 + height >= 15 {
      expected.extend([(at - dip, 20, 2), (at, 24 + Int(height), 2)])
    }
  }

  expect plateaus(Survey(record(calm(stays[0]) + detour + calm(stays[4]))))
    == expected + [(stays[0] + detour.size, 20, 2)]
}

const high = Tick { beyond: 90 }

type Glimpse = Int where 5 <= it <= 150
type Silence = Int where 3 <= it <= 900

// The floor is found from blocks of 20 answers, so a stay is unsure by a block at each end.
test "a level is a floor if it was seen for five minutes, whatever outages and pauses it spans" (
  parts: [(Glimpse, Silence, Bool); 4],
) {
  var ticks = calm(600), pauses = List<(Int, Int)>()
  for (seconds, silence, is_pause) in parts {
    ticks.append(hold(seconds, high))
    if is_pause {
      pauses.push((ticks.size, silence))
    } else {
      ticks.append(hold(silence, Tick { beyond: none }))
    }
  }

  var made = entries(ticks + calm(600))
  for (from, seconds) in pauses.reversed() { made = paused(made, from, seconds) }
  seen = parts.sum(it => Int(it.0))
  levels = plateaus(Survey(Recording(made))).map(it => it.1)
  expect seen >= 300 or levels == [20]
  expect seen < 340 or levels == [20, 90, 20]
}

test "two missing or lost probes in a row still count toward a level, and three don't" {
  (missed, is_floor) = each((2, true), (3, false))
  gappy = List.filled_by(400, i => if i % 10 < missed { Tick { beyond: none } } else { high })
  var made = entries(calm(600) + gappy + calm(600))
  if each(true, false) { made.beyond.retain(it => it.round_trip is not none) }
  expect plateaus(Survey(Recording(made))).any(it => it.1 == 90) == is_floor
}

// A logger may send its probes a few at a time, and may change its pace.
test "a log that probes every 30 seconds still finds its steps" {
  (burst, slow_from) = each((1, 0), (3, 0), (10, 0), (1, 6000))
  var made = entries(calm(7200) + hold(1200, high) + calm(1200))
  made.beyond.retain(it => it.at < slow_from * second or it.at / second % 30 < burst)
  expect plateaus(Survey(Recording(made))).map(it => it.1) == [20, 90, 20]
}
