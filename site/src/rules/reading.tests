import ./fixtures { Tick, calm, entries, hold, record, with_drops, with_spikes }
import ./results { readings_of }

fn past_router_at(seconds: Int, ticks: [Tick]) -> Micros? {
  readings_of(record(ticks))[seconds].past_router()
}

test "the router's rise is taken off, and the rest is placed past it" {
  expect past_router_at(30, calm(30) + [Tick { beyond: 120 }]) == 100_000
  expect past_router_at(30, calm(30) + hold(5, Tick { router: 32, beyond: 120 })) == 70_000
  expect past_router_at(30, calm(30) + hold(5, Tick { router: 150, beyond: 120 })) == 0
}

test "a router probe that was lucky doesn't clear the Wi-Fi" {
  (slow, rise) = (Tick { router: 110 }, hold(5, Tick { beyond: 120 }))
  expect past_router_at(40, calm(30) + [slow] + calm(9) + rise) == 0
  expect past_router_at(30, calm(26) + rise + calm(9) + [slow]) == 0
  expect past_router_at(30, calm(26) + rise + calm(10) + [slow]) == 100_000
}

test "within thirty probes of a spike, a rise has to hold for five" {
  (lull, count, past) = each((29, 4, 0), (29, 5, 100_000), (30, 1, 100_000))
  ticks = calm(40) + [Tick { router: 32 }] + calm(lull) + hold(count, Tick { beyond: 120 })
  expect past_router_at(41 + lull, ticks + calm(40)) == past
}

test "where spikes aren't brief, a rise has to hold for ten probes" {
  (count, past) = each((9, 0), (10, 70_000))
  bad = hold(40, Tick { router: 32 })
  ticks = calm(400) + bad + hold(count, Tick { router: 32, beyond: 120 }) + bad
  expect past_router_at(440, ticks) == past
}

test "a rise is seen between spikes once it has lasted for ten probes" {
  slow = Tick { beyond: 110 }
  expect past_router_at(40, with_spikes(calm(40) + hold(10, slow) + calm(30))) == 90_000
  expect past_router_at(40, with_spikes(calm(40) + hold(9, slow) + calm(30))) == 0
}

test "a spike is still taken off the probe that went with it" {
  var ticks = calm(40) + hold(30, Tick { beyond: 110 })
  ticks[50].router = 62
  expect [49, 50, 51].map(at => past_router_at(at, ticks)) == [90_000, 30_000, 90_000]
}

test "a spike that the router's probe missed doesn't add to a lasting rise" {
  var ticks = calm(40) + hold(30, Tick { beyond: 110 }) + calm(30)
  ticks[each(45, 75)].router = 62
  ticks[48].beyond = 230
  ticks[49].beyond = 230
  expect past_router_at(48, ticks) == 90_000
}

test "spikes are overlooked only if they're at most a quarter of the router's probes" {
  (count, past) = each((5, 90_000), (6, 0))
  var ticks = calm(40) + hold(30, Tick { beyond: 110 })
  for i in 0..count { ticks[51 + i].router = 122 }
  expect past_router_at(50, ticks) == past
}

test "a lucky moment in Wi-Fi that's bad throughout doesn't clear it" {
  bad = hold(20, Tick { router: 122, beyond: 140 })
  lucky = [Tick { router: 122, beyond: 140 }] + hold(20, Tick { beyond: 140 })
  expect past_router_at(70, calm(40) + bad + lucky + bad + calm(40)) == 0
}

test "a rise has to last through ten of the router's probes, where those are rarer" {
  (seconds, past) = each((50, 90_000), (49, 0))
  var ticks = calm(100) + hold(seconds, Tick { beyond: 110 }) + calm(100)
  ticks[90].router = 122
  var made = entries(ticks)
  made.router.retain(probe => probe.at % 5000 == 0)
  expect readings_of(Recording(made))[120].past_router() == past
}

test "losses are placed between spikes only if they last" {
  (count, local) = each((10, 0), (9, 120_000))
  ticks = with_spikes(calm(40) + hold(count, Tick { beyond: none }) + calm(30))
  expect readings_of(record(ticks))[45].router_rise == local
}

test "nothing is placed past a router that lost a probe" {
  expect past_router_at(31, calm(30) + [Tick { router: none }, Tick { beyond: 120 }]) is none
}

test "a rise is seen between lost router probes once it has lasted for ten probes" {
  (count, past) = each((10, some(90_000)), (9, none))
  ticks = with_drops(calm(40) + hold(count, Tick { beyond: 110 }) + calm(30))
  expect past_router_at(40, ticks) == past
}

test "losses are placed between lost router probes once they have lasted for ten probes" {
  (count, local) = each((10, some(0)), (9, none))
  ticks = with_drops(calm(40) + hold(count, Tick { beyond: none }) + calm(30))
  expect readings_of(record(ticks))[45].router_rise == local
}

test "a rise that only a lowered threshold counts is seen between lost router probes" {
  ticks = with_drops(calm(40) + List.filled_by(30, i => Tick { beyond: 28 + i % 2 * 8 }) + calm(30))
  expect [50, 51].map(at => past_router_at(at, ticks)) == [8000, 8000]
}

test "a probe whose own router probe was lost isn't placed, however long its rise lasts" {
  ticks = with_drops(calm(40) + hold(30, Tick { beyond: 110 }) + calm(30))
  expect [51, 52, 53].map(at => past_router_at(at, ticks)) == [90_000, none, 90_000]
}

test "lost and late spikes count together toward a quarter of the 21, and of the 61" {
  (from, count, past) =
    each((51, 4, some(90_000)), (51, 5, none), (61, 14, some(90_000)), (61, 15, none))
  var ticks = calm(40) + hold(50, Tick { beyond: 110 })
  ticks[49].router = none
  for i in 0..count {
    ticks[from + i].router = if i % 2 == 0 { 122 } else { none }
  }

  expect past_router_at(50, ticks) == past
}

test "nothing is placed past a router that wasn't being probed" {
  var made = entries(calm(30) + [Tick { beyond: 120 }])
  made.router.truncate(26)
  expect readings_of(Recording(made))[30].past_router() == 100_000
  made.router.truncate(25)
  expect readings_of(Recording(made))[30].past_router() is none
}

test "traffic counts for two readings on each side, and is unknown where it wasn't recorded" {
  readings =
    readings_of(record(calm(3) + [Tick { up: 9 }] + calm(3) + List.filled(61, Tick { up: none })))
  expect readings[..7].map(it => it.upload) == [0, 9000, 9000, 9000, 9000, 9000, 0]
  expect readings[7].upload == 0 and readings[8].upload is none and readings[8].download == 0
}

test "traffic is known across two missing entries, and up to a minute from a slow log's" {
  (pace, missing, unknown) = each((1, 2, 0), (1, 3, 3), (10, 2, 0), (10, 3, 39), (125, 0, 16))
  var made = entries(calm(501))
  made.upload.retain(it => it.at % (pace * second) == 0)
  made.upload.remove_range(4, 4 + missing)
  expect readings_of(Recording(made)).count(it => it.upload is none) == unknown
}

test "up to two hundred router probes of one time can vouch for it" {
  (count, past) = each((200, some(100_000)), (201, none))
  var made = entries(calm(30) + [Tick { beyond: 120 }])
  made.router.grow_by(count - 1, made.router[30])
  expect readings_of(Recording(made))[30].past_router() == past
}
