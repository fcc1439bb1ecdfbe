import ./fixtures { Tick, calm, record }
import ./floor { find_floor }

fn readings_of(made: Recording) -> List<Reading> { take_readings(made, find_floor(made)) }

fn past_router_at(seconds: Int, ticks: [Tick]) -> Micros? {
  readings_of(record(ticks))[seconds].past_router()
}

test "the router's rise is taken off, and the rest is placed past it" {
  expect past_router_at(30, calm(30) + [Tick { beyond: 120 }]) == 100_000
  expect past_router_at(30, calm(30) + [Tick { router: 32, beyond: 120 }]) == 70_000
  expect past_router_at(30, calm(30) + [Tick { router: 150, beyond: 120 }]) == 0
}

test "a router probe that was lucky doesn't clear the Wi-Fi" {
  slow = Tick { router: 110 }
  expect past_router_at(40, calm(30) + [slow] + calm(9) + [Tick { beyond: 120 }]) == 0
  expect past_router_at(30, calm(30) + [Tick { beyond: 120 }] + calm(9) + [slow]) == 0
  expect past_router_at(30, calm(30) + [Tick { beyond: 120 }] + calm(10) + [slow]) == 100_000
}

test "nothing is placed past a router that lost a probe" {
  expect past_router_at(31, calm(30) + [Tick { router: none }, Tick { beyond: 120 }]) is none
}

test "nothing is placed past a router that wasn't being probed" {
  var made = record(calm(30) + [Tick { beyond: 120 }])
  made.router.truncate(26)
  expect readings_of(made)[30].past_router() == 100_000
  made.router.truncate(25)
  expect readings_of(made)[30].past_router() is none
}

test "traffic counts for two readings on each side, and is unknown where it wasn't recorded" {
  readings =
    readings_of(record(calm(3) + [Tick { up: 9 }] + calm(3) + List.filled(61, Tick { up: none })))
  expect readings[..7].map(it => it.upload) == [0, 9000, 9000, 9000, 9000, 9000, 0]
  expect readings[66].upload == 0 and readings[67].upload is none and readings[67].download == 0
}
