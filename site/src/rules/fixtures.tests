// Small recordings whose right answers can be worked out by hand.
import random
import ./causes { Capacity, Criteria }
import ./recording {
  Direction, Entries, Kbps, PerDirection, Probe, Rate, Recording, RoundTrip, Time, second,
}
import ./traffic { Limits }
import ./transfers { Cover }

// One second of a recording, in milliseconds and megabits. A probe that's none was lost.
pub data Tick { router: Int? = 2, beyond: Int? = 20, up: Int? = 0, down: Int? = 0 }

pub fn probe(seconds: Int, ms: Int?) -> Probe {
  Probe { at: seconds * second, round_trip: ms.map(time => RoundTrip(time * 1000)) }
}

// One probe a second, from midnight.
pub fn probes(times: [Int?]) -> List<Probe> { List.filled_by(times.size, i => probe(i, times[i])) }

pub fn hold(seconds: Size, tick: Tick) -> List<Tick> { List.filled(seconds, tick) }

pub fn calm(seconds: Size) -> List<Tick> { hold(seconds, Tick {}) }

// Calm comes before, between and after the parts.
pub fn amid_calm(parts: [List<Tick>]) -> List<Tick> {
  calm(600) + parts.flat_map(part => part + calm(600))
}

// Tests of the upload, the download and both ways, on a router with deep queues.
pub fn stock() -> List<Tick> {
  amid_calm([
    hold(120, Tick { up: 20, beyond: 270 }),
    hold(120, Tick { up: 4, down: 200, beyond: 110 }),
    hold(120, Tick { up: 20, down: 200, beyond: 360 }),
  ])
}

// The same tests with its queues managed.
pub fn fixed(upload: Tick = Tick { up: 19, beyond: 23 }) -> List<Tick> {
  amid_calm([
    hold(120, upload),
    hold(120, Tick { up: 4, down: 190, beyond: 22 }),
    hold(120, Tick { up: 19, down: 190, beyond: 25 }),
  ])
}

// Fixed, with the probes beyond the router lost at seconds 610, 620 and so on.
pub fn fixed_losing(count: Int) -> List<Tick> {
  var ticks = fixed()
  for i in 1..=count { ticks[600 + 10 * i].beyond = none }
  ticks
}

// An upload at 8 Mbit/s, whose delay climbs by 20 ms a second to 200 ms above the floor.
pub fn filling() -> List<Tick> { List.filled_by(10, i => Tick { up: 8, beyond: 40 + 20 * i }) }

// A second of a transfer, with its acknowledgments flowing the other way.
pub fn sending(direction: Direction, speed: Int, rise: Int) -> Tick {
  match direction {
    :upload => Tick { up: speed, down: speed / 40, beyond: 20 + rise }
    :download => Tick { down: speed, up: speed / 40, beyond: 20 + rise }
  }
}

// A minute each of upload at 4, 8, 12, 16 and 20 Mbit/s, of which only the last has a rise.
pub fn stepped_upload(rise: Int) -> List<Tick> {
  [4, 8, 12, 16].flat_map(up => hold(60, Tick { up }))
    + hold(60, Tick { up: 20, beyond: 20 + rise })
}

// The probes beyond the router are late by 0, 1, 2, 3 and 4 of these steps, in turn.
pub fn with_jitter(ticks: [Tick], step: Int) -> List<Tick> {
  List.filled_by(ticks.size, i => Tick {
    ..ticks[i],
    beyond: ticks[i].beyond.map(ms => ms + i % 5 * step),
  })
}

// Each probe beyond the router waits for a random time with this mean, and each speed has up to
// 0.05 Mbit/s of chatter.
pub fn with_noise(take clean: Entries, mean_ms: Int, seed: Int) -> Entries {
  var made = clean, rng = random.new(seed)
  for edit it in made.beyond {
    wait = (-1000.0 * F64(mean_ms) * (1.0 - rng.float()).ln()).to_int() else panic("it's finite")
    it.round_trip = it.round_trip.map(time => RoundTrip(time + wait))
  }

  for edit it in made.upload { it.speed += rng.below(51) }
  for edit it in made.download { it.speed += rng.below(51) }
  made
}

// Wi-Fi holds up both probes by 120 ms at seconds 7, 22, 37 and so on.
pub fn with_spikes(take ticks: List<Tick>) -> List<Tick> {
  var spiked = ticks
  for i in 7..spiked.size by 15 {
    spiked[i].router = spiked[i].router.map(ms => ms + 120)
    spiked[i].beyond = spiked[i].beyond.map(ms => ms + 120)
  }

  spiked
}

// The router drops its probe at seconds 7, 22, 37 and so on.
pub fn with_drops(take ticks: List<Tick>) -> List<Tick> {
  var dropped = ticks
  for i in 7..dropped.size by 15 { dropped[i].router = none }
  dropped
}

pub fn limit_on(direction: Direction, megabits: Int?) -> Limits {
  Limits.of(it => if it == direction { megabits.map(speed => speed * 1000) } else { none })
}

// The usual threshold and these limits, with no transfers to go by.
pub fn criteria_with(limits: Limits) -> Criteria {
  Criteria {
    threshold: 15_000,
    capacities: PerDirection.of(direction => {
      Capacity { limit: limits.get(direction), fills: Frozen.of(Cover([])), fastest: none }
    }),
  }
}

pub fn record(ticks: [Tick]) -> Recording { Recording(entries(ticks)) }

pub fn entries(ticks: [Tick]) -> Entries {
  var made = Entries {}
  for i, tick in ticks {
    made.router.push(probe(i, tick.router))
    made.beyond.push(probe(i, tick.beyond))
    if tick.up is some(up) {
      made.upload.push(Rate { at: i * second, speed: Kbps(up * 1000) })
    }

    if tick.down is some(down) {
      made.download.push(Rate { at: i * second, speed: Kbps(down * 1000) })
    }
  }

  made
}

// Moves the times of all four lists. `move` gets an entry's position in its list, and its time.
fn retimed(take written: Entries, move: fn(Int, Time) -> Time) -> Entries {
  var made = written
  for i, edit it in made.router { it.at = move(i, it.at) }
  for i, edit it in made.beyond { it.at = move(i, it.at) }
  for i, edit it in made.upload { it.at = move(i, it.at) }
  for i, edit it in made.download { it.at = move(i, it.at) }
  made
}

// Has several ticks to each second, with their times cut down to a multiple of `resolution` ms.
pub fn sped_up(take slow: Entries, per_second: Int, resolution: Int = 1) -> Entries {
  retimed(slow, (_, at) => at / per_second / resolution * resolution)
}

// Each tick lasts this many seconds.
pub fn slowed(take quick: Entries, pace: Int) -> Entries { retimed(quick, (_, at) => at * pace) }

// The recording stops just before one of its seconds, and goes on so many seconds later.
pub fn paused(take unbroken: Entries, from: Int, seconds: Int) -> Entries {
  retimed(unbroken, (_, at) => if at >= from * second { at + seconds * second } else { at })
}

// Each row is late by up to 10 ms, as in a real log. The four lists have to line up as rows.
pub fn wobbled(take exact: Entries, seed: Int) -> Entries {
  var rng = random.new(seed)
  lates = List.filled_by(exact.beyond.size, _ => rng.below(11))
  retimed(exact, (row, at) => at + lates[row])
}
