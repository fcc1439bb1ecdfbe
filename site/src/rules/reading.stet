// Places a rise: how much of it was already there at the router, and how much appeared past it.
import ./fair_reading {
  can_vouch, has_lasted, holds, is_above, is_fair, is_no_stray, is_reading_of, neighbors,
  overlooks_only_spikes, spike_count, takes_off_all,
}
import ./floor { Plateau, covers }
import ./recording {
  Direction, Kbps, Micros, Probe, Recording, Time, Timed, count_before, during, is_in_order, second,
}
import ./traffic { Traffic }

part proofs/reading

// Wi-Fi can delay one packet and spare the next. So a probe is held against the worst of this many
// router probes on each side of it, and not just the one that was sent with it.
const router_neighbors = 10

// A probe is held against all the router probes that share its time. Past this many they vouch for
// nothing, or a file whose clock was stuck would take hours.
const most_at_one_time = 200

// The router's probes say nothing about a moment unless one was sent this close to it.
const router_reach = 5 * second

// A router probe that's this late is a spike, and any other is prompt.
pub const least_spike: Micros = 15_000

// Wi-Fi that's bad throughout has lucky moments, so its spikes are also counted this far each way.
const spike_neighbors = 30

// A rise has lasted if this many probes in a row show it, through as many of the router's.
const lasting_probes = 10

// If it would take more probes than this, no rise has lasted, or a stuck clock would take hours.
const longest_row = lasting_probes * most_at_one_time

// With spikes about, fewer slow probes in a row than this could all have met the Wi-Fi.
const telling_probes = 5

// The Wi-Fi can hit a probe or two that no router probe goes with, so a peak needs this many.
const peak_probes = 3

// It's worse than any delay.
const lost_rise: Micros = 1_000_000_000_000

// A probe beyond the router, with all that's known about its moment.
pub data Reading {
  at: Time,
  // How far it was above the floor, or none if it was lost.
  rise: Micros?,
  // How much rise the Wi-Fi could account for, or none if the router's probes can't vouch for this
  // moment.
  router_rise: Micros?,
  // The heaviest traffic, or none if it wasn't recorded.
  upload: Kbps?,
  download: Kbps?,
  // Whether spikes were brief around it, and its own router probe was one of them.
  is_under_spike: Bool = false,
}

pub Reading is Timed {
  fn time(self) -> Time { @at }
}

pub fn Reading.load(self, direction: Direction) -> Kbps? {
  match direction {
    :upload => @upload
    :download => @download
  }
}

// The part of the rise that the router can't account for.
pub fn Reading.past_router(self) -> Micros? { max(0, (try @rise) - (try @router_rise)) }

// Whether it can't be placed because its own router probe was lost, though spikes were brief.
pub fn Reading.is_under_loss(self) -> Bool { @is_under_spike and @router_rise is none }

pub fn rise_above(floor: Micros, probe: Probe) -> Micros? { max(0, (try probe.round_trip) - floor) }

// A lost probe is worse than any delay, so one of those leaves the answer unknown.
fn worst_rise(router: [Probe], floor: Micros) -> Micros? {
  claim (result is none) == router.any(probe => probe.round_trip is none)
  claim if result is some(worst) {
    worst >= 0
      and every probe in router { probe.round_trip is some(time) and time - floor <= worst }
  }

  claim if result is some(worst) and worst > 0 {
    any probe in router { is_above(probe, floor, worst) }
  }

  var highest = 0
  for probe in router { highest = max(highest, try rise_above(floor, probe)) }
  highest
}

fn is_watched(router: [Probe], at: Time) -> Bool {
  router.any(near => (near.at - at).abs() <= router_reach)
}

// `router` holds the router's probes from around this one's time.
fn take_reading(
  probe: Probe,
  floor: Plateau,
  router: [Probe],
  upload: Kbps?,
  download: Kbps?,
) -> Reading {
  // Whatever rise any of those probes saw is taken off before the rest is placed past the router.
  claim if result.past_router() is some(past) and past > 0 {
    not router.is_empty() and every near in router {
      probe.round_trip is some(far_time)
        and near.round_trip is some(near_time)
        and floor.router is some(near_floor)
        and past <= (far_time - floor.beyond) - (near_time - near_floor)
    }
  }

  router_rise = if is_watched(router, probe.at) and floor.router is some(lowest) {
    worst_rise(router, lowest)
  } else {
    none
  }

  Reading { at: probe.at, rise: rise_above(floor.beyond, probe), router_rise, upload, download }
}

// The highest level that `count` rises in a row all reach, of the rows that include `position`.
fn level_held(rises: [Micros], position: Int, count: Int) -> Micros {
  require 0 <= position < rises.size and count >= 1
  claim result == 0 or any from in 0..=position {
    position < from + count <= rises.size and every i in from..from + count { rises[i] >= result }
  }

  if count > min(rises.size, longest_row) { return 0 }
  var from = position, to = position + 1, level = rises[position]
  while to - from < count {
    invariant every i in from..to { rises[i] >= level }

    if to == rises.size or (from > 0 and rises[from - 1] > rises[to]) {
      from -= 1
      level = min(level, rises[from])
    } else {
      level = min(level, rises[to])
      to += 1
    }
  }

  level
}

// How many probes in a row it takes to last through any ten of these router probes. They're counted
// on the spot, since a pinger that's waiting for its answer sends nothing during a stall.
fn lasting_row(beyond: [Probe], router: [Probe]) -> Int {
  claim result >= lasting_probes

  rows = List.filled_by(max(0, router.size - lasting_probes), i => {
    (from, to) = (router[i].at, router[i + lasting_probes].at)
    if from == to {
      1
    } else {
      count_before(beyond, to) - count_before(beyond, from + 1) + 1
    }
  })

  max(lasting_probes, rows.max() else (longest_row + 1))
}

// How many probes in a row have to reach a level, with spikes about. Wi-Fi that's bad throughout
// slows longer rows by chance, and a stall can have begun well before a router probe met it.
fn telling_row(row: Int, is_brief: Bool, worst: Micros) -> Int {
  if not is_brief { return row }
  if worst < least_spike { telling_probes } else { row * telling_probes / lasting_probes }
}

// Wi-Fi that spikes also hits probes that no router probe goes with. So besides the worst that the
// router saw, it could account for whatever sticks out above the level that a row of probes held.
fn amid_spikes(reading: Reading, worst: Micros, held: Micros) -> Reading {
  local = match reading.rise {
    some(rise) => worst + max(0, rise - held)
    none => if held - worst >= least_spike { worst } else { max(worst, lost_rise) }
  }

  Reading { ..reading, router_rise: local }
}

// A second look at a reading with spikes around it. If the router was mostly prompt, they can't
// account for a rise that lasted between them, but they can for whatever sticks out above that.
// `lasting` and `peak` are the levels that the rise held.
fn between_spikes(
  reading: Reading,
  router: [Probe],
  floor: Micros,
  lasting: Micros,
  peak: Micros,
) -> Reading {
  claim identical(result, Reading {
    ..reading,
    router_rise: result.router_rise,
    is_under_spike: result.is_under_spike,
  })

  // Only spikes are overlooked, only if they're few, and never the probe that was sent nearest.
  claim if result.router_rise != reading.router_rise {
    4 * spike_count(router, floor) <= router.size
      and result.router_rise is some(local)
      and overlooks_only_spikes(router, reading.at, floor, local)
  }

  // What that uncovers is no more than what lasted, unless a spike's worth of it lasted.
  claim if result.past_router() is some(past) and result.past_router() != reading.past_router() {
    past <= max(0, lasting) or (lasting >= least_spike and past <= max(0, peak))
  }

  // A lost spike still hides a spike's worth of rise that didn't last.
  claim if reading.router_rise is none and result.router_rise is not none {
    lasting >= least_spike or (reading.rise is some(rise) and rise - lasting < least_spike)
  }

  // A loss is placed past the router only if a spike's worth of trouble lasted.
  claim if reading.rise is none and result.router_rise != reading.router_rise {
    lasting >= least_spike
  }

  if 4 * router.count(near => is_spike(near, floor)) > router.size { return reading }
  closest = router.map(near => (near.at - reading.at).abs()).min() else return reading
  prompt = router.filter(near => not is_spike(near, floor))
  own = router.filter(near => (near.at - reading.at).abs() == closest)
  marked = Reading { ..reading, is_under_spike: own.any(near => is_spike(near, floor)) }
  (some(prompt_rise), some(own_rise)) =
    (worst_rise(prompt, floor), worst_rise(own, floor)) else return marked

  is_lasting = lasting - prompt_rise >= least_spike
  if reading.rise is none and not is_lasting { return marked }
  level = if is_lasting { peak } else { lasting }
  above_level = if reading.rise is some(rise) { max(0, rise - level) } else { 0 }
  local = max(own_rise, prompt_rise + above_level)
  if is_lasting { return Reading { ..marked, router_rise: local } }
  if reading.router_rise is some(worst) {
    return Reading { ..marked, router_rise: min(worst, local) }
  }

  // A lost spike has no height to take off, so a rise that didn't last stays unplaced. A calm probe
  // is placed, since ramps and knees are measured from those.
  if above_level < least_spike { Reading { ..marked, router_rise: local } } else { marked }
}

fn has_brief_spikes(router: [Probe], floor: Micros) -> Bool {
  claim result == (spike_count(router, floor) > 0 and 4 * spike_count(router, floor) <= router.size)

  spikes = router.count(near => is_spike(near, floor))
  spikes > 0 and 4 * spikes <= router.size
}

fn is_spike(probe: Probe, floor: Micros) -> Bool {
  (rise_above(floor, probe) else return true) >= least_spike
}

// The router's probes of this time, or else the first after it, with `reach` more on each side.
// Where times are written in whole seconds, any probe of that second could have gone with this one.
fn router_around(router: [Probe], at: Time, reach: Size) -> [Probe] {
  proved require is_in_order(router)
  claim identical(result, neighbors(router, at, reach))

  first = count_before(router, at)
  var end = first + 1
  if router.get(end)?.at == at { end = count_before(router, at + 1) }
  if end - first > most_at_one_time { return [] }
  router[max(0, first - reach)..min(router.size, end + reach)]
}

// Whether these are fair readings of the first probes beyond the router, one each.
pub spec fn are_fair(readings: [Reading], recording: Recording, floor: [Plateau]) -> Bool {
  every i, reading in readings {
    any plateau in floor {
      is_fair(reading, recording.beyond, i, recording.router, plateau)
    }
  }
}

pub fn take_readings(recording: Recording, traffic: Traffic, floor: [Plateau]) -> List<Reading> {
  proved require floor.is_empty() or covers(floor, recording.beyond)
  claim result.size == if floor.is_empty() { 0 } else { recording.beyond.size }
  claim are_fair(result, recording, floor)

  var readings = List<Reading>()
  for done, plateau in floor {
    invariant readings.size
      == if done == 0 { 0 } else { count_before(recording.beyond, floor[done - 1].span.to) }
    invariant are_fair(readings, recording, floor)

    first = count_before(recording.beyond, plateau.span.from)
    rises = during(recording.beyond, plateau.span)
      .map(probe => rise_above(plateau.beyond, probe) else lost_rise)

    // Each plateau takes up where the last left off, so no probe is skipped or read twice.
    prove first == readings.size
    for i in 0..rises.size {
      readings.push(read_probe(recording, traffic, plateau, first, rises, i))
    }
  }

  readings
}

// The plateau's probes begin at `first`, and `rises` has how far each was above it.
fn read_probe(
  recording: Recording,
  traffic: Traffic,
  plateau: Plateau,
  first: Int,
  rises: [Micros],
  i: Int,
) -> Reading {
  proved require are_rises_of(rises, recording.beyond, first, plateau) and 0 <= i < rises.size
  claim is_fair(result, recording.beyond, first + i, recording.router, plateau)

  probe = recording.beyond[first + i]
  at = probe.at
  router = router_around(recording.router, at, router_neighbors)
  (upload, download) = (traffic.load(at, :upload), traffic.load(at, :download))
  reading = take_reading(probe, plateau, router, upload, download)
  prove is_reading_of(reading, probe, plateau)
  prove (reading.router_rise is not none) == can_vouch(recording.router, at, plateau)
  lowest = plateau.router else return reading
  if not is_watched(router, at) { return reading }
  if reading.router_rise is some(worst) {
    prove worst >= 0 and takes_off_all(router, lowest, worst)
    prove worst == 0 or any it in router { is_above(it, lowest, worst) }
    if max(worst, rises[i]) < least_spike { return reading }
  }

  wide = router_around(recording.router, at, spike_neighbors)
  if not wide.any(it => is_spike(it, lowest)) { return reading }
  is_brief = has_brief_spikes(wide, lowest)
  if reading.router_rise is none and not is_brief { return reading }

  row = lasting_row(recording.beyond, router)
  spec beyond = recording.beyond
  var wary = reading
  if reading.router_rise is some(worst) {
    held_row = telling_row(row, is_brief, worst)
    held = level_held(rises, i, held_row)
    wary = amid_spikes(reading, worst, held)
    spec blamed = wary.router_rise else 0
    proof level_holds(beyond, first, rises, plateau, i, held_row, held, 5)
    prove is_no_stray(beyond, first + i, plateau.beyond, reading.rise, blamed)
    prove blamed >= worst and takes_off_all(router, lowest, blamed)
    if not is_brief { return wary }
  }

  peak_row = row * peak_probes / lasting_probes
  (lasting, peak) = (level_held(rises, i, row), level_held(rises, i, peak_row))
  second_look = between_spikes(wary, router, lowest, lasting, peak)
  spec local = second_look.router_rise else 0
  spec is_changed = second_look.router_rise != wary.router_rise
  prove is_reading_of(second_look, probe, plateau)
  proof level_holds(beyond, first, rises, plateau, i, row, lasting, 10)
  proof level_holds(beyond, first, rises, plateau, i, peak_row, peak, 3)
  prove if is_changed {
    has_lasted(beyond, first + i, plateau.beyond, reading.rise, local)
  }

  second_look
}
