// Places a rise: how much of it was already there at the router, and how much appeared past it.
import ./floor { Plateau }
import ./recording {
  Direction, Kbps, Micros, Probe, Rate, Recording, Time, Timed, around, during, minute, nearest,
  second,
}

// Wi-Fi can delay one packet and spare the next. So a probe is held against the worst of this many
// router probes on each side of it, and not just the one that was sent with it.
const router_neighbors = 10

// The router's probes say nothing about a moment unless one was sent this close to it.
const router_reach = 5 * second

// A queue takes a moment to drain, and a counter may lag, so traffic counts from a little way off.
const rate_neighbors = 2
const rate_reach = minute

// A probe beyond the router, with all that's known about its moment.
pub data Reading {
  at: Time,
  // How far it was above the floor, or none if it was lost.
  rise: Micros?,
  // The worst rise at the router, or none if the router's probes can't vouch for this moment.
  router_rise: Micros?,
  // The heaviest traffic, or none if it wasn't recorded.
  upload: Kbps?,
  download: Kbps?,
}

pub Reading is Timed {
  fn time(self) -> Time { @at }
}

pub fn Reading.load(self, direction: Direction) -> Kbps? {
  match direction {
    :upload => @upload
    :download => @download
  }
}

// The part of the rise that the router can't account for.
pub fn Reading.past_router(self) -> Micros? { max(0, (try @rise) - (try @router_rise)) }

pub fn rise_above(floor: Micros, probe: Probe) -> Micros? { max(0, (try probe.round_trip) - floor) }

// A lost probe is worse than any delay, so one of those leaves the answer unknown.
fn worst_rise(router: [Probe], floor: Micros) -> Micros? {
  claim (result is none) == router.any(probe => probe.round_trip is none)
  claim if result is some(worst) {
    worst >= 0
      and every probe in router { probe.round_trip is some(time) and time - floor <= worst }
  }

  var highest = 0
  for probe in router { highest = max(highest, try rise_above(floor, probe)) }
  highest
}

// `router` holds the router's probes from around this one's time.
pub fn take_reading(
  probe: Probe,
  floor: Plateau,
  router: [Probe],
  upload: Kbps?,
  download: Kbps?,
) -> Reading {
  // Whatever rise any of those probes saw is taken off before the rest is placed past the router.
  claim if result.past_router() is some(past) and past > 0 {
    not router.is_empty() and every near in router {
      probe.round_trip is some(far_time)
        and near.round_trip is some(near_time)
        and floor.router is some(near_floor)
        and past <= (far_time - floor.beyond) - (near_time - near_floor)
    }
  }

  is_watched = router.any(near => (near.at - probe.at).abs() <= router_reach)
  router_rise = if is_watched and floor.router is some(lowest) {
    worst_rise(router, lowest)
  } else {
    none
  }

  Reading { at: probe.at, rise: rise_above(floor.beyond, probe), router_rise, upload, download }
}

// A reading for each probe beyond the router.
pub fn take_readings(recording: Recording, floor: [Plateau]) -> List<Reading> {
  var readings = List<Reading>()
  for plateau in floor {
    for probe in during(recording.beyond, plateau.span) {
      router = around(recording.router, probe.at, router_neighbors)
      upload = heaviest(recording.upload, probe.at)
      download = heaviest(recording.download, probe.at)
      readings.push(take_reading(probe, plateau, router, upload, download))
    }
  }

  readings
}

fn heaviest(rates: [Rate], at: Time) -> Kbps? {
  var top: Kbps? = none
  for rate in around(rates, at, rate_neighbors) {
    if (rate.at - at).abs() <= rate_reach { top = max(top else 0, rate.speed) }
  }

  top
}

// The speed that was recorded nearest to a time, if any was near enough.
pub fn speed_at(rates: [Rate], at: Time) -> Kbps? {
  rate = try nearest(rates, at)
  if (rate.at - at).abs() <= rate_reach { rate.speed } else { none }
}
