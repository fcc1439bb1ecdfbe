// What a reading promises, in terms of a recording's probes alone. It shares no code with
// reading.stet, and its figures are README.md's, so that a slip there can't change both.
import ./floor { Plateau }
import ./reading { Reading }
import ./recording { Micros, Probe, Time, is_in_order }

// Whether it's the reading of `beyond[i]`, and places nothing past the router that was there at it.
pub spec fn is_fair(
  reading: Reading,
  beyond: [Probe],
  i: Int,
  router: [Probe],
  floor: Plateau,
) -> Bool {
  opaque
  0 <= i < beyond.size
    and is_reading_of(reading, beyond[i], floor)
    and if can_vouch(router, reading.at, floor) {
      reading.router_rise is not none
    } else {
      reading.router_rise is none
        or (is_in_earshot(router, reading.at, floor)
          and is_calm_or_lasting(beyond, i, floor.beyond, reading.rise))
    }
    and if (reading.router_rise, floor.router) is (some(local), some(lowest)) {
      near = neighbors(router, reading.at, 10)
      wide = neighbors(router, reading.at, 30)
      is_between_brief_spikes = 4 * spike_count(near, lowest) <= near.size
        and 4 * spike_count(wide, lowest) <= wide.size
        and overlooks_only_spikes(near, reading.at, lowest, local)
        and has_lasted(beyond, i, floor.beyond, reading.rise, local)

      // Nor is the Wi-Fi blamed for more than it showed, unless there were spikes about.
      was_seen = local == 0 or (local > 0 and any it in near { is_above(it, lowest, local) })
      (takes_off_all(near, lowest, local) or is_between_brief_spikes)
        and (was_seen or (local > 0 and spike_count(wide, lowest) > 0))
        and (spike_count(wide, lowest) == 0
          or is_no_stray(beyond, i, floor.beyond, reading.rise, local))
    }
}

pub spec fn is_reading_of(reading: Reading, probe: Probe, floor: Plateau) -> Bool {
  reading.at == probe.at
    and floor.span.has(probe.at)
    and if probe.round_trip is some(time) {
      reading.rise is some(rise) and rise == max(0, time - floor.beyond)
    } else {
      reading.rise is none
    }
}

// The router's probes of this time, or else the first after it, and `reach` more on each side.
pub spec fn neighbors(router: [Probe], at: Time, reach: Size) -> [Probe] {
  opaque
  earlier = router.count(it => it.at < at)
  tied = router.count(it => it.at <= at) - earlier
  if tied > 200 { return [] }
  router[max(0, earlier - reach)..min(router.size, earlier + max(1, tied) + reach)]
}

spec fn is_in_earshot(router: [Probe], at: Time, floor: Plateau) -> Bool {
  floor.router is not none and any it in neighbors(router, at, 10) { (it.at - at).abs() <= 5000 }
}

// Whether the router's probes vouch for a time, whatever the rise beyond it.
pub spec fn can_vouch(router: [Probe], at: Time, floor: Plateau) -> Bool {
  is_in_earshot(router, at, floor)
    and every it in neighbors(router, at, 10) { it.round_trip is not none }
}

// Whether it's one of ten slow or lost probes in a row, or else is less than a spike's worth above
// the floor, or above what ten in a row reached. A lost router probe hides any other.
pub spec fn is_calm_or_lasting(beyond: [Probe], i: Int, floor: Micros, rise: Micros?) -> Bool {
  holds(beyond, i, floor, 10, 15_000)
    or (rise is some(far) and (far < 15_000 or holds(beyond, i, floor, 10, far - 14_999)))
}

// Whether it was lost, or was at least this far above a floor.
pub spec fn is_above(probe: Probe, floor: Micros, level: Int) -> Bool {
  if probe.round_trip is some(time) { time - floor >= level } else { true }
}

pub spec fn spike_count(router: [Probe], floor: Micros) -> Int {
  router.count(it => is_above(it, floor, 15_000))
}

pub spec fn takes_off_all(near: [Probe], floor: Micros, local: Micros) -> Bool {
  every it in near { not is_above(it, floor, local + 1) }
}

// A spike is late or lost. The probe that was sent nearest is never overlooked.
pub spec fn overlooks_only_spikes(near: [Probe], at: Time, floor: Micros, local: Micros) -> Bool {
  every it in near {
    not is_above(it, floor, local + 1)
      or (is_above(it, floor, 15_000)
        and any other in near { (other.at - at).abs() < (it.at - at).abs() })
  }
}

// What's placed past the router held for ten probes, or for three if ten were a spike's worth up.
pub spec fn has_lasted(
  beyond: [Probe],
  i: Int,
  floor: Micros,
  rise: Micros?,
  local: Micros,
) -> Bool {
  far = rise else return holds(beyond, i, floor, 10, 15_000)
  far <= local
    or holds(beyond, i, floor, 10, far - local)
    or (holds(beyond, i, floor, 10, 15_000) and holds(beyond, i, floor, 3, far - local))
}

// A slow or lost probe isn't placed past the router on its own word. What's placed there held for
// five probes, or has lasted. A loss that didn't is left to the Wi-Fi, whatever the threshold.
pub spec fn is_no_stray(
  beyond: [Probe],
  i: Int,
  floor: Micros,
  rise: Micros?,
  local: Micros,
) -> Bool {
  has_lasted(beyond, i, floor, rise, local)
    or if rise is some(far) {
      far < 15_000 or holds(beyond, i, floor, 5, far - local)
    } else {
      local >= 1_000_000_000 or holds(beyond, i, floor, 5, 15_000)
    }
}

// Whether `beyond[i]` is one of `count` or more probes in a row that all reach a level.
pub spec fn holds(beyond: [Probe], i: Int, floor: Micros, count: Int, level: Int) -> Bool {
  opaque
  any from in 0..i + 1 {
    any to in i + 1..beyond.size + 1 {
      to - from >= count and every j in from..to { is_above(beyond[j], floor, level) }
    }
  }
}

pub proof fn same_time_is_a_neighbor(router: [Probe], near: Probe) {
  require is_in_order(router) and router.has(near)
  claim neighbors(router, near.at, 10).is_empty() or neighbors(router, near.at, 10).has(near)
}
