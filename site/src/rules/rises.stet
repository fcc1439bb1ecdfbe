// Finds the stretches of slow or lost probes, and gathers what was seen in each.
import ./causes { Criteria, Rise, RouterReading, least_witnesses }
import ./episodes { stretches }
import ./fair_episodes { are_router_readings }
import ./floor { Plateau, plateau_at }
import ./reading { Reading, rise_above }
import ./recording { Micros, Probe, Recording, Span, are_apart, during, is_in_order, usual_pace }

pub fn troubled_spans(
  recording: Recording,
  floor: [Plateau],
  readings: [Reading],
  criteria: Criteria,
) -> List<Span> {
  claim are_apart(result)

  far = readings.filter(reading => criteria.is_troubled(reading.rise))
  near = recording.router.filter(probe => criteria.is_troubled(router_rise(floor, probe)))
  times = far.map(reading => reading.at) + near.map(probe => probe.at)
  stretches(times.sorted(), usual_pace(recording.beyond))
}

pub fn rise_during(
  span: Span,
  recording: Recording,
  floor: [Plateau],
  readings: [Reading],
) -> Rise {
  proved require is_in_order(readings)
  claim result.is_during(span)
  claim identical(result.readings, readings.filter(it => span.has(it.at)))
  claim are_router_readings(result.router, recording.router.filter(it => span.has(it.at)))

  router = during(recording.router, span)
    .map(probe => RouterReading { at: probe.at, rise: router_rise(floor, probe) })
  Rise { readings: during(readings, span), router }
}

// Where the router has no floor, none of its answers can be called a rise.
fn router_rise(floor: [Plateau], probe: Probe) -> Micros? {
  rise_above(plateau_at(floor, probe.at)?.router else (try probe.round_trip), probe)
}

// A blip is trouble that's over before three probes have met it.
pub fn is_blip(rise: Rise, criteria: Criteria) -> Bool {
  rise.readings.count(reading => criteria.is_troubled(reading.rise)) < least_witnesses
    and rise.router.count(reading => criteria.is_troubled(reading.rise)) < least_witnesses
}
