// What an episode's evidence promises, in terms of a recording and its floor.
import ./causes { Criteria, RouterReading, Shift }
import ./episodes { Episode }
import ./floor { Plateau }
import ./reading { Reading }
import ./recording { Probe, Recording }

// Whether an episode's evidence is all that was recorded in its time, and nothing else.
pub spec fn is_judged_from(
  episode: Episode,
  recording: Recording,
  floor: [Plateau],
  readings: [Reading],
  criteria: Criteria,
) -> Bool {
  opaque
  identical(episode.criteria, criteria) and match episode.evidence {
    :rise(rise) => identical(rise.readings, readings.filter(it => episode.span.has(it.at)))
      and are_router_readings(rise.router, recording.router.filter(it => episode.span.has(it.at)))
    :shift(shift) => any i in 1..floor.size { is_step_between(shift, floor[i - 1], floor[i]) }
  }
}

pub spec fn are_router_readings(readings: [RouterReading], probes: [Probe]) -> Bool {
  readings.size == probes.size and every i, probe in probes {
    readings[i].at == probe.at and (readings[i].rise is none) == (probe.round_trip is none)
  }
}

// The router's part of a step is at least as much as its own floor moved the same way.
pub spec fn is_step_between(shift: Shift, before: Plateau, after: Plateau) -> Bool {
  shift.before == before.beyond
    and shift.after == after.beyond
    and if shift.at_router is some(near) {
      before.router is some(earlier)
        and after.router is some(later)
        and near >= if after.beyond > before.beyond { later - earlier } else { earlier - later }
    }
}
