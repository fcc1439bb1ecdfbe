// When the floor moved from one level to the next.
import ./activity { Activity }
import ./levels { Level, is_faster, is_off, plain_step }
import ./recording { Micros, Probe, Time, between, count_before, during }

// A queue is over once the probes that are on the floor have a lead of this many.
const settling_probes = 20

// A queue that's next to a step hides when the floor moved. It's left on the lower floor, or its
// own delay would raise the one that it's measured from.
pub fn step_time(
  probes: [Probe],
  quiet: [Probe],
  before: Level,
  after: Level,
  activity: Activity,
) -> Time {
  (from, to) = (middle_of(before, quiet), middle_of(after, quiet))
  edge = edge_of_fast(between(probes, from, to), before, after)
  if after.low < before.low {
    behind = between(probes, from + 1, edge).reversed()
    return far_end_of_queue(behind, before.low, activity) else edge
  }

  ahead = between(probes, edge, to)
  last = far_end_of_queue(ahead, after.low, activity) else return edge
  ahead.first_where(probe => probe.at > last)?.at else edge
}

// It goes by the probes, since a level's last block can reach across hours of traffic.
fn middle_of(level: Level, quiet: [Probe]) -> Time {
  own = during(quiet, level.span)
  own.get(own.size / 2)?.at else level.span.middle()
}

// These probes lead away from a step, over its higher floor. If they begin with traffic under which
// most were off that floor, this is when the farthest of those was sent.
fn far_end_of_queue(probes: [Probe], floor: Micros, activity: Activity) -> Time? {
  var end: Time? = none, lead = 0, best_lead = 0
  for probe in probes {
    if not activity.has_traffic(probe.at) or lead < best_lead - settling_probes { break }
    if probe.round_trip is none { continue }
    lead += if is_off(probe, floor, plain_step) { 1 } else { -1 }
    if lead > best_lead { (end, best_lead) = (probe.at, lead) }
  }

  end
}

// Any probe can be slow by chance, but none can beat its floor. So a step is at the edge of the
// probes that were too fast for the higher level. Any inside that level were a brief dip.
fn edge_of_fast(probes: [Probe], before: Level, after: Level) -> Time {
  halfway = (before.low + after.low) / 2
  if after.low < before.low {
    later = probes[count_before(probes, before.span.to - 1)..]
    return later.first_where(probe => is_faster(probe, halfway))?.at else after.span.from
  }

  earlier = probes[..count_before(probes, after.span.from)]
  last_fast = earlier.last_where(probe => is_faster(probe, halfway)) else return after.span.from
  earlier.first_where(probe => probe.at > last_fast.at)?.at else after.span.from
}
