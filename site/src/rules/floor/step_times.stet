// When the floor moved from one level to the next.
part of floor

// A queue is over once the probes that are on the floor have a lead of this many.
const settling_probes = 20

// A queue that's next to a step hides when the floor moved. It's left on the lower floor, or its
// own delay would raise the one that it's measured from.
fn Search.step_time(self, before: Level, after: Level) -> Time {
  probes = between(@recording.beyond, @middle_of(before), @middle_of(after))
  edge = @edge_between(probes, before, after)
  if after.low < before.low {
    behind = between(probes, @middle_of(before) + 1, edge).reversed()
    return far_end_of_queue(behind, before, @activity) else edge
  }

  ahead = probes[count_before(probes, edge)..]
  last = far_end_of_queue(ahead, after, @activity) else return edge
  ahead.first_where(probe => probe.at > last)?.at else edge
}

// It goes by the probes, since a level's last block can reach across hours of traffic.
fn Search.middle_of(self, level: Level) -> Time {
  own = during(@quiet, level.span)
  own.get(own.size / 2)?.at else level.span.middle()
}

// These probes lead away from a step, over its higher floor. If they begin with traffic under which
// most were off that floor, this is when the farthest of those was sent.
fn far_end_of_queue(probes: [Probe], floor: Level, activity: Activity) -> Time? {
  var end: Time? = none, lead = 0, best_lead = 0
  for probe in probes {
    if not activity.has_traffic(probe.at) or lead < best_lead - settling_probes { break }
    if probe.round_trip is none { continue }

    // A stream can add a little delay of its own, but at a typed limit any delay is the queue's.
    is_queued = is_off(probe, floor.low, plain_step)
      or (floor.rules_out(probe) and activity.is_at_typed_limit(probe.at))
    lead += if is_queued { 1 } else { -1 }
    if lead > best_lead { (end, best_lead) = (probe.at, lead) }
  }

  end
}

// Each probe is left on the floor that it's nearer to, unless that would put the higher one over a
// dip that didn't become a level.
fn Search.edge_between(self, probes: [Probe], before: Level, after: Level) -> Time {
  (halfway, higher) = ((before.low + after.low) / 2, max(before.low, after.low))
  edge = edge_of_fast(probes, before, after, halfway)
  covered = if after.low < before.low {
    between(probes, before.span.to, edge)
  } else {
    between(probes, edge, after.span.from)
  }

  if @dips_under(higher, covered).is_empty() { return edge }
  edge_of_fast(probes, before, after, max(halfway, higher - plain_step + 1))
}

// Any probe can be slow by chance, but none can beat its floor. So a step is at the edge of the
// probes that were too fast for the higher level. Any inside that level were a brief dip.
fn edge_of_fast(probes: [Probe], before: Level, after: Level, limit: Micros) -> Time {
  if after.low < before.low {
    later = probes[count_before(probes, before.span.to - 1)..]
    return later.first_where(probe => is_faster(probe, limit))?.at else after.span.from
  }

  earlier = probes[..count_before(probes, after.span.from)]
  last_fast = earlier.last_where(probe => is_faster(probe, limit)) else return after.span.from
  earlier.first_where(probe => probe.at > last_fast.at)?.at else after.span.from
}
