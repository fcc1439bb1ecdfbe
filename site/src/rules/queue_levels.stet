// Tells the level of a full queue from that of a route.
import ./activity { Activity }
import ./levels { Level, is_faster, least_step }
import ./recording { Micros, Probe, Time, between, count_before, during }

// What counts as little traffic goes by the top speed, so a burst or a faster hour can let a full
// queue through. These go from last to first, since one queue can have several levels.
pub fn without_queues(
  levels: [Level],
  probes: [Probe],
  lowest: Micros,
  activity: Activity,
) -> List<Level> {
  var kept = List<Level>()
  for i, level in reverse levels {
    (previous, next) = (levels.get(i - 1), kept.last())
    base = [next?.low, previous?.low].filter_map(it => it).first_where(it => it < level.low)
    nearby = between(
      probes,
      previous?.span.from else Time.min_value(),
      next?.span.to else Time.max_value(),
    )
    if not is_queue(level, nearby, base else lowest, activity) { kept.push(level) }
  }

  kept.reversed()
}

// Whether a level is higher than the line beside it, was seen only under traffic, and ended when
// that did. If it never ended, it has to have begun with that traffic. `base` is the lower level
// that the line is likeliest to have gone back to.
fn is_queue(level: Level, probes: [Probe], base: Micros, activity: Activity) -> Bool {
  earlier = probes[..count_before(probes, level.span.from)].last_where(
    it => has_left(level, it, base, activity)
  )
  var later = probes[count_before(probes, level.span.to)..].first_where(
    it => has_left(level, it, base, activity)
  )

  // A recording's last block can be too short to show that the level had ended before it.
  if later is none {
    later = during(probes, level.span).last_where(it => is_back(level, it, base))
  }

  if not [earlier, later].any(edge => edge is some(it) and is_faster(it, level.low)) {
    return false
  }

  until = max(level.span.to, later?.at else Time.max_value())
  stay = between(probes, earlier?.at else Time.min_value(), until)
  times = stay.filter(it => it.round_trip is not none and not level.rules_out(it)).map(it => it.at)
  match (earlier, later) {
    (_, some(end)) => activity.met_more_than(times, end.at, :after)
    (some(start), none) => activity.met_more_than(times, start.at, :before)
    (none, none) => false
  }
}

fn is_back(level: Level, probe: Probe, base: Micros) -> Bool {
  is_faster(probe, min(base + least_step, level.low))
}

// Whether a probe is back at the base, or shows another level with no traffic to account for it.
fn has_left(level: Level, probe: Probe, base: Micros, activity: Activity) -> Bool {
  is_back(level, probe, base) or (level.rules_out(probe) and not activity.has_traffic(probe.at))
}
