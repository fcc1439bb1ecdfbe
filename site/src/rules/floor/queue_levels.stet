// Tells the level of a full queue from that of a route.
part of floor

// What counts as little traffic goes by the top speed, so a burst or a faster hour can let a full
// queue through. These go from last to first, since one queue can have several levels.
fn Search.without_queues(self, levels: [Level], lowest: Micros) -> List<Level> {
  var kept = List<Level>()
  for i, level in reverse levels {
    (previous, next) = (levels.get(i - 1), kept.last())
    base = [next?.low, previous?.low].filter_map(it => it).first_where(it => it < level.low)
    nearby = between(
      @recording.beyond,
      previous?.span.from else Time.min_value(),
      next?.span.to else Time.max_value(),
    )
    if not @is_queue(level, nearby, base else lowest) { kept.push(level) }
  }

  kept.reversed()
}

// Whether a level is higher than the line beside it, was seen only under traffic, and ended when
// that did. If it never ended, it has to have begun with that traffic. `base` is the lower level
// that the line is likeliest to have gone back to.
fn Search.is_queue(self, level: Level, probes: [Probe], base: Micros) -> Bool {
  (start, end) = (@start_of(level, probes, base), @end_of(level, probes, base))
  if not [start, end].any(edge => edge is some(it) and is_faster(it, level.low)) { return false }

  until = max(level.span.to, end?.at else Time.max_value())
  stay = between(probes, start?.at else Time.min_value(), until)
  times = stay.filter(it => it.round_trip is not none and not level.rules_out(it)).map(it => it.at)
  match (start, end) {
    (_, some(edge)) => @activity.met_more_than(times, edge.at, :after)
    (some(edge), none) => @activity.met_more_than(times, edge.at, :before)
    (none, none) => false
  }
}

// The last probe which shows that a level hadn't begun yet.
fn Search.start_of(self, level: Level, probes: [Probe], base: Micros) -> Probe? {
  probes[..count_before(probes, level.span.from)].last_where(it => @is_away(level, it, base))
}

// The probe which shows that a level was over. If none after it does, one of its own still can,
// since a recording's last block can be too short to be told apart from it.
fn Search.end_of(self, level: Level, probes: [Probe], base: Micros) -> Probe? {
  later = probes[count_before(probes, level.span.to)..]
  if later.first_where(it => @is_away(level, it, base)) is some(end) { return end }
  during(probes, level.span).last_where(it => is_at_base(level, it, base))
}

// Whether a probe is at the base, or shows another level with no traffic to account for it.
fn Search.is_away(self, level: Level, probe: Probe, base: Micros) -> Bool {
  is_at_base(level, probe, base) or (level.rules_out(probe) and not @activity.has_traffic(probe.at))
}

fn is_at_base(level: Level, probe: Probe, base: Micros) -> Bool {
  is_faster(probe, min(base + least_step, level.low))
}
