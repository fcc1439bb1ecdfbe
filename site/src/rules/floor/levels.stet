// A level is a delay that the line kept to for a while. The floor is made of those that count.
part of floor

// A new level has to differ by this much.
pub const least_step: Micros = 4000

// Levels that are this far apart are plainly different, even on a line that jitters.
const plain_step: Micros = 15_000

// Many loggers round to whole milliseconds, so a line that shows no scatter can hide this much.
const least_scatter: Micros = 1000

// Some consecutive quiet probes. `spread` is how far the typical one is above the lowest, and
// `heard_low` is the lowest of those that a router probe went with.
data Level { span: Span, low: Micros, spread: Micros, router_low: Micros?, heard_low: Micros? }

// If the router was only probed during a rise, all of that rise may be in its fastest probe too.
fn Level.router_floor(self) -> Micros? {
  max(0, (try @router_low) - ((@heard_low else @low) - @low))
}

fn level_of(probes: [Probe], router: [Probe]) -> Level? {
  times = answers(probes)
  low = try times.min()
  span = Span { from: (try probes.first()).at, to: (try probes.last()).at + 1 }

  // Both floors have to come from the same moments, or a rise at the router could lift just one of
  // them, and look like a change of route.
  candidates = during(router, span)
  companions = probes.filter_map(probe => nearest(candidates, probe.at))
  Level {
    span,
    low,
    spread: (try upper_median(times)) - low,
    router_low: answers(companions).min(),
    heard_low: lowest_with(companions, probes),
  }
}

// The lowest answer from beyond the router that went with one of its own.
fn lowest_with(router: [Probe], beyond: [Probe]) -> Micros? {
  heard = router.filter(probe => probe.round_trip is not none)
  answers(heard.filter_map(probe => nearest(beyond, probe.at))).min()
}

// No two neighbors in the result are within a step of each other.
fn join_alike(levels: [Level]) -> List<Level> {
  var joined = List<Level>()
  for level in levels {
    var next = level
    while joined.last() is some(last) and (last.low - next.low).abs() < least_step {
      span = Span { from: last.span.from, to: next.span.to }
      router_low = [last.router_low, next.router_low].filter_map(low => low).min()
      heard_low = [last.heard_low, next.heard_low].filter_map(low => low).min()
      next = Level { ..next, span, low: min(last.low, next.low), router_low, heard_low }
      _ = joined.pop()
    }

    joined.push(next)
  }

  joined
}

fn is_faster(probe: Probe, delay: Micros) -> Bool {
  probe.round_trip is some(time) and time < delay
}

// Whether a probe was a step below a floor, or this much above it.
fn is_off(probe: Probe, floor: Micros, height: Micros) -> Bool {
  probe.round_trip is some(time) and not floor - least_step < time < floor + height
}

fn Level.rules_out(self, probe: Probe) -> Bool { is_off(probe, @low, least_step + 2 * @spread) }
