// A level is a delay that the line kept to for a while. The floor is made of those that count.
import ./quantiles { median }
import ./recording {
  Micros, Probe, Span, answers, beat_near, during, intervals, longest_skip_beats, nearest,
}

// A new level has to differ by this much.
pub const least_step: Micros = 4000

// Levels that are this far apart are plainly different, even on a line that jitters.
pub const plain_step: Micros = 15_000

// This many lost probes in a row are an outage.
const outage_probes = 3

// Some consecutive quiet probes. `spread` is how far the typical one is above the lowest, and
// `heard_low` is the lowest of those that a router probe went with.
pub data Level { span: Span, low: Micros, spread: Micros, router_low: Micros?, heard_low: Micros? }

// If the router was only probed during a rise, all of that rise may be in its fastest probe too.
pub fn Level.router_floor(self) -> Micros? {
  max(0, (try @router_low) - ((@heard_low else @low) - @low))
}

pub fn level_of(probes: [Probe], router: [Probe]) -> Level? {
  times = answers(probes)
  low = try times.min()
  span = Span { from: (try probes.first()).at, to: (try probes.last()).at + 1 }

  // Both floors have to come from the same moments, or a rise at the router could lift just one of
  // them, and look like a change of route.
  candidates = during(router, span)
  companions = probes.filter_map(probe => nearest(candidates, probe.at))
  Level {
    span,
    low,
    spread: (try median(times)) - low,
    router_low: answers(companions).min(),
    heard_low: lowest_with(companions, probes),
  }
}

// The lowest answer from beyond the router that went with one of its own.
pub fn lowest_with(router: [Probe], beyond: [Probe]) -> Micros? {
  heard = router.filter(probe => probe.round_trip is not none)
  answers(heard.filter_map(probe => nearest(beyond, probe.at))).min()
}

// No two neighbors in the result are within a step of each other.
pub fn join_alike(levels: [Level]) -> List<Level> {
  var joined = List<Level>()
  for level in levels {
    var next = level
    while joined.last() is some(last) and (last.low - next.low).abs() < least_step {
      span = Span { from: last.span.from, to: next.span.to }
      router_low = [last.router_low, next.router_low].filter_map(low => low).min()
      heard_low = [last.heard_low, next.heard_low].filter_map(low => low).min()
      next = Level { ..next, span, low: min(last.low, next.low), router_low, heard_low }
      _ = joined.pop()
    }

    joined.push(next)
  }

  joined
}

pub fn is_faster(probe: Probe, delay: Micros) -> Bool {
  probe.round_trip is some(time) and time < delay
}

// Whether a probe was a step below a floor, or this much above it.
pub fn is_off(probe: Probe, floor: Micros, height: Micros) -> Bool {
  probe.round_trip is some(time) and not floor - least_step < time < floor + height
}

pub fn Level.rules_out(self, probe: Probe) -> Bool { is_off(probe, @low, least_step + 2 * @spread) }

// How much of these probes' time went by in outages and pauses. `beat` is the whole log's, though
// a part of it may be slower. The probe before a pause stands for `seen_of_pause` of it.
pub fn time_unseen(probes: [Probe], beat: Int, seen_of_pause: Int = 0) -> Int {
  var unseen = 0
  for i, interval in intervals(probes) {
    is_pause = interval > longest_skip_beats * beat
      and interval > longest_skip_beats * beat_near(probes, probes[i + 1].at)
    if is_in_outage(probes, i) {
      unseen += interval
    } else if is_pause {
      unseen += interval - seen_of_pause
    }
  }

  unseen
}

fn is_in_outage(probes: [Probe], i: Int) -> Bool {
  for from in i + 1 - outage_probes..=i {
    row = probes.slice(from, from + outage_probes) else continue
    if row.all(probe => probe.round_trip is none) { return true }
  }

  false
}
