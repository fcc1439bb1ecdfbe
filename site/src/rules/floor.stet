// The floor is the delay that's left when nothing is waiting in a queue. It holds for hours, and
// then steps to a new level when a route changes or the laptop is moved.
import ./activity { Activity }
import ./quantiles { median, percentile, steady_peak }
import ./recording {
  Micros, Probe, Rate, Recording, Span, Time, answers, beat_near, count_before, during, intervals,
  longest_skip_beats, minute, nearest, second,
}
import ./traffic { Limits, Peaks }
import ./transfers { Cover, Transfer }

// A new level has to differ by this much, and to last this long, to count as a new floor.
pub const least_step: Micros = 4000
pub const least_stay = 5 * minute

// Levels that are this far apart are plainly different, even on a line that jitters.
const plain_step: Micros = 15_000

const probes_per_block = 20

// This many lost probes in a row are an outage.
const outage_probes = 3

// A stretch of time with one floor. `router` is none if the router never answered in it.
pub data Plateau { span: Span, beyond: Micros, router: Micros? }

// Some consecutive quiet probes. `spread` is how far the typical one is above the lowest, and
// `heard_low` is the lowest of those that a router probe went with.
data Level { span: Span, low: Micros, spread: Micros, router_low: Micros?, heard_low: Micros? }

// If the router was only probed during a rise, all of that rise may be in its fastest probe too.
fn Level.router_floor(self) -> Micros? {
  max(0, (try @router_low) - ((@heard_low else @low) - @low))
}

// Whether each probe is in exactly one plateau, and those are in order with no gaps.
pub spec fn covers(floor: [Plateau], probes: [Probe]) -> Bool {
  floor.size > 0
    and every probe in probes {
      floor[0].span.from <= probe.at < floor[floor.size - 1].span.to
    }
    and every i in 1..floor.size { floor[i - 1].span.to == floor[i].span.from }
    and every later in 0..floor.size {
      every earlier in 0..later { floor[earlier].span.to <= floor[later].span.from }
    }
}

pub fn find_floor(
  recording: Recording,
  transfers: [Transfer] = [],
  typed: Limits = Limits {},
) -> List<Plateau> {
  claim result.is_empty() == every probe in recording.beyond { probe.round_trip is none }
  claim result.is_empty() or (covers(result, recording.beyond) and covers(result, recording.router))

  whole = recording.span()
  lowest = answers(recording.beyond).min() else return []
  activity = Activity {
    upload: Peaks(recording.upload),
    download: Peaks(recording.download),
    typed,
    lifted: Cover(transfers.filter(it => it.lifts(recording.beyond, least_step))),
  }

  quiet = quiet_answers(recording, activity)
  lasting = lasting_levels(steady_blocks(quiet, recording.router), recording.beyond)

  // Dropping a level can leave two alike side by side, so they're joined a second time.
  var levels = join_alike(without_queues(lasting, recording.beyond, lowest, activity))
  if levels.is_empty() {
    levels.push(Level {
      span: whole,
      low: lowest,
      spread: 0,
      router_low: answers(recording.router).min(),
      heard_low: lowest_with(recording.router, recording.beyond),
    })
  }

  var plateaus = List<Plateau>(), from = whole.from
  for i, level in levels {
    invariant if i == 0 {
      from == whole.from
    } else {
      plateaus[0].span.from == whole.from and plateaus[i - 1].span.to == from
    }

    invariant every j in 1..i { plateaus[j - 1].span.to == plateaus[j].span.from }
    invariant every later in 0..i {
      every earlier in 0..later { plateaus[earlier].span.to <= plateaus[later].span.from }
    }

    invariant i < levels.size or from == whole.to

    to = if levels.get(i + 1) is some(next) {
      step_time(recording.beyond, quiet, level, next, activity)
    } else {
      whole.to
    }

    plateaus.push(Plateau {
      span: Span { from, to },
      beyond: level.low,
      router: level.router_floor(),
    })

    from = to
  }

  plateaus
}

pub fn plateau_at(floor: [Plateau], at: Time) -> read Plateau? {
  floor.get(floor.partition_point(plateau => plateau.span.to <= at))
}

// A long backup keeps a queue full for an hour, which would pass for a floor. So the floor is taken
// only from probes that met little traffic, no typed limit, and no transfer that lifted the delay.
fn quiet_answers(recording: Recording, activity: Activity) -> List<Probe> {
  (up_limit, down_limit) = (quiet_limit(recording.upload), quiet_limit(recording.download))
  recording.beyond.filter(probe => {
    probe.round_trip is not none
      and not is_over(recording.upload, probe.at, up_limit)
      and not is_over(recording.download, probe.at, down_limit)
      and not activity.may_be_queued(probe.at)
  })
}

fn quiet_limit(rates: [Rate]) -> Int {
  speeds = rates.map(rate => Int(rate.speed))
  ((speeds.min() else 0) + (steady_peak(speeds) else 0)) / 2
}

fn is_over(rates: [Rate], at: Time, limit: Int) -> Bool {
  nearest(rates, at) is some(rate) and rate.speed > limit
}

// Congestion and bad Wi-Fi lift the lowest probes too, but they scatter the rest, which a new route
// doesn't. How much scatter is normal depends on the line.
fn steady_blocks(probes: [Probe], router: [Probe]) -> List<Level> {
  var blocks = List<Level>()
  for chunk in probes.chunks(probes_per_block) {
    if level_of(chunk, router) is some(block) { blocks.push(block) }
  }

  usual_spread = median(blocks.map(block => block.spread)) else return []
  blocks.filter(block => block.spread <= 2 * usual_spread + 1000)
}

fn level_of(probes: [Probe], router: [Probe]) -> Level? {
  times = answers(probes)
  low = try times.min()
  span = Span { from: (try probes.first()).at, to: (try probes.last()).at + 1 }

  // Both floors have to come from the same moments, or a rise at the router could lift just one of
  // them, and look like a change of route.
  candidates = during(router, span)
  companions = probes.filter_map(probe => nearest(candidates, probe.at))
  Level {
    span,
    low,
    spread: (try median(times)) - low,
    router_low: answers(companions).min(),
    heard_low: lowest_with(companions, probes),
  }
}

// The lowest answer from beyond the router that went with one of its own.
fn lowest_with(router: [Probe], beyond: [Probe]) -> Micros? {
  heard = router.filter(probe => probe.round_trip is not none)
  answers(heard.filter_map(probe => nearest(beyond, probe.at))).min()
}

fn lasting_levels(blocks: [Level], probes: [Probe]) -> List<Level> {
  // A logger that sends its probes a few at a time isn't pausing between those.
  beat = max(second, percentile(intervals(probes).filter(it => it > 0), 95) else second)
  join_alike(blocks).filter(level => {
    level.span.length() - time_unseen(during(probes, level.span), beat) >= least_stay
  })
}

// What counts as little traffic goes by the top speed, so a burst or a faster hour can let a full
// queue through. These go from last to first, since one queue can have several levels.
fn without_queues(
  levels: [Level],
  probes: [Probe],
  lowest: Micros,
  activity: Activity,
) -> List<Level> {
  var kept = List<Level>()
  for i, level in reverse levels {
    (previous, next) = (levels.get(i - 1), kept.last())
    base = [next?.low, previous?.low].filter_map(it => it).first_where(it => it < level.low)
    nearby = between(
      probes,
      previous?.span.from else Time.min_value(),
      next?.span.to else Time.max_value(),
    )
    if not is_queue(level, nearby, base else lowest, activity) { kept.push(level) }
  }

  kept.reversed()
}

// Whether a level is higher than the line beside it, was seen only under traffic, and ended when
// that did. If it never ended, it has to have begun with that traffic. `base` is the lower level
// that the line is likeliest to have gone back to.
fn is_queue(level: Level, probes: [Probe], base: Micros, activity: Activity) -> Bool {
  earlier = probes[..count_before(probes, level.span.from)].last_where(
    it => has_left(level, it, base, activity)
  )
  later = probes[count_before(probes, level.span.to)..].first_where(
    it => has_left(level, it, base, activity)
  )
  if not [earlier, later].any(edge => edge is some(it) and is_faster(it, level.low)) {
    return false
  }

  stay = between(probes, earlier?.at else Time.min_value(), later?.at else Time.max_value())
  times = stay.filter(it => it.round_trip is not none and not level.rules_out(it)).map(it => it.at)
  match (earlier, later) {
    (_, some(end)) => activity.met_more_than(times, end.at, :after)
    (some(start), none) => activity.met_more_than(times, start.at, :before)
    (none, none) => false
  }
}

// Whether a probe is back at the base, or shows another level with no traffic to account for it.
fn has_left(level: Level, probe: Probe, base: Micros, activity: Activity) -> Bool {
  is_faster(probe, min(base + least_step, level.low))
    or (level.rules_out(probe) and not activity.has_traffic(probe.at))
}

fn is_faster(probe: Probe, delay: Micros) -> Bool {
  probe.round_trip is some(time) and time < delay
}

// Whether a probe was a step below a floor, or this much above it.
fn is_off(probe: Probe, floor: Micros, height: Micros) -> Bool {
  probe.round_trip is some(time) and not floor - least_step < time < floor + height
}

fn Level.rules_out(self, probe: Probe) -> Bool { is_off(probe, @low, least_step + 2 * @spread) }

// How much of these probes' time went by in outages and pauses. `beat` is the whole log's, though
// a part of it may be slower.
fn time_unseen(probes: [Probe], beat: Int) -> Int {
  var unseen = 0
  for i, interval in intervals(probes) {
    is_pause = interval > longest_skip_beats * beat
      and interval > longest_skip_beats * beat_near(probes, probes[i + 1].at)
    if is_pause or is_in_outage(probes, i) { unseen += interval }
  }

  unseen
}

fn is_in_outage(probes: [Probe], i: Int) -> Bool {
  for from in i + 1 - outage_probes..=i {
    row = probes.slice(from, from + outage_probes) else continue
    if row.all(probe => probe.round_trip is none) { return true }
  }

  false
}

// No two neighbors in the result are within a step of each other.
fn join_alike(levels: [Level]) -> List<Level> {
  var joined = List<Level>()
  for level in levels {
    var next = level
    while joined.last() is some(last) and (last.low - next.low).abs() < least_step {
      span = Span { from: last.span.from, to: next.span.to }
      router_low = [last.router_low, next.router_low].filter_map(low => low).min()
      heard_low = [last.heard_low, next.heard_low].filter_map(low => low).min()
      next = Level { ..next, span, low: min(last.low, next.low), router_low, heard_low }
      _ = joined.pop()
    }

    joined.push(next)
  }

  joined
}

// A queue that's next to a step hides when the floor moved. It's left on the lower floor, or its
// own delay would raise the one that it's measured from.
fn step_time(
  probes: [Probe],
  quiet: [Probe],
  before: Level,
  after: Level,
  activity: Activity,
) -> Time {
  (from, to) = (before.middle(quiet), after.middle(quiet))
  edge = edge_of_fast(between(probes, from, to), before, after)
  if after.low < before.low {
    behind = between(probes, from + 1, edge).reversed()
    return far_end_of_queue(behind, before.low, activity) else edge
  }

  ahead = between(probes, edge, to)
  last = far_end_of_queue(ahead, after.low, activity) else return edge
  ahead.first_where(probe => probe.at > last)?.at else edge
}

// It goes by the probes, since a level's last block can reach across hours of traffic.
fn Level.middle(self, quiet: [Probe]) -> Time {
  own = during(quiet, @span)
  own.get(own.size / 2)?.at else @span.middle()
}

fn between(probes: [Probe], from: Time, to: Time) -> [Probe] {
  if from < to { during(probes, Span { from, to }) } else { [] }
}

// These probes lead away from a step, over its higher floor. If they begin with traffic under which
// most were off that floor, this is when the farthest of those was sent.
fn far_end_of_queue(probes: [Probe], floor: Micros, activity: Activity) -> Time? {
  var end: Time? = none, lead = 0, best_lead = 0
  for probe in probes {
    if not activity.has_traffic(probe.at) or lead < best_lead - probes_per_block { break }
    if probe.round_trip is none { continue }
    lead += if is_off(probe, floor, plain_step) { 1 } else { -1 }
    if lead > best_lead { (end, best_lead) = (probe.at, lead) }
  }

  end
}

// Any probe can be slow by chance, but none can beat its floor. So a step is at the edge of the
// probes that were too fast for the higher level. Any inside that level were a brief dip.
fn edge_of_fast(probes: [Probe], before: Level, after: Level) -> Time {
  halfway = (before.low + after.low) / 2
  if after.low < before.low {
    later = probes[count_before(probes, before.span.to - 1)..]
    return later.first_where(probe => is_faster(probe, halfway))?.at else after.span.from
  }

  earlier = probes[..count_before(probes, after.span.from)]
  last_fast = earlier.last_where(probe => is_faster(probe, halfway)) else return after.span.from
  earlier.first_where(probe => probe.at > last_fast.at)?.at else after.span.from
}
