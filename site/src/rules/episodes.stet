// An episode is a stretch of slow or lost probes, or a step in the floor.
import ./causes {
  Cause, Criteria, Evidence, Rise, Shift, causes_of, could_be_local, fits, least_witnesses,
  queue_cause, witness_times, RouterReading,
}
import ./floor { Plateau, plateau_at }
import ./quantiles { percentile }
import ./reading { Reading, rise_above }
import ./recording {
  Direction, Micros, Probe, Recording, Span, Time, answers, during, join_times, minute, second,
  times_during, usual_pace,
}

// Trouble that comes back within this time is part of the same episode.
const longest_lull = 20 * second

// The router's delay is compared over this long on each side of a step.
const step_margin = 2 * minute

pub type Episode {
  pub readonly span: Span,
  pub readonly evidence: Evidence,
  pub readonly criteria: Criteria,
  pub readonly causes: List<Cause>,
}
  // It's labeled with all of the causes that fit, and with no others.
  claim every cause: Cause { @causes.has(cause) == fits(cause, @evidence, @criteria) }
  // A rise that was already there at the router is blamed on nothing past it.
  claim if could_be_local(@evidence) {
    every cause in @causes { cause == :wireless }
  }

fn Episode.new(span: Span, take evidence: Evidence, criteria: Criteria) -> Episode {
  causes = causes_of(evidence, criteria)
  Episode { span, evidence, criteria, causes }
}

pub fn Episode.is_shift(self) -> Bool { @evidence is :shift(_) }

// An episode that fits no cause is filed under none.
pub fn Episode.is_filed_under(self, heading: Cause?) -> Bool {
  if heading is some(cause) { @causes.has(cause) } else { @causes.is_empty() }
}

// When the rise began, or when the floor moved.
pub fn Episode.start(self) -> Time {
  if @is_shift() { @span.middle() } else { @span.from }
}

// The highest rise, or the step, which is negative if the floor fell. It's none if nothing came
// back.
pub fn Episode.height(self) -> Micros? {
  match @evidence {
    :rise(rise) => rise.readings.filter_map(reading => reading.rise).max()
    :shift(shift) => shift.after - shift.before
  }
}

// A stretch of a rise in which one of its causes was at work.
pub data Spell { cause: Cause, span: Span }

// A blip is trouble that's over before three probes have met it.
pub data Findings { episodes: List<Episode> = [], spells: List<Spell> = [], blips: Int = 0 }

// How long a cause was at work, or for none, how long the unexplained rises lasted.
pub fn Findings.time_under(self, heading: Cause?) -> Int {
  if heading is none {
    return @episodes
      .filter(it => it.causes.is_empty() and not it.is_shift())
      .sum(it => it.span.length())
  }

  @spells.filter(spell => spell.cause == heading).sum(spell => spell.span.length())
}

// The position of the highest episode that's filed under a heading.
pub fn Findings.worst(self, heading: Cause?) -> Int? {
  positions =
    List.filled_by(@episodes.size, i => i).filter(i => @episodes[i].is_filed_under(heading))
  positions.max_by(i => @episodes[i].height() else 0)
}

pub fn find_episodes(
  recording: Recording,
  floor: [Plateau],
  readings: [Reading],
  criteria: Criteria,
) -> Findings {
  pace = usual_pace(recording.beyond)
  var found = Findings {}
  for span in troubled_spans(recording, floor, readings, criteria) {
    router = during(recording.router, span)
      .map(probe => RouterReading { at: probe.at, rise: router_rise(floor, probe) })
    rise = Rise { readings: during(readings, span), router }
    if is_blip(rise, criteria) {
      found.blips += 1
    } else {
      found.episodes.push(Episode(span, :rise(rise), criteria))
    }
  }

  for i in 1..floor.size {
    at = floor[i].span.from
    shift = measure_shift(recording.router, floor[i - 1], floor[i])
    found.episodes.push(
      Episode(Span { from: at - step_margin, to: at + step_margin }, :shift(shift), criteria)
    )
  }

  found.episodes.sort_by(episode => episode.start())
  found.spells = found.episodes.flat_map(episode => spells_of(episode, pace))
  found
}

// Where the router has no floor, none of its answers can be called a rise.
fn router_rise(floor: [Plateau], probe: Probe) -> Micros? {
  rise_above(plateau_at(floor, probe.at)?.router else (try probe.round_trip), probe)
}

fn is_blip(rise: Rise, criteria: Criteria) -> Bool {
  rise.readings.count(reading => criteria.is_troubled(reading.rise)) < least_witnesses
    and rise.router.count(reading => criteria.is_troubled(reading.rise)) < least_witnesses
}

fn troubled_spans(
  recording: Recording,
  floor: [Plateau],
  readings: [Reading],
  criteria: Criteria,
) -> List<Span> {
  far = readings.filter(reading => criteria.is_troubled(reading.rise))
  near = recording.router.filter(probe => criteria.is_troubled(router_rise(floor, probe)))
  times = far.map(reading => reading.at) + near.map(probe => probe.at)
  stretches(times.sorted(), usual_pace(recording.beyond))
}

fn spells_of(episode: Episode, pace: Int) -> List<Spell> {
  :rise(rise) = episode.evidence else return []
  episode.causes.flat_map(cause => {
    spans_of(cause, rise, episode.span, episode.criteria, pace).map(span => Spell { cause, span })
  })
}

// A spell goes on through a lull, but not through a probe that rules its cause out.
fn spans_of(cause: Cause, rise: Rise, whole: Span, criteria: Criteria, pace: Int) -> List<Span> {
  times = witness_times(cause, rise, criteria)
  stops = rise.readings.filter(it => criteria.rules_out(cause, it)).map(it => it.at)
  var found = List<Span>()
  for clearing in whole.split_at(stops) {
    var spans = stretches(times_during(times, clearing), pace)
    for direction in Direction.all {
      if cause == queue_cause(direction) {
        spans = across_blind_spots(spans, rise, direction, criteria)
      }
    }

    for span in spans { found.push(Span { ..span, to: min(span.to, clearing.to) }) }
  }

  found
}

// When the probes spoke for a cause, without the breaks that other trouble makes in its spells.
pub fn Episode.stretches_under(self, cause: Cause, pace: Int) -> List<Span> {
  :rise(rise) = @evidence else return []
  if @causes.has(cause) { stretches(witness_times(cause, rise, @criteria), pace) } else { [] }
}

// A lost router probe keeps its neighbors from being placed. If a queue was seen on both sides of
// them, and neither the traffic nor the delay let up, it was there all along.
fn across_blind_spots(
  spans: [Span],
  rise: Rise,
  direction: Direction,
  criteria: Criteria,
) -> List<Span> {
  var joined = List<Span>()
  for span in spans {
    if edit joined.last() is some(last) {
      gap = during(rise.readings, Span { from: last.to, to: span.from })
      if gap.all(it => criteria.could_hide_queue(it, direction)) {
        last.to = span.to
        continue
      }
    }

    joined.push(span)
  }

  joined
}

fn stretches(times: [Time], pace: Int) -> List<Span> {
  join_times(times, pace, max(longest_lull, 2 * pace))
}

fn measure_shift(router: [Probe], before: Plateau, after: Plateau) -> Shift {
  Shift {
    before: before.beyond,
    after: after.beyond,
    at_router: router_step(router, before, after),
  }
}

// The router's step is measured both by its floors and by its probes close to the step. Either can
// miss it, so the larger one counts.
fn router_step(router: [Probe], before: Plateau, after: Plateau) -> Micros? {
  at = after.span.from
  just_before = try low_delay(router, Span { from: at - step_margin, to: at })
  just_after = try low_delay(router, Span { from: at, to: at + step_margin })
  between_floors = (try after.router) - (try before.router)
  sign = if after.beyond > before.beyond { 1 } else { -1 }
  max(0, max(sign * between_floors, sign * (just_after - just_before)))
}

fn low_delay(probes: [Probe], span: Span) -> Micros? {
  percentile(answers(during(probes, span)), 25)
}
