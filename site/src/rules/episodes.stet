// An episode is a stretch of slow or lost probes, or a step in the floor.
import ./causes {
  Cause, Criteria, Evidence, Rise, Shift, causes_of, could_be_local, fits, has_far_witnesses,
  least_witnesses, witness_times, RouterReading,
}
import ./fair_spells {
  belongs_to, more_spells_show, paint_fairly, paint_labels_of, paint_once, time_painted,
}
import ./floor { Plateau, least_stay, plateau_at }
import ./quantiles { median, percentile }
import ./reading { Reading, rise_above }
import ./recording {
  Direction, Micros, Probe, Recording, Span, Time, answers, are_apart, are_stretches_of, ascend,
  during, is_in_order, join_times, minute, second, usual_pace,
}
import ./spells { Spell, spells_of }
import ./traffic { Traffic }

// Trouble that comes back within this time is part of the same episode.
const longest_lull = 20 * second

// The router's delay is compared over this long on each side of a step.
const step_margin = 2 * minute

pub type Episode {
  pub readonly span: Span,
  pub readonly evidence: Evidence,
  pub readonly criteria: Criteria,
  pub readonly causes: List<Cause>,
}
  // It's labeled with all of the causes that fit, and with no others.
  claim every cause: Cause { @causes.has(cause) == fits(cause, @evidence, @criteria) }
  // A rise that was already there at the router is blamed on nothing past it.
  claim if could_be_local(@evidence) {
    every cause in @causes { cause == :wireless }
  }
  // However much local trouble it also holds, any other label rests on probes that weren't local.
  claim if @evidence is :rise(rise) {
    every cause in @causes { cause == :wireless or has_far_witnesses(rise, @criteria) }
  }
  claim if @evidence is :rise(rise) { rise.is_during(@span) }

fn Episode.new(span: Span, take evidence: Evidence, criteria: Criteria) -> Episode {
  proved require if evidence is :rise(rise) { rise.is_during(span) }

  causes = causes_of(evidence, criteria)
  Episode { span, evidence, criteria, causes }
}

pub fn Episode.is_shift(self) -> Bool { @evidence is :shift(_) }

// An episode that fits no cause is filed under none.
pub fn Episode.is_filed_under(self, heading: Cause?) -> Bool {
  if heading is some(cause) { @causes.has(cause) } else { @causes.is_empty() }
}

// When the rise began, or when the floor moved.
pub fn Episode.start(self) -> Time {
  if @is_shift() { @span.middle() } else { @span.from }
}

// The highest rise, or the step, which is negative if the floor fell. It's none if nothing came
// back.
pub fn Episode.height(self) -> Micros? {
  match @evidence {
    :rise(rise) if is_outage(rise, @span, @criteria) => none
    :rise(rise) => rise.readings.filter_map(reading => reading.rise).max()
    :shift(shift) => shift.after - shift.before
  }
}

// An episode lasts a little beyond its last trouble, and can begin within a second of answers. A
// calm answer at either edge didn't come back during it.
fn is_outage(rise: Rise, span: Span, criteria: Criteria) -> Bool {
  first = rise.readings.find_where(it => criteria.is_troubled(it.rise)) else return false
  last = rise.readings.find_last_where(it => criteria.is_troubled(it.rise)) else return false
  end = max(
    rise.readings[last].at,
    rise.router.last_where(it => criteria.is_troubled(it.rise))?.at else span.from,
  )

  last - first + 1 >= least_witnesses
    and rise.readings[first..=last].all(it => it.rise is none)
    and rise.readings.all(it => it.rise is none or it.at == span.from or it.at >= end)
}

// A blip is trouble that's over before three probes have met it.
pub type Findings {
  pub readonly episodes: List<Episode> = [],
  pub readonly spells: List<Spell> = [],
  pub readonly blips: Int = 0,
}
  claim paint_once(@spells)
  claim every spell in @spells {
    any episode in @episodes { belongs_to(spell, episode) }
  }
  claim every episode in @episodes { paint_labels_of(@spells, episode) }

// How long a cause was at work, or for none, how long the unexplained rises lasted.
pub fn Findings.time_under(self, heading: Cause?) -> Int {
  claim if heading is some(cause) { result == time_painted(@spells, cause) }

  if heading is none {
    return @episodes
      .filter(it => it.causes.is_empty() and not it.is_shift())
      .sum(it => it.span.length())
  }

  @spells.filter(spell => spell.cause == heading).sum(spell => spell.span.length())
}

// The position of the highest episode that's filed under a heading.
pub fn Findings.worst(self, heading: Cause?) -> Int? {
  positions =
    List.filled_by(@episodes.size, i => i).filter(i => @episodes[i].is_filed_under(heading))
  positions.max_by(i => @episodes[i].height() else 0)
}

// Whether its evidence is all that was recorded in its time, and nothing else.
pub spec fn Episode.is_judged_from(
  self,
  recording: Recording,
  floor: [Plateau],
  readings: [Reading],
  criteria: Criteria,
) -> Bool {
  opaque
  identical(@criteria, criteria) and match @evidence {
    :rise(rise) => identical(rise.readings, readings.filter(it => @span.has(it.at)))
      and are_router_readings(rise.router, recording.router.filter(it => @span.has(it.at)))
    :shift(shift) => any i in 1..floor.size { is_step_between(shift, floor[i - 1], floor[i]) }
  }
}

spec fn are_router_readings(readings: [RouterReading], probes: [Probe]) -> Bool {
  readings.size == probes.size and every i, probe in probes {
    readings[i].at == probe.at and (readings[i].rise is none) == (probe.round_trip is none)
  }
}

// The router's part of a step is at least as much as its own floor moved the same way.
spec fn is_step_between(shift: Shift, before: Plateau, after: Plateau) -> Bool {
  shift.before == before.beyond
    and shift.after == after.beyond
    and if shift.at_router is some(near) {
      before.router is some(earlier)
        and after.router is some(later)
        and near >= if after.beyond > before.beyond { later - earlier } else { earlier - later }
    }
}

pub fn find_episodes(
  recording: Recording,
  traffic: Traffic,
  floor: [Plateau],
  readings: [Reading],
  criteria: Criteria,
) -> Findings {
  proved require is_in_order(readings)
  claim paint_fairly(result.spells, readings, criteria)
  claim every episode in result.episodes {
    episode.is_judged_from(recording, floor, readings, criteria)
  }

  pace = usual_pace(recording.beyond)
  spans = troubled_spans(recording, floor, readings, criteria)
  var episodes = List<Episode>(), spells = List<Spell>(), blips = 0
  for done, span in spans {
    invariant every spell in spells { done > 0 and spell.span.to <= spans[done - 1].to }
    invariant every episode in episodes { paint_labels_of(spells, episode) }
    invariant every episode in episodes {
      episode.is_judged_from(recording, floor, readings, criteria)
    }

    rise = rise_during(span, recording, floor, readings)
    if is_blip(rise, criteria) {
      blips += 1
    } else {
      episode = Episode(span, :rise(rise), criteria)
      added = spells_of(episode, pace)
      prove every it in episodes + [episode] { paint_labels_of(spells + added, it) } by {
        more_spells_show(spells, added, it)
      }

      spells.append(added)
      episodes.push(episode)
    }
  }

  episodes.append(steps_in(floor, recording.router, traffic, criteria))
  episodes.sort_by(episode => episode.start())
  Findings { episodes, spells, blips }
}

fn rise_during(span: Span, recording: Recording, floor: [Plateau], readings: [Reading]) -> Rise {
  proved require is_in_order(readings)
  claim result.is_during(span)
  claim identical(result.readings, readings.filter(it => span.has(it.at)))
  claim are_router_readings(result.router, recording.router.filter(it => span.has(it.at)))

  router = during(recording.router, span)
    .map(probe => RouterReading { at: probe.at, rise: router_rise(floor, probe) })
  Rise { readings: during(readings, span), router }
}

fn steps_in(
  floor: [Plateau],
  router: [Probe],
  traffic: Traffic,
  criteria: Criteria,
) -> List<Episode> {
  claim every episode in result {
    identical(episode.criteria, criteria)
      and episode.evidence is :shift(shift)
      and any i in 1..floor.size { is_step_between(shift, floor[i - 1], floor[i]) }
  }

  var steps = List<Episode>()
  for i in 1..floor.size {
    at = floor[i].span.from
    span = Span { from: at - step_margin, to: at + step_margin }
    shift = measure_shift(router, traffic, floor[i - 1], floor[i])
    steps.push(Episode(span, :shift(shift), criteria))
  }

  steps
}

// Where the router has no floor, none of its answers can be called a rise.
fn router_rise(floor: [Plateau], probe: Probe) -> Micros? {
  rise_above(plateau_at(floor, probe.at)?.router else (try probe.round_trip), probe)
}

fn is_blip(rise: Rise, criteria: Criteria) -> Bool {
  rise.readings.count(reading => criteria.is_troubled(reading.rise)) < least_witnesses
    and rise.router.count(reading => criteria.is_troubled(reading.rise)) < least_witnesses
}

fn troubled_spans(
  recording: Recording,
  floor: [Plateau],
  readings: [Reading],
  criteria: Criteria,
) -> List<Span> {
  claim are_apart(result)

  far = readings.filter(reading => criteria.is_troubled(reading.rise))
  near = recording.router.filter(probe => criteria.is_troubled(router_rise(floor, probe)))
  times = far.map(reading => reading.at) + near.map(probe => probe.at)
  stretches(times.sorted(), usual_pace(recording.beyond))
}

// When the probes spoke for a cause, without the breaks that other trouble makes in its spells.
pub fn Episode.stretches_under(self, cause: Cause, pace: Int) -> List<Span> {
  :rise(rise) = @evidence else return []
  if @causes.has(cause) { stretches(witness_times(cause, rise, @criteria), pace) } else { [] }
}

pub fn stretches(times: [Time], pace: Int) -> List<Span> {
  claim if ascend(times) and pace > 0 { are_stretches_of(result, times) }

  join_times(times, pace, max(longest_lull, 2 * pace))
}

fn measure_shift(router: [Probe], traffic: Traffic, before: Plateau, after: Plateau) -> Shift {
  claim is_step_between(result, before, after)

  (higher, from) = if after.beyond > before.beyond {
    (after, after.span.from)
  } else {
    (before, after.span.from - least_stay)
  }

  Shift {
    before: before.beyond,
    after: after.beyond,
    at_router: router_step(router, before, after),
    scatter: router_scatter(router, higher) else 0,
    has_traffic: is_mostly_recorded(traffic, Span { from, to: from + least_stay }),
  }
}

// Whether most of a span's seconds have a record of the traffic in every direction.
fn is_mostly_recorded(traffic: Traffic, span: Span) -> Bool {
  seconds = List.filled_by(span.length() / second, i => span.from + i * second)
  2 * seconds.count(at => Direction.all.all(it => traffic.load(at, it) is not none)) > seconds.size
}

fn router_scatter(router: [Probe], plateau: Plateau) -> Micros? {
  (try median(answers(during(router, plateau.span)))) - (try plateau.router)
}

// The router's step is measured both by its floors and by its probes close to the step. Either can
// miss it, so the larger one counts.
fn router_step(router: [Probe], before: Plateau, after: Plateau) -> Micros? {
  at = after.span.from
  just_before = try low_delay(router, Span { from: at - step_margin, to: at })
  just_after = try low_delay(router, Span { from: at, to: at + step_margin })
  between_floors = (try after.router) - (try before.router)
  sign = if after.beyond > before.beyond { 1 } else { -1 }
  max(0, max(sign * between_floors, sign * (just_after - just_before)))
}

fn low_delay(probes: [Probe], span: Span) -> Micros? {
  percentile(answers(during(probes, span)), 25)
}
