// Measures each step in the floor: the router's part in it, and whether its traffic was recorded.
import ./causes { Criteria, Shift }
import ./episodes { Episode }
import ./fair_episodes { is_step_between }
import ./floor { Plateau, least_stay }
import ./quantiles { upper_median, upper_percentile }
import ./recording { Direction, Micros, Probe, Span, answers, during, minute, second }
import ./traffic { Traffic }

// The router's delay is compared over this long on each side of a step.
const step_margin = 2 * minute

pub fn steps_in(
  floor: [Plateau],
  router: [Probe],
  traffic: Traffic,
  criteria: Criteria,
) -> List<Episode> {
  claim every episode in result {
    identical(episode.criteria, criteria)
      and episode.evidence is :shift(shift)
      and any i in 1..floor.size { is_step_between(shift, floor[i - 1], floor[i]) }
  }

  var steps = List<Episode>()
  for i in 1..floor.size {
    at = floor[i].span.from
    span = Span { from: at - step_margin, to: at + step_margin }
    shift = measure_shift(router, traffic, floor[i - 1], floor[i])
    steps.push(Episode(span, :shift(shift), criteria))
  }

  steps
}

fn measure_shift(router: [Probe], traffic: Traffic, before: Plateau, after: Plateau) -> Shift {
  claim is_step_between(result, before, after)

  (higher, from) = if after.beyond > before.beyond {
    (after, after.span.from)
  } else {
    (before, after.span.from - least_stay)
  }

  Shift {
    before: before.beyond,
    after: after.beyond,
    at_router: router_step(router, before, after),
    scatter: router_scatter(router, higher) else 0,
    has_traffic: is_mostly_recorded(traffic, Span { from, to: from + least_stay }),
  }
}

// Whether most of a span's seconds have a record of the traffic in every direction.
fn is_mostly_recorded(traffic: Traffic, span: Span) -> Bool {
  seconds = List.filled_by(span.length() / second, i => span.from + i * second)
  2 * seconds.count(at => Direction.all.all(it => traffic.load(at, it) is not none)) > seconds.size
}

fn router_scatter(router: [Probe], plateau: Plateau) -> Micros? {
  (try upper_median(answers(during(router, plateau.span)))) - (try plateau.router)
}

// The router's step is measured both by its floors and by its probes close to the step. Either can
// miss it, so the larger one counts.
fn router_step(router: [Probe], before: Plateau, after: Plateau) -> Micros? {
  at = after.span.from
  just_before = try low_delay(router, Span { from: at - step_margin, to: at })
  just_after = try low_delay(router, Span { from: at, to: at + step_margin })
  between_floors = (try after.router) - (try before.router)
  sign = if after.beyond > before.beyond { 1 } else { -1 }
  max(0, max(sign * between_floors, sign * (just_after - just_before)))
}

fn low_delay(probes: [Probe], span: Span) -> Micros? {
  upper_percentile(answers(during(probes, span)), 25)
}
