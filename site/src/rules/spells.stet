// When each of an episode's causes was at work. The charts paint these, and the summary adds them
// up.
import ./causes { Cause, Criteria, Rise, queue_cause, witness_times }
import ./episodes { Episode, stretches }
import ./fair_spells {
  belongs_to, is_barred, is_painted, is_witnessed, may_paint, paint_fairly, paint_labels_of,
  paint_once,
}
import ./recording { Direction, Span, Time, are_apart, ascend, during, is_within, times_during }

// A stretch of a rise in which one of its causes was at work.
pub data Spell { cause: Cause, span: Span }

pub fn spells_of(episode: Episode, pace: Int) -> List<Spell> {
  proved require pace > 0 and if episode.evidence is :rise(rise) { rise.is_during(episode.span) }
  claim paint_once(result) and paint_labels_of(result, episode)
  claim every spell in result { belongs_to(spell, episode) }
  claim if episode.evidence is :rise(rise) { paint_fairly(result, rise.readings, episode.criteria) }

  :rise(rise) = episode.evidence else return []
  var spells = List<Spell>()
  for done, cause in Cause.all {
    invariant every spell in spells { belongs_to(spell, episode) and Int(spell.cause) < done }
    invariant every it in episode.causes {
      every at: Time {
        if Int(it) < done and is_witnessed(it, at, rise, episode.criteria) {
          is_painted(spells, it, at) or is_barred(it, at, rise.readings, episode.criteria)
        }
      }
    }

    if not episode.causes.has(cause) { continue }
    spans = spans_of(cause, rise, episode.span, episode.criteria, pace)
    spells.append(spans.map(span => Spell { cause, span }))
  }

  spells
}

// A spell goes on through a lull, but not through a probe that rules its cause out.
fn spans_of(cause: Cause, rise: Rise, whole: Span, criteria: Criteria, pace: Int) -> List<Span> {
  proved require rise.is_during(whole) and pace > 0
  claim are_spans_of(result, cause, rise, whole, criteria)

  times = witness_times(cause, rise, criteria)
  stops = rise.readings.filter(it => criteria.rules_out(cause, it)).map(it => it.at)
  prove every at: Time {
    stops.has(at) == is_barred(cause, at, rise.readings, criteria)
  }

  prove every at in times { whole.has(at) }
  clearings = whole.split_at(stops)
  var found = List<Span>()
  for done, clearing in clearings {
    invariant are_apart(found)
    invariant every span in found {
      times.has(span.from)
        and any it in clearings[..done] { it.from <= span.from and span.to <= it.to }
    }

    invariant every at in times {
      if is_within(at, clearings[..done]) { is_within(at, found) }
    }

    found.append(spans_in(clearing, times, cause, rise, criteria, pace))
  }

  prove every at: Time {
    if is_within(at, found) { is_within(at, clearings) }
  }

  prove every it in clearings {
    is_within(it.from, clearings) and is_within(it.to - 1, clearings)
  }

  found
}

// The spells between two probes that rule the cause out.
fn spans_in(
  clearing: Span,
  times: [Time],
  cause: Cause,
  rise: Rise,
  criteria: Criteria,
  pace: Int,
) -> List<Span> {
  proved require ascend(times) and pace > 0
  claim are_apart(result)
  claim every span in result {
    times.has(span.from) and clearing.from <= span.from and span.to <= clearing.to
  }

  claim every at in times {
    if clearing.has(at) { is_within(at, result) }
  }

  inside = times_during(times, clearing)
  var spans = stretches(inside, pace)
  for direction in Direction.all {
    if cause == queue_cause(direction) {
      spans = across_blind_spots(spans, rise, direction, criteria)
    }
  }

  spans.map(span => Span { ..span, to: min(span.to, clearing.to) })
}

spec fn are_spans_of(
  spans: [Span],
  cause: Cause,
  rise: Rise,
  whole: Span,
  criteria: Criteria,
) -> Bool {
  are_apart(spans)
    and every span in spans { whole.from <= span.from and span.to <= whole.to }
    and every reading in rise.readings {
      may_paint(cause, reading, criteria) or not is_within(reading.at, spans)
    }
    and every at: Time {
      if is_witnessed(cause, at, rise, criteria) {
        is_within(at, spans) or is_barred(cause, at, rise.readings, criteria)
      }
    }
}

// A lost router probe can keep its neighbors from being placed. If a queue was seen on both sides
// of them, and neither the traffic nor the delay let up, it was there all along.
fn across_blind_spots(
  spans: [Span],
  rise: Rise,
  direction: Direction,
  criteria: Criteria,
) -> List<Span> {
  proved require are_apart(spans)
  claim are_apart(result)
  claim every span in result {
    any first in spans { first.from == span.from }
  }

  claim every at: Time {
    if is_within(at, spans) { is_within(at, result) }
  }

  var joined = List<Span>()
  for span in spans {
    if edit joined.last() is some(last) {
      gap = during(rise.readings, Span { from: last.to, to: span.from })
      if gap.all(it => criteria.could_hide_queue(it, direction)) {
        last.to = span.to
        continue
      }
    }

    joined.push(span)
  }

  joined
}
