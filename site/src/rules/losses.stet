// Three questions about lost probes, which look alike and are meant to differ.
// - The floor asks which probes are in an outage. It goes by the losses alone, whoever caused them.
// - The table asks whether a whole episode was silent. Any trouble counts, the home's own too.
// - The note asks whether the provider answered at all, going only by the probes that speak for
//   Farther out. So it can say "answered nothing" of an episode that wasn't silent.
import ./causes { Criteria, Rise, least_witnesses }
import ./complaints { is_answered_between_witnesses }
import ./reading { Reading }
import ./recording { Probe, Span }

// This many lost probes in a row are an outage.
const outage_probes = 3

pub fn is_in_outage(probes: [Probe], i: Int) -> Bool {
  for from in i + 1 - outage_probes..=i {
    row = probes.slice(from, from + outage_probes) else continue
    if row.all(probe => probe.round_trip is none) { return true }
  }

  false
}

// Whether nothing came back from beyond the router during a rise. Its span lasts a little beyond
// its last trouble, and can begin within a second of answers, so a calm one at an edge is ignored.
pub fn is_silent(rise: Rise, span: Span, criteria: Criteria) -> Bool {
  trouble = first_to_last(rise.readings, it => criteria.is_troubled(it.rise))
  last = trouble.last() else return false
  end = max(last.at, rise.router.last_where(it => criteria.is_troubled(it.rise))?.at else span.from)
  trouble.size >= least_witnesses
    and trouble.all(it => it.rise is none)
    and rise.readings.all(it => it.rise is none or it.at == span.from or it.at >= end)
}

// These are the readings of one spell, whose edges are as loose as a rise's. So only an answer
// between two probes that speak for Farther out came back during it.
pub fn has_answer_between_witnesses(readings: [Reading], criteria: Criteria) -> Bool {
  claim result == is_answered_between_witnesses(readings, criteria)

  first_to_last(readings, it => criteria.points_farther_out(it)).any(it => it.rise is not none)
}

// The first reading that counts, the last, and all between them.
fn first_to_last(readings: [Reading], counts: fn(Reading) -> Bool) -> [Reading] {
  first = readings.find_where(counts) else return []
  last = readings.find_last_where(counts) else return []
  readings[first..=last]
}
