// Three questions about lost probes, which look alike and are meant to differ.
// - The floor asks which probes are in an outage. It goes by the losses alone, whoever caused them.
// - The table asks whether a whole episode was silent. Any trouble counts, the home's own too.
// - The note asks whether the provider answered at all, going only by the probes that speak for
//   Farther out. So it can say "answered nothing" of an episode that wasn't silent.
import ./causes { Criteria, Rise, least_witnesses }
import ./complaints { is_answered_between_witnesses, is_witness }
import ./reading { Reading }
import ./recording { Probe, Span, during, is_in_order }

// This many lost probes in a row are an outage.
const outage_probes = 3

pub fn is_in_outage(probes: [Probe], i: Int) -> Bool {
  for from in i + 1 - outage_probes..=i {
    row = probes.slice(from, from + outage_probes) else continue
    if row.all(probe => probe.round_trip is none) { return true }
  }

  false
}

// Whether nothing came back from beyond the router during a rise. Its span lasts a little beyond
// its last trouble, and can begin within a second of answers, so a calm one at an edge is ignored.
pub fn is_silent(rise: Rise, span: Span, criteria: Criteria) -> Bool {
  first = rise.readings.find_where(it => criteria.is_troubled(it.rise)) else return false
  last = rise.readings.find_last_where(it => criteria.is_troubled(it.rise)) else return false
  end = max(
    rise.readings[last].at,
    rise.router.last_where(it => criteria.is_troubled(it.rise))?.at else span.from,
  )
  last - first + 1 >= least_witnesses
    and rise.readings[first..=last].all(it => it.rise is none)
    and rise.readings.all(it => it.rise is none or it.at == span.from or it.at >= end)
}

// Whether the provider answered during one of its spells. A spell's edges are as loose as a rise's,
// so only an answer between two probes that speak for Farther out counts.
pub fn provider_answered(spell: Span, readings: [Reading], criteria: Criteria) -> Bool {
  proved require is_in_order(readings)
  claim result == is_answered_between_witnesses(readings.filter(it => spell.has(it.at)), criteria)

  has_answer_between_witnesses(during(readings, spell), criteria)
}

fn has_answer_between_witnesses(readings: [Reading], criteria: Criteria) -> Bool {
  claim result == is_answered_between_witnesses(readings, criteria)

  first = readings.find_where(it => criteria.points_farther_out(it)) else return false
  last = readings.find_last_where(it => criteria.points_farther_out(it)) else return false
  prove is_witness(readings[first], criteria) and is_witness(readings[last], criteria)
  prove every i, it in readings { first <= i <= last or not is_witness(it, criteria) }
  for i in first..=last {
    if readings[i].rise is not none { return true }
  }

  false
}
