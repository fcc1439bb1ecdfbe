// An episode is a stretch of slow or lost probes, or a step in the floor.
import ./causes {
  Cause, Criteria, Evidence, causes_of, could_be_local, fits, has_far_witnesses, witness_times,
}
import ./losses { is_silent }
import ./recording { Micros, Span, Time, are_stretches_of, ascend, join_times, second }

// Trouble that comes back within this time is part of the same episode.
const longest_lull = 20 * second

pub type Episode {
  pub readonly span: Span,
  pub readonly evidence: Evidence,
  pub readonly criteria: Criteria,
  pub readonly causes: List<Cause>,
}
  // It's labeled with all of the causes that fit, and with no others.
  claim every cause: Cause { @causes.has(cause) == fits(cause, @evidence, @criteria) }
  // A rise that was already there at the router is blamed on nothing past it.
  claim if could_be_local(@evidence) {
    every cause in @causes { cause == :wireless }
  }
  // However much local trouble it also holds, any other label rests on probes that weren't local.
  claim if @evidence is :rise(rise) {
    every cause in @causes { cause == :wireless or has_far_witnesses(rise, @criteria) }
  }
  claim if @evidence is :rise(rise) { rise.is_during(@span) }

pub fn Episode.new(span: Span, take evidence: Evidence, criteria: Criteria) -> Episode {
  proved require if evidence is :rise(rise) { rise.is_during(span) }

  causes = causes_of(evidence, criteria)
  Episode { span, evidence, criteria, causes }
}

pub fn Episode.is_shift(self) -> Bool { @evidence is :shift(_) }

// An episode that fits no cause is filed under none.
pub fn Episode.is_filed_under(self, heading: Cause?) -> Bool {
  if heading is some(cause) { @causes.has(cause) } else { @causes.is_empty() }
}

// When the rise began, or when the floor moved.
pub fn Episode.start(self) -> Time {
  if @is_shift() { @span.middle() } else { @span.from }
}

// The highest rise, or the step, which is negative if the floor fell. It's none if nothing came
// back.
pub fn Episode.height(self) -> Micros? {
  match @evidence {
    :rise(rise) if is_silent(rise, @span, @criteria) => none
    :rise(rise) => rise.readings.filter_map(reading => reading.rise).max()
    :shift(shift) => shift.after - shift.before
  }
}

// When the probes spoke for a cause, without the breaks that other trouble makes in its spells.
pub fn Episode.stretches_under(self, cause: Cause, pace: Int) -> List<Span> {
  :rise(rise) = @evidence else return []
  if @causes.has(cause) { stretches(witness_times(cause, rise, @criteria), pace) } else { [] }
}

pub fn stretches(times: [Time], pace: Int) -> List<Span> {
  claim if ascend(times) and pace > 0 { are_stretches_of(result, times) }

  join_times(times, pace, max(longest_lull, 2 * pace))
}
