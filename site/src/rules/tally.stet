// Counts and averages of probes. Every loss and mean that the page shows comes from here.
import ./recording { Micros, Probe, Span, Time }

pub type Tally {
  pub readonly answered: Int = 0,
  pub readonly lost: Int = 0,
  total: Int = 0,
  least: Int = 0,
  most: Int = 0,
}
  claim @answered >= 0 and @lost >= 0
  claim @least * @answered <= @total <= @most * @answered
  claim if @answered > 0 { @least >= 1 } else { @most == 0 }

spec fn total_time(probes: [Probe]) -> Int {
  probes.sum(probe => if probe.round_trip is some(time) { Int(time) } else { 0 })
}

// Whether it has exactly these probes' losses, and its times are those of their answers alone.
pub spec fn Tally.is_of(self, probes: [Probe]) -> Bool {
  opaque
  @lost == probes.count(probe => probe.round_trip is none)
    and @answered == probes.count(probe => probe.round_trip is not none)
    and @total == total_time(probes)
    and every probe in probes {
      if probe.round_trip is some(time) { @least <= time <= @most }
    }
    and (@answered == 0 or any probe in probes { probe.round_trip == some(@least) })
    and (@answered == 0 or any probe in probes { probe.round_trip == some(@most) })
}

pub fn Tally.of(probes: [Probe]) -> Tally {
  claim result.is_of(probes)
  claim result.sent() == probes.size

  var tally = Tally {}
  for probe in probes { tally.add(probe) }
  tally
}

fn Tally.add(edit self, probe: Probe) {
  claim @lost == old @lost + Int(probe.round_trip is none)
  claim every earlier: List<Probe> {
    if (old self).is_of(earlier) { @is_of(earlier + [probe]) }
  }

  time = probe.round_trip else {
    @lost += 1
    return
  }

  @least = if @answered == 0 { time } else { min(@least, time) }
  @most = max(@most, time)
  @total += time
  @answered += 1
}

pub fn Tally.sent(self) -> Int { @answered + @lost }

pub fn Tally.fastest(self) -> Micros? {
  if @answered > 0 { @least } else { none }
}

pub fn Tally.slowest(self) -> Micros? {
  if @answered > 0 { @most } else { none }
}

pub fn Tally.mean(self) -> Micros? {
  claim (result is none) == (@answered == 0)

  // However many probes were lost, they can't pull the mean below the fastest answer.
  claim if result is some(mean) { 1 <= @least <= mean <= @most }

  if @answered > 0 { @total / @answered } else { none }
}

// The mean divides by the probes that came back, and not by those that were sent.
pub proof fn mean_is_of_answers_alone(probes: [Probe]) {
  spec answered = probes.count(probe => probe.round_trip is not none)
  claim if answered == 0 { Tally.of(probes).mean() is none }
  claim if answered > 0 {
    Tally.of(probes).mean() is some(mean) and mean == total_time(probes) / answered
  }
}

// Whether a time is in the given one of a span's `count` equal parts.
pub spec fn is_in_column(at: Time, column: Int, span: Span, count: Int) -> Bool {
  opaque
  column * (span.to - span.from) <= (at - span.from) * count < (column + 1) * (span.to - span.from)
}

pub spec fn in_column(probes: [Probe], column: Int, span: Span, count: Int) -> [Probe] {
  probes.filter(probe => is_in_column(probe.at, column, span, count))
}

// Which of a chart's equal columns a time falls in.
pub fn column_of(at: Time, span: Span, count: Size) -> Int {
  require span.has(at) and count > 0
  claim 0 <= result < count
  claim every column in 0..count { is_in_column(at, column, span, count) == (column == result) }

  (at - span.from) * count / span.length()
}

// Shares out the probes in a span among the columns of a chart.
pub fn columns(probes: [Probe], span: Span, count: Size) -> List<Tally> {
  require count > 0
  claim result.size == count

  claim every i, column in result { column.is_of(in_column(probes, i, span, count)) }

  // At any zoom, no loss is dropped and none is counted twice.
  claim result.sum(column => column.lost)
    == probes.count(probe => span.has(probe.at) and probe.round_trip is none)

  var tallies = List.filled(count, Tally {})
  for done, probe in probes {
    invariant every i, column in tallies { column.is_of(in_column(probes[..done], i, span, count)) }

    prove span.has(probe.at) or every i in 0..count { not is_in_column(probe.at, i, span, count) }
    if span.has(probe.at) { tallies[column_of(probe.at, span, count)].add(probe) }
  }

  tallies
}
