// Counts and averages of probes. Every loss and mean that the page shows comes from here.
import ./recording { Micros, Probe, Span, Time }

pub type Tally {
  pub readonly answered: Int = 0,
  pub readonly lost: Int = 0,
  total: Int = 0,
  least: Int = 0,
  most: Int = 0,
}
  claim @answered >= 0 and @lost >= 0
  claim @least * @answered <= @total <= @most * @answered
  claim if @answered > 0 { @least >= 1 }

spec fn total_time(probes: [Probe]) -> Int {
  probes.sum(probe => if probe.round_trip is some(time) { Int(time) } else { 0 })
}

pub fn Tally.of(probes: [Probe]) -> Tally {
  claim result.lost == probes.count(probe => probe.round_trip is none)
  claim result.answered == probes.count(probe => probe.round_trip is not none)
  claim result.sent() == probes.size
  claim result.total == total_time(probes)

  var tally = Tally {}
  for probe in probes { tally.add(probe) }
  tally
}

fn Tally.add(edit self, probe: Probe) {
  time = probe.round_trip else {
    @lost += 1
    return
  }

  @least = if @answered == 0 { time } else { min(@least, time) }
  @most = max(@most, time)
  @total += time
  @answered += 1
}

pub fn Tally.sent(self) -> Int { @answered + @lost }

pub fn Tally.fastest(self) -> Micros? {
  if @answered > 0 { @least } else { none }
}

pub fn Tally.slowest(self) -> Micros? {
  if @answered > 0 { @most } else { none }
}

pub fn Tally.mean(self) -> Micros? {
  claim (result is none) == (@answered == 0)

  // However many probes were lost, they can't pull the mean below the fastest answer.
  claim if result is some(mean) { 1 <= @least <= mean <= @most }

  if @answered > 0 { @total / @answered } else { none }
}

// The mean divides by the probes that came back, and not by those that were sent.
pub proof fn mean_is_of_answers_alone(probes: [Probe]) {
  spec answered = probes.count(probe => probe.round_trip is not none)
  claim if answered == 0 { Tally.of(probes).mean() is none }
  claim if answered > 0 {
    Tally.of(probes).mean() is some(mean) and mean == total_time(probes) / answered
  }
}

// Which of a chart's equal columns a time falls in.
pub fn column_of(at: Time, span: Span, count: Size) -> Int {
  require span.has(at) and count > 0
  claim 0 <= result < count

  (at - span.from) * count / span.length()
}

// Shares out the probes in a span among the columns of a chart.
pub fn columns(probes: [Probe], span: Span, count: Size) -> List<Tally> {
  require count > 0
  claim result.size == count

  // At any zoom, no loss is dropped and none is counted twice.
  claim result.sum(column => column.lost)
    == probes.count(probe => span.has(probe.at) and probe.round_trip is none)

  var tallies = List.filled(count, Tally {})
  for probe in probes {
    if span.has(probe.at) { tallies[column_of(probe.at, span, count)].add(probe) }
  }

  tallies
}
