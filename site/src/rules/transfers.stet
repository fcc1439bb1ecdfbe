// Finds the transfers in a recording, from its traffic alone.
import ./quantiles { steady_peak, upper_median, upper_percentile }
import ./recording {
  Direction, Kbps, Micros, Probe, Rate, Recording, Span, Time, answers, are_apart, during,
  is_within, join_times, second, usual_pace,
}
import ./traffic { speed_at }

// An idle line carries up to this much, or a hundredth of its top speed if that's more.
pub const trickle: Kbps = 500

// An idle line also has spurts, which are over in less than this.
const shortest = 3 * second

// A transfer's acknowledgments flow the other way, at less than this fraction of its speed.
const acknowledgment_ratio = 15

// A queue takes a moment to drain, and a counter may lag, so a transfer's ends are unsure by this
// many beats. A beat is the time between entries, or a second if that's longer.
const unsure_beats = 2

// Just before and just after a transfer each last this many beats.
const side_beats = 5

// A stretch in which one direction's typical speed is at least twice what it is on either side.
pub data Transfer { direction: Direction, span: Span, speed: Int, beat: Int }

// The transfer with its unsure ends.
pub fn Transfer.reach(self) -> Span { @span.widened(unsure_beats * @beat) }

pub fn Transfer.sides(self) -> [Span; 2] {
  inner = @reach()
  outer = inner.widened(side_beats * @beat)
  [Span { from: outer.from, to: inner.from }, Span { from: inner.to, to: outer.to }]
}

// Whether three fifths of its probes were this much slower than those on both sides of it.
pub fn Transfer.lifts(self, probes: [Probe], height: Micros) -> Bool {
  beside =
    @sides().filter_map(side => upper_median(answers(during(probes, side)))).max() else return false
  upper_percentile(answers(during(probes, @span)), 40) is some(inside) and inside >= beside + height
}

// Whether a span began or ended about when the transfer did. One that's far longer doesn't count.
pub fn Transfer.shares_an_end_with(self, other: Span) -> Bool {
  leeway = @span.length() / 5 + (unsure_beats + side_beats) * @beat
  other.length() <= 5 * @span.length()
    and min((other.from - @span.from).abs(), (other.to - @span.to).abs()) <= leeway
}

pub fn is_acknowledgment(speed: Kbps, opposite_speed: Kbps) -> Bool {
  speed * acknowledgment_ratio < opposite_speed
}

// The most that a direction can carry and still be its old traffic, given the speeds that it had.
// Any more is new traffic, as when a speed test changes direction.
pub fn most_old_traffic(speeds: [Int]) -> Int { 2 * (upper_median(speeds) else 0) + trickle }

pub fn highest_trickle(rates: [Rate]) -> Int {
  max(trickle, (steady_peak(speeds(rates)) else 0) / 100)
}

// One transfer can lie inside another, as when a download runs during a film. So the traffic is cut
// off at one speed after another, each twice the last.
pub fn find_transfers(recording: Recording, direction: Direction) -> List<Transfer> {
  rates = recording.rates(direction)
  pace = usual_pace(rates)
  beat = max(second, max(pace, usual_pace(recording.beyond)))
  var cutoff = highest_trickle(rates)
  var above = rates.filter(rate => {
    rate.speed > cutoff
      and not is_acknowledgment(
        rate.speed,
        speed_at(recording.rates(direction.opposite()), rate.at) else 0,
      )
  })

  var found = List<Transfer>(), tried = Set<Span>()
  while not above.is_empty() {
    for span in join_times(above.map(rate => rate.at), pace, 2 * unsure_beats * beat) {
      if span.length() < shortest or tried.has(span) { continue }
      tried.add(span)
      speed = typical_speed(rates, span)
      transfer = Transfer { direction, span, speed, beat }
      if speed > cutoff and transfer.sides().all(side => speed >= 2 * typical_speed(rates, side)) {
        found.push(transfer)
      }
    }

    cutoff *= 2
    above.retain(rate => rate.speed > cutoff)
  }

  found
}

fn speeds(rates: [Rate]) -> List<Int> { rates.map(rate => Int(rate.speed)) }

fn typical_speed(rates: [Rate], span: Span) -> Int {
  upper_median(speeds(during(rates, span))) else 0
}

// Whether a time is in the transfer, or within two beats of it.
pub spec fn Transfer.reaches(self, at: Time) -> Bool {
  @span.from - 2 * @beat <= at < @span.to + 2 * @beat
}

// The times that some transfers reach.
pub type Cover { spans: List<Span> }
  claim are_apart(@spans)

pub fn Cover.new(transfers: [Transfer]) -> Cover {
  claim every at: Time {
    result.has(at) == any transfer in transfers { transfer.reaches(at) }
  }

  var spans = List<Span>()
  reaches = transfers.map(it => it.reach()).sorted_by(it => it.from)
  for done, reach in reaches {
    invariant every span in spans {
      every later in reaches[done..] { span.from <= later.from }
    }

    invariant every at: Time { is_within(at, spans) == is_within(at, reaches[..done]) }

    if edit spans.last() is some(last) and reach.from <= last.to {
      last.to = max(last.to, reach.to)
    } else {
      spans.push(reach)
    }
  }

  Cover { spans }
}

pub fn Cover.has(self, at: Time) -> Bool {
  claim result == is_within(at, @spans)

  @spans.get(@spans.partition_point(span => span.to <= at)) is some(span) and span.has(at)
}
