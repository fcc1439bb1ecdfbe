// Which traffic a moment met.
import ./quantiles { median }
import ./recording { Kbps, Rate, Time, around, count_before, minute, nearest, second }

// A queue takes a moment to drain, and a counter may lag, so traffic counts from a little way off.
const rate_neighbors = 2
const rate_reach = minute

// A record can skip two entries without having a gap. A beat is the time between entries, or a
// second if that's longer.
const longest_skip_beats = 3

// What was recorded on either side of a gap says nothing about the traffic in it.
fn is_recorded(rates: [Rate], at: Time) -> Bool {
  next = count_before(rates, at)
  match (rates.get(next - 1), rates.get(next)) {
    (_, some(after)) if after.at == at => true
    (some(before), some(after)) => after.at - before.at <= longest_skip_beats * beat_near(rates, at)
    (some(end), none) | (none, some(end)) => (end.at - at).abs() <= beat_near(rates, at)
    (none, none) => false
  }
}

fn beat_near(rates: [Rate], at: Time) -> Int {
  near = around(rates, at, 3)
  max(second, median(List.filled_by(near.size - 1, i => near[i + 1].at - near[i].at)) else second)
}

// The highest speed of each second, so that its neighbors are never just a moment away.
pub type Peaks { rates: List<Rate> }

pub fn Peaks.new(rates: [Rate]) -> Peaks {
  var peaks = List<Rate>()
  for rate in rates {
    if edit peaks.last() is some(last) and last.at.floor_div(second) == rate.at.floor_div(second) {
      last.speed = max(last.speed, rate.speed)
    } else {
      peaks.push(rate)
    }
  }

  Peaks { rates: peaks }
}

pub fn Peaks.heaviest(self, at: Time) -> Kbps? {
  if not is_recorded(@rates, at) { return none }
  var top: Kbps? = none
  for rate in around(@rates, at, rate_neighbors) {
    if (rate.at - at).abs() <= rate_reach { top = max(top else 0, rate.speed) }
  }

  top
}

// The speed that was recorded nearest to a time, if any was near enough.
pub fn speed_at(rates: [Rate], at: Time) -> Kbps? {
  rate = try nearest(rates, at)
  if (rate.at - at).abs() <= rate_reach and is_recorded(rates, at) { rate.speed } else { none }
}
