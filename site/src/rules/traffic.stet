// Which traffic a moment met.
import ./recording {
  Direction, Kbps, PerDirection, Rate, Time, around, beat_near, count_before, longest_skip_beats,
  minute, nearest, second,
}

// A queue takes a moment to drain, and a counter may lag, so traffic counts from a little way off.
const rate_neighbors = 2
const rate_reach = minute

// The speeds at which the tester says that the queues fill.
pub type Limits = PerDirection<Int?>

pub const no_limits = Limits { upload: none, download: none }

// Recorded speeds wobble, so nine tenths of the limit is near enough.
pub fn is_near_limit(load: Kbps, limit: Int) -> Bool { load * 10 >= limit * 9 }

// What was recorded on either side of a gap says nothing about the traffic in it.
fn is_recorded(rates: [Rate], at: Time) -> Bool {
  next = count_before(rates, at)
  match (rates.get(next - 1), rates.get(next)) {
    (_, some(after)) if after.at == at => true
    (some(before), some(after)) => after.at - before.at <= longest_skip_beats * beat_near(rates, at)
    (some(end), none) | (none, some(end)) => (end.at - at).abs() <= beat_near(rates, at)
    (none, none) => false
  }
}

// The highest speed of each second, so that its neighbors are never just a moment away.
pub type Peaks { rates: List<Rate> }

pub fn Peaks.new(rates: [Rate]) -> Peaks {
  var peaks = List<Rate>()
  for rate in rates {
    if edit peaks.last() is some(last) and last.at.floor_div(second) == rate.at.floor_div(second) {
      last.speed = max(last.speed, rate.speed)
    } else {
      peaks.push(rate)
    }
  }

  Peaks { rates: peaks }
}

pub fn Peaks.heaviest(self, at: Time) -> Kbps? {
  if not is_recorded(@rates, at) { return none }
  var top: Kbps? = none
  for rate in around(@rates, at, rate_neighbors) {
    if (rate.at - at).abs() <= rate_reach { top = max(top else 0, rate.speed) }
  }

  top
}

pub type Side = before | after

// How low the traffic got in the seven seconds, or entries, to one side of a time.
pub fn Peaks.lightest_beside(self, at: Time, side: Side) -> Kbps? {
  beat = beat_near(@rates, at) * if side == :before { -1 } else { 1 }
  List.filled_by(8, i => @heaviest(at + i * beat)).filter_map(load => load).min()
}

// The speed that was recorded nearest to a time, if any was near enough.
pub fn speed_at(rates: [Rate], at: Time) -> Kbps? {
  rate = try nearest(rates, at)
  if (rate.at - at).abs() <= rate_reach and is_recorded(rates, at) { rate.speed } else { none }
}

// The speed of the last entry of a time, or else of the first after it.
pub fn closing_speed(rates: [Rate], at: Time) -> Kbps? {
  if not is_recorded(rates, at) { return none }
  rates.get(max(count_before(rates, at), count_before(rates, at + 1) - 1))?.speed
}
