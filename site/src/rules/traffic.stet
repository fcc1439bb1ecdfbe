// Which traffic a moment met.
import ./recording {
  Direction, Kbps, PerDirection, Rate, Recording, Time, Timed, beat_near, count_before,
  longest_skip_beats, minute, nearest, second,
}

// A queue takes a moment to drain, and a counter may lag, so traffic counts from a little way off.
const rate_neighbors = 2
const rate_reach = minute

// A time's flank lasts for this many beats, which is as far as a transfer's sides reach from it.
const flank_beats = 7

// The speeds at which the tester says that the queues fill.
pub type Limits = PerDirection<Int?>

pub const no_limits = Limits { upload: none, download: none }

// Recorded speeds wobble, so nine tenths of the limit is near enough.
pub fn is_near_limit(load: Kbps, limit: Int) -> Bool { load * 10 >= limit * 9 }

// What was recorded on either side of a gap says nothing about the traffic in it.
fn is_recorded<T: Timed>(entries: [T], at: Time) -> Bool {
  next = count_before(entries, at)
  match (entries.get(next - 1)?.time(), entries.get(next)?.time()) {
    (_, some(after)) if after == at => true
    (some(before), some(after)) => after - before <= longest_skip_beats * beat_near(entries, at)
    (some(end), none) | (none, some(end)) => (end - at).abs() <= beat_near(entries, at)
    (none, none) => false
  }
}

// The highest speed of each second, so that its neighbors are never just a moment away. A month's
// are millions, and two lists of numbers take far less memory than a list of records.
type Peaks { times: List<Time> = [], speeds: List<Kbps> = [] }

fn Peaks.new(rates: [Rate]) -> Peaks {
  var peaks = Peaks {}
  for rate in rates {
    if peaks.times.last()?.floor_div(second) == rate.at.floor_div(second) {
      edit highest = peaks.speeds[peaks.speeds.size - 1]
      highest = max(highest, rate.speed)
    } else {
      peaks.times.push(rate.at)
      peaks.speeds.push(rate.speed)
    }
  }

  peaks
}

// Both directions' traffic. It's slow to gather, so a survey does that once and lends it out.
pub type Traffic { peaks: PerDirection<Peaks> }

pub fn Traffic.new(recording: Recording) -> Traffic {
  Traffic { peaks: PerDirection.of(direction => Peaks(recording.rates(direction))) }
}

// The heaviest traffic around a time, or none if it wasn't recorded.
pub fn Traffic.load(self, at: Time, direction: Direction) -> Kbps? {
  peaks = @peaks.get(direction)
  if not is_recorded(peaks.times, at) { return none }
  middle = count_before(peaks.times, at)
  var top: Kbps? = none
  for i in max(0, middle - rate_neighbors)..min(peaks.times.size, middle + rate_neighbors + 1) {
    if (peaks.times[i] - at).abs() <= rate_reach { top = max(top else 0, peaks.speeds[i]) }
  }

  top
}

pub type Flank = before | after

// How low the traffic got just on one flank of a time.
pub fn Traffic.lightest_beside(self, at: Time, direction: Direction, flank: Flank) -> Kbps? {
  beat = beat_near(@peaks.get(direction).times, at) * if flank == :before { -1 } else { 1 }
  List
    .filled_by(flank_beats + 1, i => @load(at + i * beat, direction))
    .filter_map(load => load)
    .min()
}

// The speed that was recorded nearest to a time, if any was near enough.
pub fn speed_at(rates: [Rate], at: Time) -> Kbps? {
  rate = try nearest(rates, at)
  if (rate.at - at).abs() <= rate_reach and is_recorded(rates, at) { rate.speed } else { none }
}

// The speed of the last entry of a time, or else of the first after it.
pub fn closing_speed(rates: [Rate], at: Time) -> Kbps? {
  if not is_recorded(rates, at) { return none }
  rates.get(max(count_before(rates, at), count_before(rates, at + 1) - 1))?.speed
}
