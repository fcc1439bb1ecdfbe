// Measures a queue from the ramp that it draws as it fills. A probe waits for all that's ahead of
// it to drain, so the delay times the line's speed is how much the queue holds.
import ./causes { Criteria }
import ./quantiles { upper_median }
import ./reading { Reading, least_spike }
import ./recording { Direction, Kbps, Micros, Rate, Recording, Span, Time, second, usual_pace }
import ./traffic { closing_speed, speed_at }
import ./transfers { is_acknowledgment, most_old_traffic }

// How long the wait past the router was, at a moment when the line was busy. It follows a loss if a
// lost router probe hid the reading before it.
pub data Sounding { at: Time, delay: Micros, speed: Int, follows_loss: Bool }

pub data Ramp {
  direction: Direction,
  soundings: List<Sounding>,
  // The part that the line is fitted to, from a tenth of the way up to nine tenths.
  climb: Span,
  line: Line,
  depth: Micros,
  speed: Int,
  // Whether it leveled off. If it didn't, the queue may hold more.
  is_full: Bool,
  // Whether it filled between one probe, or one of the log's times, and the next. If so, it may
  // have filled faster.
  is_sudden: Bool,
}

// It passes through `delay` at `at`, and climbs by `slope` microseconds a second.
pub data Line { at: Time, delay: Micros, slope: Int }

pub fn Line.delay_at(self, at: Time) -> Micros { @delay + @slope * (at - @at) / second }

fn bytes_behind(delay: Micros, kbps: Int) -> Int { nearest_int(F64(delay) * F64(kbps) / 8000.0) }

pub fn Ramp.span(self) -> Span {
  Span { from: @soundings[0].at, to: @soundings[@soundings.size - 1].at + 1 }
}

pub fn Ramp.bytes(self) -> Int { bytes_behind(@depth, @speed) }

pub fn Ramp.bytes_per_second(self) -> Int { bytes_behind(@line.slope, @speed) }

// The tallest climb among these readings that came with heavy traffic in one direction.
pub fn find_ramp(
  readings: [Reading],
  recording: Recording,
  direction: Direction,
  criteria: Criteria,
) -> Ramp? {
  pace = usual_pace(readings)
  var best: Ramp? = none, best_gain = criteria.threshold - 1
  stretches = busy_stretches(readings, recording.rates(direction), direction, criteria)
  for turn in stretches.flat_map(stretch => own_turns(stretch, recording, direction)) {
    soundings = without_spiked_ends(turn)
    delays = without_spikes(soundings.map(sounding => sounding.delay))
    (low, peak) = tallest_climb(delays)
    if delays[peak] - delays[low] > best_gain {
      best_gain = delays[peak] - delays[low]
      best = measure(soundings[low..], delays[low..], peak - low, direction, pace)
    }
  }

  best
}

// The unbroken stretches in which the line was busy. None of them is empty.
fn busy_stretches(
  readings: [Reading],
  rates: [Rate],
  direction: Direction,
  criteria: Criteria,
) -> List<List<Sounding>> {
  longest_gap = 5 * usual_pace(readings)
  var found = List<List<Sounding>>(), goes_on_until: Time? = none
  for i, reading in readings {
    if not criteria.is_busy(reading, direction) {
      goes_on_until = none
      continue
    }

    goes_on = goes_on_until is some(limit) and reading.at <= limit
    if goes_on and reading.is_under_loss() { goes_on_until = reading.at + longest_gap }
    if is_false_dip(readings, i) { continue }
    (some(delay), some(load)) = (reading.past_router(), reading.load(direction)) else continue
    speed = draining_speed(rates, reading.at, load)
    follows_loss = readings.get(i - 1) is some(before) and before.is_under_loss()
    if not goes_on {
      found.push(if follows_loss { stand_in(readings[..i], speed) } else { [] })
    }

    found[found.size - 1].push(Sounding { at: reading.at, delay, speed, follows_loss })
    goes_on_until = reading.at + longest_gap
  }

  found
}

// The traffic at a sounding: this direction's, and the other's unless that's acknowledgments.
data Flow { own: Kbps, opposite: Kbps, is_sending: Bool }

fn flow_at(sounding: Sounding, recording: Recording, direction: Direction) -> Flow {
  own = closing_speed(recording.rates(direction), sounding.at) else sounding.speed
  opposite = closing_speed(recording.rates(direction.opposite()), sounding.at) else 0
  Flow {
    own,
    opposite: if is_acknowledgment(opposite, own) { 0 } else { opposite },
    is_sending: own > 0 and 2 * own >= sounding.speed and not is_acknowledgment(own, opposite),
  }
}

// A direction counts as busy a little beyond its traffic, or by its acknowledgments alone. So a
// stretch is cut wherever the other took over, as in a speed test. Traffic that was there all along
// takes nothing over. Each turn begins with the sounding before it, since a climb needs a foot, and
// counts only if this direction was sending after that.
fn own_turns(
  stretch: [Sounding],
  recording: Recording,
  direction: Direction,
) -> List<List<Sounding>> {
  flows = stretch.map(it => flow_at(it, recording, direction))
  sending = flows.filter(it => it.is_sending)
  usual = upper_median(sending.map(it => Int(it.own))) else return []
  old_traffic = most_old_traffic(sending.map(it => Int(it.opposite)))

  takeovers = List.filled_by(stretch.size - 1, i => i + 1).filter(i => {
    has_stopped = not flows[i].is_sending or 2 * flows[i].own < usual
    is_acknowledgment(stretch[i].speed, flows[i].opposite)
      or (has_stopped and flows[i].opposite > old_traffic)
  })

  cuts = [0] + takeovers + [stretch.size]
  List
    .filled_by(cuts.size - 1, i => (cuts[i], cuts[i + 1]))
    .filter(((from, to)) => flows[from + 1..to].any(it => it.is_sending))
    .map(((from, to)) => stretch[from..to].list())
}

// If lost router probes hid the start of a transfer, the reading before them stands in for it.
fn stand_in(earlier: [Reading], speed: Int) -> List<Sounding> {
  last = before_losses(earlier) else return []
  delay = last.past_router() else return []
  [Sounding { at: last.at, delay, speed, follows_loss: false }]
}

fn before_losses(readings: [Reading]) -> Reading? {
  readings.last_where(it => not it.is_under_loss())
}

// The heaviest traffic near a probe is the top of its counter's wobble. So that only stands in at a
// transfer's ends, where the counter and the queue are out of step.
fn draining_speed(rates: [Rate], at: Time, heaviest: Int) -> Int {
  if speed_at(rates, at) is some(speed) and 2 * speed >= heaviest { speed } else { heaviest }
}

// A spike is taken off the probe that went with it, even if that one was spared, which leaves a
// dip.
fn is_false_dip(readings: [Reading], i: Int) -> Bool {
  some([before, dip, after]) = readings.slice(i - 1, i + 2) else return false
  (dip.router_rise else 0) >= least_spike + max(before.router_rise else 0, after.router_rise else 0)
    and (dip.past_router() else 0) < (before_losses(readings[..i])?.past_router() else 0)
}

// Takes the median of each three neighbors, which removes a lone spike and leaves a ramp as it is.
fn without_spikes(delays: [Micros]) -> List<Micros> {
  List.filled_by(delays.size, i => upper_median(delays.slice(i - 1, i + 2) else []) else delays[i])
}

// An end has too few neighbors for a median. So it's dropped if it stands above its neighbor, by
// more than any climb that led up to it.
fn without_spiked_ends(soundings: [Sounding]) -> [Sounding] {
  if soundings.size < 3 { return soundings }
  last = soundings.size - 1
  step = soundings[last].delay - soundings[last - 1].delay
  climb = max(0, soundings[last - 1].delay - soundings[last - 2].delay)
  from = if soundings[0].delay - soundings[1].delay >= least_spike { 1 } else { 0 }
  soundings[from..if step - climb >= least_spike { last } else { last + 1 }]
}

// The positions of the low point and the later peak that are farthest apart in height.
fn tallest_climb(delays: [Micros]) -> (Int, Int) {
  var lowest = 0, low = 0, peak = 0
  for i, delay in delays {
    if delay < delays[lowest] { lowest = i }
    if delay - delays[lowest] > delays[peak] - delays[low] { (low, peak) = (lowest, i) }
  }

  (low, peak)
}

// The soundings start at the low point. The ends of a ramp are rounded, so they're left out of the
// fit.
fn measure(
  soundings: [Sounding],
  delays: [Micros],
  peak: Int,
  direction: Direction,
  pace: Int,
) -> Ramp? {
  tenth = (delays[peak] - delays[0]) / 10
  near_the_top = delays[peak] - tenth
  summit = try delays.find_where(delay => delay >= near_the_top)
  foot = try delays[..summit].find_last_where(delay => delay <= delays[0] + tenth)
  top = foot + end_of_climb(delays[foot..=summit], near_the_top, tenth)

  // If a loss hid where the climb began or ended, the probe beyond that isn't on its line.
  first = if soundings[foot + 1].follows_loss { foot + 1 } else { foot }
  last = if soundings[top].follows_loss { top - 1 } else { top }

  // A probe that stands above both its neighbors met something else too.
  unspiked = List
    .filled_by(max(0, last - first + 1), i => first + i)
    .filter(i => soundings[i].delay <= delays[i])
    .map(i => soundings[i])

  // Where no line fits them uphill, it runs from the foot to the top. If those have one time, the
  // climb took no longer than the log's times are apart.
  (start, end) = (soundings[foot].at, soundings[top].at)
  chord = Line {
    at: start,
    delay: delays[foot],
    slope: (delays[top] - delays[foot]) * second / max(end - start, pace),
  }

  // A ramp that's still climbing also spends a while near its top, and a slow one spends longer.
  at_top = List.filled_by(delays.size, i => i).filter(i => delays[i] >= near_the_top)
  Ramp {
    direction,
    soundings: soundings[max(0, foot - 3)..min(soundings.size, 2 * top - foot + 3)],
    climb: Span { from: start, to: end + 1 },
    line: if fit_line(unspiked) is some(line) and line.slope > 0 { line } else { chord },
    depth: delays[peak],
    speed: try upper_median(at_top.map(i => soundings[i].speed)),
    is_full: at_top.size >= 3 + (summit - foot) / 4,
    is_sudden: top - foot == 1 or end - start <= pace,
  }
}

// The peak may be a bump that came long after the queue was full. So from half way up, the climb
// ends where a tenth of the way takes longer than all that came before. The last delay is
// `near_the_top` or more, and the first is under half way.
fn end_of_climb(delays: [Micros], near_the_top: Micros, tenth: Micros) -> Int {
  marks = List.filled_by(5, i => {
    delays.find_where(delay => delay >= near_the_top - (4 - i) * tenth) else panic("it gets there")
  })

  for i in 0..4 {
    if marks[i + 1] - marks[i] > max(3, marks[i]) { return marks[i] }
  }

  marks[4]
}

// Least squares. It's none if the soundings were all taken at one time.
fn fit_line(soundings: [Sounding]) -> Line? {
  start = (try soundings.first()).at
  count = F64(soundings.size)
  mean_time = soundings.sum(it => F64(it.at - start)) / count
  mean_delay = soundings.sum(it => F64(it.delay)) / count
  offsets = soundings.map(it => (F64(it.at - start) - mean_time, F64(it.delay) - mean_delay))
  variance = offsets.sum(((time, _)) => time * time)
  if variance == 0.0 { return none }

  slope = offsets.sum(((time, delay)) => time * delay) / variance
  Line {
    at: start,
    delay: nearest_int(mean_delay - slope * mean_time),
    slope: nearest_int(slope * F64(second)),
  }
}

fn nearest_int(value: F64) -> Int { value.round().to_int() else panic("a measurement is finite") }
