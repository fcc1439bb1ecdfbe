// Which causes the evidence fits. Each cause is tried by itself, so none can crowd out another.
import ./fair_spells { is_far_trouble, is_witnessed, may_paint }
import ./floor { least_step }
import ./reading { Reading }
import ./recording { Direction, Kbps, Micros, PerDirection, Span, Time, Timed, ascend, is_in_order }
import ./traffic { is_near_limit }
import ./transfers { Cover }

pub table Cause  | label: Str {
  wireless       | "Wireless"
  upload_queue   | "Upload queue"
  download_queue | "Download queue"
  farther_out    | "Farther out"
  route_change   | "Route change"
}

pub fn queue_cause(direction: Direction) -> Cause {
  if direction == :upload { :upload_queue } else { :download_queue }
}

// A cause needs this many probes to speak for it.
pub const least_witnesses = 3

// The provider is blamed only by this many probes in a row. Scattered slow ones could be Wi-Fi that
// the router's probes happened to miss.
const least_streak = 5

pub type Threshold = Int where it >= 1

// What's known of how much one direction can carry.
pub data Capacity {
  // The speed at which its queue starts to fill, if that's known.
  limit: Int?,
  // The transfers that filled it, whatever their speed. It's frozen so that episodes can share it.
  fills: Frozen<Cover>,
  // The speed of its fastest transfer, or none if it had none or its limit is typed.
  fastest: Int?,
}

// `threshold` is the least rise that counts.
pub data Criteria { threshold: Threshold, capacities: PerDirection<Capacity> }

// A rise of none stands for a probe that was lost.
pub fn Criteria.is_troubled(self, rise: Micros?) -> Bool { (rise else return true) >= @threshold }

pub spec fn Criteria.counts_as_busy(self, reading: Reading, direction: Direction) -> Bool {
  load = reading.load(direction) else return false
  capacity = if direction == :upload { @capacities.upload } else { @capacities.download }
  (capacity.limit is some(limit) and 10 * load >= 9 * limit) or capacity.fills.has(reading.at)
}

pub fn Criteria.is_busy(self, reading: Reading, direction: Direction) -> Bool {
  claim result == @counts_as_busy(reading, direction)

  reading.load(direction) is some(load) and @is_busy_at(reading.at, load, direction)
}

pub fn Criteria.is_busy_at(self, at: Time, load: Kbps, direction: Direction) -> Bool {
  capacity = @capacities.get(direction)
  (capacity.limit is some(limit) and is_near_limit(load, limit)) or capacity.fills.has(at)
}

// A loss is placed past the router only if the router was answering promptly at the time.
pub fn is_troubled_past_router(reading: Reading, threshold: Threshold) -> Bool {
  if reading.rise is none {
    return reading.router_rise is some(near) and near < threshold
  }

  reading.past_router() is some(past) and past >= threshold
}

fn Criteria.points_to_queue(self, reading: Reading, direction: Direction) -> Bool {
  is_troubled_past_router(reading, @threshold) and @is_busy(reading, direction)
}

// Without a record of the traffic, the line can't be called idle.
fn Criteria.is_idle(self, reading: Reading) -> Bool {
  reading.upload is not none
    and not @is_busy(reading, :upload)
    and reading.download is not none
    and not @is_busy(reading, :download)
}

pub fn Criteria.points_farther_out(self, reading: Reading) -> Bool {
  is_troubled_past_router(reading, @threshold) and @is_idle(reading)
}

// Whether a brief spike of its own hides a probe's trouble. It neither adds to a streak nor ends
// one.
fn Criteria.is_masked(self, reading: Reading) -> Bool {
  reading.is_under_spike
    and @is_troubled(reading.rise)
    and not is_troubled_past_router(reading, @threshold)
}

// Whether a cause mustn't be shown at work at this probe's time, whatever came on either side.
pub fn Criteria.rules_out(self, cause: Cause, reading: Reading) -> Bool {
  claim result == not may_paint(cause, reading, self)

  could_be_wireless = @is_troubled(reading.rise)
    and @is_troubled(reading.router_rise)
    and not is_troubled_past_router(reading, @threshold)
  match cause {
    :wireless | :route_change => false
    :upload_queue => could_be_wireless and not @could_hide_queue(reading, :upload)
    :download_queue => could_be_wireless and not @could_hide_queue(reading, :download)
    :farther_out => could_be_wireless or not @is_idle(reading)
  }
}

// A lost probe, or one that a lost router probe hides, can't show whether a busy line's queue was
// full.
pub fn Criteria.could_hide_queue(self, reading: Reading, direction: Direction) -> Bool {
  reading.past_router() is none and @is_troubled(reading.rise) and @is_busy(reading, direction)
}

// A probe to the router, and how far it was above the router's floor.
pub data RouterReading { at: Time, rise: Micros? }

pub RouterReading is Timed {
  fn time(self) -> Time { @at }
}

// What the probes saw during a rise, beyond the router and at it.
pub data Rise { readings: List<Reading>, router: List<RouterReading> }

pub spec fn Rise.is_during(self, span: Span) -> Bool {
  is_in_order(@readings)
    and is_in_order(@router)
    and every reading in @readings { span.has(reading.at) }
    and every reading in @router { span.has(reading.at) }
}

// A step in the floor. `at_router` is how far the router's own delay moved the same way, and is
// none if the router wasn't heard on both sides of the step. `scatter` is how far the typical
// router probe was above its floor, on the higher side. `has_traffic` is whether traffic was
// recorded both ways for most of the five minutes on that side.
pub data Shift {
  before: Micros,
  after: Micros,
  at_router: Micros?,
  scatter: Micros,
  has_traffic: Bool,
}

pub fn Shift.size(self) -> Micros { (@after - @before).abs() }

// How much of its size the router's own step leaves over, or none if the router wasn't heard.
pub fn Shift.past_router(self) -> Micros? { @size() - (try @at_router) }

pub type Evidence = rise(Rise) | shift(Shift)

pub fn fits(cause: Cause, evidence: Evidence, criteria: Criteria) -> Bool {
  match evidence {
    :rise(rise) => fits_rise(cause, rise, criteria)
    :shift(shift) => fits_shift(cause, shift)
  }
}

fn fits_rise(cause: Cause, rise: Rise, criteria: Criteria) -> Bool {
  claim if result and cause != :wireless { has_far_witnesses(rise, criteria) }

  if cause == :farther_out {
    return has_streak(rise.readings.filter(it => not criteria.is_masked(it)), criteria)
  }

  witness_times(cause, rise, criteria).size >= least_witnesses
}

// The times of the probes that speak for a cause.
pub fn witness_times(cause: Cause, rise: Rise, criteria: Criteria) -> List<Time> {
  claim if is_in_order(rise.readings) and is_in_order(rise.router) { ascend(result) }
  claim every at: Time { result.has(at) == is_witnessed(cause, at, rise, criteria) }

  witnesses = match cause {
    :wireless => return rise.router.filter(it => criteria.is_troubled(it.rise)).map(it => it.at)
    :upload_queue => rise.readings.filter(it => criteria.points_to_queue(it, :upload))
    :download_queue => rise.readings.filter(it => criteria.points_to_queue(it, :download))
    :farther_out => rise.readings.filter(it => criteria.points_farther_out(it))
    :route_change => return []
  }

  witnesses.map(it => it.at)
}

fn has_streak(readings: [Reading], criteria: Criteria) -> Bool {
  claim result == any end in least_streak..=readings.size {
    every i in end - least_streak..end { criteria.points_farther_out(readings[i]) }
  }

  claim if result {
    readings.count(it => is_far_trouble(it, criteria.threshold)) >= least_streak
  }

  for end in least_streak..=readings.size {
    if readings[end - least_streak..end].all(it => criteria.points_farther_out(it)) { return true }
  }

  false
}

// Without a record of the traffic, the higher level could be a full queue.
fn fits_shift(cause: Cause, shift: Shift) -> Bool {
  match cause {
    :wireless => shift.at_router is some(near) and near >= least_step / 2
    :route_change => shift.has_traffic and shift.is_past_router()
    else => false
  }
}

// Both floors are estimates. So the larger the router's step is, the more has to be left over
// before the route is blamed as well. And the Wi-Fi's scatter can lift a floor by bad luck alone.
pub fn Shift.is_past_router(self) -> Bool {
  (some(near), some(past)) = (@at_router, @past_router()) else return false
  past >= max(max(least_step, near) / 2, 2 * @scatter)
}

// Whether all of the trouble could have been between the laptop and the router, as far as the
// router's probes can tell.
pub spec fn could_be_local(evidence: Evidence) -> Bool {
  match evidence {
    :rise(rise) => every reading in rise.readings {
      if reading.router_rise is some(near) { reading.rise is some(far) and far <= near }
    }
    :shift(shift) => if shift.at_router is some(near) {
      (shift.after - shift.before).abs() <= near
    } else {
      true
    }
  }
}

// Whether three of its probes met trouble that the router doesn't account for.
pub spec fn has_far_witnesses(rise: Rise, criteria: Criteria) -> Bool {
  rise.readings.count(it => is_far_trouble(it, criteria.threshold)) >= 3
}

pub fn causes_of(evidence: Evidence, criteria: Criteria) -> List<Cause> {
  claim every cause: Cause { result.has(cause) == fits(cause, evidence, criteria) }
  claim if could_be_local(evidence) {
    every cause in result { cause == :wireless }
  }

  claim if evidence is :rise(rise) {
    every cause in result { cause == :wireless or has_far_witnesses(rise, criteria) }
  }

  Cause.all.filter(cause => fits(cause, evidence, criteria))
}

// Evidence for a second cause never takes a label away.
pub proof fn more_evidence_keeps_each_label(
  rise: Rise,
  longer: Rise,
  criteria: Criteria,
  cause: Cause,
) {
  require longer.readings.starts_with(rise.readings)
  require longer.router.starts_with(rise.router)
  claim if fits_rise(cause, rise, criteria) { fits_rise(cause, longer, criteria) }
}
