// All that can be worked out from a recording and its typed limits, before the threshold comes
// into it.
import ./causes { Capacity, Criteria, Threshold }
import ./episodes { Episode }
import ./fair_episodes { is_judged_from }
import ./fair_reading { is_above, is_fair, is_reading_of, same_time_is_a_neighbor }
import ./fair_spells { is_painted, may_paint, paint_fairly }
import ./fills { fills_queue }
import ./findings { Findings }
import ./floor { Plateau, covers, find_floor }
import ./knee { Curve, find_curves }
import ./loads { load_of }
import ./reading { Reading, are_fair, take_readings }
import ./recording {
  Direction, PerDirection, Probe, Recording, Span, Time, is_in_order, usual_pace,
}
import ./traffic { Limits, Traffic, no_limits }
import ./transfers { Cover, Transfer, find_transfers, highest_trickle }
import ./trips { Trip, are_trips_of, is_trip_of, trips_beyond, trips_to_router }

part proofs/survey

pub const usual_threshold: Threshold = 15_000

pub type Survey {
  pub readonly recording: Recording,
  pub readonly typed: Limits,
  pub readonly span: Span,
  traffic: Traffic,
  pub readonly transfers: List<Transfer>,
  pub readonly floor: List<Plateau>,
  pub readonly readings: List<Reading>,
  pub readonly curves: PerDirection<Curve>,
  pub readonly far_trips: List<Trip>,
  pub readonly near_trips: List<Trip>,
}
  // There's no floor, and so no reading, only if nothing came back from beyond the router.
  claim @floor.is_empty() == every probe in @recording.beyond { probe.round_trip is none }
  claim @floor.is_empty() or covers(@floor, @recording.beyond)
  // Otherwise each probe beyond the router has exactly one reading, which is lost if it was.
  claim @readings.size == if @floor.is_empty() { 0 } else { @recording.beyond.size }
  claim every i, reading in @readings {
    reading.at == @recording.beyond[i].at
      and (reading.rise is none) == (@recording.beyond[i].round_trip is none)
  }
  claim are_fair(@readings, @recording, @floor)
  claim @floor.is_empty() or are_trips_of(@far_trips, @recording.beyond)
  claim is_in_order(@far_trips) and is_in_order(@near_trips)
  claim @far_trips.size == @readings.size
  claim every i, trip in @far_trips { is_trip_of(trip, @readings[i]) }
  claim are_trips_of(@near_trips, @recording.router)

pub fn Survey.new(take recording: Recording, typed: Limits = no_limits) -> Survey {
  span = recording.span()
  traffic = Traffic(recording)
  transfers = Direction.all.flat_map(direction => find_transfers(recording, direction))
  near_trips = trips_to_router(recording.router, traffic)
  floor = find_floor(recording, traffic, transfers, typed)
  (readings, curves, far_trips) = measure_from(floor, recording, traffic)
  Survey {
    recording,
    typed,
    span,
    traffic,
    transfers,
    floor,
    readings,
    curves,
    far_trips,
    near_trips,
  }
}

// A limit seldom moves the floor, and what's measured from that is slow to work out again.
pub fn Survey.set_limits(edit self, typed: Limits) {
  floor = find_floor(@recording, @traffic, @transfers, typed)
  @typed = typed
  if floor == @floor { return }
  (@readings, @curves, @far_trips) = measure_from(floor, @recording, @traffic)
  @floor = floor
}

// All the parts of a survey that depend on its floor.
fn measure_from(
  floor: [Plateau],
  recording: Recording,
  traffic: Traffic,
) -> (List<Reading>, PerDirection<Curve>, List<Trip>) {
  proved require floor.is_empty() or covers(floor, recording.beyond)

  readings = take_readings(recording, traffic, floor)
  curves = find_curves(recording, readings)
  far_trips = trips_beyond(recording.beyond, readings)
  (readings, curves, far_trips)
}

// The transfers that filled a direction's queue.
pub fn Survey.fills(self, direction: Direction, threshold: Threshold) -> List<Transfer> {
  @transfers.filter(it => it.direction == direction and fills_queue(it, @readings, threshold))
}

// Whether a direction was recorded, and carried only a trickle or acknowledgments. Spurts that are
// too few to reach its curve don't count.
pub fn Survey.had_no_load(self, direction: Direction) -> Bool {
  rates = @recording.rates(direction)
  not rates.is_empty()
    and @fastest_transfer(direction) is none
    and (@curves.get(direction).bands.last()?.speed else 0) <= highest_trickle(rates)
}

pub spec fn Survey.is_filled(self, at: Time, direction: Direction, threshold: Threshold) -> Bool {
  any it in @transfers {
    it.direction == direction and fills_queue(it, @readings, threshold) and it.reaches(at)
  }
}

// A direction is busy from its knee up, and in its fills. A limit that's typed overrules both.
spec fn Survey.is_busy(self, reading: Reading, direction: Direction, threshold: Threshold) -> Bool {
  (recorded, typed, curve) = if direction == :upload {
    (reading.upload, @typed.upload, @curves.upload)
  } else {
    (reading.download, @typed.download, @curves.download)
  }

  load = recorded else return false
  if typed is some(limit) { return 10 * load >= 9 * limit }
  (curve.knee is some(knee) and 10 * load >= 9 * knee.speed)
    or @is_filled(reading.at, direction, threshold)
}

pub fn Survey.criteria(self, threshold: Threshold) -> Criteria {
  claim result.threshold == threshold
  claim every reading: Reading {
    result.counts_as_busy(reading, :upload) == @is_busy(reading, :upload, threshold)
  }

  claim every reading: Reading {
    result.counts_as_busy(reading, :download) == @is_busy(reading, :download, threshold)
  }

  claim if @typed.upload is none { @is_fastest(result.capacities.upload.fastest, :upload) }
  claim if @typed.download is none { @is_fastest(result.capacities.download.fastest, :download) }
  claim @typed.upload is none or result.capacities.upload.fastest is none
  claim @typed.download is none or result.capacities.download.fastest is none

  Criteria { threshold, capacities: PerDirection.of(direction => @capacity(direction, threshold)) }
}

fn Survey.capacity(self, direction: Direction, threshold: Threshold) -> Capacity {
  if @typed.get(direction) is some(limit) {
    return Capacity { limit, fills: Frozen.of(Cover([])), fastest: none }
  }

  Capacity {
    limit: @curves.get(direction).knee?.speed,
    fills: Frozen.of(Cover(@fills(direction, threshold))),
    fastest: @fastest_transfer(direction),
  }
}

// Whether it's the speed of a direction's fastest transfer, or none where there was no transfer.
spec fn Survey.is_fastest(self, speed: Int?, direction: Direction) -> Bool {
  top = speed else return every it in @transfers { it.direction != direction }
  any it in @transfers { it.direction == direction and it.speed == top }
    and every it in @transfers { it.direction != direction or it.speed <= top }
}

fn Survey.fastest_transfer(self, direction: Direction) -> Int? {
  claim @is_fastest(result, direction)

  @transfers.filter(it => it.direction == direction).map(it => it.speed).max()
}

pub fn Survey.findings(self, criteria: Criteria) -> Findings {
  claim paint_fairly(result.spells, @readings, criteria)
  claim every episode in result.episodes {
    is_judged_from(episode, @recording, @floor, @readings, criteria)
  }

  Findings(@recording, @traffic, @floor, @readings, criteria)
}

// Whether any of the delay that an episode puts farther out came or went with a transfer. This asks
// much less than a fill does, since it only decides whether a queue can be ruled out.
pub fn Survey.follows_a_transfer(self, episode: Episode) -> Bool {
  spans = episode.stretches_under(:farther_out, usual_pace(@recording.beyond))
  @transfers.any(transfer => spans.any(span => {
    transfer.shares_an_end_with(span)
      or (transfer.span.overlaps(span)
        and transfer.lifts(@recording.beyond, episode.criteria.threshold))
  }))
}
