// The floor is the delay that's left when nothing is waiting in a queue. It holds for hours, and
// then steps to a new level when a route changes or the laptop is moved.
import ./activity { Activity }
import ./dips { Search }
import ./levels { Level, join_alike, least_step, level_of, lowest_with, time_unseen }
import ./quantiles { median, percentile, steady_peak }
import ./queue_levels { without_queues }
import ./recording {
  Micros, Probe, Rate, Recording, Span, Time, answers, during, intervals, minute, nearest, second,
}
import ./step_times { step_time }
import ./traffic { Limits, Traffic }
import ./transfers { Cover, Transfer }

// A new level has to last this long to count as a new floor.
pub const least_stay = 5 * minute

const probes_per_block = 20

// A stretch of time with one floor. `router` is none if the router never answered in it.
pub data Plateau { span: Span, beyond: Micros, router: Micros? }

// Whether each probe is in exactly one plateau, and those are in order with no gaps.
pub spec fn covers(floor: [Plateau], probes: [Probe]) -> Bool {
  floor.size > 0
    and every probe in probes {
      floor[0].span.from <= probe.at < floor[floor.size - 1].span.to
    }
    and every i in 1..floor.size { floor[i - 1].span.to == floor[i].span.from }
    and every later in 0..floor.size {
      every earlier in 0..later { floor[earlier].span.to <= floor[later].span.from }
    }
}

pub fn find_floor(
  recording: Recording,
  traffic: Traffic,
  transfers: [Transfer],
  typed: Limits,
) -> List<Plateau> {
  claim result.is_empty() == every probe in recording.beyond { probe.round_trip is none }
  claim result.is_empty() or (covers(result, recording.beyond) and covers(result, recording.router))

  whole = recording.span()
  lowest = answers(recording.beyond).min() else return []
  activity = Activity {
    traffic,
    typed,
    lifted: Cover(transfers.filter(it => it.lifts(recording.beyond, least_step))),
  }

  quiet = quiet_answers(recording, activity)
  blocks = quiet.chunks(probes_per_block).filter_map(chunk => level_of(chunk, recording.router))
  search = Search {
    recording,
    activity,
    beat: longest_usual_wait(recording.beyond),
    steady_spread: steady_spread(blocks),
  }

  routes = without_queues(lasting_levels(blocks, search), recording.beyond, lowest, activity)

  // Dropping a level can leave two alike side by side, so they're joined a second time.
  var levels = join_alike(search.with_dips(routes))
  if levels.is_empty() {
    levels.push(Level {
      span: whole,
      low: lowest,
      spread: 0,
      router_low: answers(recording.router).min(),
      heard_low: lowest_with(recording.router, recording.beyond),
    })
  }

  var plateaus = List<Plateau>(), from = whole.from
  for i, level in levels {
    invariant if i == 0 {
      from == whole.from
    } else {
      plateaus[0].span.from == whole.from and plateaus[i - 1].span.to == from
    }

    invariant every j in 1..i { plateaus[j - 1].span.to == plateaus[j].span.from }
    invariant every later in 0..i {
      every earlier in 0..later { plateaus[earlier].span.to <= plateaus[later].span.from }
    }

    invariant i < levels.size or from == whole.to

    to = if levels.get(i + 1) is some(next) {
      step_time(level, next, quiet, search)
    } else {
      whole.to
    }

    plateaus.push(Plateau {
      span: Span { from, to },
      beyond: level.low,
      router: level.router_floor(),
    })

    from = to
  }

  plateaus
}

pub fn plateau_at(floor: [Plateau], at: Time) -> read Plateau? {
  floor.get(floor.partition_point(plateau => plateau.span.to <= at))
}

// A long backup keeps a queue full for an hour, which would pass for a floor. So the floor is taken
// only from probes that met little traffic, no typed limit, and no transfer that lifted the delay.
fn quiet_answers(recording: Recording, activity: Activity) -> List<Probe> {
  (up_limit, down_limit) = (quiet_limit(recording.upload), quiet_limit(recording.download))
  recording.beyond.filter(probe => {
    probe.round_trip is not none
      and not is_over(recording.upload, probe.at, up_limit)
      and not is_over(recording.download, probe.at, down_limit)
      and not activity.may_be_queued(probe.at)
  })
}

fn quiet_limit(rates: [Rate]) -> Int {
  speeds = rates.map(rate => Int(rate.speed))
  ((speeds.min() else 0) + (steady_peak(speeds) else 0)) / 2
}

fn is_over(rates: [Rate], at: Time, limit: Int) -> Bool {
  nearest(rates, at) is some(rate) and rate.speed > limit
}

// Congestion and bad Wi-Fi lift the lowest probes too, but they scatter the rest, which a new route
// doesn't. How much scatter is normal depends on the line.
fn steady_spread(blocks: [Level]) -> Micros {
  2 * (median(blocks.map(block => block.spread)) else 0) + 1000
}

// A logger that sends its probes a few at a time isn't pausing between those.
fn longest_usual_wait(probes: [Probe]) -> Int {
  max(second, percentile(intervals(probes).filter(it => it > 0), 95) else second)
}

fn lasting_levels(blocks: [Level], search: Search) -> List<Level> {
  search.join_blocks(blocks.filter(block => block.spread <= search.steady_spread)).filter(level => {
    probes = during(search.recording.beyond, level.span)
    level.span.length() - time_unseen(probes, search.beat) >= least_stay
  })
}
