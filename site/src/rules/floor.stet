// The floor is the delay that's left when nothing is waiting in a queue. It holds for hours, and
// then steps to a new level when a route changes or the laptop is moved.
import ./losses { is_in_outage }
import ./quantiles { steady_peak, upper_median, upper_percentile }
import ./recording {
  Direction, Kbps, Micros, Probe, Rate, Recording, Span, Time, answers, beat_near, between,
  count_before, during, intervals, longest_skip_beats, minute, nearest, second, usual_pace,
}
import ./traffic { Flank, Limits, Traffic, is_near_limit }
import ./transfers { Cover, Transfer, trickle }

// What every stage works with.
part floor/levels
part floor/activity
part floor/search

// The stages, in the order that they run.
part floor/lasting_levels
part floor/queue_levels
part floor/dips
part floor/step_times

// A stretch of time with one floor. `router` is none if the router never answered in it.
pub data Plateau { span: Span, beyond: Micros, router: Micros? }

// Whether each probe is in exactly one plateau, and those are in order with no gaps.
pub spec fn covers(floor: [Plateau], probes: [Probe]) -> Bool {
  floor.size > 0
    and every probe in probes {
      floor[0].span.from <= probe.at < floor[floor.size - 1].span.to
    }
    and every i in 1..floor.size { floor[i - 1].span.to == floor[i].span.from }
    and every later in 0..floor.size {
      every earlier in 0..later { floor[earlier].span.to <= floor[later].span.from }
    }
}

pub fn find_floor(
  recording: Recording,
  traffic: Traffic,
  transfers: [Transfer],
  typed: Limits,
) -> List<Plateau> {
  claim result.is_empty() == every probe in recording.beyond { probe.round_trip is none }
  claim result.is_empty() or (covers(result, recording.beyond) and covers(result, recording.router))

  lowest = answers(recording.beyond).min() else return []
  search = Search(recording, Activity(traffic, transfers, recording.beyond, typed))
  search.lay_out(search.find_levels(lowest), recording.span())
}

// The levels that make up the floor, in order. `lowest` is the recording's fastest answer.
fn Search.find_levels(self, lowest: Micros) -> List<Level> {
  claim not result.is_empty()

  routes = @without_queues(@lasting_levels(), lowest)

  // Dropping a level can leave two alike side by side, so they're joined a second time.
  levels = join_alike(@with_dips(routes))
  if levels.is_empty() { [only_level(@recording, lowest)] } else { levels }
}

// If no level held, as in a short recording, the floor is the fastest answer.
fn only_level(recording: Recording, lowest: Micros) -> Level {
  Level {
    span: recording.span(),
    low: lowest,
    spread: 0,
    router_low: answers(recording.router).min(),
    heard_low: lowest_with(recording.router, recording.beyond),
  }
}

// Levels have gaps between them. Each is stretched to the steps beside it, so that plateaus don't.
fn Search.lay_out(self, levels: [Level], whole: Span) -> List<Plateau> {
  proved require not levels.is_empty()

  var plateaus = List<Plateau>(), from = whole.from
  for i, level in levels {
    invariant if i == 0 {
      from == whole.from
    } else {
      plateaus[0].span.from == whole.from and plateaus[i - 1].span.to == from
    }

    invariant every j in 1..i { plateaus[j - 1].span.to == plateaus[j].span.from }
    invariant i < levels.size or from == whole.to

    to = if levels.get(i + 1) is some(next) { @step_time(level, next) } else { whole.to }

    plateaus.push(Plateau {
      span: Span { from, to },
      beyond: level.low,
      router: level.router_floor(),
    })

    from = to
  }

  plateaus
}

pub fn plateau_at(floor: [Plateau], at: Time) -> read Plateau? {
  floor.get(floor.partition_point(plateau => plateau.span.to <= at))
}
