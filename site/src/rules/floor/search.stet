// What's gathered from a recording once, for all the stages of finding its floor.
part of floor

const probes_per_block = 20

// Half of any line's blocks have more than its median spread, so a steady one is allowed this many
// times that.
const steady_ratio = 2

type Search {
  recording: read Recording,
  activity: Activity,
  // The answers that can't have met a queue, and the level of each block of them.
  quiet: List<Probe>,
  blocks: List<Level>,
  // The most spread that a steady level has on this line.
  steady_spread: Micros,
  // The longest wait between probes that's usual for this log.
  usual_wait: Int,
}

fn Search.new(recording: Recording, take activity: Activity) -> Search {
  quiet = quiet_answers(recording, activity)
  blocks = quiet.chunks(probes_per_block).filter_map(chunk => level_of(chunk, recording.router))
  Search {
    recording,
    activity,
    steady_spread: steady_spread(blocks),
    usual_wait: longest_usual_wait(recording.beyond),
    quiet,
    blocks,
  }
}

// A long backup keeps a queue full for an hour, which would pass for a floor. So the floor is taken
// only from probes that met little traffic, no typed limit, and no transfer that lifted the delay.
fn quiet_answers(recording: Recording, activity: Activity) -> List<Probe> {
  (up_limit, down_limit) = (quiet_limit(recording.upload), quiet_limit(recording.download))
  recording.beyond.filter(probe => {
    probe.round_trip is not none
      and not is_over(recording.upload, probe.at, up_limit)
      and not is_over(recording.download, probe.at, down_limit)
      and not activity.may_be_queued(probe.at)
  })
}

fn quiet_limit(rates: [Rate]) -> Int {
  speeds = rates.map(rate => Int(rate.speed))
  ((speeds.min() else 0) + (steady_peak(speeds) else 0)) / 2
}

fn is_over(rates: [Rate], at: Time, limit: Int) -> Bool {
  nearest(rates, at) is some(rate) and rate.speed > limit
}

// Congestion and bad Wi-Fi lift the lowest probes too, but they scatter the rest, which a new route
// doesn't. How much scatter is normal depends on the line.
fn steady_spread(blocks: [Level]) -> Micros {
  steady_ratio * (upper_median(blocks.map(block => block.spread)) else 0) + least_scatter
}

// A logger that sends its probes a few at a time isn't pausing between those.
fn longest_usual_wait(probes: [Probe]) -> Int {
  max(second, upper_percentile(intervals(probes).filter(it => it > 0), 95) else second)
}

// How much of these probes' time went by in outages and pauses. A pause is long both for the whole
// log and for its own part, which may be slower. The probe before one stands for `seen_of_pause`.
fn Search.time_unseen(self, probes: [Probe], seen_of_pause: Int = 0) -> Int {
  var unseen = 0
  for i, interval in intervals(probes) {
    is_pause = interval > longest_skip_beats * @usual_wait
      and interval > longest_skip_beats * beat_near(probes, probes[i + 1].at)
    if is_in_outage(probes, i) {
      unseen += interval
    } else if is_pause {
      unseen += interval - seen_of_pause
    }
  }

  unseen
}
