// A dip is a brief level that's well below the floor beside it. Any probe can be slow by chance,
// but none can beat its floor, so a dip needn't last as long as other levels. It's found probe by
// probe, since a minute can be less than a block.
part of floor

const least_dip_time = minute
const least_dip_probes = 10

// Traffic counts for two probes beyond its ends, so it can reach that many at each end of a dip.
const least_clear_probes = least_dip_probes - 4

// Fewer slow probes in a row than this are spikes, and don't end a dip.
const ending_probes = 5

// This many median deviations from a level's middle take in nearly all of ordinary jitter.
const jitter_deviations = 4

// Adds the dips between and around some levels. Each is then the floor beside any other.
fn Search.with_dips(self, levels: [Level]) -> List<Level> {
  var done = List<Level>(), to_do = levels.reversed()
  loop {
    if @dip_between(done.last(), to_do.last()) is some(dip) {
      // A level's outermost block can have a few of the dip's probes.
      if edit done.last() is some(it) { it.span.to = min(it.span.to, dip.span.from) }
      if edit to_do.last() is some(it) { it.span.from = max(it.span.from, dip.span.to) }
      to_do.push(dip)
    } else {
      done.push(to_do.pop() else return done)
    }
  }
}

// The lowest dip that's below both neighbors, or else below the higher one and next to that.
fn Search.dip_between(self, before: Level?, after: Level?) -> Level? {
  lower = try [before?.low, after?.low].filter_map(low => low).min()
  gap = between(
    @recording.beyond,
    before?.span.to else Time.min_value(),
    after?.span.from else Time.max_value(),
  )

  if @dips_under(lower, gap).min_by(it => it.low) is some(dip) { return dip }
  @dip_on_the_way(try before, try after)
}

// It's above the lower floor, where it could also be congestion or a queue. So it has to be steady,
// and seen with no traffic.
fn Search.dip_on_the_way(self, before: Level, after: Level) -> Level? {
  (lower, higher) = (min(before.low, after.low), max(before.low, after.low))
  if higher - lower < plain_step + least_step { return none }

  above = lower + max(least_step, @steady_spread)
  (from, to) = if before.low == lower {
    earlier = between(@recording.beyond, before.span.from, after.span.from)
    ((try earlier.last_where(it => is_faster(it, above))).at + 1, after.span.from)
  } else {
    later = between(@recording.beyond, before.span.to, after.span.to)
    (before.span.to, (try later.first_where(it => is_faster(it, above))).at)
  }

  @dips_under(higher, between(@recording.beyond, from, to))
    .filter(dip => {
      own = during(@recording.beyond, dip.span)
      dip.spread <= @steady_spread and @is_held(own) and @idle_among(own).size >= least_clear_probes
    })
    .min_by(it => it.low)
}

// The levels among these probes that were held 15 ms or more below a floor, in order. Of one that
// has a deeper one inside it, only the deeper is given.
fn Search.dips_under(self, floor: Micros, probes: [Probe]) -> List<Level> {
  ceiling = floor - plain_step + min(plain_step, @steady_spread)
  var dips = List<Level>()
  for (first, last) in @runs_under(ceiling, probes) {
    run = probes[first..=last]
    if not @is_held(run) { continue }
    level = @level_among(run.filter(it => is_faster(it, ceiling))) else continue
    deeper = @dips_under(level.low, run)
    if deeper.is_empty() and level.low <= floor - plain_step { dips.push(level) }
    dips.append(deeper)
  }

  dips
}

// The first and last positions of each run of answers under a ceiling. Neither a loss nor a queue
// ends one.
fn Search.runs_under(self, ceiling: Micros, probes: [Probe]) -> List<(Int, Int)> {
  var runs = List<(Int, Int)>(), slow = ending_probes
  for i, probe in probes {
    if is_faster(probe, ceiling) {
      if slow == ending_probes { runs.push((i, i)) } else { runs[runs.size - 1].1 = i }
      slow = 0
    } else if slow < ending_probes
        and probe.round_trip is not none
        and not @activity.may_be_queued(probe.at) {
      slow += 1
    }
  }

  runs
}

// Each probe stands for the time until the next, and a log's times can wobble.
fn Search.is_held(self, run: [Probe]) -> Bool {
  if run.size < least_dip_probes { return false }
  pace = usual_pace(run)
  length = run[run.size - 1].at - run[0].at + pace
  length - @time_unseen(run, seen_of_pause: pace) > least_dip_time - second / 2
}

// The level that most of a run's answers kept to, going by the idle ones if there are enough.
fn Search.level_among(self, run: [Probe]) -> Level? {
  idle = @idle_among(run)
  clear = if idle.size >= least_clear_probes {
    idle
  } else {
    run.filter(it => not @activity.may_be_queued(it.at))
  }

  if run.size < least_dip_probes or clear.size < least_clear_probes { return none }
  times = answers(clear)
  middle = try upper_median(times)
  deviation = try upper_median(times.map(it => (it - middle).abs()))

  // A level is its lowest answer, so one that strays beyond the jitter mustn't be counted in.
  reach = min(plain_step, jitter_deviations * deviation + least_scatter)
  level_of(
    clear.filter(it => it.round_trip is some(time) and (time - middle).abs() < reach),
    @recording.router,
  )
}

fn Search.idle_among(self, probes: [Probe]) -> List<Probe> {
  probes.filter(it => not @activity.has_traffic(it.at))
}
