// A queue is planted among other things that happen on a line, and has to be found and measured.
import random
import ./causes { Cause, queue_cause }
import ./fixtures {
  Tick, amid_calm, calm, entries, hold, record, sending, sped_up, stepped_upload, with_noise,
}
import ./ramp { find_ramp }
import ./recording { Direction, Kbps, minute }
import ./results { all_labels, labels_by_episode, usual_criteria, usual_findings }

type Seconds = Int where 10 <= it <= 400
type Speed = Int where 10 <= it <= 500
type Depth = Int where 15 <= it <= 900
type Burst = Int where 0 <= it <= 8

data Load { direction: Direction, speed: Speed, seconds: Seconds }

fn holds_about(survey: Survey, load: Load, depth: Depth) -> Bool {
  bytes = depth * load.speed * 125
  find_ramp(survey.readings, survey.recording, load.direction, usual_criteria(survey)) is some(ramp)
    and (ramp.bytes() - bytes).abs() * 10 <= bytes
}

test "a rise that comes and goes with a transfer is its queue, however the others fared" (
  load: Load,
  depth: Depth,
  burst: Burst,
  burst_speed: Speed,
  fast_ones: [Load; 2],
) {
  others = fast_ones.map(it => hold(it.seconds, sending(it.direction, it.speed, 2)))
  before = calm(400)
    + others[0]
    + calm(30)
    + hold(burst, sending(load.direction, load.speed + burst_speed, 1))
  slow = hold(load.seconds + burst, sending(load.direction, load.speed, depth))
  survey = Survey(record(before + slow + calm(30) + others[1] + calm(400)))

  episodes = usual_findings(survey).episodes
  expect episodes.map(it => (it.start() / 1000, it.causes))
    == [(before.size, [queue_cause(load.direction)])]
  expect holds_about(survey, load, depth)
}

type PerSecond = Int where 1 <= it <= 40
type Tenths = Int where -10 <= it <= 10

test "a queue that's up to a second off its traffic is only a queue, at any pace" (
  direction: Direction,
  per_second: PerSecond,
  start: u8,
  lag: Tenths,
  is_in_whole_seconds: Bool,
) {
  (from, length) = (20 * per_second + start, 10 * per_second)
  var ticks = calm(from) + hold(length, sending(direction, 20, 0)) + calm(20 * per_second)
  for i in from..from + length { ticks[i + lag * per_second / 10].beyond = 270 }
  resolution = if is_in_whole_seconds { 1000 } else { 1 }
  made = Recording(sped_up(entries(ticks), per_second, resolution: resolution))
  survey = Survey(made, typed: Limits { upload: 20_000, download: 20_000 })
  expect labels_by_episode(survey) == [[queue_cause(direction)]]
}

type Wobble = Int where 0 <= it <= 30

test "a queue is measured at the speed that its counter wobbles about" (
  load: Load,
  depth: Depth,
  percent: Wobble,
) {
  slow = List.filled_by(load.seconds, i => {
    sending(load.direction, load.speed + load.speed * percent * (i * 3 % 5 - 2) / 200, depth)
  })

  expect holds_about(Survey(record(calm(400) + slow + calm(400))), load, depth)
}

type Period = Int where 6 <= it <= 30

// The Wi-Fi holds up one probe of each kind in every period, and not always in the same second.
data Spikes { period: Period, router_phase: u8, beyond_phase: u8, height: Depth }

fn Spikes.over(self, ticks: [Tick]) -> List<Tick> {
  List.filled_by(ticks.size, i => Tick {
    ..ticks[i],
    router: ticks[i].router.map(ms => ms + @lateness(i + @router_phase)),
    beyond: ticks[i].beyond.map(ms => ms + @lateness(i + @beyond_phase)),
  })
}

fn Spikes.lateness(self, second: Int) -> Int {
  if second % @period == 0 { @height } else { 0 }
}

test "Wi-Fi spikes neither hide a queue nor change its size" (
  load: Load,
  depth: Depth,
  spikes: Spikes,
  has_fast_one: Bool,
) {
  slow = hold(load.seconds, sending(load.direction, load.speed, depth))
  fast = hold(if has_fast_one { 500 } else { 0 }, sending(load.direction, load.speed, 0))
  survey = Survey(record(spikes.over(calm(400) + slow + calm(100) + fast)))

  expect all_labels(survey).has(queue_cause(load.direction))
  expect every cause in all_labels(survey) {
    cause == :wireless or cause == queue_cause(load.direction)
  }

  expect holds_about(survey, load, depth)
  expect has_fast_one or survey.curves.get(load.direction).knee?.speed == load.speed * 1000
}

test "Wi-Fi spikes neither hide the provider's trouble nor pass for it" (
  rise: Depth?,
  spikes: Spikes,
) {
  trouble = hold(60, Tick { beyond: 20 + (rise else 0) })
  survey = Survey(record(spikes.over(calm(400) + trouble + calm(400))))
  expect all_labels(survey).has(:farther_out) == (rise is not none)
}

type Mishap = router_lost | both_lost | both_late

// Runs of spikes of any kind, up to as dense as brief ones can be.
data Runs { length: Length, slack: Slack, phase: u8, mishaps: [Mishap; 3] }
type Length = Int where 1 <= it <= 5
type Slack = Int where 0 <= it <= 20

fn Runs.over(self, ticks: [Tick]) -> List<Tick> {
  period = [5, 10, 19, 20, 21][@length - 1] + @slack
  List.filled_by(ticks.size, i => {
    tick = ticks[i]
    if (i + @phase) % period >= @length { return tick }
    match @mishaps[i % 3] {
      :router_lost => Tick { ..tick, router: none }
      :both_lost => Tick { ..tick, router: none, beyond: none }
      :both_late => Tick { ..tick, router: 122, beyond: tick.beyond.map(ms => ms + 120) }
    }
  })
}

// Spikes that are far enough apart are only blips, so they needn't earn a label.
fn labels_past_router(survey: Survey) -> List<Cause> {
  found = all_labels(survey)
  Cause.all.filter(cause => cause != :wireless and found.has(cause))
}

test "brief spikes, lost or late, leave a queue its label, its time, its knee and its size" (
  load: Load,
  depth: Depth,
  runs: Runs,
) {
  slow = hold(load.seconds, sending(load.direction, load.speed, depth))
  survey = Survey(record(runs.over(calm(400) + slow + calm(100))))
  queue = queue_cause(load.direction)
  expect labels_past_router(survey) == [queue]

  // A run at either end of the rise hides that end.
  seconds = usual_findings(survey).time_under(queue) / 1000
  expect load.seconds - 2 * runs.length <= seconds <= load.seconds
  expect survey.curves.get(load.direction).knee?.speed == load.speed * 1000
  expect holds_about(survey, load, depth)
}

test "brief spikes don't hide a queue that only the knee can find" (runs: Runs) {
  sweep = List.filled_by(200, i => Tick { up: 1 + i / 10, beyond: if i < 170 { 20 } else { 270 } })
  survey = Survey(record(runs.over(calm(400) + sweep + calm(100))))
  expect labels_past_router(survey) == [:upload_queue]
}

// With no rise, the trouble is an outage.
test "runs of brief spikes, lost or late, neither hide the provider's trouble nor pass for it" (
  rise: Depth?,
  seconds: Length,
  runs: Runs,
) {
  trouble = hold(10 * seconds, Tick { beyond: rise.map(ms => 20 + ms) })
  expect labels_past_router(Survey(record(runs.over(calm(400) + trouble + calm(100)))))
    == [:farther_out]
  expect labels_past_router(Survey(record(runs.over(calm(500))))).is_empty()
}

// Each second's traffic is usually a few dozen kilobits, and now and then some hundreds.
test "the provider's trouble on an idle line is no queue, however its chatter falls" {
  var rng = random.new(each(1..=12))
  congested = List.filled_by(each(300, 1200, 3000), i => Tick { beyond: 50 + i * 7 % 30 })
  var made = entries(calm(1800) + congested + calm(1800))
  for edit rate in made.upload { rate.speed = chatter(edit rng) }
  for edit rate in made.download { rate.speed = chatter(edit rng) }
  expect Set.of(all_labels(Survey(Recording(made)))) == Set.of([Cause.farther_out])
}

fn chatter(edit rng: random.Rng) -> Kbps {
  Kbps((-50.0 * (1.0 - rng.float()).ln()).to_int_clamped(0, 500))
}

test "random jitter is no download's queue, and doesn't hide a stepped upload's" {
  survey = Survey(Recording(with_noise(entries(amid_calm([stepped_upload(250)])), 8, each(1..=10))))
  expect survey.had_no_load(:download) and survey.curves.download.knee is none
  expect not all_labels(survey).has(:download_queue)
  expect survey.curves.upload.knee is some(knee) and knee.speed > 12_000
  expect usual_findings(survey).spells.any(it => {
    it.cause == :upload_queue and it.span.from <= 14 * minute and 15 * minute <= it.span.to
  })
}
