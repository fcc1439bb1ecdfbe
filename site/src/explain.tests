import ./rules/fixtures { Tick, calm, entries, hold, record, sending, sped_up }
import ./rules/recording { Recording, second }
import ./rules/results { usual_findings }
import ./rules/survey { Survey }
import ./rules/traffic { Limits }

type Seconds = Int where 20 <= it <= 200
type Speed = Int where 1 <= it <= 90
type Lag = Int where -5 <= it <= 5
type Lull = Int where 0 <= it <= 15

// The rise can start and stop a little off the traffic, and can let up after every five probes.
test "traffic is never called too light for a rise that came and went with a transfer" (
  direction: Direction,
  speed: Speed,
  seconds: Seconds,
  lags: [Lag; 2],
  lull: Lull,
  typed_limit: Speed?,
) {
  fast = hold(500, sending(direction, 90, 0))
  var ticks = calm(100) + hold(seconds, sending(direction, speed, 0)) + calm(100) + fast
  for i in 100 + lags[0]..100 + seconds + lags[1] {
    if (i - 100 - lags[0]) % (5 + lull) < 5 { ticks[i].beyond = 120 }
  }

  limit = typed_limit.map(megabits => megabits * 1000)
  survey = Survey(record(ticks), typed: Limits { upload: limit, download: limit })
  episodes = usual_findings(survey).episodes
  reasons = episodes.flat_map(it => it.causes.map(cause => reason(it, cause, survey)))
  expect not episodes.is_empty() and not reasons.any(it => it.contains("too light"))
}

test "traffic isn't called too light for a transfer's small rise on top of trouble farther out" {
  (rise, is_too_light) = each((74, true), (75, false))
  trouble = hold(100, Tick { beyond: 80 })
  fast = hold(500, sending(:upload, 20, 0))
  survey = Survey(
    record(calm(400) + trouble + hold(60, sending(:upload, 20, rise)) + trouble + calm(400) + fast)
  )
  episode = usual_findings(survey).episodes[0]
  expect episode.causes == [:farther_out]
  expect reason(episode, :farther_out, survey).contains("too light") == is_too_light
}

test "a step is a new route only if it's twice the Wi-Fi's scatter" {
  (step, label) = each((18, "Route change"), (17, "Can't tell"))
  scattered = List.filled_by(600, i => Tick { router: 2 + i % 2 * 9, beyond: 20 + i % 2 * 9 })
  higher = scattered.map(tick => Tick { ..tick, beyond: tick.beyond.map(ms => ms + step) })
  survey = Survey(record(scattered + higher))
  episode =
    usual_findings(survey).episodes.first_where(it => it.is_shift()) else panic("the floor steps")
  expect labels(episode) == [label]
  expect step == 18 or doubt(episode).contains("scattered by 9.0 ms")
}

test "a step with no traffic says so, along with any doubt about the Wi-Fi" {
  (router, scatter, has_other_doubt) =
    each<(Int?, Int, Bool)>((2, 0, false), (2, 9, true), (none, 0, true))
  scattered = List.filled_by(600, i => Tick {
    router: router.map(ms => ms + i % 2 * scatter),
    beyond: 20 + i % 2 * scatter,
    down: none,
  })

  higher = scattered.map(tick => Tick { ..tick, beyond: tick.beyond.map(ms => ms + 10) })
  survey = Survey(record(scattered + higher))
  episode =
    usual_findings(survey).episodes.first_where(it => it.is_shift()) else panic("the floor steps")
  expect labels(episode) == ["Can't tell"]
  expect doubt(episode).starts_with("The traffic wasn't recorded")
  expect doubt(episode).contains("Wi-Fi") == has_other_doubt
}

test "a lost router probe is the reason for doubt only if it hid the rise" {
  (seconds, start) = each((60, "The traffic wasn't recorded"), (9, "Probes to the router"))
  var ticks = calm(400) + hold(seconds, Tick { beyond: 270, up: none }) + calm(100)
  ticks[404].router = none
  survey = Survey(record(ticks))
  expect doubt(usual_findings(survey).episodes[0]).starts_with(start)
}

type Gap = Int where 4 <= it <= 25

test "a rise in a gap of the traffic's record says so, at any pace" (
  direction: Direction,
  missing: Gap,
) {
  (probes_per_second, seconds_per_entry) = each((1, 1), (10, 1), (1, 10))
  beat = probes_per_second * seconds_per_entry
  unrecorded = hold(missing * beat, Tick { beyond: 270 })
  var made = entries(calm(400 * beat) + unrecorded + calm(100 * beat))
  edit rates = if direction == :upload { made.upload } else { made.download }
  rates.retain(
    it => it.at % (beat * second) == 0 and not (0 <= it.at / second - 400 * beat < unrecorded.size)
  )

  survey = Survey(Recording(sped_up(made, probes_per_second)))
  episodes = usual_findings(survey).episodes
  expect episodes.map(it => it.causes) == [[]]
  expect doubt(episodes[0]).starts_with("The traffic wasn't recorded")
}
