// Recordings are drawn whose true floor is known, and nothing else may be taken for it.
import ./causes { Cause }
import ./fixtures { Tick, calm, hold, record, sending, with_jitter }
import ./recording { Direction, second }
import ./survey { Survey }
import ./traffic { Limits }

// Each plateau's first second, and its floor in milliseconds.
fn floors(survey: Survey) -> List<(Int, Int)> {
  survey.floor.map(it => (it.span.from / second, it.beyond / 1000))
}

fn labels(survey: Survey) -> List<Cause> {
  survey.findings(survey.usual_criteria()).episodes.flat_map(it => it.causes)
}

fn limit_on(direction: Direction, megabits: Int?) -> Limits {
  kbps = megabits.map(it => it * 1000)
  if direction == :upload { Limits { upload: kbps } } else { Limits { download: kbps } }
}

type Seconds = Int where 1 <= it <= 900
type Minutes = Int where 6 <= it <= 15
type Speed = Int where 1 <= it <= 100
type Height = Int where 4 <= it <= 400
type Jitter = Int where 0 <= it <= 3

// It's fast enough that the queue's speed is under half of the recording's top speed.
fn burst(direction: Direction) -> List<Tick> { hold(3, sending(direction, 250, 0)) + calm(30) }

test "delay that's met only while busy by a typed limit never raises the floor" (
  direction: Direction,
  limit: Speed,
  stays: [(Speed?, Minutes, Height); 4],
  is_burst_first: Bool,
) {
  loads = stays.flat_map(((speed, minutes, depth)) => {
    is_busy = 10 * (speed else 0) >= 9 * limit
    hold(60 * minutes, sending(direction, speed else 0, if is_busy { depth } else { 0 }))
  })

  ticks = if is_burst_first { burst(direction) + loads } else { loads + burst(direction) }
  var survey = Survey(record(ticks))
  survey.set_limits(limit_on(direction, limit))
  expect floors(survey) == [(0, 20)] and not labels(survey).has(:route_change)
  expect survey == Survey(record(ticks), typed: limit_on(direction, limit))
}

// The queue can have several levels, and whatever ran before it had no delay.
test "nor does a higher level that's seen only under traffic, and ends when that does" (
  direction: Direction,
  lead: (Speed, Seconds),
  speed: Speed,
  depths: [(Height, Minutes); 2],
  slows_to_three_quarters: Bool,
  rest: Seconds,
  jitter: Jitter,
) {
  queue =
    depths.flat_map(((depth, minutes)) => { hold(60 * minutes, sending(direction, speed, depth)) })

  after = sending(direction, if slows_to_three_quarters { 3 * speed / 4 } else { 0 }, 0)
  ticks = calm(600)
    + burst(direction)
    + hold(lead.1, sending(direction, lead.0, 0))
    + queue
    + hold(10 + rest, after)
  expect floors(Survey(record(with_jitter(ticks, jitter)))) == [(0, 20)]
}

// Nothing shows when the route changed, so the queue is measured from the lower one.
test "nor does a full queue that runs up to a change of route, or on from one" (
  direction: Direction,
  depth: Height,
  seconds: Seconds,
  step: Height,
  is_typed: Bool,
  is_rising: Bool,
) {
  // A queue that's as deep as the step can't be told from it.
  rise = if -4 < depth - step < 15 { depth + 20 } else { depth }
  lower = calm(600) + burst(direction) + hold(seconds, sending(direction, 15, 0))
  queue = hold(10 + seconds, sending(direction, 20, rise))
  higher = hold(600, Tick { beyond: 20 + step })
  ticks = lower + queue + higher
  limits = limit_on(direction, if is_typed { 20 } else { none })
  found = floors(Survey(record(if is_rising { ticks } else { ticks.reversed() }), typed: limits))
  expect found
    == if is_rising {
      [(0, 20), (lower.size + queue.size, 20 + step)]
    } else {
      [(0, 20 + step), (higher.size, 20)]
    }
}

test "a route that changes during a stream, and stays changed after it, is a route change" (
  direction: Direction,
  speed: Speed,
  stream: [Seconds; 2],
  step: Height,
  has_burst: Bool,
  limit: Speed?,
) {
  before = calm(600)
    + (if has_burst { burst(direction) } else { [] })
    + hold(stream[0], sending(direction, speed, 0))
  after = hold(stream[1], sending(direction, speed, step)) + hold(600, Tick { beyond: 20 + step })
  survey = Survey(record(before + after), typed: limit_on(direction, limit))
  expect floors(survey) == [(0, 20), (before.size, 20 + step)]
  expect labels(survey) == [:route_change]
}

test "so is one that's seen on an idle line too, though it ends with a stream" {
  film = hold(1200, sending(:download, 25, 0)) + hold(600, sending(:download, 25, 25))
  detour = film + hold(30, Tick { beyond: 45 }) + hold(60, sending(:download, 25, 25))
  survey = Survey(record(calm(600) + burst(:download) + detour + calm(600)))
  expect labels(survey) == [:route_change, :route_change]
}

test "a level that never ends is a queue only if it began with its traffic" {
  (lead, cause) = each((15, Cause.upload_queue), (20, Cause.route_change))
  upload = hold(1200, sending(:upload, lead, 0)) + hold(600, sending(:upload, 20, 250))
  expect labels(Survey(record(calm(600) + burst(:upload) + upload))) == [cause]
}
