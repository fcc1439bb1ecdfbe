// Recordings are drawn whose true floor is known, and nothing else may be taken for it.
import ./causes { Cause }
import ./fixtures {
  Tick, calm, entries, hold, limit_on, paused, record, sending, slowed, with_jitter, with_noise,
  with_spikes,
}
import ./floor { plateau_at }
import ./recording { Direction, Recording, second }
import ./results { all_labels, plateaus }
import ./survey { Survey }

type Seconds = Int where 1 <= it <= 900
type Minutes = Int where 6 <= it <= 15
type Speed = Int where 1 <= it <= 100
type Height = Int where 4 <= it <= 400
type Jitter = Int where 0 <= it <= 3

// It's fast enough that the queue's speed is under half of the recording's top speed.
fn burst(direction: Direction) -> List<Tick> { hold(3, sending(direction, 250, 0)) + calm(30) }

test "delay that's met only while busy by a typed limit never raises the floor" (
  direction: Direction,
  limit: Speed,
  stays: [(Speed?, Minutes, Height); 4],
  is_burst_first: Bool,
) {
  loads = stays.flat_map(((speed, minutes, depth)) => {
    is_busy = 10 * (speed else 0) >= 9 * limit
    hold(60 * minutes, sending(direction, speed else 0, if is_busy { depth } else { 0 }))
  })

  ticks = if is_burst_first { burst(direction) + loads } else { loads + burst(direction) }
  var survey = Survey(record(ticks))
  survey.set_limits(limit_on(direction, limit))
  expect plateaus(survey) == [(0, 20, 2)] and not all_labels(survey).has(:route_change)
  expect survey == Survey(record(ticks), typed: limit_on(direction, limit))
}

// The queue can have several levels, and whatever ran before it had no delay.
test "a higher level that's seen only under traffic, and ends when that does, is no floor" (
  direction: Direction,
  lead: (Speed, Seconds),
  speed: Speed,
  depths: [(Height, Minutes); 2],
  slows_to_three_quarters: Bool,
  rest: Seconds,
  jitter: Jitter,
) {
  queue =
    depths.flat_map(((depth, minutes)) => { hold(60 * minutes, sending(direction, speed, depth)) })

  after = sending(direction, if slows_to_three_quarters { 3 * speed / 4 } else { 0 }, 0)
  ticks = calm(600)
    + burst(direction)
    + hold(lead.1, sending(direction, lead.0, 0))
    + queue
    + hold(10 + rest, after)
  expect plateaus(Survey(record(with_jitter(ticks, jitter)))) == [(0, 20, 2)]
}

test "a shallow queue that ends just before a jittery recording does is no floor" {
  queue = hold(361, sending(:download, 1, 10)) + hold(360, sending(:download, 1, 6))
  ticks = calm(600) + burst(:download) + queue + calm(11)
  expect plateaus(Survey(record(with_jitter(ticks, 1)))) == [(0, 20, 2)]
}

// Nothing shows when the route changed, so the queue is measured from the lower one.
test "a full queue that runs up to a change of route, or on from one, is on the lower floor" (
  direction: Direction,
  depth: Height,
  seconds: Seconds,
  step: Height,
  is_typed: Bool,
  is_rising: Bool,
) {
  // A queue that's as deep as the step can't be told from it, nor from a stream's own small delay.
  rise = if -4 < depth - step < (if is_typed { 4 } else { 15 }) { depth + 20 } else { depth }
  lower = calm(600) + burst(direction) + hold(seconds, sending(direction, 15, 0))
  queue = hold(10 + seconds, sending(direction, 20, rise))
  higher = hold(600, Tick { beyond: 20 + step })
  ticks = lower + queue + higher
  limits = limit_on(direction, if is_typed { 20 } else { none })
  found = plateaus(Survey(record(if is_rising { ticks } else { ticks.reversed() }), typed: limits))
  expect found
    == if is_rising {
      [(0, 20, 2), (lower.size + queue.size, 20 + step, 2)]
    } else {
      [(0, 20 + step, 2), (higher.size, 20, 2)]
    }
}

test "a typed limit's queue is on the lower floor, though it's only just deeper than the step" {
  ticks = calm(600) + hold(120, sending(:upload, 20, 64)) + at_level(600, 80)
  expect plateaus(Survey(record(ticks), typed: limit_on(:upload, 20))) == [(0, 20, 2), (720, 80, 2)]
}

type Mean = Int where 0 <= it <= 8

test "on a noisy line, a queue after a burst is no floor, and a stream's new route is one" (
  mean_ms: Mean,
  seed: u8,
) {
  upload = hold(1200, sending(:upload, 15, 0)) + hold(600, sending(:upload, 20, 250))
  stream = hold(600, sending(:download, 25, 0)) + hold(600, sending(:download, 25, 25))
  ticks = calm(600) + burst(:upload) + upload + calm(600) + stream + at_level(600, 45)
  survey = Survey(Recording(with_noise(entries(ticks), mean_ms, seed)))
  expect plateaus(survey).map(it => it.1) == [20, 45]
  expect all_labels(survey).has(:upload_queue)
    and all_labels(survey).count(it => it == :route_change) == 1
}

test "a route that changes during a stream, and stays changed after it, is a route change" (
  direction: Direction,
  speed: Speed,
  stream: [Seconds; 2],
  step: Height,
  has_burst: Bool,
  limit: Speed?,
) {
  before = calm(600)
    + (if has_burst { burst(direction) } else { [] })
    + hold(stream[0], sending(direction, speed, 0))
  after = hold(stream[1], sending(direction, speed, step)) + hold(600, Tick { beyond: 20 + step })
  survey = Survey(record(before + after), typed: limit_on(direction, limit))
  expect plateaus(survey) == [(0, 20, 2), (before.size, 20 + step, 2)]
  expect all_labels(survey) == [:route_change]
}

test "a level that's also seen on an idle line is a route change, though it ends with a stream" {
  film = hold(1200, sending(:download, 25, 0)) + hold(600, sending(:download, 25, 25))
  detour = film + hold(30, Tick { beyond: 45 }) + hold(60, sending(:download, 25, 25))
  survey = Survey(record(calm(600) + burst(:download) + detour + calm(600)))
  expect all_labels(survey) == [:route_change, :route_change]
}

test "a level that never ends is a queue only if it began with its traffic" {
  (lead, cause) = each((15, Cause.upload_queue), (20, Cause.route_change))
  upload = hold(1200, sending(:upload, lead, 0)) + hold(600, sending(:upload, 20, 250))
  expect all_labels(Survey(record(calm(600) + burst(:upload) + upload))) == [cause]
}

fn at_level(seconds: Size, ms: Int) -> List<Tick> { hold(seconds, Tick { beyond: ms }) }

type Delay = Int where 20 <= it <= 120
type Brief = Int where 1 <= it <= 130
type Pace = Int where 1 <= it <= 30

// Some of the stays are long enough to be a floor anyway, and some have a film playing.
test "the floor is never 15 ms above a level that was held for a minute and ten probes" (
  stays: [(Delay, Brief, Bool, Bool); 7],
  slow_pace: Pace?,
) {
  pace = Int(slow_pace else 1)
  parts = stays.map(((ms, probes, is_long, has_film)) => {
    hold(probes + if is_long { 350 } else { 0 }, Tick { beyond: Int(ms), down: 25 * Int(has_film) })
  })

  survey = Survey(Recording(slowed(entries(parts.flat_map(it => it)), pace)))
  var from = 0
  for i, part in parts {
    if part.size >= 10 and part.size * pace >= 60 and not stays[i].3 {
      expect every at in from..from + part.size {
        plateau_at(survey.floor, at * pace * second) is some(it)
          and it.beyond < (stays[i].0 + 15) * 1000
      }
    }

    from += part.size
  }
}

test "a brief lower level is a floor, though a transfer's unsure end reaches into its ten probes" {
  ticks = [Tick { beyond: 24, down: 25 }] + calm(10) + at_level(351, 35)
  expect plateaus(Survey(Recording(slowed(entries(ticks), 6)))) == [(0, 20, 2), (66, 35, 2)]
}

type Place = first | middle | last
type Depth = Int where 10 <= it <= 60
type Break = nothing | outage | pause

test "a brief level is a floor just if it's 15 ms lower, and was seen for a minute" (
  place: Place,
  depth: Depth,
  halves: [Brief; 2],
  interruption: Break,
  lead: Seconds,
) {
  before = at_level(if place == :first { 0 } else { 340 + lead }, 80)
  after = at_level(if place == :last { 0 } else { 400 }, 80)
  outage = hold(if interruption == :outage { 200 } else { 0 }, Tick { beyond: none })
  dip = at_level(halves[0], 80 - depth) + outage + at_level(halves[1], 80 - depth)
  pause = if interruption == :pause { 200 } else { 0 }
  found = plateaus(
    Survey(Recording(paused(entries(before + dip + after), before.size + halves[0], pause)))
  )

  levels: List<(Int, Int, Int?)> = [
    (0, 80, 2),
    (before.size, 80 - depth, 2),
    (before.size + dip.size + pause, 80, 2),
  ]
  expect found == match place {
    _ if depth < 15 or halves[0] + halves[1] < 60 => [(0, 80, 2)]
    :first => levels[1..]
    :middle => levels[..]
    :last => levels[..2]
  }
}

test "a brief level needs ten probes to be a floor, wherever they fall" (lead: Brief) {
  (count, is_floor) = each((10, true), (9, false))
  ticks = at_level(100 + lead, 80) + calm(count) + at_level(100, 80)
  expect plateaus(Survey(Recording(slowed(entries(ticks), 7)))).any(it => it.1 == 20) == is_floor
}

test "a brief level on the way to a higher floor is one too, if it's steady and next to that" (
  lead: Brief,
  is_rising: Bool,
) {
  scattered = List.filled_by(120, i => Tick { beyond: 40 + i * 7 % 24 })
  (part, levels) = each<(List<Tick>, List<Int>)>(
    (at_level(60, 50), [20, 50, 80]),
    (at_level(60, 35) + at_level(60, 60), [20, 35, 60, 80]),
    (at_level(59, 50), [20, 80]),
    (at_level(120, 70), [20, 80]),
    (at_level(120, 50) + calm(10), [20, 80]),
    (hold(120, sending(:upload, 20, 30)), [20, 80]),
    (scattered, [20, 80]),
  )

  ticks = calm(400 + lead) + part + at_level(600, 80)
  found = plateaus(Survey(record(if is_rising { ticks } else { ticks.reversed() }))).map(it => it.1)
  expect found == if is_rising { levels } else { levels.reversed() }
}

test "a brief level is found through jitter, chatter and Wi-Fi spikes, or during a film" (
  lead: Brief,
  seed: u8,
) {
  good = Tick { down: each(0, 25) }
  ticks = at_level(600 + lead, 80) + hold(70, good) + at_level(600, 80)
  made = with_noise(entries(with_spikes(ticks)), each(0, 3), seed)
  expect plateaus(Survey(Recording(made))).map(it => it.1) == [80, 20, 80]
}
