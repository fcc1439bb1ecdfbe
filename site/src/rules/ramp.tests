import ./fixtures { Tick, calm, criteria_with, entries, filling, hold, record, sending, sped_up }
import ./recording { Recording }
import ./results { usual_criteria }
import ./survey { Survey }
import ./traffic { Limits }

const criteria = criteria_with(Limits { upload: 8000, download: 100_000 })
const full = Tick { up: 8, beyond: 220 }

fn ramp_in(ticks: [Tick], direction: Direction = :upload) -> Ramp? {
  survey = Survey(record(calm(60) + ticks))
  find_ramp(survey.readings, survey.recording, direction, criteria)
}

test "200 ms at 8 Mbit/s is 200 kB, and 20 ms a second is 20 kB a second" {
  ramp = ramp_in(filling() + hold(10, full)) else panic("there's a ramp")
  expect (ramp.depth, ramp.speed, ramp.bytes()) == (200_000, 8000, 200_000)
  expect (ramp.line.slope, ramp.bytes_per_second()) == (20_000, 20_000)
  expect ramp.line.delay_at(64_000) == 100_000
  expect ramp.is_full and not ramp.is_sudden
}

test "a ramp that's cut short isn't called full" {
  expect ramp_in(filling() + calm(9)) is some(ramp) and not ramp.is_full
}

test "a ramp that jumps between two probes is sudden" {
  expect ramp_in(hold(10, full)) is some(ramp) and ramp.is_sudden and ramp.line.slope == 200_000
}

// Ten ticks go to a second, and the log doesn't say when in it they came.
fn ramp_in_whole_seconds(ticks: [Tick]) -> Ramp? {
  survey = Survey(Recording(sped_up(entries(calm(600) + ticks), 10, resolution: second)))
  find_ramp(survey.readings, survey.recording, :upload, criteria)
}

test "a ramp that jumps between two probes of the same time is sudden" {
  ramp = ramp_in_whole_seconds(calm(3) + hold(100, full))
  expect ramp is some(it) and it.bytes() == 200_000 and it.is_sudden and it.line.slope == 200_000
}

type Steps = Int where 1 <= it <= 40

test "in whole seconds, any ramp has its size, and a bound on a rate that can't be measured" (
  start: u8,
  steps: Steps,
) {
  climb = List.filled_by(steps, i => Tick { ..full, beyond: 20 + 200 * (i + 1) / steps })
  ramp = ramp_in_whole_seconds(calm(start) + climb + hold(100, full)) else panic("there's a ramp")

  // The ticks are in whole milliseconds, so a second's climb is too.
  slope = 1000 * Int(2000).ceil_div(steps)
  expect ramp.bytes() == 200_000 and ramp.is_full
  expect if ramp.is_sudden { ramp.line.slope <= slope } else { 2 * ramp.line.slope >= slope }
}

test "neither a lost probe nor a lone spike moves the measurement" {
  var ticks = filling() + hold(10, full)
  ticks[7].beyond = none
  ticks[14].beyond = 900
  expect ramp_in(ticks) is some(ramp) and ramp.line.slope == 20_000 and ramp.depth == 200_000
}

test "a lone spike near the foot of a ramp doesn't turn its line downhill" {
  var ticks = filling() + hold(10, full)
  ticks[1].beyond = 900
  expect ramp_in(ticks) is some(ramp) and ramp.line.slope > 0
}

test "wherever a lone spike falls, the rate is right to within a tenth" {
  var ticks = filling() + hold(10, full)
  edit spiked = ticks[each(0..20)]
  spiked.beyond = spiked.beyond.map(ms => ms + each(30, 200, 2000))
  expect ramp_in(ticks) is some(ramp) and (ramp.line.slope - 20_000).abs() <= 2000
}

test "a ramp's rate is never negative, however ragged its climb" (rises: [u8; 12]) {
  ramp = ramp_in(rises.map(ms => Tick { ..full, beyond: 20 + Int(ms) }))
  expect (ramp?.line.slope else 1) > 0
}

type Wait = Int where 15 <= it <= 300
type Excess = Int where 0 <= it <= 150

test "whatever a full queue does later, its rate is that of its climb" (
  wait: Wait,
  later: [(Excess, Steps); 3],
) {
  bumps = later.flat_map(((ms, seconds)) => hold(seconds, Tick { ..full, beyond: 220 + ms }))
  expect ramp_in(filling() + hold(wait, full) + bumps)?.line.slope == 20_000
}

test "a lone spike just before or after a transfer doesn't move its ramp" {
  var ticks = calm(2) + hold(10, full) + calm(9)
  ticks[each(0, 13)].beyond = 900
  expect ramp_in(ticks) is some(ramp) and ramp.line.slope == 200_000 and ramp.depth == 200_000
}

test "a spike that only the router's probe met doesn't move a ramp" {
  var ticks = filling() + hold(10, full)
  ticks[7].router = 122
  expect ramp_in(ticks) is some(ramp) and ramp.line.slope == 20_000 and ramp.depth == 200_000
}

test "up to five lost router probes in a row don't move a ramp, wherever they fall" {
  (from, count, is_beyond_lost) = (each(0..20), each(1, 2, 5), each(false, true))
  var ticks = calm(6) + filling() + hold(30, full)
  for edit tick in ticks[from..from + count] {
    tick.router = none
    if is_beyond_lost { tick.beyond = none }
  }

  ramp = ramp_in(ticks) else panic("there's a ramp")
  expect (ramp.bytes(), ramp.line.slope, ramp.is_full) == (200_000, 20_000, true)
}

test "a lost router probe doesn't move a ramp, though many probes beyond it went with it" {
  climb = List.filled_by(100, i => Tick { ..full, beyond: 22 + 2 * i })
  var made = entries(calm(600) + climb + hold(300, full))
  made.router.retain(it => it.at % (10 * second) == 0)
  made.router[each(58..73)].round_trip = none
  survey = Survey(Recording(sped_up(made, 10)))
  ramp = find_ramp(survey.readings, survey.recording, :upload, criteria)
  expect ramp is some(it) and (it.bytes(), it.line.slope) == (200_000, 20_000)
}

test "a lost router probe next to a late one doesn't move a ramp" {
  var ticks = filling() + hold(10, full)
  (lost, late) = each((4, 5), (5, 4))
  ticks[lost].router = none
  ticks[late].router = 122
  expect ramp_in(ticks) is some(ramp) and ramp.line.slope == 20_000 and ramp.depth == 200_000
}

test "a ramp that's still climbing when the recording ends keeps its last probe" {
  expect ramp_in(filling())?.depth == 200_000
}

test "a ramp is no queue if it's at the router, or the line was idle that way" {
  expect ramp_in(filling().map(tick => Tick { ..tick, router: tick.beyond })) is none
  expect ramp_in(filling().map(tick => Tick { ..tick, up: 1 })) is none
  expect ramp_in(filling(), direction: :download) is none
}

test "of two transfers, the one with the taller ramp is measured" {
  small = hold(10, Tick { up: 8, beyond: 70 })
  expect ramp_in(small + calm(30) + filling() + hold(5, full) + calm(30) + small)?.depth == 200_000
}

type Speed = Int where 2 <= it <= 1000
type Depth = Int where 15 <= it <= 900
type Seconds = Int where 10 <= it <= 30
type PerSecond = Int where 1 <= it <= 10

data Leg { speed: Speed, depth: Depth, seconds: Seconds }

fn depth_and_speed(survey: Survey, direction: Direction) -> (Int, Int)? {
  ramp = try find_ramp(survey.readings, survey.recording, direction, usual_criteria(survey))
  (ramp.depth / 1000, ramp.speed / 1000)
}

// The second leg can begin at any row. If its delay is no higher, it may show no climb to measure.
test "each leg of a speed test is measured by its own delay and its own speed" (
  first: Direction,
  legs: [Leg; 2],
  per_second: PerSecond,
  offset: PerSecond,
  gap: PerSecond?,
  is_in_whole_seconds: Bool,
) {
  directions = [first, first.opposite()]
  parts = [0, 1].map(i => {
    hold(legs[i].seconds * per_second, sending(directions[i], legs[i].speed, legs[i].depth))
  })

  ticks = calm(60 * per_second + offset) + parts[0] + calm(gap else 0) + parts[1] + calm(600)
  resolution = if is_in_whole_seconds { 1000 } else { 1 }
  (upload, download) = if first == :upload { (legs[0], legs[1]) } else { (legs[1], legs[0]) }
  survey = Survey(
    Recording(sped_up(entries(ticks), per_second, resolution: resolution)),
    typed: Limits { upload: upload.speed * 1000, download: download.speed * 1000 },
  )

  expect depth_and_speed(survey, first) == (Int(legs[0].depth), Int(legs[0].speed))
  later = depth_and_speed(survey, first.opposite())
  expect later == (Int(legs[1].depth), Int(legs[1].speed))
    or (later is none and legs[1].depth < legs[0].depth + 15)
}

test "a direction that carried only acknowledgments has no ramp, even at its limit" {
  download = filling().map(tick => Tick { ..tick, down: 400 })
  expect ramp_in(download + hold(10, Tick { ..full, down: 400 })) is none
}

test "a film that plays throughout doesn't take over from an upload" {
  ticks = (calm(10) + hold(10, full) + calm(10)).map(tick => Tick { ..tick, down: 25 })
  expect ramp_in(ticks) is some(ramp) and (ramp.bytes(), ramp.line.slope) == (200_000, 200_000)
}
