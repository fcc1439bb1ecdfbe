import random
import ./fixtures { Tick, calm, entries, hold, limit_on, paused, record, sped_up }
import ./recording { Entries, Probe, RoundTrip, Span, Time, answers, minute, second }
import ./results { all_labels, labels_by_episode, usual_findings }
import ./survey { Survey }

fn findings_in(ticks: [Tick]) -> Findings { usual_findings(Survey(record(ticks))) }

// Each episode's first second, its height in milliseconds and its causes.
fn episodes_in(ticks: [Tick]) -> List<(Int, Int?, List<Cause>)> {
  findings_in(ticks).episodes
    .map(it => (it.start() / 1000, it.height().map(rise => rise / 1000), it.causes))
}

const wireless = Tick { router: 62, beyond: 80 }
const backup = Tick { up: 20, beyond: 270 }

test "each kind of trouble gets its own episode and cause" {
  ticks = calm(400)
    + hold(30, wireless)
    + calm(60)
    + hold(30, backup)
    + calm(60)
    + hold(30, Tick { beyond: 60 })
    + calm(60)
    + hold(30, Tick { beyond: none })
  expect episodes_in(ticks) == [
    (400, 60, [:wireless]),
    (490, 250, [:upload_queue]),
    (580, 40, [:farther_out]),
    (670, none, [:farther_out]),
  ]
}

test "bad Wi-Fi in the middle of a backup gives one episode with both causes" {
  ticks = calm(400)
    + hold(60, backup)
    + hold(9, Tick { ..backup, router: 62, beyond: 330 })
    + hold(60, backup)
  expect episodes_in(ticks) == [(400, 310, [:wireless, :upload_queue])]
}

test "a rise isn't the provider's in a minute whose traffic wasn't recorded" {
  unrecorded = hold(60, Tick { ..backup, up: none, down: none })
  expect episodes_in(calm(400) + unrecorded + calm(400)) == [(400, 250, [])]
}

test "a queue that's still draining isn't the provider's, at ten entries a second" {
  draining = List.filled_by(10, i => Tick { beyond: 1020 - 100 * i })
  ticks = calm(4000) + hold(600, Tick { down: 20, beyond: 1020 }) + draining + calm(600)
  survey = Survey(Recording(sped_up(entries(ticks), 10)), typed: limit_on(:download, 20))
  expect all_labels(survey) == [:download_queue]
}

test "a queue goes on through lost router probes, unless its traffic stops" {
  lossy = Tick { ..backup, router: none }
  (between, seconds) = each((lossy, 150), (Tick { ..lossy, up: 0 }, 100))
  found = findings_in(calm(400) + hold(60, backup) + hold(30, between) + hold(60, backup))
  expect found.time_under(:upload_queue) == seconds * 1000
  expect found.time_under(:wireless) == 30_000
}

// When a cause was at work, from one second to another.
fn painted(found: Findings, cause: Cause) -> List<(Int, Int)> {
  found.spells.filter(it => it.cause == cause).map(it => (it.span.from / 1000, it.span.to / 1000))
}

const congested = Tick { beyond: 220 }

test "Wi-Fi trouble in the middle of the provider's isn't painted or timed as the provider's" {
  found = findings_in(calm(400) + hold(40, congested) + hold(15, wireless) + hold(40, congested))
  expect painted(found, :farther_out) == [(400, 440), (455, 495)]
  expect found.time_under(:farther_out) == 80_000 and found.time_under(:wireless) == 15_000
}

test "Wi-Fi trouble isn't painted as a queue, between two uploads or during one" {
  between = Tick { ..wireless, up: each(0, 20) }
  found = findings_in(calm(400) + hold(40, backup) + hold(15, between) + hold(40, backup))
  expect painted(found, :upload_queue) == [(400, 440), (455, 495)]
}

test "a brief transfer that fills its queue isn't painted as farther out too" {
  trouble = hold(40, Tick { beyond: 60 })
  found = findings_in(calm(400) + trouble + hold(12, backup) + trouble)
  expect painted(found, :upload_queue) == [(438, 454)]
  expect painted(found, :farther_out) == [(400, 438), (454, 492)]
}

test "a spell stops short of a probe that the router accounts for, even one that's sent early" {
  var made = entries(calm(400) + hold(40, congested) + [wireless])
  made.router[440].at -= 600
  made.beyond[440].at -= 600
  survey = Survey(Recording(made))
  expect usual_findings(survey).time_under(:farther_out) == 39_400
}

test "a spell goes on through a calm of up to twenty seconds" {
  found = findings_in(calm(400) + hold(9, congested) + calm(20) + hold(9, congested))
  expect painted(found, :farther_out) == [(400, 438)]
}

test "a lull of over twenty seconds ends an episode" {
  expect episodes_in(calm(400) + hold(3, wireless) + calm(20) + hold(3, wireless)).size == 1
  expect episodes_in(calm(400) + hold(3, wireless) + calm(21) + hold(3, wireless)).size == 2
}

test "an outage is one episode, though the recording began at a faster pace" {
  var made = entries(calm(30_000) + hold(300, Tick { beyond: none }) + calm(3000))
  made.beyond.retain(it => it.at < 400 * second or it.at % (30 * second) == 0)
  expect all_labels(Survey(Recording(made))) == [:farther_out]
}

test "trouble that only two probes meet is a blip" {
  found = findings_in(calm(400) + hold(2, wireless) + calm(60) + [Tick { beyond: none }])
  expect found.episodes.is_empty() and found.blips == 2
}

test "a floor that rises at the router too is wireless, on the way up and on the way down" {
  moved = hold(600, Tick { router: 32, beyond: 50 })
  expect episodes_in(calm(607) + moved + calm(600))
    == [(607, 30, [:wireless]), (1207, -30, [:wireless])]
  expect episodes_in(calm(607) + hold(600, Tick { beyond: 50 })) == [(607, 30, [:route_change])]
}

const detour = Tick { beyond: 50 }

// Some seconds in which one direction's traffic wasn't recorded.
data Hole { from: HoleStart, length: HoleLength }
type HoleStart = Int where 300 <= it <= 1400
type HoleLength = Int where 3 <= it <= 450

test "a step is a new route just if both ways were recorded for most of its higher five minutes" (
  up: Hole,
  down: Hole,
) {
  var ticks = calm(600) + hold(800, detour) + calm(600)
  for edit tick in ticks[up.from..up.from + up.length] { tick.up = none }
  for edit tick in ticks[down.from..down.from + down.length] { tick.down = none }
  is_recorded = ticks.map(tick => tick.up is not none and tick.down is not none)
  expect episodes_in(ticks).map(it => it.2.has(:route_change))
    == [600, 1100].map(from => is_recorded[from..from + 300].count(it => it) > 150)
}

test "a step isn't a new route if just half of its higher five minutes were recorded" {
  (seconds, is_route) = each((151, true), (150, false))
  (recorded, unrecorded) = (hold(seconds, detour), hold(400, Tick { ..detour, up: none }))
  expect episodes_in(calm(600) + recorded + unrecorded + recorded + calm(600))
      .map(it => it.2.has(:route_change))
    == [is_route, is_route]
}

test "a pause isn't recorded traffic, but the time between a slow log's entries is" {
  made = entries(calm(600) + hold(600, detour))
  expect all_labels(Survey(Recording(paused(made, 660, 200)))) == []
  var slow = made
  slow.upload.retain(it => it.at % (30 * second) == 0)
  expect all_labels(Survey(Recording(slow))) == [:route_change]
}

test "a floor that only seems to move, since no probe was lucky for a while, isn't a new route" {
  lucky = List.filled_by(1200, i => Tick { router: 2 + i % 20 * 3, beyond: 20 + i % 20 * 3 })
  unlucky = lucky[..600].map(tick => Tick { ..tick, beyond: max(tick.beyond else 0, 26) })
  expect not all_labels(Survey(record(lucky + unlucky + lucky))).has(:route_change)
}

test "Wi-Fi that's quicker under load doesn't hide the router's part in a step" {
  dozing = Tick { router: 6, beyond: 24 }
  ticks = hold(71, dozing) + hold(101, Tick { up: 1 }) + hold(129, dozing) + calm(301)
  expect labels_by_episode(Survey(record(ticks))) == [[:wireless]]
}

test "bad Wi-Fi is wireless when the router was probed only while it lasted" {
  var made = entries(calm(100) + hold(100, wireless))
  made.router.remove_range(0, 100)
  expect all_labels(Survey(Recording(made))) == [:wireless]
}

// A log whose times are whole seconds can't say which router probe went with which probe beyond it.
test "a Wi-Fi stall is wireless, however many probes share its second" {
  (per_second, length) = each((20, 8), (50, 12), (50, 20), (300, 20))
  var made = entries(calm(21 * per_second - length) + hold(length, wireless) + calm(9 * per_second))
  for edit probe in made.router { probe.at = probe.at / 1000 / per_second * 1000 }
  for edit probe in made.beyond { probe.at = probe.at / 1000 / per_second * 1000 }
  survey = Survey(Recording(made))
  expect labels_by_episode(survey) == [[:wireless]]
}

test "a stall isn't the provider's when the router's pinger waited through it" {
  stall = List.filled_by(30, i => Tick { router: 3002 - 100 * i, beyond: 3020 - 100 * i })
  var made = entries(calm(1000) + stall + calm(1000))
  made.router.remove_range(1001, 1030)
  expect all_labels(Survey(Recording(sped_up(made, 10)))) == []
}

test "a stall isn't the provider's when router probes are rarer, and times are whole seconds" {
  var made = entries(calm(2010) + hold(30, wireless) + calm(2000))
  made.router.retain(probe => probe.at % 20_000 == 0)
  expect all_labels(Survey(Recording(sped_up(made, 20, resolution: second)))) == []
}

// The Wi-Fi holds up each probe that's sent in its span by this many milliseconds, or else until
// it's over.
data Stall { span: Span, height: Int? }

fn Stall.delay_at(self, at: Time) -> Int {
  if @span.has(at) { @height else (@span.to - at) } else { 0 }
}

// Two minutes of probes. A patient pinger sends nothing until it has had its answer.
fn Stall.probes(self, floor: Int, pace: Int, is_patient: Bool) -> List<Probe> {
  var sent = List<Probe>(), at = 0
  while at < 2 * minute {
    ms = floor + @delay_at(at)
    sent.push(Probe { at, round_trip: RoundTrip(ms * 1000) })
    at += max(pace, if is_patient { ms } else { 0 })
  }

  sent
}

test "a stall that a router probe met is never the provider's, however the probes were timed" {
  from = each(60_000, 60_450)
  span = Span { from, to: from + each(700, 3000, 8000) }
  stall = Stall { span, height: each(some(60), some(span.length()), none) }
  made = Entries {
    ..entries(calm(120)),
    router: stall.probes(2, each(100, 1000, 4000), each(false, true)),
    beyond: stall.probes(20, each(50, 250, 1000), false),
  }

  was_met = answers(made.router).any(time => time >= 17_000)
  labels = all_labels(Survey(Recording(sped_up(made, 1, resolution: each(1, second)))))
  expect not was_met or labels.all(cause => cause == :wireless)
}

// The two probes of a second are hit separately, so the one to the router is often the lucky one.
test "erratic Wi-Fi is never put down to the provider" {
  share_hit = each(0.03, 0.1, 0.2, 0.5, 1.0)
  var rng = random.new(each(1..=4))
  var ticks = calm(600)
  for _ in 0..1200 {
    near = if rng.chance(share_hit) { rng.below(200) } else { 0 }
    far = if rng.chance(share_hit) { rng.below(200) } else { 0 }
    ticks.push(Tick { router: 2 + near, beyond: 20 + far })
  }

  labels = all_labels(Survey(record(ticks)))
  expect not labels.is_empty() and labels.all(cause => cause == :wireless)
}

test "Wi-Fi that's bad all through a download gets no other label" {
  is_even = each(true, false)
  var rng = random.new(each(1..=8))
  lates = List.filled_by(3000, _ => if is_even {
    rng.below(121)
  } else {
    (-60.0 * (1.0 - rng.float()).ln()).to_int() else panic("a wait is finite")
  })

  download = lates.chunks(2)
    .map(late => Tick { router: 2 + late[0], beyond: 20 + late[1], down: 100, up: 2 })

  labels = all_labels(Survey(record(calm(600) + download + calm(600))))
  expect not labels.is_empty() and labels.all(cause => cause == :wireless)
}

// Each probe has its own chance of being held up, by as much as 200 ms.
fn erratic(seconds: Size, tick: Tick, share_hit: F64, seed: Int) -> List<Tick> {
  var rng = random.new(seed)
  lates = List.filled_by(2 * seconds, _ => if rng.chance(share_hit) { rng.below(200) } else { 0 })
  lates.chunks(2).map(late => Tick {
    ..tick,
    router: tick.router.map(ms => ms + late[0]),
    beyond: tick.beyond.map(ms => ms + late[1]),
  })
}

test "erratic Wi-Fi isn't a queue, though the line is running at its limit" {
  ticks = calm(600) + erratic(1500, Tick { down: 100 }, 0.25, 1) + calm(600)
  expect all_labels(Survey(record(ticks), typed: limit_on(:download, 100))) == [:wireless]
}

test "a day of scattered Wi-Fi has no change of route, at any pace" {
  (pace, widest, parts) = (each(5, 15, 30), each(12, 60, 200), each(1, 3))
  var rng = random.new(each(1, 2))
  lates =
    List.filled_by(6000 * parts, _ => rng.below(widest / parts)).chunks(parts).map(it => it.sum())
  var made = entries(lates.chunks(2).map(it => Tick { router: 2 + it[0], beyond: 20 + it[1] }))
  for edit probe in made.router { probe.at *= pace }
  for edit probe in made.beyond { probe.at *= pace }
  expect not all_labels(Survey(Recording(made))).has(:route_change)
}

test "a minute of the provider's trouble doesn't make an hour of erratic Wi-Fi the provider's" {
  ticks = erratic(60, Tick { beyond: 520 }, 0.25, 1) + calm(1) + erratic(3600, Tick {}, 0.25, 2)
  expect painted(findings_in(calm(600) + ticks), :farther_out) == [(600, 660)]
}

test "Wi-Fi that delays or drops probes at random is no queue, at a typed limit or past a knee" {
  busy = Tick { down: 100 }
  var ticks = erratic(600, busy, each(0.15, 0.25, 0.4, 0.7, 1.0), each(1..=4))
  var rng = random.new(9)
  share_lost = each(0.0, 0.05)
  for edit tick in ticks {
    if rng.chance(share_lost) { tick.router = none }
    if rng.chance(share_lost) { tick.beyond = none }
  }

  limit = each(some(100), none)
  knee = hold(if limit is none { 900 } else { 0 }, Tick { ..busy, beyond: 90 })
  survey = Survey(record(calm(600) + ticks + calm(600) + knee), typed: limit_on(:download, limit))
  episodes = usual_findings(survey).episodes
  labels = episodes.filter(it => it.start() < 1800 * second).flat_map(it => it.causes)
  expect not labels.is_empty() and labels.all(cause => cause == :wireless)
}

type Stay = Int where 1 <= it <= 500

test "delay that's all at the router is never put past it, whatever its shape or the traffic" (
  stays: [(Stay, u8, u8); 6],
) {
  ticks = stays.flat_map(((seconds, ms, up)) => hold(seconds, Tick {
    router: 2 + Int(ms),
    beyond: 20 + Int(ms),
    up: Int(up),
  }))

  expect all_labels(Survey(record(ticks))).all(cause => cause == :wireless)
}

test "delay that's all at the router is never put past it, whenever the router was probed" (
  lead: Stay,
  stays: [(Stay, u8, Bool); 3],
) {
  var ticks = calm(lead), is_probed = List.filled(lead, false)
  for (seconds, ms, has_router) in stays {
    ticks.append(hold(seconds, Tick { router: 2 + Int(ms), beyond: 20 + Int(ms) }))
    is_probed.grow_by(seconds, has_router)
  }

  // A probe is vouched for from five seconds away, so those next to the router's are left out.
  var made = entries(ticks)
  made.router.retain(it => is_probed[it.at / second])
  made.beyond.retain(it => {
    at = it.at / second
    is_probed[at] or not is_probed[max(0, at - 5)..min(ticks.size, at + 6)].has(true)
  })

  expect all_labels(Survey(Recording(made))).all(cause => cause == :wireless)
}

type Weather = clear | bad_wifi | router_only | provider | upload | outage | dropped
type Brief = Int where 1 <= it <= 25

table tick_in(weather: Weather) -> Tick {
  :clear       => Tick {}
  :bad_wifi    => wireless
  :router_only => Tick { router: 17 }
  :provider    => Tick { beyond: 35 }
  :upload      => backup
  :outage      => Tick { beyond: none }
  :dropped     => Tick { router: none, beyond: none }
}

// The claims say what may be done with an episode, but not that any is found.
test "any mix of troubles has the episodes and blips that a plain scan finds" (
  stays: [(Weather, Brief, Brief); 5],
) {
  ticks = calm(400)
    + stays.flat_map(((weather, seconds, lull)) => hold(seconds, tick_in(weather)) + calm(lull - 1))
    + calm(400)
  far = ticks.map(tick => (tick.beyond else 35) >= 35)
  near = ticks.map(tick => (tick.router else 17) >= 17)

  var spans = List<(Int, Int)>(), blips = 0, from = 0
  for i in 20..ticks.size - 21 {
    if not (far[i] or near[i]) { continue }
    if not (far[i - 21..i].has(true) or near[i - 21..i].has(true)) { from = i }
    if far[i + 1..i + 22].has(true) or near[i + 1..i + 22].has(true) { continue }
    if max(far[from..=i].count(it => it), near[from..=i].count(it => it)) < 3 {
      blips += 1
    } else {
      spans.push((from, i + 1))
    }
  }

  found = findings_in(ticks)
  expect found.episodes.map(it => (it.span.from / 1000, it.span.to / 1000)) == spans
  expect found.blips == blips
  expect found.episodes.map(it => it.causes.has(:wireless))
    == spans.map(((first, end)) => near[first..end].count(it => it) >= 3)

  // A second of bad Wi-Fi is painted as nothing else, unless a lost router probe could hide a
  // queue.
  for spell in found.spells.filter(it => it.cause != :wireless) {
    for i in spell.span.from / 1000..spell.span.to / 1000 {
      is_blind = ticks[i - 10..=i + 10].any(tick => tick.router is none)
      expect ticks[i] != wireless or (is_blind and spell.cause == :upload_queue)
    }
  }
}
