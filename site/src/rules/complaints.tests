import ./fixtures {
  Tick, amid_calm, calm, entries, hold, limit_on, record, sped_up, with_drops, with_spikes,
}
import ./recording { Recording, second, usual_pace }
import ./results { usual_findings }
import ./survey { Survey, usual_threshold }

const congested = Tick { beyond: 80 }
const down = Tick { beyond: none }
const wireless = Tick { router: 122, beyond: 140 }

// Each complaint's second, its trouble and its episode's other labels.
fn told(ticks: [Tick], threshold: Int = usual_threshold) -> List<(Int, Trouble, List<Cause>)> {
  survey = Survey(record(ticks))
  episodes = survey.findings(survey.criteria(threshold)).episodes
  complaints_about(episodes, second).map(it => (it.at / second, it.trouble, it.own_causes))
}

fn rise_of(ms: Int?, seconds: Int, lost: Int = 0) -> Trouble {
  :rise(ms.map(it => Harm.added(it * 1000)) else :unanswered, seconds * second, lost)
}

test "the home's own trouble is no complaint, and nor is what can't be told" {
  full = Tick { up: 20, beyond: 270 }
  unrecorded = Tick { up: none, down: none, beyond: 80 }
  expect told(amid_calm([wireless, full, unrecorded].map(it => hold(60, it)))) == []
}

test "a rise at the router is taken off the height, even if it's too small for a label" {
  expect told(amid_calm([hold(120, Tick { router: 62, beyond: 140 })]))
    == [(600, rise_of(60, 120), [:wireless])]
  expect told(amid_calm([hold(120, Tick { router: 12, beyond: 80 })]))
    == [(600, rise_of(50, 120), [])]
  expect told(amid_calm([hold(120, Tick { router: 92, beyond: 220 })]), threshold: 100_000)
    == [(600, rise_of(110, 120), [])]
}

test "Wi-Fi spikes don't raise the height" {
  expect told(calm(600) + with_spikes(hold(120, congested)) + calm(600))
    == [(600, rise_of(60, 120), [:wireless])]
}

test "bad Wi-Fi before the provider's trouble adds nothing to it" {
  cut_off = Tick { router: none, beyond: none }
  ticks = hold(60, cut_off) + hold(60, wireless) + calm(15) + hold(120, congested)
  expect told(amid_calm([ticks])) == [(735, rise_of(60, 120), [:wireless])]
}

test "a probe that was lost along with the router's isn't the provider's loss" {
  expect told(calm(600) + with_drops(hold(120, down)) + calm(600))
    == [(600, rise_of(none, 112, lost: 112), [:wireless])]
}

test "a full queue's delay, time and losses aren't the provider's" {
  var upload = hold(120, Tick { up: 20, beyond: 270 })
  upload[50].beyond = none
  expect told(amid_calm([upload + calm(15) + hold(60, congested)]))
    == [(735, rise_of(60, 60), [:upload_queue])]
  expect told(amid_calm([upload + calm(15) + hold(60, down)]))
    == [(735, rise_of(none, 60, lost: 60), [:upload_queue])]
}

test "an outage with answers in a lull dropped probes, and added nothing" {
  expect told(amid_calm([hold(60, down) + calm(10) + hold(60, down)]))
    == [(600, :rise(:dropped, 130 * second, 120), [])]
}

test "the router's step is taken off a route change, both ways" {
  expect told(amid_calm([hold(900, Tick { router: 12, beyond: 55 })]))
    == [(600, :step(25_000), [:wireless]), (1500, :step(-25_000), [:wireless])]
}

test "a step comes before the provider's part of a rise that the Wi-Fi began earlier" {
  slow_router = Tick { router: 62 }
  ticks = calm(570)
    + hold(30, slow_router)
    + hold(30, Tick { ..slow_router, beyond: 45 })
    + hold(15, Tick { beyond: 45 })
    + hold(60, Tick { beyond: 105 })
    + hold(900, Tick { beyond: 45 })
  expect told(ticks).map(it => it.1) == [:step(25_000), rise_of(60, 60)]
}

type Seconds = Int where 1 <= it <= 40
type Lateness = Int where 0 <= it <= 300

test "with a quiet router and an idle line, the figures are the episodes' own" (
  stays: [(Lateness?, Seconds, Seconds); 5],
) {
  ticks = amid_calm([
    stays.flat_map(((late, seconds, lull)) => {
      hold(seconds, Tick { beyond: late.map(ms => 20 + ms) }) + calm(lull - 1)
    }),
  ])
  survey = Survey(record(ticks))
  episodes = usual_findings(survey).episodes.filter(it => it.causes == [:farther_out])
  expect told(ticks) == episodes.map(it => {
    (from, to) = (it.span.from / second, it.span.to / second)
    lost = ticks[from..to].count(tick => tick.beyond is none)
    harm = match it.height() {
      none => Harm.unanswered
      some(height) if height < usual_threshold => :dropped
      some(height) => :added(height)
    }

    (from, Trouble.rise(harm, it.span.length(), lost), List<Cause>())
  })
}

type PerSecond = Int where 1 <= it <= 8

// The Wi-Fi's lateness adds to the provider's, and a probe that either one drops is lost.
data Stay { wifi: Lateness?, provider: Lateness?, is_uploading: Bool, seconds: Seconds }

fn Stay.tick(self) -> Tick {
  beyond = if (@wifi, @provider) is (some(near), some(far)) { some(20 + near + far) } else { none }
  Tick { router: @wifi.map(ms => 2 + ms), beyond, up: if @is_uploading { 20 } else { 0 } }
}

test "no mix of troubles tells the provider of more than it did" (
  stays: [Stay; 6],
  per_second: PerSecond,
  is_in_whole_seconds: Bool,
) {
  ticks = amid_calm([stays.flat_map(it => hold(it.seconds, it.tick()))])
  resolution = if is_in_whole_seconds { 1000 } else { 1 }
  made = Recording(sped_up(entries(ticks), per_second, resolution: resolution))
  survey = Survey(made, typed: limit_on(:upload, 20))
  found = usual_findings(survey)
  complaints = complaints_about(found.episodes, usual_pace(survey.recording.beyond))

  idle = stays.filter(it => it.wifi is not none and not it.is_uploading)
  highest = idle.filter_map(it => it.provider).max() else 0
  for complaint in complaints {
    if complaint.trouble is :rise(:added(height), _, _) { expect height <= highest * 1000 }
  }

  totals = Totals.of(complaints)
  expect totals.lost <= idle.filter(it => it.provider is none).sum(it => it.seconds)
  expect totals.length == found.time_under(Cause.farther_out)
  expect complaints.size == found.episodes.count(it => it.causes.has(:farther_out))
}
