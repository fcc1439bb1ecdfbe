import ../rules/fixtures { Tick, amid_calm, calm, entries, hold, record, sped_up, wobbled }
import ../rules/results { usual_findings }
import ../rules/survey { Survey }

fn lines_about(take recording: Recording, title: Str = "bench.csv") -> List<Text> {
  survey = Survey(recording)
  as_text(title, survey.recording, usual_findings(survey).episodes).lines().map(line => copy line)
}

test "a floor that rose and fell again is two route changes, and no time of trouble" {
  expect lines_about(record(amid_calm([hold(900, Tick { beyond: 45 })])))[1..] == [
    "00:10:00: your route changed, by +25.0 ms.",
    "00:25:00: your route changed, by −25.0 ms.",
    "In all: 0 s of trouble. Probes lost: 0. Route changes: 2.",
  ]
}

test "the totals are added up before they're rounded" {
  outage = hold(1001, Tick { beyond: none })
  expect lines_about(Recording(sped_up(entries(amid_calm([outage, outage])), 2)))[1..] == [
    "00:05:00: your network answered nothing for 8 min 20 s. Probes lost: 1,001.",
    "00:18:20: your network answered nothing for 8 min 20 s. Probes lost: 1,001.",
    "In all: 16 min 41 s of trouble. Probes lost: 2,002. Route changes: 0.",
  ]
}

test "an episode with several causes has one line, which names those that it leaves out" {
  ticks =
    hold(120, Tick { up: 20, beyond: 270 }) + calm(15) + hold(60, Tick { router: 62, beyond: 140 })
  expect lines_about(record(amid_calm([ticks])))[1..] == [
    "00:12:15: your network added up to 60.0 ms for 1 min. Probes lost: 0. Our own trouble is left out: Wireless, Upload queue.",
    "In all: 1 min of trouble. Probes lost: 0. Route changes: 0.",
  ]
}

test "a name with line breaks stays on the first line" {
  expect lines_about(record(calm(60)), title: "a\nb\rc.csv")[0]
    == "Trouble on your network, from a b c.csv, 00:00:00 to 00:00:59"
}

type Probes = Int where 5 <= it <= 400
type PerSecond = Int where 1 <= it <= 10

test "an outage answered nothing and has no height, however its times are written" (
  lost: Probes,
  lead: u8,
  per_second: PerSecond,
  is_in_whole_seconds: Bool,
  seed: u8,
) {
  exact = sped_up(entries(calm(lead) + amid_calm([hold(lost, Tick { beyond: none })])), per_second)
  made = Recording(
    sped_up(wobbled(exact, seed), 1, resolution: if is_in_whole_seconds { 1000 } else { 1 })
  )
  line = lines_about(made)[1]
  expect line.contains("your network answered nothing for")
    and line.ends_with("Probes lost: {lost}.")

  survey = Survey(made)
  expect usual_findings(survey).episodes.map(it => it.height()) == [none]
}

test "a three-minute outage answered nothing, in each of forty logs that wobble" {
  made = wobbled(entries(amid_calm([hold(180, Tick { beyond: none })])), each(1..=40))
  line = lines_about(Recording(made))[1]
  expect line.starts_with("00:10:00: your network answered nothing") and line.ends_with(": 180.")
}

type Lateness = Int where 0 <= it <= 120
type Seconds = Int where 1 <= it <= 15
type LeastRise = Int where 5 <= it <= 100

// Between two outages are some stays, which are late by so many milliseconds or else lost.
test "the note never says that less than the least rise was added" (
  stays: [(Lateness?, Seconds); 2],
  least_rise: LeastRise,
  seed: u8,
) {
  outage = hold(30, Tick { beyond: none })
  middle = stays.map(((late, seconds)) => hold(seconds, Tick { beyond: late.map(ms => 20 + ms) }))
  ticks = amid_calm([outage + middle[0] + outage + middle[1] + outage])
  survey = Survey(Recording(wobbled(entries(ticks), seed)))
  episodes = survey.findings(survey.criteria(least_rise * 1000)).episodes

  deed = match stays.filter_map(it => it.0).max() {
    none => "answered nothing"
    some(most) if most < least_rise => "dropped probes"
    some(most) => "added up to {words.delay(most * 1000)}"
  }

  expect as_text("", survey.recording, episodes).lines()[1].contains("your network {deed} for ")
}
