import ../rules/fixtures { Tick, amid_calm, calm, entries, hold, record, sped_up }
import ../rules/survey { Survey }

fn lines_about(take recording: Recording, title: Str = "bench.csv") -> List<Text> {
  survey = Survey(recording)
  as_text(title, survey.recording, survey.findings(survey.usual_criteria()).episodes)
    .lines()
    .map(line => copy line)
}

test "a floor that rose and fell again is two route changes, and no time of trouble" {
  expect lines_about(record(amid_calm([hold(900, Tick { beyond: 45 })])))[1..] == [
    "00:10:00: your route changed, by +25.0 ms.",
    "00:25:00: your route changed, by −25.0 ms.",
    "In all: 0 s of trouble. Probes lost: 0. Route changes: 2.",
  ]
}

test "the totals are added up before they're rounded" {
  outage = hold(1001, Tick { beyond: none })
  expect lines_about(Recording(sped_up(entries(amid_calm([outage, outage])), 2)))[1..] == [
    "00:05:00: your network answered nothing for 8 min 20 s. Probes lost: 1,001.",
    "00:18:20: your network answered nothing for 8 min 20 s. Probes lost: 1,001.",
    "In all: 16 min 41 s of trouble. Probes lost: 2,002. Route changes: 0.",
  ]
}

test "an episode with several causes has one line, which names those that it leaves out" {
  ticks =
    hold(120, Tick { up: 20, beyond: 270 }) + calm(15) + hold(60, Tick { router: 62, beyond: 140 })
  expect lines_about(record(amid_calm([ticks])))[1..] == [
    "00:12:15: your network added up to 60.0 ms for 1 min. Probes lost: 0. Our own trouble is left out: Wireless, Upload queue.",
    "In all: 1 min of trouble. Probes lost: 0. Route changes: 0.",
  ]
}

test "a name with line breaks stays on the first line" {
  expect lines_about(record(calm(60)), title: "a\nb\rc.csv")[0]
    == "Trouble on your network, from a b c.csv, 00:00:00 to 00:00:59"
}
