import ../rules/fixtures { probe }
import ../rules/recording { hour, minute }
import ../rules/results { usual_findings }
import ../rules/survey { Survey }
import ../words

const header = "time,router_ms,beyond_ms,up_mbps,down_mbps\n"

fn times_of(cells: List<Text>) -> List<Time> {
  read_log(header + cells.map(time => "{time},1,9,0,0\n").join("")).beyond.map(probe => probe.at)
}

fn refusal(text: Str) -> Text {
  _ = read_log(text) catch problem { return problem.reason }
  "It was read."
}

test "each way of writing a loss is a loss, and an empty cell is no probe" {
  found =
    read_log(header + "0,1.25,9,,\n1,Lost,,,\n2,0,,,\n3,-1,,,\n4,timeout,,,\n5,*,,,\n6,,,1.5,20\n")
  expect found.router.map(probe => probe.round_trip) == [1250, none, none, none, none, none]
  expect found.beyond == [Probe { at: 0, round_trip: 9000 }]
  expect found.upload == [Rate { at: 6000, speed: 1500 }]
  expect found.download == [Rate { at: 6000, speed: 20_000 }]
}

test "an answer that's too quick to measure isn't a loss" {
  found = read_log(header + "0,0.0004,9,,\n1,-0.0004,9,,\n2,0.000,9,,\n")
  expect found.router.map(probe => probe.round_trip) == [1, none, none]
}

test "columns are found by name, and rows are sorted" {
  found = read_log("note;Down_Mbps;up_mbps; beyond_ms;router_ms;time\nb;0;0;30;1;2\na;0;0;20;1;1\n")
  expect found.beyond
    == [Probe { at: 1000, round_trip: 20_000 }, Probe { at: 2000, round_trip: 30_000 }]
}

test "times run on past midnight, and through a clock change" {
  expect times_of(["23:59:59.5", "00:00:01"]) == [day - 500, day + 1000]
  expect times_of(["1800000000.25"]) == [8 * hour + 250]
  expect times_of(["2027-01-08 09:00:01.5"]) == [9 * hour + 1500]
  expect times_of(["2026-10-25T02:59:59+02:00", "2026-10-25T02:00:00+01:00"])
    == [3 * hour - 1000, 3 * hour]
}

test "a long pause doesn't put the evening before the morning" {
  expect read_log(header + "08:00:00,1,9,0,0\n22:00:00,1,lost,0,0\n").beyond
    == [Probe { at: 8 * hour, round_trip: 9000 }, Probe { at: 22 * hour, round_trip: none }]
}

type MinuteOfDay = Int where 0 <= it < 1440

test "one day's times are read as they're written, whatever the pauses" (
  minutes: [MinuteOfDay; 3],
) {
  times = minutes.sorted().map(it => it * minute)

  // The last hour of a day can't be told from a row that's a little late for the day before.
  if times[1] - times[0] >= 23 * hour or times[2] - times[1] >= 23 * hour { return }
  expect times_of(times.map(words.time_of_day)) == times
}

test "rows can be out of order across midnight" {
  expect times_of(["00:00:01", "23:00:01"]) == [23 * hour + 1000, day + 1000]
  expect times_of(["22:00:00", "02:00:00", "21:00:00"]) == [21 * hour, 22 * hour, 26 * hour]
}

test "a file that can't be trusted is refused, with the reason" {
  expect refusal("") == "Its first line has no column called time."
  expect refusal(header + "0,1,lost,0,0\n").starts_with("No probe came back")
  expect refusal(header + "0,1,9,0\n").starts_with("Line 2 isn't valid CSV")
  expect refusal(header + "0,1,9,0,0\n25:00:00,1,9,0,0\n")
    == "On line 3, time is “25:00:00”, which isn't a time."
  expect refusal(header + "0,1,NaN,0,0\n").starts_with("On line 2, beyond_ms is “NaN”")
  expect refusal(header + "0,1,9,-2,0\n").starts_with("On line 2, up_mbps is “-2”")
  expect refusal(header + "0,1,9,0,0\n86400000,1,9,0,0\n")
    .starts_with("Its times cover more than 31 days")
}

test "whatever is read can be analyzed, with every loss counted" (rows: List<(i16, i8, i16, u8?)>) {
  lines = rows.map(((at, near, far, up)) => "{at},{near},{far},{up.map(it => "{it}") else ""},1\n")
  found = Survey(read_log(header + lines.join("") + "0,1,9,0,0\n"))
  _ = usual_findings(found)
  expect found.readings.size == rows.size + 1
  expect found.readings.count(reading => reading.rise is none) == rows.count(row => row.2 <= 0)
}

table Cell | written: Str | is_sent: Bool | ms: Int? {
  empty    | ""           | false         | none
  spaces   | "  "         | false         | none
  answer   | "7"          | true          | 7
  quoted   | `" 12.0"`    | true          | 12
  lost     | " LOST "     | true          | none
  timeout  | "Timeout"    | true          | none
  star     | "*"          | true          | none
  zero     | "0.0"        | true          | none
  negative | "-1"         | true          | none
}

test "each probe keeps its own row's time and column, in whatever order the rows come" (
  rows: List<(u8, Cell, Cell)>,
  is_from_excel: Bool,
) {
  (mark, separator, ending) = if is_from_excel {
    ("\u{feff}", ";", "\r\n")
  } else {
    ("", ",", "\n")
  }

  lines = ["beyond_ms,up_mbps,time,down_mbps,router_ms", "9,,256,,", ""]
    + rows.map(((at, near, far)) => "{far.written},1,{at},2,{near.written}")
  found = read_log(mark + lines.join(ending).replace(",", separator))

  in_order = rows.sorted_by(row => row.0)
  expect found.router == in_order.filter(row => row.1.is_sent).map(row => probe(row.0, row.1.ms))
  expect found.beyond
    == in_order.filter(row => row.2.is_sent).map(row => probe(row.0, row.2.ms)) + [probe(256, 9)]
}
