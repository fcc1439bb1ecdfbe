// Reads a recording from a CSV file. A cell that makes no sense refuses the whole file, since
// skipping its row could hide a lost probe.
import csv
import ../rules/recording { Entries, Kbps, Probe, Rate, Recording, RoundTrip, Time, day }
import ./timestamps { TimeReader, in_thousandths, read_thousandths }

pub const column_names: List<Text> = ["time", "router_ms", "beyond_ms", "up_mbps", "down_mbps"]

// Past these, a number is surely in the wrong unit.
const longest_days = 31
const longest_round_trip = 600_000_000
const highest_speed = 100_000_000

pub data Unreadable { reason: Text }

type BadCell { column: Text, expected: Text }

pub fn read_log(text: Str) -> Recording fails Unreadable {
  entries = read_rows(text) catch csv.ParseError(problem) {
    fail Unreadable { reason: "Line {problem.line} isn't valid CSV: {problem.kind.message()}." }
  }

  if entries.beyond.all(probe => probe.round_trip is none) {
    fail Unreadable {
      reason: "No probe came back from beyond the router, so there's no delay to explain.",
    }
  }

  var found = Recording(entries)
  found.start_at_midnight()
  if found.span().length() > longest_days * day {
    fail Unreadable {
      reason: "Its times cover more than {longest_days} days. Are they all in seconds?",
    }
  }

  found
}

fn read_rows(text: Str) -> Entries {
  var rows = csv.named_reader(text, csv.guess_separator(text))
  rows.rename_columns(name => name.trim().lower_ascii())
  for name in column_names {
    if not rows.names.has(name) {
      fail Unreadable { reason: "Its first line has no column called {name}." }
    }
  }

  var found = Entries {}, times = TimeReader()
  while rows.next() {
    add_row(edit found, edit times, rows) catch bad {
      held = cell(rows, bad.column).first_bytes(40)
      fail Unreadable {
        reason: "On line {rows.line}, {bad.column} is “{held}”, which isn't {bad.expected}.",
      }
    }
  }

  found
}

fn add_row(edit found: Entries, edit times: TimeReader, row: csv.Reader) {
  at = times.read(cell(row, "time")) else fail BadCell { column: "time", expected: "a time" }
  if read_probe(row, "router_ms", at) is some(probe) { found.router.push(probe) }
  if read_probe(row, "beyond_ms", at) is some(probe) { found.beyond.push(probe) }
  if read_rate(row, "up_mbps", at) is some(rate) { found.upload.push(rate) }
  if read_rate(row, "down_mbps", at) is some(rate) { found.download.push(rate) }
}

fn cell(row: csv.Reader, column: Str) -> Text {
  (row.get(column) else panic("the columns were checked")).trim()
}

// An empty cell means that no probe was sent. Some tools write 0 or -1 for one that was lost.
fn read_probe(row: csv.Reader, column: Str, at: Time) -> Probe? {
  written = cell(row, column).lower_ascii()
  if written == "" { return none }
  if written is "lost" | "timeout" | "*" { return Probe { at, round_trip: none } }
  if written.to_float() is some(ms)
      and in_thousandths(ms) is some(time)
      and time <= longest_round_trip {
    // An answer that rounds to no time at all still came back.
    return Probe { at, round_trip: if ms <= 0.0 { none } else { RoundTrip(max(1, time)) } }
  }

  fail BadCell { column, expected: "a time in milliseconds or the word lost" }
}

fn read_rate(row: csv.Reader, column: Str, at: Time) -> Rate? {
  written = cell(row, column)
  if written == "" { return none }
  if read_thousandths(written) is some(speed) and 0 <= speed <= highest_speed {
    return Rate { at, speed: Kbps(speed) }
  }

  fail BadCell { column, expected: "a speed in megabits a second" }
}
