// Reads a recording from a CSV file. A cell that makes no sense refuses the whole file, since
// skipping its row could hide a lost probe.
import csv
import ../rules/recording { Entries, Kbps, Probe, Rate, Recording, RoundTrip, Time, day, during }
import ../rules/tally { Tally }
import ./log_cells {
  adds_cell, are_cells_of, are_column_of, is_spelled, is_tally_of_column, rows_left, says_lost,
  table_in,
}
import ./timestamps { TimeReader, in_thousandths, read_thousandths }

pub const column_names: List<Text> = ["time", "router_ms", "beyond_ms", "up_mbps", "down_mbps"]

// Past these, a number is surely in the wrong unit.
const longest_days = 31
const longest_round_trip = 600_000_000
const highest_speed = 100_000_000

pub data Unreadable { reason: Text }

type BadCell { column: Text, expected: Text }

pub fn read_log(text: Str) -> Recording fails Unreadable {
  claim if succeeds { are_column_of(result.router, text, "router_ms") }
  claim if succeeds { are_column_of(result.beyond, text, "beyond_ms") }
  claim if succeeds {
    any probe in result.beyond { probe.round_trip is not none }
  }

  entries = read_rows(text) catch csv.ParseError(problem) {
    fail Unreadable { reason: "Line {problem.line} isn't valid CSV: {problem.kind.message()}." }
  }

  if entries.beyond.all(probe => probe.round_trip is none) {
    fail Unreadable {
      reason: "No probe came back from beyond the router, so there's no delay to explain.",
    }
  }

  var found = Recording(entries)
  found.start_at_midnight()
  if found.span().length() > longest_days * day {
    fail Unreadable {
      reason: "Its times cover more than {longest_days} days. Are they all in seconds?",
    }
  }

  found
}

// The figure that the page shows for a whole file is the number of its cells that say lost.
pub proof fn each_lost_cell_is_counted(text: Str) {
  claim if read_log(text) returns found {
    is_tally_of_column(text, "router_ms", Tally.of(during(found.router, found.span())))
      and is_tally_of_column(text, "beyond_ms", Tally.of(during(found.beyond, found.span())))
  }
}

fn read_rows(text: Str) -> Entries {
  claim if succeeds { are_column_of(result.router, text, "router_ms") }
  claim if succeeds { are_column_of(result.beyond, text, "beyond_ms") }

  var rows = read_header(text)
  read_entries(edit rows)
}

fn read_header(text: Str) -> csv.Reader {
  spec table = table_in(text)
  claim if succeeds {
    not result.is_exact() and every name in column_names { result.names.has(name) }
  }

  claim if succeeds {
    table.size > 0
      and identical(rows_left(result), table[1..])
      and table[0].size == result.names.size
  }

  claim if succeeds {
    every i, name in result.names { is_spelled(table[0][i], name) }
  }

  var rows = csv.named_reader(text, csv.guess_separator(text))
  spec written = rows.names
  prove written.size == 0 or (table.size > 0 and identical(rows_left(rows), table[1..]))
  prove written.size == 0 or table[0].size == written.size
  rows.rename_columns(name => name.trim().lower_ascii())
  prove rows.names.size == written.size
  prove every i, name in written { rows.names[i] == name.trim().lower_ascii() }
  for name in column_names {
    if not rows.names.has(name) {
      fail Unreadable { reason: "Its first line has no column called {name}." }
    }
  }

  prove rows.names.has("time")
  rows
}

fn read_entries(edit rows: csv.Reader) -> Entries {
  proved require not rows.is_exact()
  claim if succeeds and (old rows).names.find("router_ms") is some(column) {
    are_cells_of(result.router, rows_left(old rows), column)
  }

  claim if succeeds and (old rows).names.find("beyond_ms") is some(column) {
    are_cells_of(result.beyond, rows_left(old rows), column)
  }

  var found = Entries {}, times = TimeReader()
  spec var done = List<List<List<u8>>>()
  loop {
    invariant not rows.is_exact() and rows.names == (old rows).names
    invariant identical(rows_left(old rows), done + rows_left(rows))
    invariant if rows.names.find("router_ms") is some(column) {
      are_cells_of(found.router, done, column)
    }

    invariant if rows.names.find("beyond_ms") is some(column) {
      are_cells_of(found.beyond, done, column)
    }

    spec left = rows_left(rows)
    if not rows.next() { break }
    spec done = done + [left[0]]
    add_row(edit found, edit times, rows) catch bad {
      held = cell(rows, bad.column).first_bytes(40)
      fail Unreadable {
        reason: "On line {rows.line}, {bad.column} is “{held}”, which isn't {bad.expected}.",
      }
    }
  }

  found
}

fn add_row(edit found: Entries, edit times: TimeReader, row: csv.Reader) {
  claim if succeeds and row.names.find("router_ms") is some(column) {
    adds_cell(old found.router, found.router, row.row, column)
  }

  claim if succeeds and row.names.find("beyond_ms") is some(column) {
    adds_cell(old found.beyond, found.beyond, row.row, column)
  }

  at = times.read(cell(row, "time")) else fail BadCell { column: "time", expected: "a time" }
  if read_probe(row, "router_ms", at) is some(probe) { found.router.push(probe) }
  if read_probe(row, "beyond_ms", at) is some(probe) { found.beyond.push(probe) }
  if read_rate(row, "up_mbps", at) is some(rate) { found.upload.push(rate) }
  if read_rate(row, "down_mbps", at) is some(rate) { found.download.push(rate) }
}

fn cell(row: csv.Reader, column: Str) -> Text {
  (row.get(column) else panic("the columns were checked")).trim()
}

// An empty cell means that no probe was sent. Some tools write 0 or -1 for one that was lost.
fn read_probe(row: csv.Reader, column: Str, at: Time) -> Probe? {
  claim if succeeds {
    row.get(column) is some(written)
      and (result is not none) == not is_spelled(written, "")
      and (result is some(probe) and probe.round_trip is none) == says_lost(written)
  }

  written = cell(row, column).lower_ascii()
  if written == "" { return none }
  if written is "lost" | "timeout" | "*" { return Probe { at, round_trip: none } }
  if written.to_float() is some(ms)
      and in_thousandths(ms) is some(time)
      and time <= longest_round_trip {
    // An answer that rounds to no time at all still came back.
    return Probe { at, round_trip: if ms <= 0.0 { none } else { RoundTrip(max(1, time)) } }
  }

  fail BadCell { column, expected: "a time in milliseconds or the word lost" }
}

fn read_rate(row: csv.Reader, column: Str, at: Time) -> Rate? {
  written = cell(row, column)
  if written == "" { return none }
  if read_thousandths(written) is some(speed) and 0 <= speed <= highest_speed {
    return Rate { at, speed: Kbps(speed) }
  }

  fail BadCell { column, expected: "a speed in megabits a second" }
}
