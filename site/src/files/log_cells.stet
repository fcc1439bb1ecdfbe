// What a file's cells say, for the claims in probe_log.stet. It shares no code with that reader.
import csv
import ../rules/recording { Probe }
import ../rules/tally { Tally }

// Whether a cell or a heading is this word, whatever its case and the spaces around it.
pub spec fn is_spelled(cell: [u8], word: Str) -> Bool {
  opaque
  any text: Text { text.bytes == cell and text.trim().lower_ascii() == word }
}

pub spec fn says_lost(cell: [u8]) -> Bool {
  opaque
  any text: Text { text.bytes == cell and means_lost(text.trim().lower_ascii()) }
}

spec fn means_lost(word: Str) -> Bool {
  word != "" and (word is "lost" | "timeout" | "*" or (word.to_float() is some(ms) and ms <= 0.0))
}

// Whether there's a probe for each cell that isn't empty, and a loss for each that says so.
pub spec fn are_cells_of(probes: [Probe], rows: [List<List<u8>>], column: Int) -> Bool {
  probes.size == sent_in(rows, column) and lost_among(probes) == lost_in(rows, column)
}

spec fn lost_among(probes: [Probe]) -> Int { probes.count(probe => probe.round_trip is none) }

spec fn sent_in(rows: [List<List<u8>>], column: Int) -> Int {
  rows.count(row => row.get(column) is some(cell) and not is_spelled(cell, ""))
}

spec fn lost_in(rows: [List<List<u8>>], column: Int) -> Int {
  rows.count(row => row.get(column) is some(cell) and says_lost(cell))
}

// The file's cells by the csv library's own definition, with the headings first.
pub spec fn table_in(text: Str) -> [List<List<u8>>] {
  csv.table_of(csv.without_bom(text, true), csv.guess_separator(text))
}

pub spec fn are_column_of(probes: [Probe], text: Str, name: Str) -> Bool {
  table = table_in(text)
  table.size > 0 and any column, heading in table[0] {
    is_spelled(heading, name) and are_cells_of(probes, table[1..], column)
  }
}

pub spec fn rows_left(rows: csv.Reader) -> [List<List<u8>>] {
  csv.table_of(rows.remaining(), rows.separator_byte())
}

pub spec fn adds_cell(before: [Probe], after: [Probe], row: [Text], column: Int) -> Bool {
  row.get(column) is some(held)
    and after.size == before.size + Int(not is_spelled(held, ""))
    and lost_among(after) == lost_among(before) + Int(says_lost(held))
}

pub spec fn is_tally_of_column(text: Str, name: Str, counted: Tally) -> Bool {
  table = table_in(text)
  table.size > 0 and any column, heading in table[0] {
    is_spelled(heading, name)
      and counted.lost == lost_in(table[1..], column)
      and counted.answered + counted.lost == sent_in(table[1..], column)
  }
}
