// The episodes as flat rows, for the table on the page and for a spreadsheet.
import csv
import fields
import ../explain
import ../rules/episodes { Episode }
import ../rules/recording { Micros, Probe, Recording, Span, Time, during, is_in_order }
import ../rules/tally { Tally }
import ../words

// A step in the floor happens at an instant, so it has no length and no losses.
pub data Row {
  position: Int,
  start: Time,
  kind: Text,
  length: Int?,
  height: Micros?,
  lost_beyond: Int?,
  lost_to_router: Int?,
  causes: Text,
}

pub Row is fields.Fields

spec fn lost_during(probes: [Probe], span: Span) -> Int {
  opaque
  probes.count(probe => span.has(probe.at) and probe.round_trip is none)
}

pub fn rows_of(episodes: [Episode], recording: Recording) -> List<Row> {
  claim result.size == episodes.size
  claim every i, episode in episodes {
    if episode.evidence is :rise(_) {
      result[i].lost_beyond is some(far)
        and far == lost_during(recording.beyond, episode.span)
        and result[i].lost_to_router is some(near)
        and near == lost_during(recording.router, episode.span)
    }
  }

  List.filled_by(episodes.size, position => row_of(episodes[position], position, recording))
}

fn row_of(episode: Episode, position: Int, recording: Recording) -> Row {
  claim if episode.evidence is :rise(_) {
    result.lost_beyond is some(far)
      and far == lost_during(recording.beyond, episode.span)
      and result.lost_to_router is some(near)
      and near == lost_during(recording.router, episode.span)
  }

  span = if episode.is_shift() { none } else { some(episode.span) }
  Row {
    position,
    start: episode.start(),
    kind: if episode.is_shift() { "Floor step" } else { "Rise" },
    length: span?.length(),
    height: episode.height(),
    lost_beyond: span.map(it => count_lost(recording.beyond, it)),
    lost_to_router: span.map(it => count_lost(recording.router, it)),
    causes: explain.labels(episode).join(" + "),
  }
}

fn count_lost(probes: [Probe], span: Span) -> Int {
  proved require is_in_order(probes)
  claim result == lost_during(probes, span)

  Tally.of(during(probes, span)).lost
}

pub fn as_csv(rows: [Row]) -> Text {
  // No cell has any text from the tester's file, so none can be a formula.
  var sheet = csv.Writer.for_programs(',', line_ending: :lf)
  sheet.write_row([
    "start", "kind", "seconds", "height_ms", "lost_beyond", "lost_to_router", "causes",
  ])
  for row in rows {
    sheet.write_cell(words.moment(row.start))
    sheet.write_cell(row.kind)
    for amount in [row.length, row.height] {
      sheet.write_cell(amount.map(it => words.thousandths(it)) else "")
    }

    for count in [row.lost_beyond, row.lost_to_router] {
      sheet.write_cell(count.map(it => "{it}") else "")
    }

    sheet.write_cell(row.causes)
    sheet.end_row()
  }

  sheet.take_text()
}
