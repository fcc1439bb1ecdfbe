// The report on each load as a spreadsheet, with a line for each side of each row.
import csv
import ../comparison { Side, ruling_on }
import ../rules/delays { Delay, Delays }
import ../rules/figures { Figures }
import ../rules/loads { Load }
import ../words

pub fn as_csv(sides: [Side]) -> Text {
  // A recording's name is the tester's own text, which a spreadsheet mustn't run as a formula.
  var sheet = csv.Writer.for_people(',', line_ending: :lf)
  sheet.write_row([
    "traffic", "side", "recording", "from", "to", "added_ms",
    "beyond_sent", "beyond_lost", "beyond_median_ms", "beyond_p95_ms",
    "router_sent", "router_lost", "router_median_ms", "router_p95_ms",
    "up_mbps", "down_mbps", "also_met", "verdict", "reason",
  ])
  for load in Load.all {
    for side in sides {
      span = side.report.span
      sheet.write_row(
        [
          load.label,
          side.role.label,
          side.title,
          words.moment(span.from),
          words.moment(span.to - 1),
        ]
          + figure_cells(side.report.row(load))
          + verdict_cells(load, side, sides)
      )
    }
  }

  sheet.take_text()
}

fn figure_cells(row: Figures) -> List<Text> {
  [delay_cell(row.added)]
    + probe_cells(row.beyond)
    + probe_cells(row.router)
    + [row.upload, row.download].map(speed => speed.map(it => words.thousandths(it)) else "")
    + [row.troubles.map(cause => cause.label).join(" + ")]
}

fn probe_cells(delays: Delays) -> List<Text> {
  [
    "{delays.sent()}",
    "{delays.lost}",
    delay_cell(delays.median()),
    delay_cell(delays.percentile(95)),
  ]
}

fn delay_cell(delay: Delay?) -> Text {
  match delay {
    some(:took(time)) => words.thousandths(time)
    some(:lost) => "lost"
    none => ""
  }
}

// A verdict is said of the side in view, so it goes on that line.
fn verdict_cells(load: Load, side: Side, sides: [Side]) -> List<Text> {
  if side.role == :current and ruling_on(load, sides) is some(ruling) {
    return [comparison.label(ruling.verdict), ruling.reason else ""]
  }

  ["", ""]
}
