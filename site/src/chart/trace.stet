// A day has far more probes than a chart has pixels. A trace sums them up a column at a time, and
// keeps each column's extremes so that no spike disappears.
import ../rules/recording { Probe, Rate, Span, during, is_in_order }
import ../rules/tally { Tally, column_of, columns, in_column, is_in_column }
import ./frame { width }

pub const column_count = 500

pub data Mark { x: F64, low: Int, mean: Int, high: Int }

// Each run of marks is drawn as one line. `losses` has each column that lost a probe.
pub data Trace { runs: List<List<Mark>> = [], losses: List<Int> = [] }

// How high a chart has to go. A freak spike is let run off the top, or it would flatten the rest.
pub fn Trace.reach(self) -> Int {
  marks = @runs.flatten()
  min(marks.map(mark => mark.high).max() else 0, marks.map(mark => 4 * mark.mean).max() else 0)
}

spec fn has_loss(probes: [Probe], column: Int, span: Span) -> Bool {
  opaque
  any probe in probes {
    probe.round_trip is none and is_in_column(probe.at, column, span, column_count)
  }
}

spec fn stays_above_zero(runs: [List<Mark>]) -> Bool {
  every run in runs {
    every mark in run { 1 <= mark.low <= mark.mean <= mark.high }
  }
}

proof fn column_of_view(probes: [Probe], i: Int, span: Span, column: Tally) {
  spec shown = probes.filter(probe => span.has(probe.at))

  require 0 <= i < column_count and column.is_of(in_column(shown, i, span, column_count))

  claim (column.lost > 0) == has_loss(probes, i, span)

  spec own = in_column(shown, i, span, column_count)

  prove column.lost == own.count(probe => probe.round_trip is none)
}

// The line breaks where every probe was lost, and never dips toward zero there.
pub fn trace_probes(probes: [Probe], span: Span, pace: Int) -> Trace {
  // A column is marked exactly if a probe was lost in its time.
  claim if is_in_order(probes) {
    every i: Int {
      result.losses.has(i) == (0 <= i < column_count and has_loss(probes, i, span))
    }
  }

  // No line is drawn at zero.
  claim stays_above_zero(result.runs)

  var trace = Trace {}, follows_loss = false
  tallies = columns(during(probes, span), span, column_count)
  prove every i, column in tallies {
    if is_in_order(probes) { (column.lost > 0) == has_loss(probes, i, span) }
  } by {
    column_of_view(probes, i, span, column)
  }

  for i, column in tallies {
    if column.lost > 0 { trace.losses.push(i) }
    if (column.fastest(), column.mean(), column.slowest()) is (some(low), some(mean), some(high)) {
      reach = if follows_loss { 0.0 } else { longest_gap(span, pace) }
      trace.add(Mark { x: middle_of(i), low, mean, high }, reach)
    }

    if column.sent() > 0 { follows_loss = column.answered == 0 }
  }

  trace
}

pub fn trace_rates(rates: [Rate], span: Span, pace: Int) -> Trace {
  var trace = Trace {}
  for column in during(rates, span).chunks_by(rate => column_of(rate.at, span, column_count)) {
    speeds = column.map(rate => Int(rate.speed))
    (some(low), some(high)) = (speeds.min(), speeds.max()) else continue
    x = middle_of(column_of(column[0].at, span, column_count))
    trace.add(Mark { x, low, mean: speeds.sum() / speeds.size, high }, longest_gap(span, pace))
  }

  trace
}

fn Trace.add(edit self, mark: Mark, reach: F64) {
  claim identical(@losses, old @losses)
  claim if stays_above_zero(old @runs) and 1 <= mark.low <= mark.mean <= mark.high {
    stays_above_zero(@runs)
  }

  if edit @runs.last() is some(run) and run.last() is some(last) and mark.x - last.x <= reach {
    run.push(mark)
  } else {
    @runs.push([mark])
  }
}

pub fn middle_of(column: Int) -> F64 { (F64(column) + 0.5) * width / F64(column_count) }

// No line is drawn across a pause in the recording.
fn longest_gap(span: Span, pace: Int) -> F64 {
  width * (3.0 * F64(pace) / F64(span.length()) + 1.0 / F64(column_count))
}
