// A day has far more probes than a chart has pixels. A trace sums them up a column at a time, and
// keeps each column's extremes so that no spike disappears.
import ../rules/recording { Probe, Rate, Span, during }
import ../rules/tally { column_of, columns }
import ./frame { width }

pub const column_count = 500

pub data Mark { x: F64, low: Int, mean: Int, high: Int }

// Each run of marks is drawn as one line. `losses` has the x of each column that lost a probe.
pub data Trace { runs: List<List<Mark>> = [], losses: List<F64> = [] }

// How high a chart has to go. A freak spike is let run off the top, or it would flatten the rest.
pub fn Trace.reach(self) -> Int {
  marks = @runs.flatten()
  min(marks.map(mark => mark.high).max() else 0, marks.map(mark => 4 * mark.mean).max() else 0)
}

// The line breaks where every probe was lost, and never dips toward zero there.
pub fn trace_probes(probes: [Probe], span: Span, pace: Int) -> Trace {
  var trace = Trace {}, follows_loss = false
  for i, column in columns(during(probes, span), span, column_count) {
    if column.lost > 0 { trace.losses.push(middle_of(i)) }
    if (column.fastest(), column.mean(), column.slowest()) is (some(low), some(mean), some(high)) {
      reach = if follows_loss { 0.0 } else { longest_gap(span, pace) }
      trace.add(Mark { x: middle_of(i), low, mean, high }, reach)
    }

    if column.sent() > 0 { follows_loss = column.answered == 0 }
  }

  trace
}

pub fn trace_rates(rates: [Rate], span: Span, pace: Int) -> Trace {
  var trace = Trace {}
  for column in during(rates, span).chunks_by(rate => column_of(rate.at, span, column_count)) {
    speeds = column.map(rate => Int(rate.speed))
    (some(low), some(high)) = (speeds.min(), speeds.max()) else continue
    x = middle_of(column_of(column[0].at, span, column_count))
    trace.add(Mark { x, low, mean: speeds.sum() / speeds.size, high }, longest_gap(span, pace))
  }

  trace
}

fn Trace.add(edit self, mark: Mark, reach: F64) {
  if edit @runs.last() is some(run) and run.last() is some(last) and mark.x - last.x <= reach {
    run.push(mark)
  } else {
    @runs.push([mark])
  }
}

pub fn middle_of(column: Int) -> F64 { (F64(column) + 0.5) * width / F64(column_count) }

// No line is drawn across a pause in the recording.
fn longest_gap(span: Span, pace: Int) -> F64 {
  width * (3.0 * F64(pace) / F64(span.length()) + 1.0 / F64(column_count))
}
