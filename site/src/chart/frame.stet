// Every chart is drawn in a box of the same size, which CSS stretches to fit.
import ../rules/recording { Span, Time, day, hour, minute, second }

pub const width = 1000.0
pub const height = 100.0

// Maps time across the box, and values from zero at the bottom to `top`.
pub data Frame { span: Span, top: Int }

pub fn Frame.x(self, at: Time) -> F64 { width * share_of(@span, at) }

pub fn Frame.y(self, value: Int) -> F64 { height * (1.0 - F64(value) / F64(@top)) }

// How far through a span a time is, from 0 to 1.
fn share_of(span: Span, at: Time) -> F64 {
  (F64(at - span.from) / F64(span.length())).clamp(0.0, 1.0)
}

pub fn percent_at(span: Span, at: Time) -> F64 { 100.0 * share_of(span, at) }

pub fn percent_wide(span: Span, part: Span) -> F64 {
  percent_at(span, part.to) - percent_at(span, part.from)
}

// A round number for the top of an axis, with some room above the highest value.
pub fn round_top(highest: Int) -> Int {
  var unit = 100
  loop {
    for multiple in [10, 12, 16, 20, 24, 30, 40, 50, 60, 80] {
      if multiple * unit > highest + highest / 50 { return multiple * unit }
    }

    unit *= 10
  }
}

const tick_steps = [
  second, 2 * second, 5 * second, 10 * second, 30 * second, minute, 2 * minute, 5 * minute,
  10 * minute, 30 * minute, hour, 2 * hour, 3 * hour, 6 * hour, 12 * hour, day, 2 * day,
]

pub fn tick_step(span: Span) -> Int {
  tick_steps.first_where(step => span.length() <= 8 * step) else (4 * day)
}

// Up to eight round times to label.
pub fn time_ticks(span: Span) -> List<Time> {
  step = tick_step(span)
  first = span.from.ceil_div(step)
  List.filled_by(span.to.ceil_div(step) - first, i => (first + i) * step)
}

expect [round_top(0), round_top(20_000), round_top(270_000)] == [1000, 24_000, 300_000]
expect time_ticks(Span { from: 3000, to: 20_001 }) == [5000, 10_000, 15_000, 20_000]

test "no view of a file has over eight ticks" {
  from = each(0, 1, 5 * hour)
  expect time_ticks(Span { from, to: from + each(1..=62) * day / 2 }).size <= 8
}
