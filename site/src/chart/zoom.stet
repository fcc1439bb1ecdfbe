// Moving about in a recording.
import ../rules/recording { Span, Time, second }

pub const closest = 5 * second

// The span nearest to the one that's asked for which stays inside the recording.
pub fn fit(from: Time, length: Int, whole: Span) -> Span {
  claim whole.from <= result.from and result.to <= whole.to
  claim result.to - result.from == min(max(length, closest), whole.to - whole.from)

  fitted = min(max(length, closest), whole.length())
  start = from.clamp(whole.from, whole.to - fitted)
  Span { from: start, to: start + fitted }
}

// The time that's a share of the way through a span.
pub fn time_at(span: Span, share: F64) -> Time { span.from + whole_ms(F64(span.length()) * share) }

// Magnifies a span, and carries the time that was `grabbed` of the way across it to `dropped`.
pub fn follow(span: Span, grabbed: F64, dropped: F64, scale: F64, whole: Span) -> Span {
  length = fit(0, whole_ms(F64(span.length()) / scale), whole).length()
  fit(time_at(span, grabbed) - whole_ms(F64(length) * dropped), length, whole)
}

// A span with some of its surroundings.
pub fn framed(span: Span, whole: Span) -> Span {
  margin = max(span.length() / 4, 5 * second)
  fit(span.from - margin, span.length() + 2 * margin, whole)
}

// Part of the way from one view to another. Length changes by a steady ratio, which looks even.
pub fn between(start: Span, end: Span, progress: F64, whole: Span) -> Span {
  (first, last) = (F64(start.length()), F64(end.length()))
  length = first * ((last / first).ln() * progress).exp()
  moved = if start.length() == end.length() { progress } else { (length - first) / (last - first) }
  fit(start.from + whole_ms(F64(end.from - start.from) * moved), whole_ms(length), whole)
}

fn whole_ms(time: F64) -> Int {
  time.round().to_int_clamped(-1_000_000_000_000, 1_000_000_000_000)
}
