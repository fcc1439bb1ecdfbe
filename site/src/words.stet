// Quantities as people read them.
import ./rules/delays { Delay, Delays }
import ./rules/recording { Micros, Span, Time, day, hour, minute, second }
import ./rules/tally { Tally }

// Small numbers keep one decimal, and large ones none.
fn rounded(value: F64) -> Text {
  value.to_fixed(if value.abs() < 99.95 { 1 } else { 0 })
}

pub fn delay(time: Micros) -> Text { "{rounded(F64(time) / 1000.0)} ms" }

pub fn delay_or_lost(outcome: Delay) -> Text {
  if outcome is :took(time) { delay(time) } else { "lost" }
}

pub fn change(time: Micros) -> Text {
  if time < 0 { "−{delay(-time)}" } else { "+{delay(time)}" }
}

pub fn speed(kbps: Int) -> Text { "{rounded(F64(kbps) / 1000.0)} Mbit/s" }

pub fn bytes(count: Int) -> Text {
  if count < 999_500 { return "{rounded(F64(count) / 1000.0)} kB" }
  "{(F64(count) / 1_000_000.0).to_fixed(2)} MB"
}

// Thousandths as an exact decimal with no trailing zeros, for an axis or a file.
pub fn thousandths(value: Int) -> Text {
  if value < 0 { return "-{thousandths(-value)}" }
  var fraction = value % 1000, digits = 3
  if fraction == 0 { return "{value / 1000}" }
  while fraction % 10 == 0 {
    fraction /= 10
    digits -= 1
  }

  "{value / 1000}.{fraction.zero_pad(digits)}"
}

pub fn duration(length: Int) -> Text {
  if length < 10 * second { return "{thousandths(length)} s" }
  if length < minute { return "{length / second} s" }
  if length < hour {
    return two_units(length / minute, "min", length % minute / second, "s")
  }

  two_units(length / hour, "h", length % hour / minute, "min")
}

fn two_units(large: Int, large_unit: Str, small: Int, small_unit: Str) -> Text {
  if small == 0 { "{large} {large_unit}" } else { "{large} {large_unit} {small} {small_unit}" }
}

pub fn hours_and_minutes(at: Time) -> Text {
  "{(at.floor_mod(day) / hour).zero_pad(2)}:{(at.floor_mod(hour) / minute).zero_pad(2)}"
}

pub fn time_of_day(at: Time) -> Text {
  "{hours_and_minutes(at)}:{(at.floor_mod(minute) / second).zero_pad(2)}"
}

// A recording can run past midnight, so later days are marked.
pub fn moment(at: Time) -> Text {
  if at >= day { "{time_of_day(at)} (day {at / day + 1})" } else { time_of_day(at) }
}

pub fn period(span: Span) -> Text { "{moment(span.from)} to {moment(span.to - 1)}" }

pub fn part_of(part: Int, whole: Int) -> Text { "{part.with_commas()} of {whole.with_commas()}" }

// A share is only 0% or 100% if it's exactly that.
pub fn percentage(part: Int, whole: Int) -> Text {
  require whole > 0

  if part == 0 { return "0%" }
  if part == whole { return "100%" }
  if 1000 * part < whole { return "<0.1%" }
  if 1000 * (whole - part) < whole { return ">99.9%" }
  "{(100.0 * F64(part) / F64(whole)).to_fixed(1)}%"
}

pub fn losses(tally: Tally) -> Text { part_of(tally.lost, tally.sent()) }

pub fn lost_of_sent(delays: Delays) -> Text? {
  if delays.sent() == 0 { none } else { part_of(delays.lost, delays.sent()) }
}

pub fn mean(tally: Tally) -> Text {
  if tally.mean() is some(time) { return delay(time) }
  if tally.lost > 0 { "all lost" } else { "no probes" }
}
