// The recording that's open, the tester's settings, and what has been found with them.
import ./rules/recording { Direction, Recording }
import ./rules/survey { Survey, usual_threshold }
import ./samples/sample { Sample }

const first_sample = Sample.stock_router

pub type ThresholdMs = Int where 5 <= it <= 100

// A speed in kilobits a second.
pub type Limit = Int where 0 < it <= 100_000_000

pub var title = first_sample.full_title()
pub var study = Survey(first_sample.record())
pub var threshold_ms: ThresholdMs = usual_threshold / 1000
pub var typed_limits = Map<Direction, Limit>()

pub live criteria =
  @study.criteria(@threshold_ms * 1000, typed_kbps(:upload), typed_kbps(:download))

pub live findings = @study.findings(@criteria)

fn typed_kbps(direction: Direction) -> Int? { Int(try @typed_limits.get(direction)) }

// The typed limits go, since the new recording may be of another line.
pub fn replace_with(name: Str, take opened: Recording) {
  @title = name
  @study = Survey(opened)
  @typed_limits.clear()
}

pub fn set_threshold(ms: ThresholdMs) { @threshold_ms = ms }

pub fn set_limit(direction: Direction, typed: Limit?) {
  if typed is some(limit) {
    @typed_limits[direction] = limit
  } else {
    _ = @typed_limits.swap_remove(direction)
  }
}
