// The recording that's open, the tester's settings, and what has been found with them.
import ./rules/recording { Direction, Recording }
import ./rules/survey { Survey, usual_threshold }
import ./rules/traffic { Limits }
import ./samples/sample { Sample }

const first_sample = Sample.stock_router

pub type ThresholdMs = Int where 5 <= it <= 100

// A speed in kilobits a second.
pub type Limit = Int where 0 < it <= 100_000_000

pub var title = first_sample.full_title()
pub var survey = Survey(first_sample.record())
pub var threshold_ms: ThresholdMs = usual_threshold / 1000

pub live criteria = @survey.criteria(@threshold_ms * 1000)
pub live findings = @survey.findings(@criteria)

pub fn typed_limit(direction: Direction) -> Limit? { Limit(try @survey.typed.get(direction)) }

// The typed limits go, since the new recording may be of another line.
pub fn replace_with(name: Str, take opened: Recording) {
  @title = name
  @survey = Survey(opened)
}

pub fn set_threshold(ms: ThresholdMs) { @threshold_ms = ms }

pub fn set_limit(direction: Direction, typed: Limit?) {
  kbps = typed.map(limit => Int(limit))
  @survey.set_limits(Limits.of(it => if it == direction { kbps } else { @survey.typed.get(it) }))
}
