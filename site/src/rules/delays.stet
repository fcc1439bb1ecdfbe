// How some probes' delays were spread. A lost probe stays in the count, as more than any delay.
import ./recording { Micros }

pub type Delay = took(Micros) | lost

pub type Delays { answers: List<Micros>, pub readonly lost: Size }
  claim every later in 0..@answers.size {
    every earlier in 0..later { @answers[earlier] <= @answers[later] }
  }

// A probe that was lost is given as none.
pub fn Delays.of(outcomes: [Micros?]) -> Delays {
  claim result.is_of(outcomes)

  answers = outcomes.filter_map(it => it).sorted()
  Delays { answers, lost: outcomes.size - answers.size }
}

// Whether it has all of these probes, and each answer at its own delay.
pub spec fn Delays.is_of(self, outcomes: [Micros?]) -> Bool {
  opaque
  @sent() == outcomes.size and @lost == outcomes.count(it => it is none) and every limit: Micros {
    @answered_within(limit) == outcomes.count(it => it is some(time) and time <= limit)
  }
}

pub spec fn Delays.answered_within(self, limit: Micros) -> Int { @answers.count(it => it <= limit) }

pub fn Delays.answered(self) -> Int { @answers.size }

pub fn Delays.sent(self) -> Int { @answers.size + @lost }

pub fn Delays.fastest(self) -> Micros? { @answers.first() }

pub fn Delays.slowest(self) -> Micros? { @answers.last() }

// How many of the probes came back within a delay.
pub fn Delays.within(self, limit: Micros) -> Int {
  claim result == @answered_within(limit)

  @answers.partition_point(it => it <= limit)
}

// The least delay within which this share of the probes came back. It's none if none was sent.
pub fn Delays.percentile(self, percent: Int) -> Delay? {
  require 0 < percent <= 100
  claim (result is none) == (@sent() == 0)
  claim (result is some(:lost)) == (100 * @answered() < percent * @sent())
  claim if result is some(:took(least)) {
    every limit: Micros {
      (100 * @answered_within(limit) >= percent * @sent()) == (limit >= least)
    }
  }

  if @sent() == 0 { return none }
  needed = (percent * @sent()).ceil_div(100)
  if @answers.get(needed - 1) is some(time) { Delay.took(time) } else { Delay.lost }
}

// Of two middle values it takes the lower, like lower_median and unlike upper_median.
pub fn Delays.median(self) -> Delay? { @percentile(50) }
