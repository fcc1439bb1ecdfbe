// Whether a row of the report is better or worse than the baseline's.
import ./delays { Delay, Delays }
import ./figures { Figures }
import ./loads { Load }
import ./recording { Direction, Micros }

part proofs/verdict

pub const least_probes = 10

const least_delay_change: Micros = 5000
const least_loss_points = 2
const least_losses = 3

// Why two rows can't be compared.
pub type Obstacle = few_probes | no_floor | speed(Direction)

pub type Verdict = better | worse | mixed | same | cant_compare(Obstacle)

type Change = fell | rose | steady

pub fn judge(load: Load, baseline: Figures, current: Figures) -> Verdict {
  if min(baseline.beyond.sent(), current.beyond.sent()) < least_probes {
    return :cant_compare(:few_probes)
  }

  (some(before), some(after)) = (baseline.added, current.added) else return :cant_compare(:no_floor)
  for direction in load.directions {
    if not are_alike(baseline.speed(direction), current.speed(direction)) {
      return :cant_compare(:speed(direction))
    }
  }

  weigh(delay_change(before, after), loss_change(baseline.beyond, current.beyond))
}

table weigh(delay: Change, loss: Change) -> Verdict {
  :fell | :rose => :mixed
  :rose | :fell => :mixed
  :fell | _     => :better
  _     | :fell => :better
  :rose | _     => :worse
  _     | :rose => :worse
  _     | _     => :same
}

// Whether both are known, and neither is under four fifths of the other.
fn are_alike(first: Int?, second: Int?) -> Bool {
  (some(one), some(other)) = (first, second) else return false
  5 * min(one, other) >= 4 * max(one, other)
}

fn delay_change(before: Delay, after: Delay) -> Change {
  match (before, after) {
    (:lost, :lost) => :steady
    (:lost, :took(_)) => :fell
    (:took(_), :lost) => :rose
    (:took(earlier), :took(later)) => {
      difference = (later - earlier).abs()
      if difference < least_delay_change or 10 * difference < max(earlier, later) { return :steady }
      if later < earlier { :fell } else { :rose }
    }
  }
}

fn loss_change(before: Delays, after: Delays) -> Change {
  if loses_more(before, after) { return :fell }
  if loses_more(after, before) { :rose } else { :steady }
}

// The shares are compared as exact fractions.
fn loses_more(worse: Delays, better: Delays) -> Bool {
  excess = worse.lost * better.sent() - better.lost * worse.sent()
  worse.lost >= least_losses and 100 * excess >= least_loss_points * worse.sent() * better.sent()
}
