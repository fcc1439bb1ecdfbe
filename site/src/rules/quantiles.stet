// Typical values, which a few wild ones can't move. Where one falls between two values, the
// analysis takes the upper of them, and the report the lower.
import sorted

// The value that this percentage of the others come before. It's none if there are no values.
pub fn upper_percentile(values: [Int], percent: Int) -> Int? {
  values.sorted().get(min(values.size * percent / 100, values.size - 1))
}

pub fn upper_median(values: [Int]) -> Int? { upper_percentile(values, 50) }

pub fn lower_median(take values: List<Int>) -> Int? {
  if values.is_empty() { return none }
  var ranked = values
  middle = (ranked.size - 1) / 2
  sorted.select_nth(edit ranked, middle, (a, b) => a < b)
  ranked[middle]
}

// The third highest value, so that a counter's glitch isn't taken for the top speed of a line.
pub fn steady_peak(values: [Int]) -> Int? {
  var highest = List<Int>()
  for value in values {
    if highest.size == 3 and value <= highest[2] { continue }
    highest.insert(highest.count(other => other >= value), value)
    highest.truncate(3)
  }

  highest.last()
}

expect upper_median([9, 1, 5]) == 5
expect upper_median([]) is none and lower_median([]) is none
expect upper_median([4, 3, 2, 1]) == 3 and lower_median([4, 3, 2, 1]) == 2
expect upper_percentile([4, 3, 2, 1], 25) == 2
expect upper_percentile([4, 3, 2, 1], 100) == 4
expect steady_peak([20, 9000, 19, 1, 21]) == 20
