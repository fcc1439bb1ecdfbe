// Typical values, which a few wild ones can't move.

// The value that this percentage of the others come before. It's none if there are no values.
pub fn percentile(values: [Int], percent: Int) -> Int? {
  values.sorted().get(min(values.size * percent / 100, values.size - 1))
}

pub fn median(values: [Int]) -> Int? { percentile(values, 50) }

// The third highest value, so that a counter's glitch isn't taken for the top speed of a line.
pub fn steady_peak(values: [Int]) -> Int? {
  var highest = List<Int>()
  for value in values {
    if highest.size == 3 and value <= highest[2] { continue }
    highest.insert(highest.count(other => other >= value), value)
    highest.truncate(3)
  }

  highest.last()
}

expect median([9, 1, 5]) == 5
expect median([]) is none
expect percentile([4, 3, 2, 1], 25) == 2
expect percentile([4, 3, 2, 1], 100) == 4
expect steady_peak([20, 9000, 19, 1, 21]) == 20
