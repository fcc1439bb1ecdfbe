import ./rules/fixtures { probes }

expect [delay(14_240), delay(99_960), delay(256_400)] == ["14.2 ms", "100 ms", "256 ms"]
expect [change(17_000), change(-9000)] == ["+17.0 ms", "−9.0 ms"]
expect [bytes(640_000), bytes(999_600), bytes(2_250_000)] == ["640 kB", "1.00 MB", "2.25 MB"]
expect [thousandths(20_000), thousandths(1050), thousandths(-500)] == ["20", "1.05", "-0.5"]

expect [duration(1500), duration(59_000), duration(61_000), duration(day)]
  == ["1.5 s", "59 s", "1 min 1 s", "24 h"]

expect period(Span { from: 3_723_000, to: day }) == "01:02:03 to 23:59:59"
expect moment(day + hour) == "01:00:00 (day 2)"

test "a mean with no answers behind it isn't shown as a number" {
  expect mean(Tally.of(probes([none]))) == "all lost"
  expect mean(Tally.of([])) == "no probes"
}

test "a few losses never round to none, nor the rest to all" {
  expect [0, 1, 5000, 86_399, 86_400].map(part => percentage(part, 86_400))
    == ["0%", "<0.1%", "5.8%", ">99.9%", "100%"]
}
