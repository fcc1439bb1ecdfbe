const whole = Span { from: 0, to: 100_000 }

fn seconds(from: Int, to: Int) -> Span { Span { from: from * second, to: to * second } }

test "zooming keeps the time under the pointer in place, even at the limit" {
  expect follow(whole, 0.2, 0.2, 2.0, whole) == seconds(10, 60)
  expect follow(whole, 0.2, 0.2, 900.0, whole) == seconds(19, 24)
  expect follow(seconds(10, 60), 0.5, 0.5, 0.0, whole) == whole
}

test "dragging stops at the ends" {
  expect follow(seconds(10, 60), 0.5, 0.3, 1.0, whole) == seconds(20, 70)
  expect follow(seconds(10, 60), 0.1, 0.9, 1.0, whole) == seconds(0, 50)
}

test "a glide starts and ends where it should" {
  expect between(whole, seconds(30, 55), 0.0, whole) == whole
  expect between(whole, seconds(30, 55), 0.5, whole) == seconds(20, 70)
  expect between(whole, seconds(30, 55), 1.0, whole) == seconds(30, 55)
}
