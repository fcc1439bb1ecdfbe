import ./fixtures { Tick, calm, entries, hold, sending, with_noise }
import ./recording { Entries }
import ./results { readings_of }

// The upload's knee and the download's, in kilobits a second.
fn knees(ticks: [Tick]) -> (Int?, Int?) { knees_in(entries(calm(600) + ticks)) }

fn knees_in(written: Entries) -> (Int?, Int?) {
  made = Recording(written)
  curves = find_curves(made, readings_of(made))
  (curves.upload.knee?.speed, curves.download.knee?.speed)
}

const full_upload = hold(20, Tick { up: 20, beyond: 250 })
const full_download = hold(20, Tick { down: 200, beyond: 90 })

test "the knee is the first speed whose delay has climbed" {
  ticks = hold(9, Tick { up: 10 })
    + hold(9, Tick { up: 16, beyond: 24 })
    + hold(9, Tick { up: 18, beyond: 25 })
  expect knees(ticks + full_upload) == (18_000, none)
}

test "a line that stays quick under load has no knee" {
  expect knees(hold(60, Tick { up: 20, down: 200 })) == (none, none)
}

test "a download's acknowledgments don't give the upload a knee" {
  expect knees(hold(60, Tick { up: 5, down: 200, beyond: 90 })) == (none, 200_000)
}

test "a film that's watched during a backup doesn't give the download a low knee" {
  expect knees(hold(200, Tick { up: 20, down: 25, beyond: 250 }) + full_download)
    == (20_000, 200_000)
}

test "a test of both directions at once gives each a knee" {
  expect knees(hold(60, Tick { up: 20, down: 200, beyond: 300 })) == (20_000, 200_000)
}

test "long congestion at a low speed doesn't move the knee" {
  flat = hold(5, Tick { up: 8 }) + hold(5, Tick { up: 12 })
  expect knees(hold(250, Tick { up: 3, beyond: 70 }) + flat + full_upload) == (20_000, none)
}

test "delay that's already at the router makes no knee" {
  expect knees(hold(60, Tick { up: 20, router: 102, beyond: 120 })) == (none, none)
}

test "a trickle makes a knee only if ten probes in a row met it" {
  var made = entries(calm(600) + hold(200, Tick { beyond: 70 }))
  (step, knee) = each((1, some(300)), (20, none))
  for i in 0..10 { made.upload[600 + i * step].speed = 300 }
  expect knees_in(made) == (knee, none)
}

type Wait = Int where 0 <= it <= 40
type Rise = Int where 0 <= it <= 300
type Step = Int where 2 <= it <= 5

// Either direction is stepped up by 4 Mbit/s each minute, and its delay rises from one step on. The
// other is idle, or carries a film throughout.
test "jitter that's the same at every speed neither makes a knee, hides one nor moves one" (
  direction: Direction,
  waits: [Wait; 5],
  rise: Rise,
  first_slow: Step,
  has_film: Bool,
) {
  steps = [1, 2, 3, 4, 5].flat_map(step => {
    hold(60, sending(direction, 4 * step, if step >= first_slow { rise } else { 0 }))
  })

  var ticks = calm(600) + steps + calm(600)
  for i in 0..ticks.size {
    ticks[i].beyond = ticks[i].beyond.map(ms => ms + waits[i % 5])
    if has_film and direction == :upload { ticks[i].down = 25 }
    if has_film and direction == :download { ticks[i].up = 25 }
  }

  knee = if rise >= 5 { some(4000 * first_slow) } else { none }
  expect knees_in(entries(ticks)) == if direction == :upload { (knee, none) } else { (none, knee) }
}

test "random jitter gives an idle line's chatter no knee" (mean_ms: Wait, seed: u8) {
  expect knees_in(with_noise(entries(calm(1500)), mean_ms, seed)) == (none, none)
}

test "heavy jitter makes no knee, though most of the faster chatter was slow by chance" {
  expect knees_in(with_noise(entries(calm(1500)), 34, 169)) == (none, none)
}

type Burst = Int where 1 <= it <= 10
type Excess = Int where 1 <= it <= 2000
type Seconds = Int where 60 <= it <= 600

// The burst has a speed and a delay of its own in each half.
test "a few seconds' burst hides no knee that minutes of slower traffic show" (
  direction: Direction,
  halves: [(Excess, Rise); 2],
  burst: Burst,
  seconds: [Seconds; 2],
) {
  spurt = List.filled_by(burst, i => {
    (excess, rise) = halves[2 * i / burst]
    sending(direction, 20 + excess, rise)
  })

  test_run =
    hold(seconds[0], sending(direction, 15, 0)) + hold(seconds[1], sending(direction, 20, 250))
  (up, down) = knees(spurt + calm(60) + test_run + calm(60))
  expect (if direction == :upload { up } else { down }) == 20_000
}

test "a burst hides no knee that a test of both ways shows" {
  both = hold(120, Tick { up: 20, down: 200, beyond: 300 })
  expect knees(hold(3, Tick { up: 50 }) + calm(60) + both) == (20_000, 200_000)
}

test "a faster speed that stayed quick leaves no knee, if it was sustained or often reached" {
  fast = each(hold(11, Tick { up: 50 }), (hold(5, Tick { up: 50 }) + calm(5)).repeat(20))
  expect knees(fast + calm(60) + hold(120, Tick { up: 20, beyond: 270 })) == (none, none)
}
