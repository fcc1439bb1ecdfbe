import ./fixtures { Tick, calm, entries, hold }
import ./floor { find_floor }
import ./reading { take_readings }
import ./recording { Entries }

// The upload's knee and the download's, in kilobits a second.
fn knees(ticks: [Tick]) -> (Int?, Int?) { knees_in(entries(calm(600) + ticks)) }

fn knees_in(written: Entries) -> (Int?, Int?) {
  made = Recording(written)
  curves = find_curves(made, take_readings(made, find_floor(made)))
  (curves.upload.knee?.speed, curves.download.knee?.speed)
}

const full_upload = hold(20, Tick { up: 20, beyond: 250 })
const full_download = hold(20, Tick { down: 200, beyond: 90 })

test "the knee is the first speed whose delay has climbed" {
  ticks = hold(9, Tick { up: 10 })
    + hold(9, Tick { up: 16, beyond: 24 })
    + hold(9, Tick { up: 18, beyond: 25 })
  expect knees(ticks + full_upload) == (18_000, none)
}

test "a line that stays quick under load has no knee" {
  expect knees(hold(60, Tick { up: 20, down: 200 })) == (none, none)
}

test "a download's acknowledgments don't give the upload a knee" {
  expect knees(hold(60, Tick { up: 5, down: 200, beyond: 90 })) == (none, 200_000)
}

test "a film that's watched during a backup doesn't give the download a low knee" {
  expect knees(hold(200, Tick { up: 20, down: 25, beyond: 250 }) + full_download)
    == (20_000, 200_000)
}

test "a test of both directions at once gives each a knee" {
  expect knees(hold(60, Tick { up: 20, down: 200, beyond: 300 })) == (20_000, 200_000)
}

test "long congestion at a low speed doesn't move the knee" {
  flat = hold(5, Tick { up: 8 }) + hold(5, Tick { up: 12 })
  expect knees(hold(250, Tick { up: 3, beyond: 70 }) + flat + full_upload) == (20_000, none)
}

test "delay that's already at the router makes no knee" {
  expect knees(hold(60, Tick { up: 20, router: 102, beyond: 120 })) == (none, none)
}

test "a trickle makes a knee only if it's kept up" {
  var made = entries(calm(600) + hold(200, Tick { beyond: 70 }))
  (step, knee) = each((1, some(300)), (20, none))
  for i in 0..10 { made.upload[600 + i * step].speed = 300 }
  expect knees_in(made) == (knee, none)
}
