import ./fixtures { Tick, amid_calm, hold, limit_on, record }
import ./results { usual_criteria }
import ./survey { Survey }

// The row of each of these tests, which run for a minute each with calm around them.
fn rows(tests: [Tick], typed_upload: Int? = none) -> List<Load> {
  survey =
    Survey(record(amid_calm(tests.map(it => hold(60, it)))), typed: limit_on(:upload, typed_upload))
  criteria = usual_criteria(survey)
  List.filled_by(tests.size, i => load_of(survey.far_trips[630 + 660 * i], criteria))
}

test "a direction is loaded from three quarters of its fastest transfer, with no rise at all" {
  expect rows([20, 15, 14].map(up => Tick { up })) == [:upload, :upload, :light]
  expect rows([200, 150, 149].map(down => Tick { down })) == [:download, :download, :light]
  expect rows([Tick { up: 20, down: 200 }, Tick {}]) == [:both_ways, :light]
}

test "a slower transfer is loaded if it filled its queue" {
  expect rows([Tick { up: 20 }, Tick { up: 5, beyond: 200 }]) == [:upload, :upload]
}

test "acknowledgments aren't a load, even at the speed of the fastest upload" {
  expect rows([Tick { up: 4 }, Tick { up: 4, down: 200 }]) == [:upload, :download]
}

test "a typed limit alone decides for its direction" {
  tests = [Tick { up: 20 }, Tick { up: 9 }, Tick { up: 8 }, Tick { up: 20, down: 200 }]
  expect rows(tests, typed_upload: 25) == [:light, :light, :light, :download]
  expect rows(tests, typed_upload: 10) == [:upload, :upload, :light, :both_ways]
}

test "a probe is unrecorded if either direction was" {
  expect rows([Tick { up: 20, down: none }, Tick { up: none }]) == [:unrecorded, :unrecorded]
}
