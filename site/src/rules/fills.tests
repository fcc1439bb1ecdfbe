import ./fixtures { Tick, calm, entries, hold, sending }
import ./recording { Entries, Recording }
import ./results { labels_by_episode }
import ./survey { Survey }

// Long, fast transfers come first, so that neither direction has a knee.
fn after_fast_transfers(ticks: [Tick]) -> Entries {
  earlier = hold(900, sending(:upload, 20, 0)) + calm(30) + hold(900, sending(:download, 200, 0))
  entries(calm(400) + earlier + calm(400) + ticks)
}

// The recording goes on calmly after these ticks.
fn survey_of(ticks: [Tick]) -> Survey { Survey(Recording(after_fast_transfers(ticks + calm(400)))) }

const fast = sending(:upload, 20, 0)
const slow = sending(:upload, 20, 250)
const congested = Tick { beyond: 270 }

test "a transfer fills its queue only if the rise takes up three fifths of it" {
  expect labels_by_episode(survey_of(hold(40, fast) + hold(60, slow))) == [[:upload_queue]]
  expect labels_by_episode(survey_of(hold(41, fast) + hold(59, slow))) == [[:farther_out]]
}

test "a rise that was there before the transfer, or stays after it, is farther out" {
  expect labels_by_episode(survey_of(hold(5, congested) + hold(60, slow))) == [[:farther_out]]
  expect labels_by_episode(survey_of(hold(60, slow) + hold(5, congested))) == [[:farther_out]]
  expect labels_by_episode(survey_of(hold(4, congested) + hold(60, slow) + hold(4, congested)))
    == [[:upload_queue]]
}

test "an outage that outlasts a transfer is farther out" {
  expect labels_by_episode(
    survey_of(hold(60, Tick { ..slow, beyond: none }) + hold(60, Tick { beyond: none }))
  ) == [[:farther_out]]
}

test "a queue that fills during trouble farther out gets both labels" {
  trouble = hold(60, Tick { beyond: 60 })
  expect labels_by_episode(survey_of(trouble + hold(60, sending(:upload, 20, 95)) + trouble))
    == [[:upload_queue, :farther_out]]
  expect labels_by_episode(survey_of(trouble + hold(60, sending(:upload, 20, 94)) + trouble))
    == [[:farther_out]]
}

test "a speed test fills one queue and then the other" {
  expect labels_by_episode(
    survey_of(hold(15, sending(:download, 200, 90)) + calm(each(0..8)) + hold(15, slow))
  ) == [[:upload_queue, :download_queue]]
}

test "a clip that's watched while the upload's queue is full fills no queue itself" {
  expect labels_by_episode(
    survey_of(hold(60, slow) + hold(30, Tick { ..slow, down: 25 }) + hold(60, slow))
  ) == [[:upload_queue]]
}

test "a download fills its queue during a film" {
  film = hold(300, sending(:download, 25, 0))
  expect labels_by_episode(survey_of(film + hold(60, sending(:download, 200, 90)) + film))
    == [[:download_queue]]
}

test "lost router probes don't count against a queue" {
  lossy = hold(19, slow) + [Tick { ..slow, router: none }]
  expect labels_by_episode(survey_of(hold(30, slow) + lossy.repeat(4)))
    == [[:wireless, :upload_queue]]
}

test "a recording that stops during the transfer is judged by its start" {
  expect labels_by_episode(Survey(Recording(after_fast_transfers(hold(60, slow)))))
    == [[:upload_queue]]
}

test "a long, steady queue isn't a new floor, however slow its transfer" {
  expect labels_by_episode(survey_of(hold(600, sending(:upload, 5, 250)))) == [[:upload_queue]]
}

test "a new route is still found in the middle of a film" {
  film = hold(600, sending(:download, 25, 0))
  expect labels_by_episode(survey_of(film + hold(600, sending(:download, 25, 20)) + film))
    == [[:route_change], [:route_change]]
}

test "the traffic and the probes can each have their own pace" {
  var made = after_fast_transfers(calm(7) + hold(120, slow) + calm(400))
  (rate_pace, probe_pace) = each((10_000, 1000), (1000, 5000))
  made.upload.retain(it => it.at % rate_pace == 0)
  made.download.retain(it => it.at % rate_pace == 0)
  made.beyond.retain(it => it.at % probe_pace == 0)
  expect labels_by_episode(Survey(Recording(made))) == [[:upload_queue]]
}
