// The analysis never sees a sample's script, so these check that it finds what was planted.
import ../rules/causes { Cause }
import ../rules/ramp { find_ramp }
import ../rules/recording { Direction }
import ../rules/results { usual_criteria, usual_findings }
import ../rules/survey { Survey }

// Each episode's causes, after its start to the nearest minute, written as 1215 for 12:15.
fn story(survey: Survey) -> List<(Int, List<Cause>)> {
  usual_findings(survey).episodes.map(episode => {
    minutes = (episode.start() + minute / 2) / minute
    (minutes / 60 * 100 + minutes % 60, episode.causes)
  })
}

test "everything in the family's day is found, and nothing else" {
  survey = Survey(Sample.stock_router.record())
  expect survey.floor.map(plateau => plateau.beyond / 1000) == [14, 31, 14, 23, 14]
  expect story(survey) == [
    (130, [:upload_queue]),
    (320, [:route_change]),
    (600, [:route_change]),
    (710, [:wireless]),
    (1011, [:upload_queue]),
    (1051, [:download_queue]),
    (1215, [:wireless, :upload_queue]),
    (1340, [:wireless]),
    (1530, [:wireless]),
    (1610, [:download_queue]),
    (1730, [:farther_out]),
    (1820, [:upload_queue, :download_queue]),
    (2010, [:download_queue, :farther_out]),
    (2300, [:wireless]),
  ]

  // The model's queues pass 5 ms at five sixths of their capacity.
  expect survey.curves.upload.knee is some(up) and 16_600 <= up.speed <= 18_000
  expect survey.curves.download.knee is some(down) and 166_000 <= down.speed <= 180_000
}

test "smart queues leave only the trouble that wasn't a queue's" {
  survey = Survey(Sample.smart_queues.record())
  expect survey.curves.upload.knee is none and survey.curves.download.knee is none
  expect story(survey).map(it => it.0) == [320, 600, 710, 1224, 1340, 1530, 1730, 2010, 2300]
}

test "a sample's idle chatter isn't taken for transfers that its provider's trouble followed" {
  survey = Survey(each(Sample.smart_queues, Sample.bench_test).record())
  episodes = usual_findings(survey).episodes
  expect episodes.any(it => it.causes.has(:farther_out))
  expect not episodes.any(it => survey.follows_a_transfer(it))
}

test "the bench's queues are measured to within five percent" {
  (direction, bytes, slope) =
    each((Direction.upload, 640_000, 18_000), (Direction.download, 2_250_000, 8000))
  survey = Survey(Sample.bench_test.record())
  ramp = find_ramp(survey.readings[..720], survey.recording, direction, usual_criteria(survey))
    else panic("there's a ramp")
  expect (ramp.bytes() - bytes).abs() * 20 < bytes and ramp.is_full
  expect (ramp.line.slope - slope).abs() * 20 < slope
}
