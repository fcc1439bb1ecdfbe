// A queue is planted among other things that happen on a line, and has to be found and measured.
import ./causes { queue_cause }
import ./fixtures { calm, hold, record, sending }
import ./ramp { find_ramp }
import ./recording { Direction }

type Seconds = Int where 10 <= it <= 400
type Speed = Int where 10 <= it <= 500
type Depth = Int where 15 <= it <= 900
type Burst = Int where 0 <= it <= 8

data Load { direction: Direction, speed: Speed, seconds: Seconds }

fn holds_about(survey: Survey, load: Load, depth: Depth) -> Bool {
  bytes = depth * load.speed * 125
  find_ramp(survey.readings, load.direction, survey.usual_criteria()) is some(ramp)
    and (ramp.bytes() - bytes).abs() * 10 <= bytes
}

test "a rise that comes and goes with a transfer is its queue, however the others fared" (
  load: Load,
  depth: Depth,
  burst: Burst,
  burst_speed: Speed,
  fast_ones: [Load; 2],
) {
  others = fast_ones.map(it => hold(it.seconds, sending(it.direction, it.speed, 2)))
  before = calm(400)
    + others[0]
    + calm(30)
    + hold(burst, sending(load.direction, load.speed + burst_speed, 1))
  slow = hold(load.seconds + burst, sending(load.direction, load.speed, depth))
  survey = Survey(record(before + slow + calm(30) + others[1] + calm(400)))

  episodes = survey.findings(survey.usual_criteria()).episodes
  expect episodes.map(it => (it.start() / 1000, it.causes))
    == [(before.size, [queue_cause(load.direction)])]
  expect holds_about(survey, load, depth)
}
