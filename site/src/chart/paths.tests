import ../rules/fixtures { probe, probes }
import ../rules/recording { Rate, Span }
import ./trace { middle_of, trace_probes, trace_rates }

const ten_seconds = Frame { span: Span { from: 0, to: 10_000 }, top: 100_000 }

test "the line breaks at a lost probe, where a mark is drawn instead" {
  trace = trace_probes(probes([20, 30, none, 40]), ten_seconds.span, 1000)
  expect mean_line(trace, ten_seconds) == "M1,80.0 101,70.0h0M301,60.0h0"
  expect uprights(trace.losses.map(middle_of)) == "M201,0V100"
}

test "the line breaks at a pause in the recording, which isn't a loss" {
  trace = trace_probes([probe(0, 20), probe(1, 20), probe(8, 20)], ten_seconds.span, 1000)
  expect trace.runs.map(run => run.size) == [2, 1] and trace.losses.is_empty()
}

test "a crowded column keeps its extremes, and its mean leaves out what was lost" {
  frame = Frame { span: Span { from: 0, to: 2_000_000 }, top: 100_000 }
  trace = trace_probes(probes([10, none, 20, 90]), frame.span, 1000)
  expect mean_line(trace, frame) == "M1,60.0h0"
  expect spread(trace, frame) == "M1,10.0 1,90.0Z"
}

test "traffic is drawn as an area" {
  trace = trace_rates(
    [Rate { at: 0, speed: 50_000 }, Rate { at: 1000, speed: 75_000 }],
    ten_seconds.span,
    1000,
  )
  expect area_under_mean(trace, ten_seconds) == "M1,100.0 1,50.0 101,25.0 101,100.0Z"
}
