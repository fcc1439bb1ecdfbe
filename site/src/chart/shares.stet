// The plot of the share of probes that came back within each delay.
import ../rules/delays { Delays }
import ../rules/recording { Micros }
import ./frame { height, width }

// 1, 2, 5, 10 and so on, to beyond the longest round trip that a file can have.
const round_delays: List<Micros> = List.filled_by(28, i => [1, 2, 5][i % 3] * 10.pow(i / 3))

const most_ticks = 7
const step_count = 1000

// Delay is on a log scale, so that a deep queue doesn't squeeze a shallow one against the edge.
pub data Scale { low: Micros, high: Micros }

// It has room on both sides of every answer, so that each curve is seen to start and to end.
pub fn Scale.new(curves: [Delays]) -> Scale {
  fastest = curves.filter_map(it => it.fastest()).min() else 20_000
  slowest = curves.filter_map(it => it.slowest()).max() else 50_000
  Scale {
    low: round_delays.last_where(it => it < fastest) else fastest,
    high: round_delays.first_where(it => it > slowest) else (2 * slowest),
  }
}

fn Scale.log_range(self) -> F64 { (F64(@high) / F64(@low)).ln() }

pub fn Scale.percent_at(self, delay: Micros) -> F64 {
  100.0 * (F64(delay) / F64(@low)).ln() / @log_range()
}

fn Scale.delay_at(self, share: F64) -> Micros {
  (F64(@low) * (share * @log_range()).exp()).round().to_int_clamped(@low, @high)
}

// The round delays to label. If there are too many, only every tenfold or hundredfold one is.
pub fn Scale.ticks(self) -> List<Micros> {
  var stride = 1
  loop {
    ticks = round_delays.chunks(stride).map(it => it[0]).filter(it => @low <= it <= @high)
    if ticks.size <= most_ticks { return ticks }
    stride = if stride == 1 { 3 } else { 2 * stride }
  }
}

// The shares are of the probes that were sent, so losses keep it short of the top.
pub fn curve(delays: Delays, scale: Scale) -> Text {
  if delays.sent() == 0 { return "" }
  var outline = "M0,100.0", reached = 0
  for step in 0..=step_count {
    across = F64(step) / F64(step_count)
    count = delays.within(scale.delay_at(across))
    if count > reached {
      y = height * (1.0 - F64(count) / F64(delays.sent()))
      outline.add("H{(width * across).to_fixed(0)}V{y.to_fixed(1)}")
      reached = count
    }
  }

  outline + "H1000"
}

test "a curve steps up at each answer, and a loss keeps it short of the top" {
  delays = Delays.of([40_000, none, 20_000, 20_000])
  scale = Scale([delays])
  expect scale.ticks() == [10_000, 20_000, 50_000]

  // The logarithms of 2 and 4 are 0.4307 and 0.8614 of that of 5.
  expect curve(delays, scale) == "M0,100.0H431V50.0H862V25.0H1000"
}

test "with nothing back the curve lies flat, and with nothing sent there's none" {
  expect curve(Delays.of([none]), Scale([])) == "M0,100.0H1000"
  expect curve(Delays.of([]), Scale([])) == ""
}

test "any round trips that a file can have fit, with a few ticks" {
  (fastest, slowest) = (each(1, 999, 20_000), each(20_000, 270_000, 600_000_000))
  delays = Delays.of([fastest, slowest])
  expect curve(delays, Scale([delays])).ends_with("V0.0H1000")
  expect 2 <= Scale([delays]).ticks().size <= 7
}
