// A small model of a home connection, which plays out a day and records it as a tester would.
import math { pi }
import random { Rng }
import ../rules/recording {
  Direction, Entries, Kbps, Probe, Rate, Recording, RoundTrip, Span, Time, second,
}

// Speeds here are in megabits a second, and delays in milliseconds.
pub type Happening =
  | stream(up: F64, down: F64)
  | transfer(Direction)
  | sweep(Direction)
  | interference(delay: F64)
  | weak_signal(delay: F64)
  | congestion(delay: F64)
  | detour(delay: F64)
  | outage

pub data Event { span: Span, what: Happening }

// One direction's bottleneck. `depth` is the delay when its queue is full, and `climb` is how much
// delay a transfer adds each second until then.
pub data Link { capacity: F64, depth: F64, climb: F64 }

data Conditions {
  up_demand: F64 = 0.0,
  down_demand: F64 = 0.0,
  interference: F64 = 0.0,
  weak_signal: F64 = 0.0,
  congestion: F64 = 0.0,
  detour: F64 = 0.0,
  is_out: Bool = false,
}

type Queue { link: Link, delay: F64 = 0.0, seconds_full: Int = 0 }

const router_floor = 1.6
const provider_floor = 12.5
const acknowledgment_share = 0.02

pub fn play(events: [Event], span: Span, uplink: Link, downlink: Link) -> Recording {
  var rng = random.new(7)
  var up = Queue { link: uplink }, down = Queue { link: downlink }
  var made = Entries {}
  for at in span.from..span.to by second {
    now = conditions_at(at, events, uplink, downlink)
    up_speed = up.carry(now.up_demand, edit rng)
    down_speed = down.carry(now.down_demand, edit rng)
    made.upload.push(rate(at, max(up_speed, down_speed * acknowledgment_share)))
    made.download.push(rate(at, max(down_speed, up_speed * acknowledgment_share)))
    made.router.push(probe(at, cross_air(now, edit rng)))
    made.beyond.push(probe(at, cross_network(now, up, down, edit rng)))
  }

  Recording(made)
}

fn conditions_at(at: Time, events: [Event], uplink: Link, downlink: Link) -> Conditions {
  var now = Conditions {}
  for event in events {
    if not event.span.has(at) { continue }
    progress = F64(at - event.span.from) / F64(event.span.length())
    match event.what {
      :stream(up, down) => {
        now.up_demand += up
        now.down_demand += down
      }
      :transfer(:upload) => now.up_demand += 2.0 * uplink.capacity
      :transfer(:download) => now.down_demand += 2.0 * downlink.capacity
      :sweep(:upload) => now.up_demand += 1.15 * progress * uplink.capacity
      :sweep(:download) => now.down_demand += 1.15 * progress * downlink.capacity
      :interference(delay) => now.interference += delay
      :weak_signal(delay) => now.weak_signal += delay
      :congestion(delay) => now.congestion += delay * (0.45 + 0.55 * (progress * pi).sin())
      :detour(delay) => now.detour += delay
      :outage => now.is_out = true
    }
  }

  now
}

// Passes one second's traffic, and returns the speed that got through.
fn Queue.carry(edit self, demand: F64, edit rng: Rng) -> F64 {
  if demand >= @link.capacity {
    @fill()
    return @link.capacity * (0.985 + 0.03 * rng.float())
  }

  // Even below capacity, packets that arrive in a burst have to wait for each other.
  speed = min(
    demand * (0.94 + 0.12 * rng.float()) + wait(0.004 * @link.capacity, edit rng),
    @link.capacity,
  )
  share = min(speed / @link.capacity, 0.97)
  @delay = min(@link.depth, (0.7 + 0.6 * rng.float()) * share / (1.0 - share))
  @seconds_full = 0
  speed
}

// A sender speeds up until the queue overflows, and then backs off, which draws a sawtooth.
fn Queue.fill(edit self) {
  @delay = min(@link.depth, @delay + @link.climb)
  if @delay == @link.depth { @seconds_full += 1 }
  if @seconds_full > 12 {
    @delay *= 0.65
    @seconds_full = 0
  }
}

// The time to the router and back, or none if the probe is lost.
fn cross_air(now: Conditions, edit rng: Rng) -> F64? {
  if rng.chance(0.00005 + now.interference / 900.0) { return none }
  is_retried = rng.chance(if now.interference > 0.0 { 0.75 } else { 0.0001 })
  retries = if is_retried { wait(max(now.interference, 12.0), edit rng) } else { 0.0 }
  router_floor + now.weak_signal + wait(0.4, edit rng) + retries
}

fn cross_network(now: Conditions, up: Queue, down: Queue, edit rng: Rng) -> F64? {
  is_overflowing = (up.seconds_full > 11 or down.seconds_full > 11) and up.delay + down.delay > 20.0
  if now.is_out or rng.chance(if is_overflowing { 0.12 } else { now.congestion / 6000.0 }) {
    return none
  }

  provider = provider_floor + now.detour + now.congestion * (0.6 + 0.8 * rng.float())
  (try cross_air(now, edit rng)) + up.delay + down.delay + provider + wait(0.5, edit rng)
}

// A random wait, which is usually short and now and then a few times its mean.
fn wait(mean: F64, edit rng: Rng) -> F64 { mean * min(-(1.0 - rng.float()).ln(), 5.0) }

fn rate(at: Time, megabits: F64) -> Rate {
  Rate { at, speed: Kbps((megabits * 1000.0).to_int_clamped(0, 10_000_000)) }
}

fn probe(at: Time, delay: F64?) -> Probe {
  Probe { at, round_trip: delay.map(ms => RoundTrip((ms * 1000.0).to_int_clamped(1, 10_000_000))) }
}
