// Delay set against speed. The knee is the speed at which delay starts climbing.
import ./quantiles { steady_peak, upper_median }
import ./reading { Reading }
import ./recording {
  Direction, Kbps, Micros, PerDirection, Rate, Recording, Time, Timed, count_before, second,
}
import ./traffic { speed_at }
import ./transfers { is_acknowledgment, trickle }

const band_count = 40
const least_points_in_band = 3

// A trickle has to meet this many probes in a row to fill even a very slow line.
const least_trickle_probes = 10

// A band of speeds is climbing if its typical delay is at least this far above the line's jitter.
const climbing_delay: Micros = 5000

// A speed is sustained if it ever held for longer than this, and otherwise was only a burst.
const longest_burst = 10 * second

// Bursts that stayed fast are overruled by this many times as many slow probes.
const burst_odds = 5

// Fewer idle probes than this don't show a line's jitter.
const least_idle_points = 10

// `delay` is the part past the router, so that bad Wi-Fi can't bend the curve.
pub data Point { at: Time, speed: Kbps, opposite_speed: Kbps, delay: Micros }

pub Point is Timed {
  fn time(self) -> Time { @at }
}

// The points of about one speed: the slowest of them, and their medians.
pub data Band { slowest: Int, speed: Int, delay: Micros }

// Chatter is spread thinly over many bands, so heavy jitter lifts some of their medians by chance.
fn Band.is_climbing(self, jitter: Micros) -> Bool {
  @delay >= jitter + climbing_delay and (@speed > trickle or @delay >= 2 * jitter)
}

// Delay was still flat at `flat_at`, and was climbing from `speed` up.
pub data Knee { flat_at: Int, speed: Int }

// `jitter` is the line's, so it's the same in both directions.
pub data Curve {
  points: List<Point>,
  top_speed: Int,
  bands: List<Band>,
  jitter: Micros,
  knee: Knee?,
}

pub fn Curve.ends_climbing(self) -> Bool { @bands.last() is some(top) and top.is_climbing(@jitter) }

// Some points sorted into bands, which is as much as can be done before the jitter is known.
data Cloud { points: List<Point>, top_speed: Int, bands: List<Band> }

// Where a cloud bends, if it does. `full_speed` is its top speed without any overruled bursts.
data Bend { knee: Knee?, full_speed: Int }

// A first look finds where each direction fills, so that a second can keep one's queue out of the
// other's curve.
pub fn find_curves(recording: Recording, readings: [Reading]) -> PerDirection<Curve> {
  clouds = PerDirection.of(it => Cloud(points_of(recording, readings, it)))
  jitter = jitter_in(clouds.upload, clouds.download)
  sustained = PerDirection.of(it => fastest_sustained(recording.rates(it)))
  bends = PerDirection.of(it => clouds.get(it).bend(jitter, sustained.get(it)))
  PerDirection.of(direction => {
    (cloud, bend) = (clouds.get(direction), bends.get(direction))
    apart = cloud.without_queue_of(bends.get(direction.opposite()), bend.full_speed)
      else return Curve(cloud, jitter, bend.knee)

    knee = apart.bend(jitter, sustained.get(direction)).knee
    Curve(apart, jitter, knee)
  })
}

fn Curve.new(take cloud: Cloud, jitter: Micros, knee: Knee?) -> Curve {
  Cloud { points, top_speed, bands } = take cloud
  Curve { points, top_speed, bands, jitter, knee }
}

fn Cloud.new(take points: List<Point>) -> Cloud {
  top_speed = steady_peak(points.map(point => Int(point.speed))) else 0
  var speeds = List.filled(band_count, List<Int>()), delays = List.filled(band_count, List<Int>())
  for point in points {
    band = min(point.speed * band_count / (top_speed + 1), band_count - 1)
    speeds[band].push(point.speed)
    delays[band].push(point.delay)
  }

  var bands = List<Band>()
  for i in 0..band_count {
    if band_of(speeds[i], delays[i]) is some(band) { bands.push(band) }
  }

  Cloud { points, top_speed, bands }
}

fn fastest_sustained(rates: [Rate]) -> Int {
  var fastest = 0, from = 0
  while rates.get(from) is some(first) {
    row = rates.slice(from, count_before(rates, first.at + longest_burst) + 1) else break
    slowest = row.map(rate => Int(rate.speed)).min() else panic("a row has its first entry")
    fastest = max(fastest, slowest)

    // No row that has one of the slower entries can beat that.
    from += (row.find_last_where(rate => rate.speed <= fastest) else panic("it has its slowest"))
      + 1
  }

  fastest
}

// The floor is the luckiest probe, so even an idle line's typical probe is above it, by this much.
fn jitter_in(up: Cloud, down: Cloud) -> Micros {
  idle = idle_delays(up) + idle_delays(down)
  if idle.size >= least_idle_points and upper_median(idle) is some(jitter) { return jitter }
  [up.bands.first(), down.bands.first()].filter_map(slowest => slowest?.delay).min() else 0
}

// A very slow line can be filled by a trickle.
fn idle_delays(cloud: Cloud) -> List<Micros> {
  highest = min(trickle, cloud.top_speed / 2)
  cloud.points.filter(point => point.speed <= highest).map(point => point.delay)
}

fn points_of(recording: Recording, readings: [Reading], direction: Direction) -> List<Point> {
  readings.filter_map(reading => {
    speed = try speed_at(recording.rates(direction), reading.at)
    opposite_speed = speed_at(recording.rates(direction.opposite()), reading.at) else 0
    if is_acknowledgment(speed, opposite_speed) { return none }
    Point { at: reading.at, speed, opposite_speed, delay: try reading.past_router() }
  })
}

// It's none if the opposite direction has no queue to leave out.
fn Cloud.without_queue_of(self, opposite: Bend, full_speed: Int) -> Cloud? {
  knee = try opposite.knee
  Cloud(@points.filter(point => {
    // A point stays if this direction was about as near to its own top speed as the other was.
    point.opposite_speed < knee.speed
      or share(point.speed, full_speed) >= 0.8 * share(point.opposite_speed, opposite.full_speed)
  }))
}

fn share(speed: Int, top_speed: Int) -> F64 { F64(speed) / F64(max(top_speed, 1)) }

// Bursts can outvote a knee, or stretch the bands until it's lost in one. Where they may have, a
// knee among the sustained speeds comes first.
fn Cloud.bend(self, jitter: Micros, sustained: Int) -> Bend {
  knee = @knee_among(@bands, jitter)
  is_clear_of_bursts = @top_speed <= sustained
    or (knee is some(it) and it.speed <= sustained and @top_speed < 2 * sustained)
  if not is_clear_of_bursts and @knee_under_bursts(jitter, sustained) is some(slower) {
    return Bend { knee: slower, full_speed: sustained }
  }

  Bend { knee, full_speed: @top_speed }
}

// The knee among the sustained speeds, if enough slow probes back it to overrule the bursts.
fn Cloud.knee_under_bursts(self, jitter: Micros, sustained: Int) -> Knee? {
  knee = try @knee_among(Cloud(@points.filter(it => it.speed <= sustained)).bands, jitter)
  slow = @points.count(it => it.speed >= knee.speed and it.delay >= jitter + climbing_delay)
  fast = @points.count(it => it.speed > sustained and it.delay < jitter + climbing_delay)
  if slow >= burst_odds * fast { knee } else { none }
}

fn Cloud.knee_among(self, bands: [Band], jitter: Micros) -> Knee? {
  knee = try find_knee(bands, jitter)
  if is_chatter(knee.speed, @points) { none } else { knee }
}

// An idle line's highest spurts are so few that most can fall in the provider's trouble by chance.
fn is_chatter(speed: Int, points: [Point]) -> Bool {
  if speed > trickle { return false }
  for end in least_trickle_probes..=points.size {
    if points[end - least_trickle_probes..end].all(it => it.speed >= speed) { return false }
  }

  true
}

fn band_of(speeds: [Int], delays: [Micros]) -> Band? {
  if speeds.size < least_points_in_band { return none }
  Band {
    slowest: try speeds.min(),
    speed: try upper_median(speeds),
    delay: try upper_median(delays),
  }
}

// Takes the turn from flat to climbing that most of the faster bands agree with. Each band has one
// vote, so that hours of congestion at an idle speed don't outweigh a short test at full speed.
fn find_knee(bands: [Band], jitter: Micros) -> Knee? {
  var knee: Knee? = none, votes = 0, most_votes = 0
  for i in reverse 1..bands.size {
    votes += if bands[i].is_climbing(jitter) { 1 } else { -1 }
    if votes > most_votes and not bands[i - 1].is_climbing(jitter) {
      most_votes = votes
      knee = Knee { flat_at: bands[i - 1].speed, speed: bands[i].slowest }
    }
  }

  knee
}
