// What a tester records: probes to the router, probes beyond it, and the traffic each way.
import ./quantiles { upper_median }

// Milliseconds since the midnight before the recording began.
pub type Time = Int

// A delay in microseconds.
pub type Micros = Int

// No answer comes back in no time, so a lost probe can't be stored as a round trip of zero.
pub type RoundTrip = Int where it >= 1

// A speed in kilobits a second.
pub type Kbps = Int where it >= 0

pub const second = 1000
pub const minute = 60 * second
pub const hour = 60 * minute
pub const day = 24 * hour

// A probe that has no round trip was lost.
pub data Probe { at: Time, round_trip: RoundTrip? }

pub data Rate { at: Time, speed: Kbps }

pub table Direction | label: Str {
  upload            | "Upload"
  download          | "Download"
}

pub fn Direction.opposite(self) -> Direction {
  if self == :upload { :download } else { :upload }
}

pub data PerDirection<T> { upload: T, download: T }

pub fn PerDirection.of<T>(make: fn(Direction) -> T) -> PerDirection<T> {
  PerDirection { upload: make(:upload), download: make(:download) }
}

pub fn PerDirection.get<T>(self, direction: Direction) -> read T {
  match direction {
    :upload => @upload
    :download => @download
  }
}

// It includes `from`, and stops just short of `to`.
pub data Span { from: Time, to: Time } where from < to

pub fn Span.length(self) -> Int { @to - @from }

pub fn Span.middle(self) -> Time { @from + @length() / 2 }

pub fn Span.has(self, at: Time) -> Bool { @from <= at < @to }

pub fn Span.overlaps(self, other: Span) -> Bool { @from < other.to and other.from < @to }

pub fn Span.widened(self, margin: Int) -> Span { Span { from: @from - margin, to: @to + margin } }

// The parts of a span that are left between some times, which are in order.
pub fn Span.split_at(self, stops: [Time]) -> List<Span> {
  proved require ascend(stops) and every stop in stops { @has(stop) }
  claim are_apart(result)
  claim every at: Time { is_within(at, result) == (@has(at) and not stops.has(at)) }

  var parts = List<Span>(), from = @from
  for done, stop in stops {
    invariant from == if done == 0 { @from } else { stops[done - 1] + 1 }

    if from < stop { parts.push(Span { from, to: stop }) }
    from = stop + 1
  }

  if from < @to { parts.push(Span { from, to: @to }) }
  parts
}

// Those of the times, which are in order, that are in a span.
pub fn times_during(times: [Time], span: Span) -> [Time] {
  proved require ascend(times)
  claim ascend(result)
  claim every at in result { span.has(at) and times.has(at) }
  claim every at in times {
    if span.has(at) { result.has(at) }
  }

  rest = times[times.partition_point(at => at < span.from)..]
  rest[..rest.partition_point(at => at < span.to)]
}

// Whether they're in order, and no two overlap.
pub spec fn are_apart(spans: [Span]) -> Bool {
  every later in 0..spans.size {
    every earlier in 0..later { spans[earlier].to <= spans[later].from }
  }
}

pub spec fn is_within(at: Time, spans: [Span]) -> Bool {
  any span in spans { span.from <= at < span.to }
}

pub spec fn ascend(times: [Time]) -> Bool {
  every later in 0..times.size {
    every earlier in 0..later { times[earlier] <= times[later] }
  }
}

// Whether each of the times is in just one of the spans, and each span begins at one of the times.
pub spec fn are_stretches_of(spans: [Span], times: [Time]) -> Bool {
  are_apart(spans)
    and every span in spans { times.has(span.from) }
    and every at in times { is_within(at, spans) }
}

// The spans that some times make up, if each lasts for `pace` and no lull is over `longest_lull`.
pub fn join_times(times: [Time], pace: Int, longest_lull: Int) -> List<Span> {
  claim if ascend(times) and pace > 0 and longest_lull >= 0 { are_stretches_of(result, times) }

  var spans = List<Span>()
  for at in times {
    if edit spans.last() is some(last) and at - last.to <= longest_lull {
      last.to = at + pace
    } else {
      spans.push(Span { from: at, to: at + pace })
    }
  }

  spans
}

// All that was written down, in any order. The lists needn't have the same times, or the same pace.
pub data Entries {
  router: List<Probe> = [],
  beyond: List<Probe> = [],
  upload: List<Rate> = [],
  download: List<Rate> = [],
}

pub type Recording {
  pub readonly router: List<Probe>,
  pub readonly beyond: List<Probe>,
  pub readonly upload: List<Rate>,
  pub readonly download: List<Rate>,
}
  // Every search by time relies on this.
  claim is_in_order(@router) and is_in_order(@beyond)
  claim is_in_order(@upload) and is_in_order(@download)

pub fn Recording.new(take entries: Entries) -> Recording {
  claim is_permutation(result.router, entries.router)
  claim is_permutation(result.beyond, entries.beyond)

  var sorted = entries
  sorted.router.sort_by(probe => probe.at)
  sorted.beyond.sort_by(probe => probe.at)
  sorted.upload.sort_by(rate => rate.at)
  sorted.download.sort_by(rate => rate.at)
  Entries { router, beyond, upload, download } = take sorted
  Recording { router, beyond, upload, download }
}

// Counts the times from the midnight before the earliest.
pub fn Recording.start_at_midnight(edit self) {
  claim @router.map(it => it.round_trip) == (old @router).map(it => it.round_trip)
  claim @beyond.map(it => it.round_trip) == (old @beyond).map(it => it.round_trip)

  midnight = @span().from.floor_div(day) * day
  for edit probe in @router { probe.at -= midnight }
  for edit probe in @beyond { probe.at -= midnight }
  for edit rate in @upload { rate.at -= midnight }
  for edit rate in @download { rate.at -= midnight }
}

pub fn Recording.rates(self, direction: Direction) -> [Rate] {
  match direction {
    :upload => @upload
    :download => @download
  }
}

// The time from the first entry to a second after the last.
pub fn Recording.span(self) -> Span {
  claim every probe in @router { result.has(probe.at) }
  claim every probe in @beyond { result.has(probe.at) }

  firsts = [@router.first()?.at, @beyond.first()?.at, @upload.first()?.at, @download.first()?.at]
  lasts = [@router.last()?.at, @beyond.last()?.at, @upload.last()?.at, @download.last()?.at]
  from = firsts.filter_map(at => at).min() else 0
  last = lasts.filter_map(at => at).max() else 0
  Span { from, to: last + second }
}

pub trait Timed { time(self) -> Time }

pub Time is Timed {
  fn time(self) -> Time { self }
}

pub Probe is Timed {
  fn time(self) -> Time { @at }
}

pub Rate is Timed {
  fn time(self) -> Time { @at }
}

// Several items can have the same time.
pub spec fn is_in_order<T: Timed>(items: [T]) -> Bool {
  every later in 0..items.size {
    every earlier in 0..later { items[earlier].time() <= items[later].time() }
  }
}

// How many of the items, which are in order, come before a time.
pub fn count_before<T: Timed>(items: [T], at: Time) -> Int {
  claim 0 <= result <= items.size
  claim if is_in_order(items) {
    every i, item in items { (item.time() < at) == (i < result) }
  }

  claim if is_in_order(items) { result == items.count(item => item.time() < at) }

  items.partition_point(item => item.time() < at)
}

pub fn during<T: Timed>(items: [T], span: Span) -> [T] {
  claim if is_in_order(items) {
    identical(result, items.filter(item => span.has(item.time())))
  }

  claim if is_in_order(items) {
    identical(result, items[count_before(items, span.from)..count_before(items, span.to)])
  }

  rest = items[count_before(items, span.from)..]
  rest[..count_before(rest, span.to)]
}

// It's empty unless `from` comes before `to`.
pub fn between<T: Timed>(items: [T], from: Time, to: Time) -> [T] {
  if from < to { during(items, Span { from, to }) } else { [] }
}

// The first item at or after a time, with up to `reach` more on each side of it.
pub fn around<T: Timed>(items: [T], at: Time, reach: Size) -> [T] {
  middle = count_before(items, at)
  items[max(0, middle - reach)..min(items.size, middle + reach + 1)]
}

pub fn nearest<T: Timed + Copy + Owned>(items: [T], at: Time) -> T? {
  around(items, at, 1).min_by(item => (item.time() - at).abs())
}

// The typical time from an item to the next later one, going by a few hundred from all over.
pub fn usual_pace<T: Timed>(items: [T]) -> Int {
  claim result > 0

  count = min(items.size, 500)
  gaps = List
    .filled_by(count, i => items[i * items.size / count].time())
    .filter_map(at => (try items.get(count_before(items, at + 1))).time() - at)
  upper_median(gaps.filter(gap => gap > 0)) else second
}

// A record can skip two entries without having a gap.
pub const longest_skip_beats = 3

// A beat is the time between entries, or a second if that's longer.
pub fn beat_near<T: Timed>(items: [T], at: Time) -> Int {
  max(second, upper_median(intervals(around(items, at, 3))) else second)
}

// The time from each item to the next.
pub fn intervals<T: Timed>(items: [T]) -> List<Int> {
  List.filled_by(max(0, items.size - 1), i => items[i + 1].time() - items[i].time())
}

// The round trips of the probes that came back.
pub fn answers(probes: [Probe]) -> List<Micros> {
  probes.filter_map(probe => probe.round_trip.map(time => Int(time)))
}
