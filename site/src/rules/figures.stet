// The report on a stretch of time: each kind of load, with the figures of the probes that met it.
import ./causes { Cause, Criteria }
import ./delays { Delay, Delays }
import ./loads { Load, load_of }
import ./quantiles { lower_median }
import ./recording { Direction, Probe, Span, during, is_in_order }
import ./spells { Spell }
import ./survey { Survey }
import ./trips { Trip, are_trips_of }

part proofs/figures

// The trouble that a change to the router's queues can't take the credit or the blame for.
const outside_causes: List<Cause> = [:wireless, :farther_out]

// One row. `added` is none if it has no probes beyond the router, or the floor was never seen. The
// speeds and the troubles are those that its probes beyond the router met.
pub data Figures {
  beyond: Delays,
  router: Delays,
  added: Delay?,
  upload: Int?,
  download: Int?,
  troubles: List<Cause>,
}

pub fn Figures.is_empty(self) -> Bool { @beyond.sent() == 0 and @router.sent() == 0 }

pub fn Figures.speed(self, direction: Direction) -> Int? {
  match direction {
    :upload => @upload
    :download => @download
  }
}

pub type Report { pub readonly span: Span, rows: List<Figures> }
  claim @rows.size == Load.all.size

pub fn Report.row(self, load: Load) -> read Figures { @rows[Int(load)] }

// The probes in a span that met a load.
spec fn trips_under(load: Load, trips: [Trip], span: Span, criteria: Criteria) -> [Trip] {
  trips.filter(it => span.has(it.at)).filter(it => load_of(it, criteria) == load)
}

// Whether they're the figures of just these probes.
spec fn Figures.is_of(self, far: [Trip], near: [Trip]) -> Bool {
  @beyond.is_of(far.map(it => it.round_trip))
    and @router.is_of(near.map(it => it.round_trip))
    and if @added is some(added) { is_median_rise(added, far) }
}

// Whether it's the least rise within which half of the probes came back, or lost if under half did.
spec fn is_median_rise(added: Delay, trips: [Trip]) -> Bool {
  opaque
  :took(median) = added else return 2 * trips.count(it => it.rise is not none) < trips.size
  every limit: Int {
    (2 * trips.count(it => it.rise is some(rise) and rise <= limit) >= trips.size)
      == (limit >= median)
  }
}

pub fn report_on(span: Span, survey: Survey, criteria: Criteria, spells: [Spell]) -> Report {
  claim every load: Load {
    result.row(load).is_of(
      trips_under(load, survey.far_trips, span, criteria),
      trips_under(load, survey.near_trips, span, criteria),
    )
  }

  far = by_load(survey.far_trips, span, criteria)
  near = by_load(survey.near_trips, span, criteria)
  has_floor =
    survey.far_trips.any(it => it.round_trip is not none and load_of(it, criteria) == :light)
  rows = List.filled_by(Load.all.size, i => figures_of(far[i], near[i], has_floor, spells))
  Report { span, rows }
}

fn by_load(trips: [Trip], span: Span, criteria: Criteria) -> List<List<Trip>> {
  proved require is_in_order(trips)
  claim result.size == Load.all.size
  claim every load: Load {
    identical(result[Int(load)], trips_under(load, trips, span, criteria))
  }

  var rows = List.filled(Load.all.size, List<Trip>())
  shown = during(trips, span)
  for done, trip in shown {
    invariant every load: Load {
      identical(rows[Int(load)], shown[..done].filter(it => load_of(it, criteria) == load))
    }

    rows[Int(load_of(trip, criteria))].push(trip)
  }

  rows
}

fn figures_of(far: [Trip], near: [Trip], has_floor: Bool, spells: [Spell]) -> Figures {
  claim result.is_of(far, near)

  Figures {
    beyond: Delays.of(far.map(it => it.round_trip)),
    router: Delays.of(near.map(it => it.round_trip)),
    added: if has_floor { median_rise(far) } else { none },
    upload: lower_median(far.filter_map(it => Int(try it.upload))),
    download: lower_median(far.filter_map(it => Int(try it.download))),
    troubles: outside_causes.filter(cause => is_widespread(cause, spells, far)),
  }
}

fn median_rise(trips: [Trip]) -> Delay? {
  claim if result is some(median) { is_median_rise(median, trips) }

  rises = Delays.of(trips.map(it => it.rise))
  prove every limit: Int {
    rises.answered_within(limit) == trips.count(it => it.rise is some(rise) and rise <= limit)
  }

  rises.median()
}

// Whether a cause is painted over a tenth or more of the probes. Its spells never overlap.
fn is_widespread(cause: Cause, spells: [Spell], trips: [Trip]) -> Bool {
  painted = spells.filter(it => it.cause == cause).sum(it => during(trips, it.span).size)
  painted > 0 and 10 * painted >= trips.size
}
