// That a report's rows add up to the recording's own probes.
part of figures

// Every probe in view is counted in exactly one row, and so is every loss.
pub proof fn rows_add_up(span: Span, survey: Survey, criteria: Criteria, spells: [Spell]) {
  require not survey.floor.is_empty()
  claim if report_on(span, survey, criteria, spells) returns report {
    add_up_to(report.rows.map(it => it.beyond), survey.recording.beyond, span)
      and add_up_to(report.rows.map(it => it.router), survey.recording.router, span)
  }

  if report_on(span, survey, criteria, spells) returns report {
    column_adds_up(
      report.rows.map(it => it.beyond),
      survey.far_trips,
      survey.recording.beyond,
      span,
      criteria,
    )
    column_adds_up(
      report.rows.map(it => it.router),
      survey.near_trips,
      survey.recording.router,
      span,
      criteria,
    )
  }
}

spec fn add_up_to(rows: [Delays], probes: [Probe], span: Span) -> Bool {
  rows.sum(it => it.sent()) == probes.count(it => span.has(it.at))
    and rows.sum(it => it.lost) == probes.count(it => span.has(it.at) and it.round_trip is none)
}

proof fn column_adds_up(
  rows: [Delays],
  trips: [Trip],
  probes: [Probe],
  span: Span,
  criteria: Criteria,
) {
  require rows.size == 5 and are_trips_of(trips, probes)
  require every load: Load {
    rows[Int(load)].is_of(trips_under(load, trips, span, criteria).map(it => it.round_trip))
  }

  claim add_up_to(rows, probes, span)

  prove every load: Load {
    rows[Int(load)].lost
      == trips_under(load, trips, span, criteria).count(it => it.round_trip is none)
  }

  same_counts(trips, probes, span)
  loads_add_up(trips.filter(it => span.has(it.at)), criteria)
}

proof fn same_counts(trips: [Trip], probes: [Probe], span: Span) {
  require are_trips_of(trips, probes)
  claim trips.count(it => span.has(it.at)) == probes.count(it => span.has(it.at))
  claim trips.filter(it => span.has(it.at)).count(it => it.round_trip is none)
    == probes.count(it => span.has(it.at) and it.round_trip is none)

  if trips.size > 0 {
    same_counts(trips[..trips.size - 1], probes[..trips.size - 1], span)
  }
}

proof fn loads_add_up(trips: [Trip], criteria: Criteria) {
  claim Load.all.sum(load => trips.filter(it => load_of(it, criteria) == load).size) == trips.size
  claim Load.all.sum(
    load => trips.filter(it => load_of(it, criteria) == load).count(it => it.round_trip is none)
  ) == trips.count(it => it.round_trip is none)

  if trips.size > 0 { loads_add_up(trips[..trips.size - 1], criteria) }
}
