// The harms that a survey and its findings never do, stated from a recording's own probes.
part of survey

// However the Wi-Fi behaved around it, what a router probe met at the very same moment is never
// placed past the router.
pub proof fn router_rise_stays_local(survey: Survey, i: Int, near: Probe, floor: Plateau) {
  require 0 <= i < survey.readings.size
    and survey.floor.has(floor)
    and survey.recording.router.has(near)

  spec far = survey.recording.beyond[i]
  spec reading = survey.readings[i]

  require near.at == far.at and floor.span.has(far.at)

  claim is_reading_of(reading, far, floor)
  claim if reading.router_rise is some(local) {
    near.round_trip is some(time) and floor.router is some(lowest) and time - lowest <= local
  }

  spec router = survey.recording.router
  prove is_fair(reading, survey.recording.beyond, i, router, floor)
  same_time_is_a_neighbor(router, near)
}

// A probe that rose no more than the router probe sent with it is neither painted nor timed as
// Farther out, whatever else its episode holds.
pub proof fn local_rise_is_not_painted_farther_out(
  survey: Survey,
  criteria: Criteria,
  i: Int,
  near: Probe,
  floor: Plateau,
) {
  require 0 <= i < survey.readings.size
    and survey.floor.has(floor)
    and survey.recording.router.has(near)

  spec far = survey.recording.beyond[i]

  require near.at == far.at and floor.span.has(far.at)

  // How much slower than its floor the probe was. A lost one counts as just slow enough.
  spec rise = if far.round_trip is some(time) { time - floor.beyond } else { criteria.threshold }

  require rise >= criteria.threshold
    and if floor.router is some(lowest) { is_above(near, lowest, rise) }

  claim if survey.findings(criteria) returns found {
    not is_painted(found.spells, :farther_out, far.at)
  }

  router_rise_stays_local(survey, i, near, floor)
  prove not may_paint(:farther_out, survey.readings[i], criteria)
}

// With a typed limit, nothing else about the survey comes into it.
pub proof fn typed_limit_alone_decides(survey: Survey, reading: Reading, threshold: Threshold) {
  claim if survey.criteria(threshold) returns criteria {
    if survey.typed.upload is some(limit) {
      criteria.counts_as_busy(reading, :upload)
        == (reading.upload is some(load) and 10 * load >= 9 * limit)
    }
  }

  claim if survey.criteria(threshold) returns criteria {
    if survey.typed.download is some(limit) {
      criteria.counts_as_busy(reading, :download)
        == (reading.download is some(load) and 10 * load >= 9 * limit)
    }
  }
}

// No probe of a transfer that fills its queue speaks for Farther out, unless a limit is typed for
// that transfer's direction.
pub proof fn a_fill_is_not_farther_out(survey: Survey, reading: Reading, threshold: Threshold) {
  require (survey.typed.upload is none and survey.is_filled(reading.at, :upload, threshold))
    or (survey.typed.download is none and survey.is_filled(reading.at, :download, threshold))
  claim if survey.criteria(threshold) returns criteria { not criteria.points_farther_out(reading) }
}

// Nor is such a probe painted or timed as Farther out.
pub proof fn a_fill_is_not_painted_farther_out(
  survey: Survey,
  reading: Reading,
  threshold: Threshold,
) {
  require survey.readings.has(reading)
  require (survey.typed.upload is none and survey.is_filled(reading.at, :upload, threshold))
    or (survey.typed.download is none and survey.is_filled(reading.at, :download, threshold))
  claim if survey.criteria(threshold) returns criteria {
    if survey.findings(criteria) returns found {
      not is_painted(found.spells, :farther_out, reading.at)
    }
  }
}

// A direction is loaded wherever it's busy. Unless its limit is typed, it's also loaded from three
// quarters of the speed of its fastest transfer, though not by acknowledgments.
spec fn Survey.is_loaded(
  self,
  reading: Reading,
  direction: Direction,
  threshold: Threshold,
) -> Bool {
  if @is_busy(reading, direction, threshold) { return true }
  (some(up), some(down)) = (reading.upload, reading.download) else return false
  (speed, opposite_speed) = if direction == :upload { (up, down) } else { (down, up) }
  typed = if direction == :upload { @typed.upload } else { @typed.download }
  typed is none
    and 15 * speed >= opposite_speed
    and any it in @transfers { it.direction == direction }
    and every it in @transfers { it.direction != direction or 4 * speed >= 3 * it.speed }
}

// A probe's row, for any probe that met the same traffic as a reading.
pub proof fn traffic_decides_the_row(
  survey: Survey,
  trip: Trip,
  reading: Reading,
  threshold: Threshold,
) {
  require trip.at == reading.at
    and trip.upload == reading.upload
    and trip.download == reading.download

  spec is_recorded = reading.upload is not none and reading.download is not none
  spec is_up = survey.is_loaded(reading, :upload, threshold)
  spec is_down = survey.is_loaded(reading, :download, threshold)
  claim if survey.criteria(threshold) returns criteria {
    if load_of(trip, criteria) returns row {
      match row {
        :upload => is_recorded and is_up and not is_down
        :download => is_recorded and is_down and not is_up
        :both_ways => is_recorded and is_up and is_down
        :light => is_recorded and not is_up and not is_down
        :unrecorded => not is_recorded
      }
    }
  }
}
