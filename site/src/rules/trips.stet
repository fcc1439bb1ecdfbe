// Each probe together with the traffic that it met, which is what the report sorts and counts.
import ./reading { Reading }
import ./recording { Kbps, Micros, Probe, Time, Timed }
import ./traffic { Traffic }

// `round_trip` is none if it was lost, and a speed is none if it wasn't recorded. `rise` is how far
// an answer from beyond the router was above its floor.
pub data Trip {
  at: Time,
  round_trip: Micros?,
  upload: Kbps?,
  download: Kbps?,
  rise: Micros? = none,
}

pub Trip is Timed {
  fn time(self) -> Time { @at }
}

// Whether there's one for each probe, with that probe's time and outcome.
pub spec fn are_trips_of(trips: [Trip], probes: [Probe]) -> Bool {
  trips.size == probes.size and every i, trip in trips {
    trip.at == probes[i].at and trip.round_trip == probes[i].round_trip.map(time => Micros(time))
  }
}

pub spec fn is_trip_of(trip: Trip, reading: Reading) -> Bool {
  trip.rise == reading.rise and trip.upload == reading.upload and trip.download == reading.download
}

pub fn trips_beyond(probes: [Probe], readings: [Reading]) -> List<Trip> {
  proved require readings.size <= probes.size
  claim result.size == readings.size and every i, trip in result { is_trip_of(trip, readings[i]) }
  claim if readings.size == probes.size { are_trips_of(result, probes) }

  List.filled_by(readings.size, i => Trip {
    at: probes[i].at,
    round_trip: probes[i].round_trip.map(time => Micros(time)),
    upload: readings[i].upload,
    download: readings[i].download,
    rise: readings[i].rise,
  })
}

pub fn trips_to_router(probes: [Probe], traffic: Traffic) -> List<Trip> {
  claim are_trips_of(result, probes)

  probes.map(probe => Trip {
    at: probe.at,
    round_trip: probe.round_trip.map(time => Micros(time)),
    upload: traffic.load(probe.at, :upload),
    download: traffic.load(probe.at, :download),
  })
}
