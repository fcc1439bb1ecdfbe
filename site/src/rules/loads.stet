// Which row of the report a probe belongs in. A router that's doing its job adds no delay under
// load, so a direction can be loaded without being busy.
import ./causes { Criteria }
import ./recording { Direction, Kbps, Time }
import ./transfers { is_acknowledgment }
import ./trips { Trip }

pub table Load | label: Str   | directions: List<Direction> {
  upload       | "Upload"     | [:upload]
  download     | "Download"   | [:download]
  both_ways    | "Both ways"  | [:upload, :download]
  light        | "Light"      | []
  unrecorded   | "Unrecorded" | []
}

pub fn Load.is_loaded(self) -> Bool { not @directions.is_empty() }

pub fn load_of(trip: Trip, criteria: Criteria) -> Load {
  (some(up), some(down)) = (trip.upload, trip.download) else return :unrecorded
  match (
    is_loaded(:upload, trip.at, up, down, criteria),
    is_loaded(:download, trip.at, down, up, criteria),
  ) {
    (true, true) => :both_ways
    (true, false) => :upload
    (false, true) => :download
    (false, false) => :light
  }
}

fn is_loaded(
  direction: Direction,
  at: Time,
  speed: Kbps,
  opposite_speed: Kbps,
  criteria: Criteria,
) -> Bool {
  if criteria.is_busy_at(at, speed, direction) { return true }
  criteria.capacities.get(direction).fastest is some(fastest)
    and 4 * speed >= 3 * fastest
    and not is_acknowledgment(speed, opposite_speed)
}
