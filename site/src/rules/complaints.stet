// What the provider can be told. An episode's own figures also hold whatever the Wi-Fi or a full
// queue added, so a complaint has just the part that was farther out.
import ./causes { Cause, Criteria, Rise, Shift }
import ./episodes { Episode }
import ./recording { Micros, Time, during }
import ./spells { spells_of }

// A rise has no height if nothing came back, and a step is negative if the floor fell.
pub type Trouble = rise(height: Micros?, length: Int, lost: Int) | step(Micros)

// `position` is its episode's, and `own_causes` are that episode's other labels.
pub data Complaint { position: Int, at: Time, trouble: Trouble, own_causes: List<Cause> }

pub data Totals { length: Int = 0, lost: Int = 0, route_changes: Int = 0 }

fn is_providers(cause: Cause) -> Bool { cause is :farther_out | :route_change }

pub fn concerns_provider(episode: Episode) -> Bool { episode.causes.any(is_providers) }

// `pace` is the usual time between probes beyond the router.
pub fn complaints_about(episodes: [Episode], pace: Int) -> List<Complaint> {
  require pace > 0

  var complaints = List<Complaint>()
  for position, episode in episodes {
    if concerns_provider(episode) { complaints.push(complaint_about(episode, position, pace)) }
  }

  // The provider's part of a rise can begin after a step that came later than the rise did.
  complaints.sort_by(it => it.at)
  complaints
}

fn complaint_about(episode: Episode, position: Int, pace: Int) -> Complaint {
  (at, trouble) = match episode.evidence {
    :rise(rise) => part_farther_out(episode, rise, pace)
    :shift(shift) => (episode.start(), Trouble.step(step_past_router(shift)))
  }

  Complaint { position, at, trouble, own_causes: episode.causes.filter(it => not is_providers(it)) }
}

fn part_farther_out(episode: Episode, rise: Rise, pace: Int) -> (Time, Trouble) {
  witnesses = rise.readings.filter(it => episode.criteria.points_farther_out(it))
  first = witnesses.first() else panic("Farther out has its witnesses")
  spans = spells_of(episode, pace).filter(it => it.cause == :farther_out).map(it => it.span)

  // An answer in a lull is still an answer, even if none of it can be placed past the router.
  met = witnesses + spans.flat_map(span => during(rise.readings, span))
  height = met.filter(it => it.rise is not none).map(it => it.past_router() else 0).max()
  lost = witnesses.count(it => it.rise is none)
  (first.at, :rise(height, spans.sum(span => span.length()), lost))
}

fn step_past_router(shift: Shift) -> Micros {
  at_router = shift.at_router else panic("a step has no cause unless the router was heard")
  if shift.after > shift.before { shift.size() - at_router } else { at_router - shift.size() }
}

pub fn Totals.of(complaints: [Complaint]) -> Totals {
  var totals = Totals {}
  for complaint in complaints {
    match complaint.trouble {
      :rise(_, length, lost) => {
        totals.length += length
        totals.lost += lost
      }
      :step(_) => totals.route_changes += 1
    }
  }

  totals
}
