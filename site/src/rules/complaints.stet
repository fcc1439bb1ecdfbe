// What the provider can be told. An episode's own figures also hold whatever the Wi-Fi or a full
// queue added, so a complaint has just the part that was farther out.
import ./causes { Cause, Criteria, Rise, Shift }
import ./episodes { Episode }
import ./fair_spells { is_far_trouble, is_idle, paint_fairly, time_painted }
import ./losses { provider_answered }
import ./reading { Reading }
import ./recording { Micros, Time, is_in_order }
import ./spells { Spell, spells_of }

part proofs/complaints

// What a rise did. If it only lost probes, it dropped some between answers, or answered none.
pub type Harm = added(Micros) | dropped | unanswered

// A step is negative if the floor fell.
pub type Trouble = rise(harm: Harm, length: Int, lost: Int) | step(Micros)

// `position` is its episode's, and `own_causes` are that episode's other labels.
pub data Complaint { position: Int, at: Time, trouble: Trouble, own_causes: List<Cause> }

pub data Totals { length: Int = 0, lost: Int = 0, route_changes: Int = 0 }

fn is_providers(cause: Cause) -> Bool { cause is :farther_out | :route_change }

pub fn concerns_provider(episode: Episode) -> Bool {
  claim result == (episode.causes.has(:farther_out) or episode.causes.has(:route_change))

  episode.causes.any(is_providers)
}

// `pace` is the usual time between probes beyond the router.
pub fn complaints_about(episodes: [Episode], pace: Int) -> List<Complaint> {
  require pace > 0

  // Each episode with one of the provider's labels has exactly one, and no other episode has any.
  claim every i, episode in episodes {
    result.count(it => it.position == i) == Int(concerns_provider(episode))
  }

  claim every it in result {
    0 <= it.position < episodes.size and is_fair_to_provider(it, episodes[it.position], pace)
  }

  claim every i in 1..result.size { result[i - 1].at <= result[i].at }

  var complaints = List<Complaint>()
  for position, episode in episodes {
    invariant every it in complaints { it.position < position }
    invariant every i in 0..position {
      complaints.count(it => it.position == i) == Int(concerns_provider(episodes[i]))
    }

    if concerns_provider(episode) { complaints.push(complaint_about(episode, position, pace)) }
  }

  // The provider's part of a rise can begin after a step that came later than the rise did.
  complaints.sort_by(it => it.at)
  complaints
}

fn complaint_about(episode: Episode, position: Int, pace: Int) -> Complaint {
  proved require pace > 0
  claim result.position == position and is_fair_to_provider(result, episode, pace)

  (at, trouble) = match episode.evidence {
    :rise(rise) => part_farther_out(rise, episode.criteria, spells_of(episode, pace))
    :shift(shift) => (episode.start(), Trouble.step(providers_step(shift)))
  }

  Complaint { position, at, trouble, own_causes: episode.causes.filter(it => not is_providers(it)) }
}

fn part_farther_out(rise: Rise, criteria: Criteria, spells: [Spell]) -> (Time, Trouble) {
  proved require is_in_order(rise.readings) and paint_fairly(spells, rise.readings, criteria)
  claim is_providers_rise(result.0, result.1, rise.readings, criteria, spells)

  witnesses = witnesses_among(rise.readings, criteria)
  first = witnesses.first() else panic("Farther out has its witnesses")
  painted = spells.filter(it => it.cause == :farther_out)
  harm = match most_past_router(witnesses) {
    some(height) => Harm.added(height)
    none if painted.any(it => provider_answered(it.span, rise.readings, criteria)) => :dropped
    none => :unanswered
  }

  prove is_first_witness(first.at, rise.readings, criteria)
  lost = witnesses.count(it => it.rise is none)
  prove lost == rise.readings.count(it => it.rise is none and is_witness(it, criteria))
  length = painted.sum(it => it.span.length())
  prove length == time_painted(spells, :farther_out)
  (first.at, :rise(harm, length, lost))
}

fn witnesses_among(readings: [Reading], criteria: Criteria) -> List<Reading> {
  claim identical(result, readings.filter(it => is_witness(it, criteria)))

  readings.filter(it => criteria.points_farther_out(it))
}

// It's none if nothing came back. An answer that the router can't vouch for has nothing placed.
fn most_past_router(readings: [Reading]) -> Micros? {
  claim (result is none) == every it in readings { it.rise is none }
  claim if result is some(most) {
    every it in readings {
      if it.rise is some(far) and it.router_rise is some(near) { far - near <= most }
    }
      and (most == 0 or any it in readings {
        it.rise is some(far) and it.router_rise is some(near) and most == far - near
      })
  }

  readings.filter(it => it.rise is not none).map(it => it.past_router() else 0).max()
}

// It's negative if the floor fell.
fn providers_step(shift: Shift) -> Micros {
  past = shift.past_router() else panic("a step has no cause unless the router was heard")
  if shift.after > shift.before { past } else { -past }
}

pub fn Totals.of(complaints: [Complaint]) -> Totals {
  claim result.length
    == complaints.sum(it => if it.trouble is :rise(_, length, _) { length } else { 0 })
  claim result.lost == complaints.sum(it => if it.trouble is :rise(_, _, lost) { lost } else { 0 })
  claim result.route_changes == complaints.count(it => it.trouble is :step(_))

  var totals = Totals {}
  for complaint in complaints {
    match complaint.trouble {
      :rise(_, length, lost) => {
        totals.length += length
        totals.lost += lost
      }
      :step(_) => totals.route_changes += 1
    }
  }

  totals
}
