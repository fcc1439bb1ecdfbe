// What a complaint may put down to the provider.
part of complaints

// Whether it has the provider's part of an episode and no more, and names the episode's other
// labels.
spec fn is_fair_to_provider(complaint: Complaint, episode: Episode, pace: Int) -> Bool {
  every cause: Cause {
    complaint.own_causes.has(cause)
      == (episode.causes.has(cause) and cause is :wireless | :upload_queue | :download_queue)
  }
    and match (complaint.trouble, episode.evidence) {
      (trouble, :rise(rise)) => if spells_of(episode, pace) returns spells {
        is_providers_rise(complaint.at, trouble, rise.readings, episode.criteria, spells)
      }
      (:step(size), :shift(shift)) =>
        complaint.at == episode.start() and is_providers_step(size, shift)
      else => false
    }
}

spec fn is_providers_rise(
  at: Time,
  trouble: Trouble,
  readings: [Reading],
  criteria: Criteria,
  spells: [Spell],
) -> Bool {
  :rise(harm, length, lost) = trouble else return false
  is_first_witness(at, readings, criteria)
    and is_providers_harm(harm, readings, criteria, spells)
    and length == time_painted(spells, :farther_out)
    and lost == readings.count(it => it.rise is none and is_witness(it, criteria))
}

// Whether a probe met trouble that neither the router nor this home's traffic accounts for.
pub spec fn is_witness(reading: Reading, criteria: Criteria) -> Bool {
  is_far_trouble(reading, criteria.threshold) and is_idle(reading, criteria)
}

spec fn is_first_witness(at: Time, readings: [Reading], criteria: Criteria) -> Bool {
  any it in readings { it.at == at and is_witness(it, criteria) }
    and every it in readings { it.at >= at or not is_witness(it, criteria) }
}

// Any delay that's blamed is the least rise or more, and is what a witness met with the router's
// part taken off. No witness met more. If none came back, the rest depends on whether anything did.
spec fn is_providers_harm(
  harm: Harm,
  readings: [Reading],
  criteria: Criteria,
  spells: [Spell],
) -> Bool {
  if harm is :added(most) {
    return most >= criteria.threshold
      and any it in readings {
        is_witness(it, criteria)
          and it.rise is some(far)
          and it.router_rise is some(near)
          and most == far - near
      }
      and every it in readings {
        if is_witness(it, criteria) and it.rise is some(far) and it.router_rise is some(near) {
          far - near <= most
        }
      }
  }

  every it in readings { it.rise is none or not is_witness(it, criteria) }
    and (harm is :dropped) == any spell in spells {
      spell.cause == :farther_out
        and is_answered_between_witnesses(readings.filter(it => spell.span.has(it.at)), criteria)
    }
}

pub spec fn is_answered_between_witnesses(readings: [Reading], criteria: Criteria) -> Bool {
  opaque
  any i, it in readings {
    it.rise is not none
      and any earlier in 0..=i { is_witness(readings[earlier], criteria) }
      and any later in i..readings.size { is_witness(readings[later], criteria) }
  }
}

// With the router's own step, it makes up the floor's.
spec fn is_providers_step(size: Micros, shift: Shift) -> Bool {
  near = shift.at_router else return false
  shift.after - shift.before == if shift.after > shift.before { size + near } else { size - near }
}
