// What the painted spells promise. It shares no code with the rules that it judges, apart from when
// a direction is busy, which has its own claims in survey.stet.
import ./causes { Cause, Criteria, Rise }
import ./episodes { Episode }
import ./reading { Reading }
import ./recording { Time }
import ./spells { Spell }

pub spec fn is_painted(spells: [Spell], cause: Cause, at: Time) -> Bool {
  any spell in spells {
    spell.cause == cause and spell.span.from <= at < spell.span.to
  }
}

// Whether no moment is painted twice for one cause, so that its times can be added up.
pub spec fn paint_once(spells: [Spell]) -> Bool {
  every later in 0..spells.size {
    every earlier in 0..later {
      spells[earlier].cause != spells[later].cause
        or spells[earlier].span.to <= spells[later].span.from
    }
  }
}

// Whether a probe was slow or lost, and the Wi-Fi was too or can't be vouched for, with too little
// left over to count.
pub spec fn is_local_trouble(reading: Reading, threshold: Int) -> Bool {
  match (reading.rise, reading.router_rise) {
    (some(far), some(near)) => far >= threshold and near >= threshold and far - near < threshold
    (some(far), none) => far >= threshold
    (none, some(near)) => near >= threshold
    (none, none) => true
  }
}

// Whether a threshold's worth of its rise is past the router, or it was lost with the router
// prompt.
pub spec fn is_far_trouble(reading: Reading, threshold: Int) -> Bool {
  near = reading.router_rise else return false
  if reading.rise is some(far) { far - near >= threshold } else { near < threshold }
}

pub spec fn is_idle(reading: Reading, criteria: Criteria) -> Bool {
  reading.upload is not none
    and reading.download is not none
    and not criteria.counts_as_busy(reading, :upload)
    and not criteria.counts_as_busy(reading, :download)
}

// Whether a probe of this time speaks for a cause.
pub spec fn is_witnessed(cause: Cause, at: Time, rise: Rise, criteria: Criteria) -> Bool {
  opaque
  if cause == :wireless {
    return any it in rise.router {
      it.at == at and (it.rise else criteria.threshold) >= criteria.threshold
    }
  }

  any it in rise.readings {
    it.at == at and is_far_trouble(it, criteria.threshold) and match cause {
      :upload_queue => criteria.counts_as_busy(it, :upload)
      :download_queue => criteria.counts_as_busy(it, :download)
      :farther_out => is_idle(it, criteria)
      :wireless | :route_change => false
    }
  }
}

pub spec fn may_paint(cause: Cause, reading: Reading, criteria: Criteria) -> Bool {
  opaque
  is_local = is_local_trouble(reading, criteria.threshold)
  is_blind = reading.rise is none or reading.router_rise is none
  match cause {
    :wireless | :route_change => true
    :upload_queue => not is_local or (is_blind and criteria.counts_as_busy(reading, :upload))
    :download_queue => not is_local or (is_blind and criteria.counts_as_busy(reading, :download))
    :farther_out => not is_local and is_idle(reading, criteria)
  }
}

// Whether a time is that of a probe at which the cause mustn't be painted.
pub spec fn is_barred(cause: Cause, at: Time, readings: [Reading], criteria: Criteria) -> Bool {
  any reading in readings { reading.at == at and not may_paint(cause, reading, criteria) }
}

// Whether no cause is painted over a probe that rules it out.
pub spec fn paint_fairly(spells: [Spell], readings: [Reading], criteria: Criteria) -> Bool {
  every spell in spells {
    every reading in readings {
      may_paint(spell.cause, reading, criteria) or not spell.span.has(reading.at)
    }
  }
}

// Whether each of an episode's labels is painted at every probe that speaks for it. The exception
// is a time that's shared with a probe which rules it out.
pub spec fn paint_labels_of(spells: [Spell], episode: Episode) -> Bool {
  :rise(rise) = episode.evidence else return true
  every cause in episode.causes {
    every at: Time {
      if is_witnessed(cause, at, rise, episode.criteria) {
        is_painted(spells, cause, at) or is_barred(cause, at, rise.readings, episode.criteria)
      }
    }
  }
}

// Whether a spell lies in an episode that has its cause for a label.
pub spec fn belongs_to(spell: Spell, episode: Episode) -> Bool {
  episode.causes.has(spell.cause)
    and episode.span.from <= spell.span.from
    and spell.span.to <= episode.span.to
}

pub spec fn time_painted(spells: [Spell], cause: Cause) -> Int {
  spells.filter(spell => spell.cause == cause).sum(spell => spell.span.to - spell.span.from)
}

// A cause's time in the summary is the number of milliseconds at which it's painted.
pub proof fn time_is_counted_once(spells: [Spell], cause: Cause, from: Int, to: Int) {
  require paint_once(spells)
    and every spell in spells { from <= spell.span.from and spell.span.to <= to }
  claim time_painted(spells, cause)
    == range_list(from, to).count(at => is_painted(spells, cause, at))

  last = spells.last() else return
  rest = spells[..spells.size - 1]
  time_is_counted_once(rest, cause, from, to)
  one_more_spell(rest, last, cause, from, to)
}

proof fn one_more_spell(spells: [Spell], last: Spell, cause: Cause, from: Int, to: Int) {
  require from <= last.span.from
  require every spell in spells { spell.cause != last.cause or spell.span.to <= last.span.from }
  decreases to - from
  claim range_list(from, to).count(at => is_painted(spells + [last], cause, at))
    == range_list(from, to).count(at => is_painted(spells, cause, at))
      + if last.cause == cause { max(0, min(to, last.span.to) - last.span.from) } else { 0 }

  if to > from { one_more_spell(spells, last, cause, from, to - 1) }
}

pub proof fn more_spells_show(earlier: [Spell], later: [Spell], episode: Episode) {
  claim if paint_labels_of(earlier, episode) or paint_labels_of(later, episode) {
    paint_labels_of(earlier + later, episode)
  }
}
