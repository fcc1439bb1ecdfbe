// All of a recording's episodes and spells, and what they add up to.
import ./causes { Cause, Criteria }
import ./episodes { Episode }
import ./fair_episodes { is_judged_from }
import ./fair_spells {
  belongs_to, more_spells_show, paint_fairly, paint_labels_of, paint_once, time_painted,
}
import ./floor { Plateau }
import ./reading { Reading }
import ./recording { Recording, is_in_order, usual_pace }
import ./rises { is_blip, rise_during, troubled_spans }
import ./shifts { steps_in }
import ./spells { Spell, spells_of }
import ./traffic { Traffic }

pub type Findings {
  pub readonly episodes: List<Episode>,
  pub readonly spells: List<Spell>,
  pub readonly blips: Int,
}
  claim paint_once(@spells)
  claim every spell in @spells {
    any episode in @episodes { belongs_to(spell, episode) }
  }
  claim every episode in @episodes { paint_labels_of(@spells, episode) }

pub fn Findings.new(
  recording: Recording,
  traffic: Traffic,
  floor: [Plateau],
  readings: [Reading],
  criteria: Criteria,
) -> Findings {
  proved require is_in_order(readings)
  claim paint_fairly(result.spells, readings, criteria)
  claim every episode in result.episodes {
    is_judged_from(episode, recording, floor, readings, criteria)
  }

  pace = usual_pace(recording.beyond)
  spans = troubled_spans(recording, floor, readings, criteria)
  var episodes = List<Episode>(), spells = List<Spell>(), blips = 0
  for done, span in spans {
    invariant every spell in spells { done > 0 and spell.span.to <= spans[done - 1].to }
    invariant every episode in episodes { paint_labels_of(spells, episode) }
    invariant every episode in episodes {
      is_judged_from(episode, recording, floor, readings, criteria)
    }

    rise = rise_during(span, recording, floor, readings)
    if is_blip(rise, criteria) {
      blips += 1
    } else {
      episode = Episode(span, :rise(rise), criteria)
      added = spells_of(episode, pace)
      prove every it in episodes + [episode] { paint_labels_of(spells + added, it) } by {
        more_spells_show(spells, added, it)
      }

      spells.append(added)
      episodes.push(episode)
    }
  }

  episodes.append(steps_in(floor, recording.router, traffic, criteria))
  episodes.sort_by(episode => episode.start())
  Findings { episodes, spells, blips }
}

// How long a cause was at work, or for none, how long the unexplained rises lasted.
pub fn Findings.time_under(self, heading: Cause?) -> Int {
  claim if heading is some(cause) { result == time_painted(@spells, cause) }

  if heading is none {
    return @episodes
      .filter(it => it.causes.is_empty() and not it.is_shift())
      .sum(it => it.span.length())
  }

  @spells.filter(spell => spell.cause == heading).sum(spell => spell.span.length())
}

// The position of the highest episode that's filed under a heading.
pub fn Findings.worst(self, heading: Cause?) -> Int? {
  positions =
    List.filled_by(@episodes.size, i => i).filter(i => @episodes[i].is_filed_under(heading))
  positions.max_by(i => @episodes[i].height() else 0)
}
