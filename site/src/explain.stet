// Puts an episode's evidence into sentences.
import ./rules/causes { Cause, Criteria, Rise, Shift, witness_times }
import ./rules/episodes { Episode }
import ./rules/recording { Direction }
import ./rules/survey { Survey }
import ./words

pub const no_cause = "Can't tell"

pub fn labels(episode: Episode) -> List<Text> {
  if episode.causes.is_empty() { [no_cause] } else { episode.causes.map(cause => "{cause.label}") }
}

pub fn headline(episode: Episode) -> Text {
  if episode.evidence is :shift(shift) {
    verb = if shift.after > shift.before { "rose" } else { "fell" }
    return "The floor {verb} from {words.delay(shift.before)} to {words.delay(shift.after)}"
  }

  length = words.duration(episode.span.length())
  height = episode.height() else return "Nothing came back from beyond the router for {length}"
  "Up to {words.delay(height)} above the floor, for {length}"
}

pub fn reason(episode: Episode, cause: Cause, survey: Survey) -> Text {
  match episode.evidence {
    :rise(rise) => reason_for_rise(rise, cause, episode, survey)
    :shift(shift) => reason_for_shift(shift, cause)
  }
}

fn reason_for_rise(rise: Rise, cause: Cause, episode: Episode, survey: Survey) -> Text {
  count = witness_times(cause, rise, episode.criteria).size.with_commas()
  past = "{count} probes were held up or lost past the router"
  match cause {
    :wireless => "{count} probes were slow or lost on the way to the router itself. That part isn't the provider's."
    :upload_queue => "{past}, while the upload ran at up to {top_speed(rise, :upload)}."
    :download_queue => "{past}, while the download ran at up to {top_speed(rise, :download)}."
    :farther_out if survey.follows_a_transfer(episode) =>
      "{past}. Delay came or went with a transfer, so if that filled the line, it was a queue."
    :farther_out | :route_change =>
      "{past}, while this home's traffic was too light to fill a queue."
  }
}

fn top_speed(rise: Rise, direction: Direction) -> Text {
  words.speed(
    rise.readings.filter_map(it => it.load(direction)).max() else panic("a queue has traffic")
  )
}

fn reason_for_shift(shift: Shift, cause: Cause) -> Text {
  (some(at_router), some(past)) = (shift.at_router, shift.past_router())
    else panic("a step has no cause unless the router was heard")
  if cause == :wireless {
    return "The delay to the router moved with it, by {words.delay(at_router)}, as when a laptop changes rooms."
  }

  "{words.delay(past)} of the step appeared past the router, and it lasted, as when the provider takes a new path."
}

// Why no cause could be named.
pub fn doubt(episode: Episode) -> Text {
  match episode.evidence {
    :rise(rise) => doubt_about_rise(rise, episode.criteria)
    :shift(shift) => doubts_about_shift(shift).join(" ")
  }
}

fn doubts_about_shift(shift: Shift) -> List<Text> {
  var doubts = List<Text>()
  if not shift.has_traffic {
    doubts.push(
      "The traffic wasn't recorded throughout. It's missing for half or more of the five minutes on the higher side, so a full queue can't be told from a new route."
    )
  }

  if shift.at_router is none {
    doubts.push(
      "The router wasn't heard on both sides of the step, so the Wi-Fi can't be ruled in or out."
    )
  } else if not shift.is_past_router() {
    doubts.push(
      "The router's own probes were scattered by {words.delay(shift.scatter)}, so the step may be the Wi-Fi's."
    )
  }

  doubts
}

fn doubt_about_rise(rise: Rise, criteria: Criteria) -> Text {
  troubled = rise.readings.filter(reading => criteria.is_troubled(reading.rise))
  is_blind = troubled.all(reading => reading.router_rise is none)
    or troubled.any(reading => reading.router_rise is none and not reading.is_under_spike)
  if is_blind {
    "Probes to the router were missing or lost, so the Wi-Fi can't be ruled in or out."
  } else if troubled.any(reading => reading.upload is none or reading.download is none) {
    "The traffic wasn't recorded, so a full queue can't be told from trouble farther out."
  } else {
    "The trouble was too slight or too scattered to place on either side of the router."
  }
}
