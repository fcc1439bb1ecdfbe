// The ramps that are in view, and the way to a good one.
import ./rules/causes { queue_cause }
import ./rules/episodes { Episode }
import ./rules/ramp { Ramp, find_ramp }
import ./rules/recording { Direction, Span, during, minute, usual_pace }
import ./selection
import ./session
import ./viewport

// In a wider view than this, it wouldn't be clear which ramp was meant.
pub const widest = 20 * minute

var preferred = Direction.upload

pub live is_close_enough = viewport.visible.length() <= widest
pub live ramps: List<Ramp> = if @is_close_enough { ramps_during(viewport.visible) } else { [] }
pub live shown: Ramp? = @ramps.max_by(it => it.direction == @preferred)

fn ramps_during(span: Span) -> List<Ramp> {
  Direction.all.filter_map(direction => ramp_during(span, direction))
}

fn ramp_during(span: Span, direction: Direction) -> Ramp? {
  find_ramp(
    during(session.survey.readings, span),
    session.survey.recording,
    direction,
    session.criteria,
  )
}

pub fn prefer(direction: Direction) { @preferred = direction }

pub data Example { episode: Int, climb: Span, is_clean: Bool, is_full: Bool, slope: Int }

// The chosen episode's ramp if it has one, or else the one that has least else going on.
pub fn best_example(direction: Direction) -> Example? {
  var examples = List<Example>()
  for i, episode in session.findings.episodes {
    found = ramp_of(episode, direction) else continue
    is_clean = episode.causes.size == 1
    examples.push(Example {
      episode: i,
      climb: found.climb,
      is_clean,
      is_full: found.is_full,
      slope: found.line.slope,
    })
  }

  examples.max_by(it => (selection.index == it.episode, it.is_clean, it.is_full, it.slope))
}

// A ramp's foot is under the threshold, so it comes a little before its episode.
pub fn ramp_of(episode: Episode, direction: Direction) -> Ramp? {
  if not episode.causes.has(queue_cause(direction)) { return none }
  from = episode.span.from - 10 * usual_pace(session.survey.readings)
  found = try ramp_during(Span { ..episode.span, from }, direction)
  if surroundings(found.climb).length() <= widest / 2 { found } else { none }
}

// Enough has to follow a climb to show whether it leveled off.
fn surroundings(climb: Span) -> Span {
  pace = usual_pace(session.survey.readings)
  Span { from: climb.from - 2 * pace, to: climb.to + climb.length() / 2 + 4 * pace }
}

pub fn go_to_example(direction: Direction) {
  example = best_example(direction) else return
  prefer(direction)
  selection.choose(example.episode)
  viewport.show(surroundings(example.climb))
}
