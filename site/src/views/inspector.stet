// Explains the chosen episode, or sums up the whole recording while none is chosen.
import icons { Icon }
import ../explain
import ../gauging
import ../rules/causes { Cause, queue_cause }
import ../rules/episodes { Episode }
import ../rules/recording { Direction, during }
import ../rules/tally { Tally }
import ../selection
import ../session
import ../words

pub view Inspector() {
  <section class="panel inspector" aria-label="Explanation" tabindex="-1">
    <header>
      <h2>
        if selection.index is some(i) {
          "Episode {i + 1} of {session.findings.episodes.size}"
        } else {
          "What slowed it down"
        }
      </h2>
      <div class="buttons">
        if selection.index is not none {
          <button class="small ghost" on.click={selection.show_all()}>"Summary"</button>
        }
        <button
          class="icon small"
          aria-label="Previous episode"
          disabled={selection.previous is none}
          on.click={selection.choose(selection.previous)}
        >
          <Icon name={icons.chevron_left}/>
        </button>
        <button
          class="icon small"
          aria-label="Next episode"
          disabled={selection.next is none}
          on.click={selection.choose(selection.next)}
        >
          <Icon name={icons.chevron_right}/>
        </button>
      </div>
    </header>
    <div class="account" aria-live="polite">
      if selection.index is some(i) and session.findings.episodes.get(i) is some(episode) {
        <Account episode={episode}/>
      } else {
        <Summary/>
      }
    </div>
  </section>
}

view Account(episode: Episode) {
  beyond = Tally.of(during(session.survey.recording.beyond, episode.span))
  router = Tally.of(during(session.survey.recording.router, episode.span))

  <div>
    <h3>{explain.headline(episode)}</h3>
    <p class="muted when">
      if episode.is_shift() {
        "At {words.moment(episode.start())}. The figures are for the {words.duration(episode.span.length())} around it."
      } else {
        {words.period(episode.span)}
      }
    </p>
  </div>
  <ul class="reasons">
    for cause in episode.causes {
      <li class={cause.name}>
        <b>{cause.label}</b>
        <p>{explain.reason(episode, cause, session.survey)}</p>
        for direction in Direction.all {
          if cause == queue_cause(direction) and gauging.ramp_of(episode, direction) is not none {
            <button class="small" on.click={gauging.go_to_example(direction)}>
              "Zoom to the {direction.name} ramp"
            </button>
          }
        }
      </li>
    }
    if episode.causes.is_empty() {
      <li class="unexplained"><b>{explain.no_cause}</b><p>{explain.doubt(episode)}</p></li>
    }
  </ul>
  <dl class="facts">
    <dt>"Mean beyond the router"</dt><dd>{words.mean(beyond)}</dd>
    <dt>"Mean to the router"</dt><dd>{words.mean(router)}</dd>
    <dt>"Lost beyond the router"</dt><dd>{words.losses(beyond)}</dd>
    <dt>"Lost to the router"</dt><dd>{words.losses(router)}</dd>
  </dl>
}

view Summary() {
  <p class="muted">
    "Each rise above the gray floor is explained by where it appeared, and the traffic that came with it. Choose a cause to see its worst."
  </p>
  <div class="totals">
    for cause in Cause.all {
      <Total cause={cause} title={cause.label} class={cause.name}/>
    }
    if session.findings.episodes.any(episode => episode.causes.is_empty()) {
      <Total cause={none} title={explain.no_cause} class="unexplained"/>
    }
  </div>
  <dl class="facts">
    <dt>"Floor"</dt><dd>{floor_range()}</dd>
    <dt>"Episodes"</dt><dd>{session.findings.episodes.size.with_commas()}</dd>
    <dt>"Blips too brief to explain"</dt><dd>{session.findings.blips.with_commas()}</dd>
  </dl>
}

view Total(cause: Cause?, title: Str, ...button) {
  worst = session.findings.worst(cause)
  time = session.findings.time_under(cause)
  longest = max(time, Cause.all.map(it => session.findings.time_under(it)).max() else 0)
  <button class="plain total" disabled={worst is none} on.click={selection.choose(worst)} ...>
    <b><i class="swatch"></i>{title}</b>
    <span>{extent(cause)}</span>
    <i class="meter" style.width="{100 * time / max(longest, 1)}%"></i>
  </button>
}

fn extent(cause: Cause?) -> Text {
  time = session.findings.time_under(cause)
  steps = session.findings.episodes.count(it => it.is_shift() and it.is_filed_under(cause))
  var parts = List<Text>()
  if time > 0 { parts.push(words.duration(time)) }
  if steps > 0 { parts.push(steps.with_noun("floor step", "floor steps")) }
  if parts.is_empty() { "none" } else { parts.join(", ") }
}

fn floor_range() -> Text {
  levels = session.survey.floor.map(plateau => plateau.beyond)
  (some(lowest), some(highest)) = (levels.min(), levels.max()) else return "unknown"
  if lowest == highest {
    words.delay(lowest)
  } else {
    "{words.delay(lowest)} to {words.delay(highest)}"
  }
}
