// A thin lane for each cause, with a bar for each episode that it fits.
import ../chart/frame { Frame, height, percent_at, percent_wide }
import ../chart/paths { box }
import ../explain
import ../rules/causes { Cause }
import ../rules/episodes { Episode }
import ../selection
import ../session
import ../viewport
import ../words

pub view CauseLanes() {
  <div class="cause-lanes">
    for cause in Cause.all {
      <CauseLane cause={cause} title={cause.label} class={cause.name}/>
    }
    if session.findings.episodes.any(episode => episode.causes.is_empty()) {
      <CauseLane cause={none} title={explain.no_cause} class="unexplained"/>
    }
  </div>
}

// An episode's bar is pale, and is filled in where the cause was at work.
view CauseLane(cause: Cause?, title: Str, ...div) {
  <div class="lane" ...>
    <span class="lane-title"><i class="swatch"></i>{title}</span>
    <div class="plot">
      <svg viewBox="0 0 1000 100" preserveAspectRatio="none" aria-hidden="true">
        <path class="paint" d={spell_boxes(cause)}/>
      </svg>
      for i, episode in session.findings.episodes key i {
        if episode.is_filed_under(cause) and is_in_view(episode) {
          <button
            class="plain bar"
            class.step={episode.is_shift()}
            aria-label="{title} at {words.moment(episode.start())}"
            aria-pressed={selection.index == i}
            style.left="{percent_at(viewport.visible, episode.start())}%"
            style.width="{if episode.is_shift() { 0.0 } else { percent_wide(viewport.visible, episode.span) }}%"
            on.click={selection.choose(i)}
          ></button>
        }
      }
    </div>
  </div>
}

fn is_in_view(episode: Episode) -> Bool {
  if episode.is_shift() {
    viewport.visible.has(episode.start())
  } else {
    viewport.visible.overlaps(episode.span)
  }
}

fn spell_boxes(cause: Cause?) -> Text {
  scale = Frame { span: viewport.visible, top: 1 }
  shown = session.findings.spells.filter(it => it.cause == cause and it.span.overlaps(scale.span))
  shown.map(spell => box(scale.x(spell.span.from), scale.x(spell.span.to), 0.0, height)).join("")
}
