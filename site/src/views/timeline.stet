// Delay and traffic over time, with the controls for moving through it.
import icons { Icon }
import ../chart/frame { percent_at, percent_wide }
import ../chart/stripes { patches, stripes }
import ../chart/zoom { time_at }
import ../rules/causes { Cause }
import ../selection
import ../session
import ../viewport
import ../words
import ./cause_lanes { CauseLanes }
import ./lanes { DelayLanes, TimeAxis, TrafficLane }
import ./surface { Surface }

pub view Timeline() {
  <section class="panel timeline" id="timeline" aria-label="Timeline">
    <header>
      <h2 class="period">{words.period(viewport.visible)}</h2>
      <span class="muted hint">"Scroll or pinch to zoom, and drag to move."</span>
      <ZoomButtons/>
    </header>
    <CauseLanes/>
    <div class="lanes">
      <DelayLanes/>
      <TrafficLane direction={:upload}/>
      <TrafficLane direction={:download}/>
      <Surface/>
    </div>
    <TimeAxis/>
    <Overview/>
  </section>
}

view ZoomButtons() {
  <div class="buttons">
    <button
      class="icon small ghost"
      aria-label="Zoom in"
      disabled={not viewport.can_zoom_in}
      on.click={viewport.magnify(2.0)}
    >
      <Icon name={icons.zoom_in}/>
    </button>
    <button
      class="icon small ghost"
      aria-label="Zoom out"
      disabled={not viewport.can_zoom_out}
      on.click={viewport.magnify(0.5)}
    >
      <Icon name={icons.zoom_out}/>
    </button>
    <button class="small" disabled={not viewport.can_zoom_out} on.click={selection.show_all()}>
      "Show all"
    </button>
  </div>
}

// The whole recording in miniature, with a frame around the part that's in view.
view Overview() {
  var is_held = false
  live painted = patches(session.findings.spells, session.survey.span)

  fn go_to(event: PointerEvent) {
    viewport.center_on(time_at(session.survey.span, event.x / event.width))
  }

  <div class="lane" aria-hidden="true">
    <span class="lane-title muted">"Whole recording"</span>
    <div
      class="plot overview"
      on.pointerdown={
        @is_held = event.button == 0
        if @is_held { go_to(event) }
      }
      on.pointermove={if @is_held { go_to(event) }}
      on.pointerup={@is_held = false}
      on.pointercancel={@is_held = false}
    >
      <svg viewBox="0 0 1000 100" preserveAspectRatio="none">
        for cause in Cause.all {
          <path class="paint {cause.name}" d={stripes(@painted, cause, stripe_count: 4)}/>
        }
      </svg>
      <div
        class="window"
        style.left="{percent_at(session.survey.span, viewport.visible.from)}%"
        style.width="{percent_wide(session.survey.span, viewport.visible)}%"
      ></div>
    </div>
  </div>
}
