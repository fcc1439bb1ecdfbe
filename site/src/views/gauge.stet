// Shows the measurement of the ramp that's in view.
import icons { Icon }
import ../chart/frame { Frame, round_top }
import ../chart/paths
import ../gauging
import ../rules/causes { queue_cause }
import ../rules/ramp { Ramp }
import ../rules/recording { Direction }
import ../session
import ../words

pub view Gauge() {
  <section class="panel gauge" aria-label="Queue gauge" tabindex="-1">
    <header>
      <h2>
        if gauging.shown is some(measured) {
          {queue_cause(measured.direction).label}
        } else {
          "Queue gauge"
        }
      </h2>
      if gauging.ramps.size > 1 {
        <div class="buttons segmented" role="group" aria-label="Which queue">
          for direction in Direction.all {
            <button
              class="small"
              aria-pressed={gauging.shown?.direction == direction}
              on.click={gauging.prefer(direction)}
            >
              {direction.label}
            </button>
          }
        </div>
      }
    </header>
    if gauging.shown is some(measured) { <Measurement measured={measured}/> } else { <Invitation/> }
  </section>
}

view Invitation() {
  live directions = Direction.all.filter(direction => gauging.best_example(direction) is not none)

  <div class="invitation">
    <Icon name={icons.trending_up}/>
    <p class="muted">
      if @directions.is_empty() {
        "This recording has no ramp to measure."
      } else if gauging.is_close_enough {
        "No queue fills in this view."
      } else {
        "Zoom in on a ramp, to {words.duration(gauging.widest)} or less, to see how fast its queue filled and how much it held."
      }
    </p>
    for direction in @directions {
      <button class={queue_cause(direction).name} on.click={gauging.go_to_example(direction)}>
        <i class="swatch"></i>"Measure the {direction.name} queue"
      </button>
    }
  </div>
}

view Measurement(measured: Ramp) {
  others = other_causes(measured)

  <dl class="measures">
    <div>
      <dt>
        if measured.is_full { "Holds about" } else { "Holds at least" }
      </dt>
      <dd>{words.bytes(measured.bytes())}</dd>
      <dd>"{words.delay(measured.depth)} × {words.speed(measured.speed)}"</dd>
    </div>
    <div>
      <dt>
        if measured.is_sudden { "Filled at over" } else { "Filled at" }
      </dt>
      <dd>"{words.delay(measured.line.slope)}/s"</dd>
      <dd>"{words.bytes(measured.bytes_per_second())} a second"</dd>
    </div>
  </dl>
  <RampChart measured={measured}/>
  if not others.is_empty() {
    <p class="hint caveat">
      "This episode also fits {others.join(" and ")}, so these figures are rough."
    </p>
  }
}

fn other_causes(measured: Ramp) -> List<Text> {
  episode = session.findings.episodes.last_where(
    it => not it.is_shift() and it.span.overlaps(measured.climb)
  ) else return []
  episode.causes
    .filter(cause => cause != queue_cause(measured.direction))
    .map(cause => "“{cause.label}”")
}

view RampChart(measured: Ramp) {
  scale = Frame { span: measured.span(), top: round_top(measured.depth + measured.depth / 8) }
  points = measured.soundings.map(it => paths.point(scale.x(it.at), scale.y(it.delay)))

  <div class="plot ruled {queue_cause(measured.direction).name}">
    <svg
      viewBox="0 0 1000 100"
      preserveAspectRatio="none"
      role="img"
      aria-label="The ramp, and the line that fits it"
    >
      <path class="guide" d="M{paths.point(0.0, scale.y(measured.depth))}H1000"/>
      <path class="fit" d={paths.fitted_line(measured, scale)}/>
      <path class="dots" d={paths.dots(points)}/>
    </svg>
    <span class="level top">"{words.thousandths(scale.top)} ms past the router"</span>
    <span class="level key">"Peak {words.delay(measured.depth)}"</span>
  </div>
  <div class="axis ends">
    <span>{words.time_of_day(scale.span.from)}</span><span>{words.time_of_day(scale.span.to)}</span>
  </div>
}
