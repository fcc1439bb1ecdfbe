// The charts that are stacked in the timeline, all over the same stretch of time.
import ../chart/frame { Frame, percent_at, round_top, tick_step, time_ticks }
import ../chart/paths
import ../chart/stripes { patches, stripes }
import ../chart/trace { Trace, middle_of, trace_probes, trace_rates }
import ../rules/causes { Cause, queue_cause }
import ../rules/quantiles { steady_peak }
import ../rules/recording { Direction, Probe, Time, day, during, minute, usual_pace }
import ../rules/tally { Tally }
import ../session
import ../viewport
import ../words

fn visible_trace(probes: [Probe]) -> Trace {
  trace_probes(probes, viewport.visible, usual_pace(probes))
}

fn visible_rates(direction: Direction) -> Trace {
  rates = session.survey.recording.rates(direction)
  trace_rates(rates, viewport.visible, usual_pace(rates))
}

live lit_times = Direction.all
  .filter_map(direction => {
    speed = try viewport.lit_speed(direction)
    pace = usual_pace(session.survey.recording.rates(direction))
    paths.times_reaching(speed, visible_rates(direction), viewport.visible, pace)
  })
  .join("")

pub view DelayLanes() {
  live beyond = visible_trace(session.survey.recording.beyond)
  live router = visible_trace(session.survey.recording.router)

  live beyond_tally = Tally.of(during(session.survey.recording.beyond, viewport.visible))
  live router_tally = Tally.of(during(session.survey.recording.router, viewport.visible))
  live painted = patches(session.findings.spells, viewport.visible)

  // The router's lane is half as tall, so a millisecond is the same height in both.
  live scale = Frame {
    span: viewport.visible,
    top: round_top(max(@beyond.reach(), 2 * @router.reach())),
  }

  live router_scale = Frame { ..@scale, top: @scale.top / 2 }

  <Lane title="Beyond the router" counted={@beyond_tally} unit="ms" top={@scale.top} class="beyond">
    <path class="spread" d={paths.spread(@beyond, @scale)}/>
    <clipPath id="under-delay"><path d={paths.area_under_mean(@beyond, @scale)}/></clipPath>
    <g clip-path="url(#under-delay)">
      <rect class="unexplained paint" width="1000" height="100"/>
      for cause in Cause.all {
        <path class="paint {cause.name}" d={stripes(@painted, cause)}/>
      }
    </g>
    <path class="floor" d={paths.area_under_floor(session.survey.floor, @scale)}/>
    <ProbeLines probes={@beyond} scale={@scale}/>
  </Lane>
  <LossLane probes={@beyond} counted={@beyond_tally} class="beyond"/>
  <Lane
    title="To the router"
    counted={@router_tally}
    unit="ms"
    top={@router_scale.top}
    class="router wireless"
  >
    <path class="spread" d={paths.spread(@router, @router_scale)}/>
    <path class="paint" d={paths.area_under_mean(@router, @router_scale)}/>
    <ProbeLines probes={@router} scale={@router_scale}/>
  </Lane>
  <LossLane probes={@router} counted={@router_tally} class="router"/>
}

view ProbeLines(probes: Trace, scale: Frame) {
  <path class="mean" d={paths.mean_line(probes, scale)}/>
  <path class="dots" d={paths.mean_dots(probes, scale)}/>
}

view LossLane(probes: Trace, counted: Tally, ...div) {
  <div class="lane losses" ...>
    <span class="lane-title">"{words.losses(counted)} lost"</span>
    <svg class="plot" viewBox="0 0 1000 100" preserveAspectRatio="none" aria-hidden="true">
      <path class="loss" d={paths.uprights(probes.losses.map(middle_of))}/>
    </svg>
  </div>
}

pub view TrafficLane(direction: Direction) {
  live speeds = visible_rates(direction)

  // The scale doesn't shrink to fit the view, so that a trickle never looks like a full line.
  live top_speed =
    steady_peak(session.survey.recording.rates(direction).map(rate => Int(rate.speed))) else 0
  live limit = session.criteria.capacities.get(direction).limit
  live scale = Frame {
    span: viewport.visible,
    top: round_top(max(max(@top_speed, @speeds.reach()), @limit else 0)),
  }

  <Lane
    title={direction.label}
    unit="Mbit/s"
    top={@scale.top}
    line_key={@limit.map(speed => "Queue fills at {words.speed(speed)}")}
    class="traffic {queue_cause(direction).name}"
  >
    <path class="paint" d={paths.area_under_mean(@speeds, @scale)}/>
    <path class="spread" d={paths.spread(@speeds, @scale)}/>
    <path class="mean" d={paths.mean_line(@speeds, @scale)}/>
    if @limit is some(limit) {
      <path class="guide" d="M{paths.point(0.0, @scale.y(limit))}H1000"/>
    }
  </Lane>
}

view Lane(
  title: Str,
  unit: Str,
  top: Int,
  counted: Tally? = none,
  line_key: Text? = none,
  children: view(),
  ...div,
) {
  <div class="lane" ...>
    <span class="lane-title">
      {title}
      if counted?.mean() is some(mean) { <small>"mean {words.delay(mean)}"</small> }
    </span>
    <div class="plot ruled">
      <svg
        viewBox="0 0 1000 100"
        preserveAspectRatio="none"
        role="img"
        aria-label="{title}, over time"
      >
        <path class="lit" d={@lit_times}/>
        children()
      </svg>
      <span class="level top">"{words.thousandths(top)} {unit}"</span>
      <span class="level half">{words.thousandths(top / 2)}</span>
      if line_key is some(text) { <span class="level key">{text}</span> }
    </div>
  </div>
}

pub view TimeAxis() {
  step = tick_step(viewport.visible)

  <div class="lane" aria-hidden="true">
    <div class="plot axis">
      for at in time_ticks(viewport.visible) {
        <span style.left="{percent_at(viewport.visible, at)}%">{tick_label(at, step)}</span>
      }
    </div>
  </div>
}

fn tick_label(at: Time, step: Int) -> Text {
  if step >= day { return "Day {at / day + 1}" }
  if step < minute { words.time_of_day(at) } else { words.hours_and_minutes(at) }
}
