// Delay against speed, linked both ways with the timeline.
import ../chart/paths
import ../chart/scatter { Axes, cloud, point_near }
import ../rules/causes { queue_cause }
import ../rules/knee { Curve, Point }
import ../rules/recording { Direction, Span, during, nearest, second, usual_pace }
import ../selection
import ../session
import ../viewport
import ../words

// The arrow keys cross the plot in this many steps.
const key_steps = 40

fn visit(point: Point?) {
  at = point?.at else return
  selection.clear()
  viewport.show(Span { from: at - 30 * second, to: at + 30 * second })
}

pub view KneePlot(direction: Direction, curve: Curve) {
  live axes = Axes(curve)
  live every_dot = cloud(curve.points, @axes)
  live dots_in_view = cloud(during(curve.points, viewport.visible), @axes)
  live slowest_fill =
    session.survey.fills(direction, session.criteria.threshold).map(it => it.speed).min()
  live heading = heading_for(direction, curve, @slowest_fill, session.survey.had_no_load(direction))

  fn nudge(steps: Int) {
    speed = (viewport.lit_speed(direction) else 0) + steps * @axes.top_speed / key_steps
    viewport.light_up(direction, speed.clamp(0, @axes.top_speed))
  }

  // It goes to the worst delay among the speeds that are lit.
  fn visit_lit() {
    speed = viewport.lit_speed(direction) else return
    visit(curve.points.filter(it => it.speed >= speed).max_by(it => it.delay))
  }

  <section class="panel knee {queue_cause(direction).name}">
    <header><h2>{@heading}</h2></header>
    <div
      class="plot ruled margined"
      tabindex="0"
      role="slider"
      aria-label="{direction.label} speed to light up. Enter goes to the worst delay from there up."
      aria-valuemax={@axes.top_speed}
      aria-valuenow={viewport.lit_speed(direction) else 0}
      aria-valuetext={words.speed(viewport.lit_speed(direction) else 0)}
      on.pointermove={viewport.light_up(direction, @axes.speed_at(event.x / event.width))}
      on.pointerleave={viewport.put_out_light()}
      on.click={visit(
        point_near(curve.points, @axes, event.x / event.width, event.y / event.height)
      )}
      on.keydown.left.prevent={nudge(-1)}
      on.keydown.right.prevent={nudge(1)}
      on.keydown.enter={visit_lit()}
      on.blur={viewport.put_out_light()}
    >
      <svg
        viewBox="0 0 1000 100"
        preserveAspectRatio="none"
        role="img"
        aria-label="Delay against {direction.name} speed"
      >
        if curve.knee is some(knee) {
          <path class="spread" d={paths.box(@axes.x(knee.speed), 1000.0, 0.0, 100.0)}/>
          <path class="guide" d={paths.uprights([@axes.x(knee.speed)])}/>
        }
        if viewport.lit_speed(direction) is some(speed) {
          <path class="lit" d={paths.box(@axes.x(speed), 1000.0, 0.0, 100.0)}/>
        }
        <path class="dots elsewhere" d={@every_dot}/>
        <path class="dots in-view" d={@dots_in_view}/>
        <path
          class="median"
          d={paths.line(curve.bands.map(band => @axes.place(band.speed, band.delay)))}
        />
        <path class="pointed" d={pointed_dot(curve, @axes)}/>
      </svg>
      <span class="level caption">"ms past the router (square-root scale)"</span>
      <span class="level top">{words.thousandths(@axes.top_delay)}</span>
      <span class="level half">{words.thousandths(@axes.top_delay / 4)}</span>
    </div>
    <div class="plot axis" aria-hidden="true">
      for quarter in 0..4 {
        <span style.left="{25 * quarter}%">{words.thousandths(@axes.top_speed * quarter / 4)}</span>
      }
      <span class="unit">"Mbit/s"</span>
    </div>
    <p class="hint muted">
      if viewport.lit_speed(direction) is some(speed) {
        "Times at {words.speed(speed)} or more are lit above. Click a dot to go there."
      } else {
        "Colored dots are the probes in view. The line is the median of them all."
      }
    </p>
  </section>
}

fn heading_for(direction: Direction, curve: Curve, slowest_fill: Int?, had_no_load: Bool) -> Text {
  // The curve's medians can be flat at a speed that filled the queue, if others there stayed fast.
  if slowest_fill is some(speed) and speed <= (curve.knee?.flat_at else speed) {
    return "{direction.label} delay climbed during a transfer at {words.speed(speed)}"
  }

  if curve.knee is some(knee) {
    // If the speeds just under the knee were never tried, it could be anywhere among them.
    if knee.flat_at * 10 < knee.speed * 8 {
      return "{direction.label} delay starts climbing between {words.speed(knee.flat_at)} and {words.speed(knee.speed)}"
    }

    return "{direction.label} delay starts climbing at {words.speed(knee.speed)}"
  }

  if had_no_load { return "{direction.label} had no load" }
  fastest = curve.bands.last() else return "Too little was recorded to plot the {direction.name}"
  if curve.ends_climbing() {
    return "{direction.label} speed has no clear link with delay"
  }

  "{direction.label} delay stays flat up to {words.speed(fastest.speed)}"
}

fn pointed_dot(curve: Curve, axes: Axes) -> Text {
  at = viewport.cursor else return ""
  point = nearest(curve.points, at) else return ""
  if 2 * (point.at - at).abs() > usual_pace(session.survey.readings) { return "" }
  paths.dots([axes.place(point.speed, point.delay)])
}
