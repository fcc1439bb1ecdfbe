// The sheet of glass over the lanes, which takes gestures and reads out the moment under the
// pointer.
import extra/gestures { Motion }
import ../chart/frame { percent_at, percent_wide }
import ../gauging
import ../rules/floor { plateau_at }
import ../rules/recording { Direction, Probe, Time, nearest, usual_pace }
import ../rules/traffic { speed_at }
import ../session
import ../viewport
import ../words

fn follow(motion: Motion, width: F64) {
  viewport.follow((motion.x - motion.dx) / width, motion.x / width, motion.scale)
}

// Once there's nothing left to zoom out of, the wheel goes back to scrolling the page.
fn turn_wheel(event: PointerEvent) {
  motion = gestures.wheel(event, always_zooms: event.dy.abs() >= event.dx.abs())
  if motion.scale < 1.0 and not viewport.can_zoom_out and not event.ctrl { return }
  event.prevent_default()
  follow(motion, event.width)
}

fn press_key(event: KeyEvent) {
  match event.key {
    "," => viewport.nudge_pointer(-0.02)
    "." => viewport.nudge_pointer(0.02)
    else => if gestures.key(event, 1000.0, 1000.0) is some(motion) { follow(motion, 1000.0) }
  }
}

pub view Surface() {
  var pointers = gestures.Pointers()

  <div
    class="surface"
    tabindex="0"
    role="group"
    aria-label="Charts. The arrow keys move through time, plus and minus zoom, and comma and period move the readout."
    on.pointerdown={if event.button == 0 { @pointers.press(event) }}
    on.pointermove={
      if @pointers.move(event) is some(motion) { follow(motion, event.width) }
      viewport.point_at(if event.touch { none } else { event.x / event.width })
    }
    on.pointerup={if @pointers.lift(event) { viewport.point_at(event.x / event.width) }}
    on.pointercancel={@pointers.cancel(event)}
    on.pointerleave={if not event.touch { viewport.point_at(none) }}
    on.wheel={turn_wheel(event)}
    on.keydown={press_key(event)}
    on.blur={viewport.point_at(none)}
  >
    if gauging.shown is some(measured) {
      <div
        class="measured"
        style.left="{percent_at(viewport.visible, measured.climb.from)}%"
        style.width="{percent_wide(viewport.visible, measured.climb)}%"
      >
        <span>"{words.change(measured.line.slope)}/s"</span>
      </div>
    }
    if viewport.cursor is some(at) { <Readout pointed={at}/> }
  </div>
}

// The nearest probe, unless the recording was paused there.
fn probe_near(probes: [Probe], at: Time) -> Probe? {
  probe = try nearest(probes, at)
  if (probe.at - at).abs() <= usual_pace(probes) { probe } else { none }
}

fn outcome(probes: [Probe], at: Time) -> Text {
  probe = probe_near(probes, at) else return "no probe"
  words.delay(probe.round_trip else return "lost")
}

fn traffic(direction: Direction, at: Time) -> Text {
  words.speed(speed_at(session.survey.recording.rates(direction), at) else return "not recorded")
}

view Readout(pointed: Time) {
  at = probe_near(session.survey.recording.beyond, pointed)?.at else pointed
  left = percent_at(viewport.visible, at)

  <div class="cursor" class.flipped={left > 55.0} style.left="{left}%">
    <dl class="readout facts">
      <dt>"Time"</dt><dd>{words.moment(at)}</dd>
      <dt>"Beyond"</dt><dd>{outcome(session.survey.recording.beyond, at)}</dd>
      if plateau_at(session.survey.floor, at) is some(plateau) {
        <dt>"Floor"</dt><dd>{words.delay(plateau.beyond)}</dd>
      }
      <dt>"Router"</dt><dd>{outcome(session.survey.recording.router, at)}</dd>
      for direction in Direction.all {
        <dt>{direction.label}</dt><dd>{traffic(direction, at)}</dd>
      }
    </dl>
  </div>
}
