// Which stretch of time the charts show, and which moment is being pointed at.
import ./chart/zoom
import ./rules/recording { Direction, Span, Time }
import ./session

const glide_ms = 350.0

// The view has settled once it's been still for this long.
const settling_time = 150ms

// It's none while the whole recording is shown.
var zoomed: Span? = none

// What `zoomed` was when the view last settled.
var rested: Span? = none

// How far across the charts the pointer is, from 0 to 1.
var pointer: F64? = none

// The speed that's being pointed at in a plot of delay against speed.
var lit: (Direction, Int)? = none

pub live visible = @zoomed else session.survey.span

// It's for work that's too slow to do in each frame of a drag.
pub live settled = @rested else session.survey.span
pub live is_moving = @settled != @visible

pub live can_zoom_in = @visible.length() > zoom.closest
pub live can_zoom_out = @visible != session.survey.span
pub live cursor: Time? = if @pointer is some(share) { zoom.time_at(@visible, share) } else { none }

pub fn reset() {
  glide_to.stop()
  @zoomed = none
  @rested = none
  @pointer = none
}

pub fn settle() { @rested = @zoomed }

task settle_when_still {
  restart on @zoomed

  // The time that a slow frame takes to draw isn't stillness.
  _ = await Window.next_frame()
  await sleep(settling_time)
  settle()
}

pub fn point_at(share: F64?) { @pointer = share.map(it => it.clamp(0.0, 1.0)) }

// Moves it by a share of the charts' width, or puts it in the middle if it wasn't showing.
pub fn nudge_pointer(share: F64) { point_at(@pointer.map(it => it + share) else 0.5) }

pub fn light_up(direction: Direction, speed: Int) { @lit = (direction, speed) }

pub fn put_out_light() { @lit = none }

pub fn lit_speed(direction: Direction) -> Int? {
  (lit_direction, speed) = try @lit
  if lit_direction == direction { speed } else { none }
}

pub fn follow(grabbed: F64, dropped: F64, scale: F64) {
  glide_to.stop()
  @zoomed = zoom.follow(@visible, grabbed, dropped, scale, session.survey.span)
}

pub fn magnify(scale: F64) { follow(0.5, 0.5, scale) }

pub fn center_on(at: Time) {
  glide_to.stop()
  @zoomed = zoom.fit(at - @visible.length() / 2, @visible.length(), session.survey.span)
}

pub fn show(span: Span) { glide_to(zoom.framed(span, session.survey.span)) }

action glide_to(target: Span) {
  restart if running

  start = @visible
  if not Window.matches_media("(prefers-reduced-motion: reduce)") {
    began = await Window.next_frame()
    loop {
      progress = (await Window.next_frame() - began) / glide_ms
      if progress >= 1.0 { break }
      @zoomed = zoom.between(start, target, progress * (2.0 - progress), session.survey.span)
    }
  }

  @zoomed = target
}
