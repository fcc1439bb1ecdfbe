// Lets the tester say what counts as a rise, and correct the speeds at which the queues fill.
import icons { Icon }
import widgets/menus
import ../files/timestamps { read_thousandths }
import ../rules/recording { Direction }
import ../session { Limit }
import ../words

pub view Settings() {
  <menus.Popover class="ghost" popup_label="Settings">
    view label() { <Icon name={icons.sliders_horizontal}/>"Thresholds" }
    <div class="stack">
      <label>
        "Count a rise from {session.threshold_ms} ms"
        <input
          type="range"
          aria-label="Least rise"
          min="5"
          max="100"
          value={session.threshold_ms}
          on.input={session.set_threshold(value)}
        />
      </label>
      for direction in Direction.all {
        <LimitField direction={direction} typed={session.typed_limits.get(direction)}/>
      }
    </div>
  </menus.Popover>
}

view LimitField(direction: Direction, typed: Limit?) {
  var was_refused = false

  fn enter(text: Str) {
    limit = read_thousandths(text.trim()).map(kbps => Limit.of(kbps)) else none
    @was_refused = limit is none and not text.is_blank()
    if not @was_refused { session.set_limit(direction, limit) }
  }

  <label>
    "{direction.label} fills at (Mbit/s)"
    <input
      inputmode="decimal"
      name={direction.name}
      placeholder="Automatic"
      value={typed.map(kbps => words.thousandths(kbps)) else ""}
      on.change={enter(value)}
    />
    <small>
      if @was_refused {
        <span class="danger" role="alert">"Give a number above 0, up to 100000."</span>
      } else if session.study.curves.get(direction).knee is some(knee) {
        "Left blank, it's {words.speed(knee.speed)}, from the plot."
      } else {
        "Left blank, it fills only where a rise comes and goes with a transfer."
      }
    </small>
  </label>
}
