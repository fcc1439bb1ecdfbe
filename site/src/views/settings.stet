// Lets the tester say what counts as a rise, and correct the speeds at which the queues fill.
import icons { Icon }
import widgets/menus
import ../files/timestamps { read_thousandths }
import ../rules/recording { Direction }
import ../session { Limit }
import ../words

pub view Settings() {
  <menus.Popover class="ghost" popup_label="Settings">
    view label() { <Icon name={icons.sliders_horizontal}/>"Thresholds" }
    <div class="stack">
      <label>
        "Count a rise from {session.threshold_ms} ms"
        <input
          type="range"
          aria-label="Least rise"
          min="5"
          max="100"
          value={session.threshold_ms}
          on.input={session.set_threshold(value)}
        />
      </label>
      for direction in Direction.all {
        <LimitField direction={direction} typed={session.typed_limit(direction)}/>
      }
    </div>
  </menus.Popover>
}

// What's being typed, and the limit that stands if it's no good.
data Draft { text: Text, fallback: Limit? }

// A limit counts as it's typed, since a click outside the panel removes its field unheard.
view LimitField(direction: Direction, typed: Limit?) {
  var draft: Draft? = none
  var was_refused = false

  fn try_out(text: Str) {
    fallback = if @draft is some(draft) { draft.fallback } else { typed }
    @draft = Draft { text, fallback }
    session.set_limit(direction, if is_acceptable(text) { read_limit(text) } else { fallback })
  }

  fn finish(text: Str) {
    @was_refused = not is_acceptable(text)
    if not @was_refused { @draft = none }
  }

  <label>
    "{direction.label} fills at (Mbit/s)"
    <input
      inputmode="decimal"
      name={direction.name}
      placeholder="Automatic"
      value={@draft?.text else (typed.map(kbps => words.thousandths(kbps)) else "")}
      on.input={try_out(value)}
      on.change={finish(value)}
    />
    <small>
      if @was_refused {
        <span class="danger" role="alert">"Give a number above 0, up to 100000."</span>
      } else if session.survey.curves.get(direction).knee is some(knee) {
        "Left blank, it's {words.speed(knee.speed)}, from the plot."
      } else {
        "Left blank, it fills only where a rise comes and goes with a transfer."
      }
    </small>
  </label>
}

fn read_limit(text: Str) -> Limit? { Limit.of(try read_thousandths(text.trim())) }

fn is_acceptable(text: Str) -> Bool { text.is_blank() or read_limit(text) is not none }
