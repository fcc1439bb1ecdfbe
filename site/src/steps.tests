// Whole recordings in which the floor steps, or seems to, and what the page says of them.
import test_tabs { css }
import ./bench { open_with }
import ./rules/fixtures { Tick, calm, hold }
import ./rules/recording { Span, minute }

with test_tabs

const unrecorded = Tick { beyond: 270, up: none, down: none }

test "a step whose traffic wasn't recorded isn't a new route" {
  tab = open_with(
    calm(600) + hold(600, Tick { ..unrecorded, down: each(none, some(0)) }) + calm(600)
  )
  expect tab.texts(css(".row-link")) == ["00:10:00", "00:20:00"]
  expect tab.texts(css(".tag")) == ["Can't tell", "Can't tell"]
  expect tab.texts(css(".total span"))[4..] == ["none", "2 floor steps"]
  tab.press("n")
  expect tab.texts(css(".account h3")) == ["The floor rose from 20.0 ms to 270 ms"]
  expect tab.has_text(css(".reasons"), "The traffic wasn't recorded")
}

test "it's one on an idle line, and wireless if the router's floor moved" {
  (tick, label) = each(
    (Tick { beyond: 270 }, "Route change"),
    (Tick { ..unrecorded, router: 42, beyond: 60 }, "Wireless"),
  )
  expect open_with(calm(600) + hold(600, tick) + calm(600)).texts(css(".tag")) == [label, label]
}

const slow_minute = hold(60, Tick { beyond: 90 })
const outage = calm(600) + slow_minute + hold(300, Tick { beyond: none }) + slow_minute + calm(600)

test "a slow minute on each side of an outage is one rise, and no new floor" {
  tab = open_with(outage)
  expect tab.texts(css(".inspector dd"))[0] == "20.0 ms"
  expect tab.texts(css(".episodes td"))
    == ["00:10:00", "Farther out", "Rise", "7 min", "+70.0 ms", "300", "0"]
}

test "on each side of a pause, it's two rises" {
  tab = open_with(outage, pause: Span { from: 11 * minute, to: 16 * minute })
  expect tab.texts(css(".inspector dd"))[0] == "20.0 ms"
  expect tab.texts(css(".episodes td")) == [
    "00:10:00", "Farther out", "Rise", "1 min", "+70.0 ms", "0", "0",
    "00:16:00", "Farther out", "Rise", "1 min", "+70.0 ms", "0", "0",
  ]
}
