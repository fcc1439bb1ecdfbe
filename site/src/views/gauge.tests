import test_tabs { css }
import ../bench { mixed_trouble, open_with, outline, travel }
import ../rules/fixtures { Tick, calm, filling, hold }

with test_tabs

const full = Tick { up: 8, beyond: 220 }

test "a ramp is measured once it's zoomed in on" {
  tab = open_with(calm(1300) + filling() + hold(30, full) + calm(60))
  expect tab.count(css(".measures")) == 0 and tab.count(css(".invitation button")) == 1
  travel(tab, "Measure the upload queue")
  expect tab.texts(css(".measures dt")) == ["Holds about", "Filled at"]
  expect tab.texts(css(".measures dd"))
    == ["200 kB", "200 ms × 8.0 Mbit/s", "20.0 ms/s", "20.0 kB a second"]
  expect tab.count(css(".caveat")) == 0 and tab.is_visible("Episode 1 of 1")

  expect tab.texts(css(".measured")) == ["+20.0 ms/s"]

  // The chart is 20 seconds by 240 ms, and the line runs from 20 ms at 2 s to 180 ms at 10 s.
  expect outline(tab, ".fit") == "M100,91.7 500,25.0h0"
}

test "a measurement says when it's only a lower bound" {
  expect open_with(calm(60) + filling()).texts(css(".measures dt"))
    == ["Holds at least", "Filled at"]
  expect open_with(calm(60) + hold(9, full)).texts(css(".measures dt"))
    == ["Holds about", "Filled at over"]
}

test "a measurement warns of the episode's other causes" {
  tab = open_with(mixed_trouble())
  expect tab.texts(css(".caveat"))
    == ["This episode also fits “Wireless”, so these figures are rough."]
}

test "when both directions were busy, either can be measured" {
  tab = open_with(calm(60) + (filling() + hold(9, full)).map(tick => Tick { ..tick, down: 80 }))
  expect tab.texts(css(".measures dd"))[0] == "200 kB"
  tab.click(css(".segmented button", text: "Download"))
  expect tab.texts(css(".measures dd"))[0] == "2.00 MB"
  expect tab.has_text(css(".caveat"), "Upload queue")
}

test "a calm recording has nothing to measure" {
  expect open_with(calm(60)).is_visible("This recording has no ramp to measure.")
}

test "an episode leads to its own ramp, though another is steeper" {
  small = hold(9, Tick { up: 8, beyond: 70 })
  tab = open_with(calm(400) + small + calm(400) + hold(9, full) + calm(60))
  tab.click("Next episode")
  travel(tab, "Zoom to the upload ramp")
  expect tab.texts(css(".measures dd"))[0] == "50.0 kB"
}

test "a counter's wobble doesn't make the queue larger" {
  wobbling = List.filled_by(30, i => Tick { ..full, up: 6 + i % 5 })
  tab = open_with(calm(60) + filling() + wobbling + calm(60))
  expect tab.texts(css(".measures dd"))[..2] == ["200 kB", "200 ms × 8.0 Mbit/s"]
}

test "a later bump on a full queue doesn't slow its ramp" {
  bump = hold(3, Tick { ..full, beyond: 250 })
  tab = open_with(calm(1300) + filling() + hold(100, full) + bump + hold(100, full) + calm(60))
  travel(tab, "Measure the upload queue")
  expect tab.texts(css(".measures dd"))
    == ["200 kB", "200 ms × 8.0 Mbit/s", "20.0 ms/s", "20.0 kB a second"]
}
