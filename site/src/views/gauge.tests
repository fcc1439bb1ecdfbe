import test_tabs { BrowserTab, css, open_tab }
import ../bench { drop_log, drop_text, episodes, mixed_trouble, open_with, outline, period, travel }
import ../rules/fixtures { Tick, amid_calm, calm, filling, hold }

with test_tabs

const full = Tick { up: 8, beyond: 220 }

test "a ramp is measured once it's zoomed in on" {
  tab = open_with(calm(1300) + filling() + hold(30, full) + calm(60))
  expect tab.count(css(".measures")) == 0 and tab.count(css(".invitation button")) == 1
  travel(tab, "Measure the upload queue")
  expect tab.texts(css(".measures dt")) == ["Holds about", "Filled at"]
  expect tab.texts(css(".measures dd"))
    == ["200 kB", "200 ms × 8.0 Mbit/s", "20.0 ms/s", "20.0 kB a second"]
  expect tab.count(css(".caveat")) == 0 and tab.is_visible("Episode 1 of 1")

  expect tab.texts(css(".measured")) == ["+20.0 ms/s"]

  // The chart is 20 seconds by 240 ms, and the line runs from 20 ms at 2 s to 180 ms at 10 s.
  expect outline(tab, ".fit") == "M100,91.7 500,25.0h0"
}

test "the gauge says whether the view is too wide, or has no ramp in it" {
  set_time_limit(120s)
  tab = open_with(calm(60) + hold(120, Tick { up: 20, beyond: 270 }) + calm(1200))
  expect tab.texts(css(".invitation p")) == [
    "Zoom in on a ramp, to 20 min or less, to see how fast its queue filled and how much it held.",
  ]
  tab.click("Zoom in")
  expect period(tab) == "00:05:45 to 00:17:14"
  expect tab.texts(css(".invitation p")) == ["No queue fills in this view."]
  travel(tab, "Measure the upload queue")
  expect tab.texts(css(".measures dd"))[0] == "625 kB"
}

test "a measurement says when it's only a lower bound" {
  expect open_with(calm(60) + filling()).texts(css(".measures dt"))
    == ["Holds at least", "Filled at"]
  expect open_with(calm(60) + hold(9, full)).texts(css(".measures dt"))
    == ["Holds about", "Filled at over"]
}

test "a measurement warns of the episode's other causes" {
  tab = open_with(mixed_trouble())
  expect tab.texts(css(".caveat"))
    == ["This episode also fits “Wireless”, so these figures are rough."]
}

test "when both directions were busy, either can be measured" {
  tab = open_with(calm(60) + (filling() + hold(9, full)).map(tick => Tick { ..tick, down: 80 }))
  expect tab.texts(css(".measures dd"))[0] == "200 kB"
  tab.click(css(".segmented button", text: "Download"))
  expect tab.texts(css(".measures dd"))[0] == "2.00 MB"
  expect tab.has_text(css(".caveat"), "Upload queue")
}

test "a calm recording has nothing to measure" {
  expect open_with(calm(60)).is_visible("This recording has no ramp to measure.")
}

test "an episode leads to its own ramp, though another is steeper" {
  small = hold(9, Tick { up: 8, beyond: 70 })
  tab = open_with(calm(400) + small + calm(400) + hold(9, full) + calm(60))
  tab.click("Next episode")
  travel(tab, "Zoom to the upload ramp")
  expect tab.texts(css(".measures dd"))[0] == "50.0 kB"
}

test "a counter's wobble doesn't make the queue larger" {
  wobbling = List.filled_by(30, i => Tick { ..full, up: 6 + i % 5 })
  tab = open_with(calm(60) + filling() + wobbling + calm(60))
  expect tab.texts(css(".measures dd"))[..2] == ["200 kB", "200 ms × 8.0 Mbit/s"]
}

test "a later bump on a full queue doesn't slow its ramp" {
  bump = hold(3, Tick { ..full, beyond: 250 })
  tab = open_with(calm(1300) + filling() + hold(100, full) + bump + hold(100, full) + calm(60))
  travel(tab, "Measure the upload queue")
  expect tab.texts(css(".measures dd"))
    == ["200 kB", "200 ms × 8.0 Mbit/s", "20.0 ms/s", "20.0 kB a second"]
}

// Each queue is measured from the whole recording's view.
fn measure_both(tab: BrowserTab) -> List<List<Text>> {
  ["download", "upload"].map(direction => {
    travel(tab, "Measure the {direction} queue")
    figures = tab.texts(css(".measures dt"))[..1] + tab.texts(css(".measures dd"))[..3]
    travel(tab, "Show all")
    figures
  })
}

test "in a speed test, the download's queue isn't measured by the upload's delay" {
  set_time_limit(120s)
  tab = open_with(amid_calm([
    hold(15, Tick { down: 200, beyond: 120 }) + hold(15, Tick { up: 20, beyond: 270 }),
  ]))
  expect episodes(tab, columns: [:causes]) == ["Upload queue + Download queue"]
  expect measure_both(tab).map(it => it[..3].join(" "))
    == ["Holds about 2.50 MB 100 ms × 200 Mbit/s", "Holds about 625 kB 250 ms × 20.0 Mbit/s"]
}

test "in a speed test at five rows a second, no queue is measured by its acknowledgments" {
  set_time_limit(120s)
  download = List.filled_by(75, i => "{min(40 + 20 * i, 120)},4,200")
  upload = List.filled_by(75, i => "{min(70 + 50 * i, 270)},20,0.4")
  idle = List.filled(3000, Text("20,0,0"))
  var log = "time,router_ms,beyond_ms,up_mbps,down_mbps\n"
  for i, cells in idle + download + idle[..5] + upload + idle {
    log.add("{i / 5}.{i % 5 * 2},2,{cells}\n")
  }

  tab = open_tab("/")
  drop_text(tab, "quick.csv", log)
  expect episodes(tab, columns: [:causes]) == ["Upload queue + Download queue"]
  expect measure_both(tab) == [
    ["Holds about", "2.50 MB", "100 ms × 200 Mbit/s", "100 ms/s"],
    ["Holds about", "625 kB", "250 ms × 20.0 Mbit/s", "250 ms/s"],
  ]
}

test "a speed test's second leg has a ramp only after a lull, if its delay is the lower" {
  set_time_limit(120s)
  upload = hold(15, Tick { up: 20, beyond: 270 })
  download = hold(15, Tick { down: 200, beyond: 120 })
  tab = open_with(amid_calm([upload + download]))
  expect tab.texts(css(".invitation button")) == ["Measure the upload queue"]

  drop_log(tab, "lull.csv", amid_calm([upload + calm(1) + download]))
  expect tab.texts(css(".invitation button"))
    == ["Measure the upload queue", "Measure the download queue"]
  travel(tab, "Measure the download queue")
  expect tab.texts(css(".measures dd"))[..2] == ["2.50 MB", "100 ms × 200 Mbit/s"]
}
