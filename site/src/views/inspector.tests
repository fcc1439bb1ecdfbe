import test_tabs { BrowserTab, css }
import ../bench {
  as_log, drop_log, drop_text, episodes, mixed_trouble, open_with, outline, period, travel,
}
import ../rules/fixtures { Tick, amid_calm, calm, hold }

with test_tabs

test "the summary gives each cause the time that it was at work" {
  tab = open_with(mixed_trouble())
  expect tab.texts(css(".total span")) == ["10 s", "1 min 40 s", "none", "50 s", "none"]
  expect tab.texts(css(".inspector dd")) == ["20.0 ms", "2", "1"]
  expect outline(tab, ".cause-lanes .wireless .paint") == "M440,0.0H450V100.0H440Z"
  expect outline(tab, ".beyond .paint.wireless").starts_with("M440,0.0H450V3.1H440Z")
}

test "in a mixed episode, the provider gets neither the Wi-Fi's time nor a queue's" {
  trouble = hold(30, Tick { beyond: 60 })
  stall = hold(4, Tick { router: 62, beyond: 80 })
  upload = hold(12, Tick { up: 20, beyond: 270 })
  tab = open_with(calm(400) + trouble + stall + trouble + upload + trouble + calm(494))
  expect tab.texts(css(".total span")) == ["4 s", "16 s", "none", "1 min 26 s", "none"]
  expect outline(tab, ".cause-lanes .farther_out .paint")
    == "M400,0.0H430V100.0H400ZM434,0.0H462V100.0H434ZM478,0.0H506V100.0H478Z"
  expect outline(tab, ".beyond .paint.wireless") == "M430,0.0H434V100.0H430Z"
}

test "the lanes count the losses in view, and leave them out of the mean" {
  tab = open_with(
    hold(4, Tick { beyond: none })
      + [Tick { router: none, beyond: 30 }]
      + calm(3)
      + hold(12, Tick { beyond: none })
  )
  expect tab.texts(css(".lane-title small")) == ["mean 22.5 ms", "mean 2.0 ms"]
  expect tab.texts(css(".losses .lane-title")) == ["16 of 20 lost", "1 of 20 lost"]
  tab.click("Zoom in")
  expect tab.texts(css(".lane-title small")) == ["mean 20.0 ms", "mean 2.0 ms"]
  expect tab.texts(css(".losses .lane-title")) == ["7 of 10 lost", "0 of 10 lost"]
}

test "an episode with two causes has a bar for each, and explains both" {
  tab = open_with(mixed_trouble())
  expect tab.is_visible("Wireless at 00:06:40")
  travel(tab, "Upload queue at 00:06:40")
  expect period(tab) == "00:06:15 to 00:08:44"
  expect tab.texts(css(".account h3")) == ["Up to 260 ms above the floor, for 1 min 40 s"]
  expect tab.texts(css(".reasons b")) == ["Wireless", "Upload queue"]
  expect tab.texts(css(".reasons p")) == [
    "10 probes were slow or lost on the way to the router itself. That part isn't the provider's.",
    "100 probes were held up or lost past the router, while the upload ran at up to 8.0 Mbit/s.",
  ]
  expect tab.texts(css(".inspector dd")) == ["217 ms", "8.0 ms", "0 of 100", "0 of 100"]
}

test "the arrows step through the episodes, and stop at the ends" {
  tab = open_with(mixed_trouble())
  tab.click("Next episode")
  expect tab.is_visible("Episode 1 of 2") and tab.is_disabled("Previous episode")
  travel(tab, "Next episode")
  expect tab.is_disabled("Next episode")
  expect tab.texts(css(".account h3")) == ["Nothing came back from beyond the router for 50 s"]
  expect tab.texts(css(".inspector dd")) == ["all lost", "2.0 ms", "50 of 50", "0 of 50"]
  travel(tab, "Summary")
  expect period(tab) == "00:00:00 to 00:16:39" and tab.is_visible("What slowed it down")
}

test "a cause in the summary leads to its worst episode" {
  tab = open_with(calm(400) + [50, 90, 70].flat_map(ms => hold(9, Tick { beyond: ms }) + calm(51)))
  tab.click(css(".total.farther_out"))
  expect tab.is_visible("Episode 2 of 3")
}

test "a step in the floor is explained" {
  tab = open_with(calm(400) + hold(400, Tick { router: 7, beyond: 35 }))
  tab.click("Route change at 00:06:40")
  expect tab.texts(css(".account h3")) == ["The floor rose from 20.0 ms to 35.0 ms"]
  expect tab.has_text(css(".reasons .wireless"), "by 5.0 ms")
  expect tab.has_text(css(".reasons .route_change"), "10.0 ms of the step")
}

test "with no record of the traffic, the page says that it can't tell" {
  tab = open_with(hold(400, Tick { up: none }) + hold(30, Tick { up: none, beyond: 90 }))
  tab.click("Can't tell at 00:06:40")
  expect tab.has_text(css(".reasons"), "The traffic wasn't recorded")
}

// The chosen episode's headline, and then each label with its reason.
fn account(tab: BrowserTab) -> List<Text> { tab.texts(css(".account h3, .reasons b, .reasons p")) }

test "a step is Wireless if the router moved with it, and can't be told if that wasn't heard" {
  set_time_limit(120s)
  ticks = calm(600) + hold(600, Tick { router: 32, beyond: 50 })
  tab = open_with(ticks)
  tab.click("Next episode")
  expect account(tab) == [
    "The floor rose from 20.0 ms to 50.0 ms",
    "Wireless",
    "The delay to the router moved with it, by 30.0 ms, as when a laptop changes rooms.",
  ]

  drop_text(tab, "unheard.csv", as_log(ticks).replace(",32,50,", ",,50,"))
  tab.click("Next episode")
  expect account(tab) == [
    "The floor rose from 20.0 ms to 50.0 ms",
    "Can't tell",
    "The router wasn't heard on both sides of the step, so the Wi-Fi can't be ruled in or out.",
  ]
}

test "four slow probes are too few to place, and two are a blip" {
  set_time_limit(120s)
  tab = open_with(amid_calm([hold(4, Tick { beyond: 80 })]))
  expect episodes(tab, columns: [:causes]) == ["Can't tell"]
  tab.click("Next episode")
  expect account(tab)[1..] == [
    "Can't tell",
    "The trouble was too slight or too scattered to place on either side of the router.",
  ]

  drop_log(tab, "blip.csv", amid_calm([hold(2, Tick { beyond: 80 })]))
  expect tab.is_visible("No episodes were found.")
  expect tab.texts(css(".inspector dd")) == ["20.0 ms", "0", "1"]
}
