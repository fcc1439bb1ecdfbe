// Whole recordings in which the floor steps, or seems to, and what the page says of them.
import test_tabs { BrowserTab, css }
import ./bench { compare, drop_log, episodes, open_with, type_limit }
import ./rules/fixtures { Tick, amid_calm, calm, hold }
import ./rules/recording { Span, minute }

with test_tabs

fn floor(tab: BrowserTab) -> Text { tab.texts(css(".inspector dd"))[0] }

const unrecorded = Tick { beyond: 270, up: none, down: none }

test "a step whose traffic wasn't recorded isn't a new route" {
  tab = open_with(
    calm(600) + hold(600, Tick { ..unrecorded, down: each(none, some(0)) }) + calm(600)
  )
  expect episodes(tab, columns: [:began, :causes])
    == ["00:10:00 | Can't tell", "00:20:00 | Can't tell"]
  expect tab.texts(css(".total span"))[4..] == ["none", "2 floor steps"]
  tab.press("n")
  expect tab.texts(css(".account h3")) == ["The floor rose from 20.0 ms to 270 ms"]
  expect tab.has_text(css(".reasons"), "The traffic wasn't recorded")
}

test "a step is a new route on an idle line, and wireless if the router's floor moved" {
  (tick, label) = each(
    (Tick { beyond: 270 }, "Route change"),
    (Tick { ..unrecorded, router: 42, beyond: 60 }, "Wireless"),
  )
  tab = open_with(calm(600) + hold(600, tick) + calm(600))
  expect episodes(tab, columns: [:causes]) == [label, label]
}

const slow_minute = hold(60, Tick { beyond: 90 })
const outage = calm(600) + slow_minute + hold(300, Tick { beyond: none }) + slow_minute + calm(600)

test "a slow minute on each side of an outage is one rise, and no new floor" {
  tab = open_with(outage)
  expect floor(tab) == "20.0 ms"
  expect episodes(tab) == ["00:10:00 | Farther out | Rise | 7 min | +70.0 ms | 300 | 0"]
}

test "a slow minute on each side of a pause is two rises, and no new floor" {
  tab = open_with(outage, pause: Span { from: 11 * minute, to: 16 * minute })
  expect floor(tab) == "20.0 ms"
  expect episodes(tab) == [
    "00:10:00 | Farther out | Rise | 1 min | +70.0 ms | 0 | 0",
    "00:16:00 | Farther out | Rise | 1 min | +70.0 ms | 0 | 0",
  ]
}

// The verdict on the upload, and its Added.
fn upload_card(tab: BrowserTab) -> List<Text> {
  tab.texts(css(".summary[data-load=upload] .verdict"))
    + tab.texts(css(".summary[data-load=upload] dd"))[..1]
}

const full_upload = hold(600, Tick { up: 20, beyond: 270 })

test "a full queue isn't the floor after a faster burst, with or without its limit typed" {
  set_time_limit(120s)
  tab = compare(
    amid_calm([hold(600, Tick { up: 20, beyond: 120 })]),
    amid_calm([hold(3, Tick { up: 50 }), hold(1200, Tick { up: 15 }) + full_upload]),
  )

  for limit in ["", "20"] {
    type_limit(tab, :upload, limit)
    expect floor(tab) == "20.0 ms"
    expect episodes(tab) == ["00:40:03 | Upload queue | Rise | 10 min | +250 ms | 0 | 0"]
    expect tab.is_disabled("Save note for the provider")
  }

  expect upload_card(tab) == ["Worse", "100 ms → 250 ms"]
}

const slowing = calm(600) + hold(1200, Tick { up: 50 }) + full_upload

test "a full queue isn't the floor of a line that slows down, and only a typed limit names it" {
  set_time_limit(120s)
  tab = open_with(slowing + calm(600))
  expect episodes(tab) == ["00:30:00 | Farther out | Rise | 10 min | +250 ms | 0 | 0"]
  type_limit(tab, :upload, "20")
  expect episodes(tab) == ["00:30:00 | Upload queue | Rise | 10 min | +250 ms | 0 | 0"]
}

test "with its limit typed, a full queue isn't the floor even if the recording ends with it" {
  set_time_limit(120s)
  tab = open_with(slowing)
  type_limit(tab, :upload, "20")
  expect episodes(tab) == ["00:30:00 | Upload queue | Rise | 10 min | +250 ms | 0 | 0"]
  type_limit(tab, :upload, "")
  expect floor(tab) == "20.0 ms to 270 ms"
}

test "a download that slows down is a route change, until its limit is typed" {
  set_time_limit(120s)
  tab = open_with(
    calm(600) + hold(1200, Tick { down: 200 }) + hold(600, Tick { down: 80, beyond: 110 })
  )
  expect episodes(tab) == ["00:30:00 | Route change | Floor step | – | +90.0 ms | – | –"]
  type_limit(tab, :download, "80")
  expect episodes(tab) == ["00:30:00 | Download queue | Rise | 10 min | +90.0 ms | 0 | 0"]
  expect floor(tab) == "20.0 ms" and tab.is_disabled("Save note for the provider")
}

test "a route that changes during a stream, and stays changed after it, is a route change" {
  set_time_limit(120s)
  stream = hold(600, Tick { down: 25 }) + hold(600, Tick { down: 25, beyond: 45 })
  tab = open_with(calm(600) + stream + hold(600, Tick { beyond: 45 }))
  expect episodes(tab) == ["00:20:00 | Route change | Floor step | – | +25.0 ms | – | –"]
}

fn short_test(beyond: Int) -> List<Tick> {
  calm(120) + hold(60, Tick { up: 20, beyond }) + calm(60)
}

const trouble = hold(600, Tick { beyond: 80 })

test "a short test is measured from its own floor, whatever trouble came after it" {
  set_time_limit(120s)
  tab = compare(short_test(40), short_test(70) + trouble)
  expect episodes(tab) == [
    "00:02:00 | Upload queue | Rise | 1 min | +50.0 ms | 0 | 0",
    "00:04:00 | Route change | Floor step | – | +60.0 ms | – | –",
  ]
  expect upload_card(tab) == ["Worse", "20.0 ms → 50.0 ms"]
}

test "trouble isn't the floor of a line that was well for a minute or more" {
  set_time_limit(120s)
  tab = open_with(calm(300) + trouble + calm(300))
  expect episodes(tab, columns: [:began, :causes, :height])
    == ["00:05:00 | Route change | +60.0 ms", "00:15:00 | Route change | −60.0 ms"]
  drop_log(tab, "wifi.csv", calm(300) + hold(600, Tick { router: 62, beyond: 80 }) + calm(300))
  expect episodes(tab, columns: [:began, :causes, :height])
    == ["00:05:00 | Wireless | +60.0 ms", "00:15:00 | Wireless | −60.0 ms"]
  drop_log(tab, "dip.csv", trouble + calm(120) + trouble)
  expect episodes(tab, columns: [:began, :causes, :height])
    == ["00:10:00 | Route change | −60.0 ms", "00:12:00 | Route change | +60.0 ms"]
  drop_log(tab, "brief.csv", trouble + calm(30) + trouble)
  expect tab.is_visible("No episodes were found.")
}

test "steps that are close together can each be chosen, in turn or from the table" {
  set_time_limit(120s)
  dips = calm(60) + hold(60, Tick { beyond: 50 }) + trouble + calm(120)
  tab = open_with(trouble + dips + trouble)
  heights = [
    "fell from 80.0 ms to 20.0 ms", "rose from 20.0 ms to 50.0 ms", "rose from 50.0 ms to 80.0 ms",
    "fell from 80.0 ms to 20.0 ms", "rose from 20.0 ms to 80.0 ms",
  ]

  for i, height in heights {
    tab.press("n")
    expect tab.is_visible("Episode {i + 1} of 5")
    expect tab.texts(css(".account h3")) == ["The floor {height}"]
  }

  tab.click("00:11:00")
  expect tab.is_visible("Episode 2 of 5")
}
