// Whole recordings of a tester looking for a full queue, and all that the page says of them.
import test_tabs { BrowserTab, css }
import ./bench { drop_log, episodes, open_with, travel, type_limit }
import ./rules/fixtures {
  Tick, amid_calm, calm, hold, stepped_upload, with_drops, with_jitter, with_spikes,
}

with test_tabs

const slow_upload = hold(120, Tick { up: 20, beyond: 270 })
const climb = [70, 120, 170, 220].map(beyond => Tick { up: 20, beyond }) + slow_upload[4..]
const managed_upload = hold(240, Tick { up: 20, beyond: 22 })
const slow_download = hold(120, Tick { down: 200, up: 4, beyond: 110 })

fn measurement(tab: BrowserTab, direction: Str) -> List<Text> {
  travel(tab, "Measure the {direction} queue")
  tab.texts(css(".measures dd"))
}

test "a full queue is found, though a longer upload stayed fast" {
  tab = open_with(amid_calm([slow_upload, managed_upload]))
  expect episodes(tab, columns: [:began, :causes]) == ["00:10:00 | Upload queue"]
  expect tab.texts(css(".knee h2"))[0] == "Upload delay climbed during a transfer at 20.0 Mbit/s"
  expect measurement(tab, "upload")[..2] == ["625 kB", "250 ms × 20.0 Mbit/s"]
}

test "a full queue is found after a burst, and measured at the line's usual speed" {
  tab = open_with(amid_calm([hold(8, Tick { up: 30, beyond: 21 }) + slow_upload]))
  expect episodes(tab, columns: [:began, :causes]) == ["00:10:08 | Upload queue"]
  expect tab.texts(css(".knee h2"))[0]
    == "Upload delay starts climbing between 0.0 Mbit/s and 20.0 Mbit/s"
  expect measurement(tab, "upload")[..2] == ["625 kB", "250 ms × 20.0 Mbit/s"]
}

test "12 ms of jitter neither hides a stepped test's knee nor makes one" {
  set_time_limit(120s)
  tab = open_with(with_jitter(amid_calm([stepped_upload(250)]), 3))
  expect tab.texts(css(".knee h2"))[0] == "Upload delay starts climbing at 20.0 Mbit/s"
  expect episodes(tab, columns: [:began, :causes]) == ["00:14:00 | Upload queue"]
  expect episodes(tab, columns: [:lasted]) == ["1 min"]
  expect tab.is_disabled("Save note for the provider")

  drop_log(tab, "flat.csv", with_jitter(amid_calm([stepped_upload(0)]), 3))
  expect tab.texts(css(".knee h2"))[0] == "Upload delay stays flat up to 20.0 Mbit/s"
}

test "a download's queue isn't put down to its acknowledgments" {
  tab = open_with(amid_calm([slow_download, hold(240, Tick { down: 200, up: 4, beyond: 22 })]))
  expect episodes(tab, columns: [:began, :causes]) == ["00:10:00 | Download queue"]
  expect tab.texts(css(".knee h2"))
    == ["Upload had no load", "Download delay climbed during a transfer at 200 Mbit/s"]
  expect measurement(tab, "download")[..2] == ["2.25 MB", "90.0 ms × 200 Mbit/s"]
}

test "a rise in the middle of a long film is farther out" {
  film = hold(600, Tick { down: 25 })
  tab = open_with(amid_calm([film + hold(120, Tick { down: 25, beyond: 90 }) + film]))
  expect episodes(tab, columns: [:began, :causes]) == ["00:20:00 | Farther out"]
  tab.click("Next episode")
  expect tab.has_text(css(".reasons"), "too light to fill a queue")
}

test "traffic isn't called too light when the rise came and went with it, under a typed limit" {
  tab = open_with(amid_calm([slow_upload]))
  type_limit(tab, :upload, "50", then: ["enter", "escape"])
  tab.click("Farther out at 00:10:00")
  expect tab.texts(css(".reasons p")) == [
    "120 probes were held up or lost past the router. Delay came or went with a transfer, so if that filled the line, it was a queue.",
  ]
}

test "brief Wi-Fi spikes don't hide a queue" {
  tab = open_with(with_spikes(amid_calm([slow_download])))
  expect episodes(tab, columns: [:began, :causes]) == ["00:00:07 | Wireless + Download queue"]
  expect tab.texts(css(".knee h2"))[1]
    == "Download delay starts climbing between 0.0 Mbit/s and 200 Mbit/s"
  expect measurement(tab, "download")[..2] == ["2.25 MB", "90.0 ms × 200 Mbit/s"]
}

test "brief Wi-Fi spikes don't shrink a ramp" {
  tab = open_with(with_spikes(amid_calm([climb])))
  expect episodes(tab, columns: [:began, :causes]) == ["00:00:07 | Wireless + Upload queue"]
  expect measurement(tab, "upload")[..3] == ["625 kB", "250 ms × 20.0 Mbit/s", "50.0 ms/s"]
}

// The losses of the whole recording, beyond the router and then at it.
fn losses(tab: BrowserTab) -> List<Text> { tab.texts(css(".losses .lane-title")) }

// The summary's time for each cause, from Wireless to Route change.
fn times(tab: BrowserTab) -> List<Text> { tab.texts(css(".total span")) }

test "one lost router probe doesn't hide a ramp" {
  var ticks = amid_calm([climb])
  ticks[602].router = none
  tab = open_with(ticks)
  expect episodes(tab, columns: [:began, :causes]) == ["00:10:00 | Upload queue"]
  expect times(tab) == ["none", "2 min", "none", "none", "none"]
  expect measurement(tab, "upload")[..3] == ["625 kB", "250 ms × 20.0 Mbit/s", "50.0 ms/s"]
}

test "a router that drops one probe in fifteen doesn't hide a ramp" {
  tab = open_with(with_drops(amid_calm([climb])))
  expect episodes(tab, columns: [:began, :causes]) == ["00:00:07 | Wireless + Upload queue"]
  expect losses(tab) == ["0 of 1,320 lost", "88 of 1,320 lost"]
  expect times(tab)[1..] == ["2 min", "none", "none", "none"]
  expect measurement(tab, "upload")[..3] == ["625 kB", "250 ms × 20.0 Mbit/s", "50.0 ms/s"]
}

test "Wi-Fi that drops both probes now and then doesn't hide a queue" {
  dropped = with_drops(amid_calm([slow_download]))
  tab = open_with(dropped.map(it => if it.router is none {
    Tick { ..it, beyond: none }
  } else {
    it
  }))

  expect episodes(tab, columns: [:began, :causes]) == ["00:00:07 | Wireless + Download queue"]
  expect losses(tab) == ["88 of 1,320 lost", "88 of 1,320 lost"]
  expect tab.texts(css(".knee h2"))[1]
    == "Download delay starts climbing between 0.0 Mbit/s and 200 Mbit/s"
  expect measurement(tab, "download")[..2] == ["2.25 MB", "90.0 ms × 200 Mbit/s"]
}

test "a few lost router probes don't hide an outage, whose time leaves out their own seconds" {
  tab = open_with(with_drops(amid_calm([hold(120, Tick { beyond: none })])))
  expect episodes(tab, columns: [:began, :causes]) == ["00:00:07 | Wireless + Farther out"]
  expect losses(tab) == ["120 of 1,320 lost", "88 of 1,320 lost"]
  expect times(tab)[1..] == ["none", "none", "1 min 52 s", "none"]
}

test "a router that answers nothing vouches for nothing" {
  tab = open_with(amid_calm([climb]).map(tick => Tick { ..tick, router: none }))
  expect episodes(tab, columns: [:began, :causes]) == ["00:00:00 | Wireless"]
  expect tab.is_visible("This recording has no ramp to measure.")
}

test "a minute without Wi-Fi in an upload is no queue" {
  (fast, cut_off) = (Tick { up: 20 }, Tick { up: 20, router: none, beyond: none })
  tab = open_with(amid_calm([hold(30, fast) + hold(60, cut_off) + hold(30, fast)]))
  expect episodes(tab, columns: [:began, :causes]) == ["00:10:30 | Wireless"]
}

test "an outage within a full upload is only that upload's queue, and makes no note" {
  set_time_limit(120s)
  tab = open_with(amid_calm([slow_upload + hold(120, Tick { up: 20, beyond: none }) + slow_upload]))
  expect episodes(tab) == ["00:10:00 | Upload queue | Rise | 6 min | +250 ms | 120 | 0"]
  expect tab.is_disabled("Save note for the provider")
}
