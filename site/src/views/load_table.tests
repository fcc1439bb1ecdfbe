import test_tabs { css, wait }
import ../bench { figures, open_with, point_across }
import ../rules/fixtures { Tick, calm, hold, stock }

with test_tabs

const no_figures = List.filled(10, Text("–"))

test "each load has its row of figures" {
  tab = open_with(stock())
  expect tab.texts(css(".report td b"))
    == ["Upload", "Download", "Both ways", "Light", "Unrecorded"]
  expect ["upload", "download", "both_ways", "light"].map(it => figures(tab, it).join(" | ")) == [
    "250 ms | 0 of 124 | 270 ms | 270 ms | 0 of 124 | 2.0 ms | 2.0 ms | 20.0 Mbit/s | 0.0 Mbit/s | –",
    "90.0 ms | 0 of 124 | 110 ms | 110 ms | 0 of 124 | 2.0 ms | 2.0 ms | 4.0 Mbit/s | 200 Mbit/s | –",
    "340 ms | 0 of 124 | 360 ms | 360 ms | 0 of 124 | 2.0 ms | 2.0 ms | 20.0 Mbit/s | 200 Mbit/s | –",
    "0.0 ms | 0 of 2,388 | 20.0 ms | 20.0 ms | 0 of 2,388 | 2.0 ms | 2.0 ms | 0.0 Mbit/s | 0.0 Mbit/s | –",
  ]
  expect figures(tab, "unrecorded") == no_figures
}

test "with no record of the download, every probe is Unrecorded" {
  tab = open_with(stock().map(tick => Tick { ..tick, down: none }))
  expect figures(tab, "unrecorded").join(" | ")
    == "– | 0 of 2,760 | 20.0 ms | 270 ms | 0 of 2,760 | 2.0 ms | 2.0 ms | 0.0 Mbit/s | – | –"
  for load in ["upload", "download", "both_ways", "light"] {
    expect figures(tab, load) == no_figures
  }
}

test "the router's figures are its own, and both kinds of outside trouble are named" {
  wireless = hold(3, Tick { router: none, beyond: 80 }) + hold(47, Tick { router: 62, beyond: 80 })
  tab = open_with(calm(300) + wireless + calm(100) + hold(50, Tick { beyond: none }))
  expect figures(tab, "light")[..7]
    == ["0.0 ms", "50 of 500", "20.0 ms", "lost", "3 of 500", "2.0 ms", "62.0 ms"]
  expect tab.texts(css(".report .met")) == ["Wireless", "Farther out"]
}

test "the report waits for a drag to rest, and then is on the time in view" {
  tab = open_with(stock())
  tab.click("Zoom in")
  wait(200ms)
  expect figures(tab, "upload")[1] == "0 of 32"
  point_across(tab, ".surface", 0.1)
  tab.pointer_down()
  for share in [0.3, 0.5, 0.7] {
    point_across(tab, ".surface", share)
    wait(100ms)
    expect figures(tab, "upload")[1] == "0 of 32"
  }

  wait(100ms)
  expect tab.has_text(css(".sides"), "bench.csv, 00:00:00 to 00:22:59")
  expect figures(tab, "upload")[1] == "0 of 124"
}
