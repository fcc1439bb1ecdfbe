import test_tabs { css, role, wait }
import ./bench { as_log, mixed_trouble, open_with, outline, period, point_across }
import ./rules/fixtures { Tick, calm }

with test_tabs

test "a file's probes and traffic are drawn, each in its own lane" {
  tab = open_with([
    Tick { up: 5 },
    Tick { router: none, beyond: 30, up: 5 },
    Tick { beyond: none, up: 5 },
    Tick { router: 4 },
  ])
  expect period(tab) == "00:00:00 to 00:00:03"
  expect tab.texts(css(".timeline .level.top")) == ["40 ms", "20 ms", "6 Mbit/s", "1 Mbit/s"]
  expect outline(tab, ".beyond .mean") == "M1,50.0 251,25.0h0M751,50.0h0"
  expect outline(tab, ".router .mean") == "M1,90.0h0M501,90.0 751,80.0h0"
  expect outline(tab, ".beyond .loss") == "M501,0V100"
  expect outline(tab, ".router .loss") == "M251,0V100"
  expect outline(tab, ".traffic.upload_queue .mean") == "M1,16.7 251,16.7 501,16.7 751,100.0h0"
}

test "pointing reads out the nearest moment" {
  tab = open_with(calm(5) + [Tick { router: 7, beyond: none, up: 3, down: 40 }] + calm(4))
  point_across(tab, ".surface", 0.52)
  expect tab.texts(css(".readout dd"))
    == ["00:00:05", "lost", "20.0 ms", "7.0 ms", "3.0 Mbit/s", "40.0 Mbit/s"]
}

test "a bad file is refused, and leaves the open recording alone" {
  tab = open_with(calm(10))
  tab.add_file("notes.csv", "text/csv", "time,ping\n".bytes)
  tab.drop_files(css("h1"), ["notes.csv"])
  expect tab.texts(role(:alert))
    == ["notes.csv wasn't opened. Its first line has no column called router_ms."]
  expect tab.texts(css(".source")) == ["bench.csv"]

  tab.drop_files(css("h1"), ["bench.csv", "notes.csv"])
  expect tab.texts(role(:alert)) == ["Open one recording at a time."]
  tab.drop_files(css("h1"), ["bench.csv"])
  expect tab.count(role(:alert)) == 0
}

test "a file that isn't UTF-8 is refused, with a way to the guide and a way to dismiss it" {
  set_time_limit(120s)
  tab = open_with(calm(600))
  tab.add_file("latin.csv", "text/csv", concat([as_log(calm(1)), [u8(0xFF)]]))
  tab.drop_files(css("h1"), ["latin.csv"])
  expect tab.texts(role(:alert)) == ["latin.csv wasn't opened. It isn't UTF-8 text."]
  expect tab.texts(css(".source")) == ["bench.csv"] and period(tab) == "00:00:00 to 00:09:59"

  tab.click("See the format")
  expect tab.is_visible("Reading the page")
  tab.click("Close")
  tab.click("Dismiss")
  expect tab.count(css(".refusal")) == 0
}

test "opening something else in the middle of a glide shows all of it" {
  tab = open_with(calm(100))
  tab.click("Zoom in")
  tab.click("Show all")
  tab.click("Samples")
  tab.click("An hour on the test bench")
  wait(1s)
  expect period(tab) == "14:00:00 to 14:59:59"
  expect tab.texts(css(".source")) == ["Simulated: An hour on the test bench"]
}

test "a choice of episode doesn't carry over to the next file" {
  tab = open_with(mixed_trouble())
  tab.click("Next episode")
  tab.drop_files(css("h1"), ["bench.csv"])
  expect tab.is_visible("What slowed it down")
}
