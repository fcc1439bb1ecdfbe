import test_tabs { css, open_tab }
import ../bench { open_with, period, point_across, travel }
import ../rules/fixtures { Tick, calm }

with test_tabs

test "the buttons zoom about the middle, and back out" {
  tab = open_tab("/")
  expect period(tab) == "00:00:00 to 23:59:59" and tab.is_disabled("Zoom out")
  tab.click("Zoom in")
  expect period(tab) == "06:00:00 to 17:59:59"
  frame = tab.attribute(css(".window"), "style") else ""
  expect frame.contains("left: 25") and frame.contains("width: 50")
  travel(tab, "Show all")
  expect period(tab) == "00:00:00 to 23:59:59"
}

test "the keys zoom and move" {
  tab = open_tab("/")
  tab.press_in(css(".surface"), "+")
  tab.press_in(css(".surface"), "right")
  expect period(tab) == "07:12:00 to 19:11:59"
}

test "a drag moves through time, and stops when it's let go" {
  tab = open_tab("/")
  tab.click("Zoom in")
  point_across(tab, ".surface", 0.9)
  tab.pointer_down()
  point_across(tab, ".surface", 0.1)
  tab.pointer_up()
  point_across(tab, ".surface", 0.5)
  expect period(tab) == "12:00:00 to 23:59:59"

  point_across(tab, ".overview", 0.1)
  tab.pointer_down()
  tab.pointer_up()
  point_across(tab, ".overview", 0.9)
  expect period(tab) == "00:00:00 to 11:59:59"
}

test "the wheel zooms in" {
  tab = open_tab("/")
  point_across(tab, ".surface", 0.5)
  tab.scroll_by(css(".surface"), 0.0, -100.0)
  expect not tab.is_disabled("Zoom out")
}

test "a gesture cuts a glide short" {
  tab = open_tab("/")
  tab.click("Zoom in")
  tab.click("Show all")
  travel(tab, "Zoom in")
  expect not tab.is_disabled("Show all")
}

test "the keyboard reads out a moment, up to either end of the view" {
  tab = open_with([Tick { beyond: 25 }] + calm(4) + [Tick { beyond: none }] + calm(4))
  tab.press_in(css(".surface"), ".")
  expect tab.texts(css(".readout dd"))[..2] == ["00:00:05", "lost"]
  for _ in 0..30 { tab.press(",") }
  expect tab.texts(css(".readout dd"))[..2] == ["00:00:00", "25.0 ms"]
  tab.press("tab")
  expect tab.count(css(".readout")) == 0
}

test "a recording of weeks has an axis of days" {
  tab = open_tab("/")
  log = "time,router_ms,beyond_ms,up_mbps,down_mbps\n0,2,20,0,0\n{28 * 86_400 - 1},2,20,0,0\n"
  tab.add_file("weeks.csv", "text/csv", log.bytes)
  tab.drop_files(css("h1"), ["weeks.csv"])
  expect tab.texts(css(".timeline .axis span")) == [1, 5, 9, 13, 17, 21, 25].map(it => "Day {it}")
}
