import test_tabs { css, open_tab, wait }
import ./bench { mixed_trouble, open_with, outline, period }
import ./files/probe_log { read_log }
import ./samples/sample { Sample }

with test_tabs

test "the page opens on a whole day, with the steps of its floor" {
  tab = open_tab("/")
  expect tab.texts(css(".timeline .level.top")) == ["400 ms", "200 ms", "24 Mbit/s", "240 Mbit/s"]
  expect tab.texts(css(".timeline .axis span"))[..3] == ["00:00", "03:00", "06:00"]

  // The detour runs from 03:20 to 06:00, which is from 139 to 250 thousandths of the day.
  expect outline(tab, ".floor").starts_with("M0,96.5H139V100.0H0ZM139,92.2H250V100.0H139Z")
}

test "the keys that the guide lists do what it says" {
  tab = open_with(mixed_trouble())
  for key in ["n", "n", "p"] { tab.press(key) }
  expect tab.is_visible("Episode 1 of 2")
  tab.press("a")
  wait(1s)
  for key in ["i", "i", "o"] { tab.press(key) }
  expect period(tab) == "00:04:10 to 00:12:29"
}

test "the guide's example reads back exactly" {
  tab = open_tab("/")
  tab.press("?")
  tab.click("Download an example")
  expect read_log(tab.downloads()[0].body.utf8_lossy()) == Sample.bench_test.record()
}

test "the guide gives the report's rules, and their limits" {
  tab = open_tab("/")
  tab.press("?")
  expect tab.has_text(css(".handbook"), "Better or Worse if all that changed went that way")
  expect tab.has_text(css(".handbook"), "never filled counts as loaded at its heaviest transfer")
}

test "the guide describes the note, and why its figures can differ from the table's" {
  tab = open_tab("/")
  tab.press("?")
  expect tab.has_text(css(".handbook"), "labeled Farther out or Route change gets a line")
  expect tab.has_text(css(".handbook"), "A line has just the provider's part")
}

test "the page fits a phone" {
  tab = open_tab("/")
  tab.resize(390, 800)
  expect not tab.overflows_horizontally(css("html"))
}

test "clicking about at random breaks nothing" {
  set_time_limit(120s)
  open_with(mixed_trouble()).run_random_steps(40)
}
