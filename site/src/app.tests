import test_tabs { css, open_tab, wait }
import ./bench { drop_text, episodes, mixed_trouble, open_with, outline, period }
import ./files/probe_log { read_log }
import ./samples/sample { Sample }

with test_tabs

test "the page opens on a whole day, with the steps of its floor" {
  tab = open_tab("/")
  expect tab.texts(css(".timeline .level.top")) == ["400 ms", "200 ms", "24 Mbit/s", "240 Mbit/s"]
  expect tab.texts(css(".timeline .axis span"))[..3] == ["00:00", "03:00", "06:00"]

  // The detour runs from 03:20 to 06:00, which is from 139 to 250 thousandths of the day.
  expect outline(tab, ".floor").starts_with("M0,96.5H139V100.0H0ZM139,92.2H250V100.0H139Z")
}

test "README.md's example has a queue of the size that it gives" {
  set_time_limit(120s)
  log = """
    time,router_ms,beyond_ms,up_mbps,down_mbps
    14:00:00,2,20,0,0
    14:00:01,2,20,0,0
    14:00:02,2,20,0,0
    14:00:03,2,70,20,0
    14:00:04,2,120,20,0
    14:00:05,2,170,20,0
    14:00:06,2,220,20,0
    14:00:07,2,270,20,0
    14:00:08,2,270,20,0
    14:00:09,2,lost,20,0
    14:00:10,2,270,20,0
    14:00:11,2,270,20,0
    14:00:12,2,20,0,0
    14:00:13,2,20,0,0
    """
  tab = open_tab("/")
  drop_text(tab, "upload.csv", log)
  expect episodes(tab) == ["14:00:03 | Upload queue | Rise | 9 s | +250 ms | 1 | 0"]
  expect tab.texts(css(".gauge h2, .measures dt")) == ["Upload queue", "Holds about", "Filled at"]
  expect tab.texts(css(".measures dd"))[..3] == ["625 kB", "250 ms × 20.0 Mbit/s", "50.0 ms/s"]
}

test "the keys that the guide lists do what it says" {
  tab = open_with(mixed_trouble())
  for key in ["n", "n", "p"] { tab.press(key) }
  expect tab.is_visible("Episode 1 of 2")
  tab.press("a")
  wait(1s)
  for key in ["i", "i", "o"] { tab.press(key) }
  expect period(tab) == "00:04:10 to 00:12:29"
}

test "the guide's example reads back exactly" {
  tab = open_tab("/")
  tab.press("?")
  tab.click("Download an example")
  expect read_log(tab.downloads()[0].body.utf8_lossy()) == Sample.bench_test.record()
}

test "the guide gives the report's rules, and their limits" {
  tab = open_tab("/")
  tab.press("?")
  expect tab.has_text(css(".handbook"), "Better or Worse if all that changed went that way")
  expect tab.has_text(css(".handbook"), "never filled counts as loaded at its heaviest transfer")
}

test "the guide describes the note, and why its figures can differ from the table's" {
  tab = open_tab("/")
  tab.press("?")
  expect tab.has_text(css(".handbook"), "labeled Farther out or Route change gets a line")
  expect tab.has_text(css(".handbook"), "A line has just the provider's part")
}

test "the page fits a phone" {
  tab = open_tab("/")
  tab.resize(390, 800)
  expect not tab.overflows_horizontally(css("html"))
}

test "clicking about at random breaks nothing" {
  set_time_limit(120s)
  open_with(mixed_trouble()).run_random_steps(40)
}
