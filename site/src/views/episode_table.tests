import test_tabs { css }
import ../bench { mixed_trouble, open_with }
import ../rules/fixtures { Tick, calm, hold }

with test_tabs

test "the table lists each episode with all its causes, and a sorted row leads to the right one" {
  tab = open_with(mixed_trouble())
  cells = tab.texts(css(".episodes td"))
  expect cells[2..7] == ["Rise", "1 min 40 s", "+260 ms", "0", "0"]
  expect cells[7..] == ["00:11:40", "Farther out", "Rise", "50 s", "–", "50", "0"]
  expect tab.texts(css(".tag")) == ["Wireless", "Upload queue", "Farther out"]

  tab.click("Lasted")
  expect tab.texts(css(".row-link")) == ["00:11:40", "00:06:40"]
  tab.click("00:11:40")
  expect tab.is_visible("Episode 2 of 2")
}

test "the episodes can be saved" {
  tab = open_with(mixed_trouble() + hold(400, Tick { beyond: 12 }))
  tab.click("Save as CSV")
  expect tab.downloads()[0].body.utf8_lossy().lines() == [
    "start,kind,seconds,height_ms,lost_beyond,lost_to_router,causes",
    "00:06:40,Rise,100,260,0,0,Wireless + Upload queue",
    "00:11:40,Rise,50,,50,0,Farther out",
    "00:16:40,Floor step,,-8,,,Route change",
  ]
}

test "a calm recording has an empty table" {
  tab = open_with(calm(60))
  expect tab.is_visible("No episodes were found.") and tab.is_disabled("Save as CSV")
}
