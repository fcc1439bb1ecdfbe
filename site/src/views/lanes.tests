import test_tabs { BrowserTab, css, open_tab }
import ../bench { open_with, type_limit }
import ../rules/fixtures { Tick, calm, filling, hold }

with test_tabs

test "each traffic lane says what its dashed line is, and which speed it stands at" {
  expect open_tab("/").texts(css(".traffic .key"))
    == ["Queue fills at 16.8 Mbit/s", "Queue fills at 168 Mbit/s"]
}

// A chart's dashed line is inside it and clear of the scale's label, and its key is beside that.
fn expect_plain_line(tab: BrowserTab, chart: Str, key: Str) {
  line = tab.bounding_box(css("{chart} .guide"))
  scale = tab.bounding_box(css("{chart} .level.top"))
  expect scale.y + scale.height <= line.y + line.height / 2.0
  expect tab.texts(css("{chart} .key")) == [key]
  expect scale.x + scale.width < tab.bounding_box(css("{chart} .key")).x
}

test "no dashed line can be read off a scale's label, wherever it stands" {
  set_time_limit(120s)
  tab = open_with(calm(60) + filling() + hold(30, Tick { up: 8, beyond: 220 }))
  tab.resize(each(1280, 390), 800)
  expect_plain_line(tab, ".gauge", "Peak 200 ms")

  for limit in ["0.5", "5.0", "7.0", "8.5", "9.8", "40.0"] {
    type_limit(tab, :upload, limit, then: ["enter"])
    expect_plain_line(tab, ".traffic.upload_queue", "Queue fills at {limit} Mbit/s")
  }

  expect tab.count(css(".traffic.download_queue .guide")) == 0
  expect tab.count(css(".traffic.download_queue .key")) == 0
}
