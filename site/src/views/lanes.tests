import test_tabs { css, open_tab }

with test_tabs

test "each traffic lane says what its dashed line is, and which speed it stands at" {
  expect open_tab("/").texts(css(".traffic .key"))
    == ["Queue fills at 16.8 Mbit/s", "Queue fills at 168 Mbit/s"]
}
