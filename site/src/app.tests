import test_tabs { css, open_tab }
import ./bench { outline }

with test_tabs

test "the page opens on a whole day, with the steps of its floor" {
  tab = open_tab("/")
  expect tab.texts(css(".timeline .level.top")) == ["400 ms", "200 ms", "24 Mbit/s", "240 Mbit/s"]
  expect tab.texts(css(".timeline .axis span"))[..3] == ["00:00", "03:00", "06:00"]

  // The detour runs from 03:20 to 06:00, which is from 139 to 250 thousandths of the day.
  expect outline(tab, ".floor").starts_with("M0,96.5H139V100.0H0ZM139,92.2H250V100.0H139Z")
}
