import test_tabs { css, role }
import ../bench { compare, outline }
import ../rules/fixtures { fixed_losing, stock }

with test_tabs

test "each side has a curve, which its losses keep short of the top" {
  set_time_limit(120s)
  tab = compare(stock(), fixed_losing(7))
  expect tab.texts(css(".shares .axis span")) == ["10", "20", "50", "100", "200", "500"]

  // The logarithms of 2, 2.3 and 27 are 0.1772, 0.2129 and 0.8425 of that of 50.
  expect outline(tab, ".curve.baseline") == "M0,100.0H178V96.8H843V0.0H1000"
  expect outline(tab, ".curve.current") == "M0,100.0H178V96.8H213V5.6H1000"
  expect tab.texts(css(".legend li"))
    == ["Baseline: 124 of 124 came back, or 100%", "In view: 117 of 124 came back, or 94.4%"]
}

test "the arrow keys choose the row, which may be empty" {
  set_time_limit(120s)
  tab = compare(stock(), fixed_losing(7))
  tab.press_in(role(:tab, "Upload"), "right")
  expect outline(tab, ".curve.baseline") == "M0,100.0H232V96.8H801V0.0H1000"
  expect tab.texts(css(".legend li"))[1] == "In view: 124 of 124 came back, or 100%"
  tab.press("end")
  expect outline(tab, ".curve.current") == ""
  expect tab.texts(css(".legend li"))[1] == "In view: no probes beyond the router"
}
