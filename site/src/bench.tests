// What the page tests share.
import test_tabs { BrowserTab, css, open_tab, wait }
import ./rules/fixtures { Tick }

fn cell(number: Int?, otherwise: Str) -> Text { "{number else return otherwise}" }

fn as_log(ticks: [Tick]) -> Text {
  var log = "time,router_ms,beyond_ms,up_mbps,down_mbps\n"
  for i, tick in ticks {
    log.add("{i},{cell(tick.router, "lost")},{cell(tick.beyond, "lost")},")
    log.add("{cell(tick.up, "")},{cell(tick.down, "")}\n")
  }

  log
}

// Opens the page, and drops a log of these seconds on it.
pub fn open_with(ticks: [Tick]) -> BrowserTab {
  tab = open_tab("/")
  tab.add_file("bench.csv", "text/csv", as_log(ticks).bytes)
  tab.drop_files(css("h1"), ["bench.csv"])
  tab
}

// Clicks, and lets the view glide to where it's going.
pub fn travel(tab: BrowserTab, target: Str) {
  tab.click(target)
  wait(500ms)
}

pub fn period(tab: BrowserTab) -> Text { tab.texts(css(".period")).join("") }

// The outline of the one path that a selector finds.
pub fn outline(tab: BrowserTab, selector: Str) -> Text { tab.attribute(css(selector), "d") else "" }

pub fn point_across(tab: BrowserTab, selector: Str, share: F64) {
  tab.point_at(css(selector), tab.bounding_box(css(selector)).width * share, 5.0)
}
