// What the page tests share.
import test_tabs { BrowserTab, css, open_tab, wait }
import ./rules/fixtures { Tick, calm, filling, hold }
import ./rules/recording { Direction, Span, second }

fn cell(number: Int?, otherwise: Str) -> Text { "{number else return otherwise}" }

pub fn as_log(ticks: [Tick], pause: Span? = none, start: Moment? = none) -> Text {
  var log = "time,router_ms,beyond_ms,up_mbps,down_mbps\n"
  for i, tick in ticks {
    if pause is some(span) and span.has(i * second) { continue }
    stamp = start.map(it => "{it + 1s * i}".replace("Z", "")) else "{i}"
    log.add("{stamp},{cell(tick.router, "lost")},{cell(tick.beyond, "lost")},")
    log.add("{cell(tick.up, "")},{cell(tick.down, "")}\n")
  }

  log
}

// Opens the page, and drops a log of these seconds on it. It has no rows for those in `pause`.
pub fn open_with(ticks: [Tick], pause: Span? = none) -> BrowserTab {
  tab = open_tab("/")
  drop_log(tab, "bench.csv", ticks, pause: pause)
  tab
}

// The log's times are seconds, or with a `start`, ISO dates.
pub fn drop_log(
  tab: BrowserTab,
  name: Str,
  ticks: [Tick],
  pause: Span? = none,
  start: Moment? = none,
) {
  drop_text(tab, name, as_log(ticks, pause: pause, start: start))
}

pub fn drop_text(tab: BrowserTab, name: Str, log: Str) {
  tab.add_file(name, "text/csv", log.bytes)
  tab.drop_files(css("h1"), [name])
}

// Keeps the first recording as the baseline, and opens the second.
pub fn compare(before: [Tick], after: [Tick]) -> BrowserTab {
  tab = open_with(before)
  tab.click("Keep as baseline")
  drop_log(tab, "after.csv", after)
  tab
}

// Opens Thresholds if it's closed, types a limit, and then presses some keys. Escape closes it.
pub fn type_limit(tab: BrowserTab, direction: Direction, megabits: Str, then: [Str] = ["escape"]) {
  field = css("input[name={direction.name}]")
  if tab.count(field) == 0 { tab.click("Thresholds") }
  tab.type(field, megabits)
  for key in then { tab.press(key) }
}

pub type Column = began | causes | kind | lasted | height | lost_beyond | lost_to_router

// Each row of the episodes' table, as in "00:10:00 | Wireless + Upload queue".
pub fn episodes(tab: BrowserTab, columns: [Column] = Column.all) -> List<Text> {
  List.filled_by(tab.count(css(".row-link")), row => {
    columns.map(column => episode_cell(tab, row, column)).join(" | ")
  })
}

fn episode_cell(tab: BrowserTab, row: Int, column: Column) -> Text {
  place = ".episodes tbody tr:nth-child({row + 1}) td:nth-child({Int(column) + 1})"
  tab.texts(css(if column == :causes { "{place} .tag" } else { place })).join(" + ")
}

// The cells of a row of the report, from Added on.
pub fn figures(tab: BrowserTab, load: Str, side: Str = "current") -> List<Text> {
  tab.texts(css(".figure.{side}[data-load={load}]"))
}

// Clicks, and lets the view glide to where it's going.
pub fn travel(tab: BrowserTab, target: Str) {
  tab.click(target)
  wait(500ms)
}

pub fn period(tab: BrowserTab) -> Text { tab.texts(css(".period")).join("") }

// The outline of the one path that a selector finds.
pub fn outline(tab: BrowserTab, selector: Str) -> Text { tab.attribute(css(selector), "d") else "" }

pub fn point_across(tab: BrowserTab, selector: Str, share: F64) {
  tab.point_at(css(selector), tab.bounding_box(css(selector)).width * share, 5.0)
}

// A thousand seconds. An upload fills its queue from second 400 to 500, with bad Wi-Fi from 440 to
// 450. There's a blip at 600, and the provider is down from 700 to 750.
pub fn mixed_trouble() -> List<Tick> {
  full = Tick { up: 8, beyond: 220 }
  upload =
    filling() + hold(30, full) + hold(10, Tick { up: 8, router: 62, beyond: 280 }) + hold(50, full)
  outage = hold(50, Tick { beyond: none })
  calm(400) + upload + calm(100) + [Tick { beyond: 90 }] + calm(99) + outage + calm(250)
}
