// What the page tests share.
import test_tabs { BrowserTab, css, wait }

// Clicks, and lets the view glide to where it's going.
pub fn travel(tab: BrowserTab, target: Str) {
  tab.click(target)
  wait(500ms)
}

pub fn period(tab: BrowserTab) -> Text { tab.texts(css(".period")).join("") }

// The outline of the one path that a selector finds.
pub fn outline(tab: BrowserTab, selector: Str) -> Text { tab.attribute(css(selector), "d") else "" }

pub fn point_across(tab: BrowserTab, selector: Str, share: F64) {
  tab.point_at(css(selector), tab.bounding_box(css(selector)).width * share, 5.0)
}
