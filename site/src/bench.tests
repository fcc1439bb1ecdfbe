// What the page tests share.
import test_tabs { BrowserTab, css }

// The outline of the one path that a selector finds.
pub fn outline(tab: BrowserTab, selector: Str) -> Text { tab.attribute(css(selector), "d") else "" }
