import test_tabs { BrowserTab, css }
import ../bench { open_with }
import ../rules/fixtures { Tick, calm, hold }

with test_tabs

fn enter_upload_limit(tab: BrowserTab, text: Str) {
  tab.type(css("input[name=upload]"), text)
  tab.press("enter")
}

test "the choice follows its episode as the threshold is raised, until that's gone" {
  tab = open_with(calm(400) + [40, 90].flat_map(ms => hold(9, Tick { beyond: ms }) + calm(51)))
  tab.click("Farther out at 00:07:40")
  expect tab.is_visible("Episode 2 of 2")
  tab.click("Thresholds")
  tab.type("Least rise", "21")
  expect tab.is_visible("Episode 1 of 1") and tab.is_visible("00:07:40 to 00:07:48")
  tab.type("Least rise", "71")
  expect tab.is_visible("No episodes were found.") and tab.is_visible("What slowed it down")
}

test "a typed limit overrules the plot, until it's cleared or another file is opened" {
  tab = open_with(calm(400) + hold(30, Tick { up: 3, beyond: 90 }))
  expect tab.texts(css(".tag")) == ["Upload queue"]
  tab.click("Thresholds")
  enter_upload_limit(tab, "20.5")
  expect tab.texts(css(".tag")) == ["Farther out"]
  enter_upload_limit(tab, "")
  expect tab.texts(css(".tag")) == ["Upload queue"]

  enter_upload_limit(tab, "20.5")
  for nonsense in ["0", "-4", "fast"] {
    enter_upload_limit(tab, nonsense)
    expect tab.is_visible("Give a number above 0, up to 100000.")
    expect tab.texts(css(".tag")) == ["Farther out"]
  }

  tab.drop_files(css("h1"), ["bench.csv"])
  expect tab.texts(css(".tag")) == ["Upload queue"]
}

test "a typed limit is kept when the panel is closed by a click outside it" {
  tab = open_with(calm(400) + hold(30, Tick { up: 3, beyond: 90 }))
  tab.click("Thresholds")
  tab.type(css("input[name=upload]"), "20.5")
  tab.click(css("h1"))
  expect tab.texts(css(".tag")) == ["Farther out"]
}

type Exit = enter | escape | tab_key | click_outside

test "however the field is left, a good limit is kept and a bad one changes nothing" {
  set_time_limit(120s)
  tab = open_with(calm(400) + hold(30, Tick { up: 3, beyond: 90 }))
  for i, exit in Exit.all {
    for text in ["{i}.5", "9x"] {
      tab.click("Thresholds")
      tab.type(css("input[name=upload]"), text)
      match exit {
        :enter => tab.press("enter")
        :escape => tab.press("escape")
        :tab_key => tab.press("tab")
        :click_outside => {}
      }

      tab.click(css("h1"))
      expect tab.texts(css(".traffic.upload_queue .key")) == ["Queue fills at {i}.5 Mbit/s"]
    }
  }
}

test "a typed limit decides even for a transfer that filled its queue" {
  fast = hold(60, Tick { up: 20 })
  tab = open_with(calm(400) + hold(30, Tick { up: 20, beyond: 90 }) + calm(60) + fast)
  tab.click("Thresholds")
  enter_upload_limit(tab, "50")
  expect tab.texts(css(".tag")) == ["Farther out"]
  enter_upload_limit(tab, "")
  expect tab.texts(css(".tag")) == ["Upload queue"]
}

test "a transfer fills its queue at whatever threshold is set" {
  fast = hold(60, Tick { up: 20 })
  tab = open_with(calm(400) + hold(30, Tick { up: 20, beyond: 30 }) + calm(60) + fast)
  tab.click("Thresholds")
  tab.type("Least rise", "10")
  expect tab.texts(css(".tag")) == ["Upload queue"]
}
