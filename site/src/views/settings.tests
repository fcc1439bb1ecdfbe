import test_tabs { css }
import ../bench { episodes, open_with, type_limit }
import ../rules/fixtures { Tick, calm, hold }

with test_tabs

test "the choice follows its episode as the threshold is raised, until that's gone" {
  tab = open_with(calm(400) + [40, 90].flat_map(ms => hold(9, Tick { beyond: ms }) + calm(51)))
  tab.click("Farther out at 00:07:40")
  expect tab.is_visible("Episode 2 of 2")
  tab.click("Thresholds")
  tab.type("Least rise", "21")
  expect tab.is_visible("Episode 1 of 1") and tab.is_visible("00:07:40 to 00:07:48")
  tab.type("Least rise", "71")
  expect tab.is_visible("No episodes were found.") and tab.is_visible("What slowed it down")
}

test "a typed limit overrules the plot, until it's cleared or another file is opened" {
  tab = open_with(calm(400) + hold(30, Tick { up: 3, beyond: 90 }))
  expect episodes(tab, columns: [:causes]) == ["Upload queue"]
  type_limit(tab, :upload, "20.5", then: ["enter"])
  expect episodes(tab, columns: [:causes]) == ["Farther out"]
  type_limit(tab, :upload, "", then: ["enter"])
  expect episodes(tab, columns: [:causes]) == ["Upload queue"]

  type_limit(tab, :upload, "20.5", then: ["enter"])
  for nonsense in ["0", "-4", "fast"] {
    type_limit(tab, :upload, nonsense, then: ["enter"])
    expect tab.is_visible("Give a number above 0, up to 100000.")
    expect episodes(tab, columns: [:causes]) == ["Farther out"]
  }

  tab.drop_files(css("h1"), ["bench.csv"])
  expect episodes(tab, columns: [:causes]) == ["Upload queue"]
}

test "a typed limit is kept when the panel is closed by a click outside it" {
  tab = open_with(calm(400) + hold(30, Tick { up: 3, beyond: 90 }))
  type_limit(tab, :upload, "20.5", then: [])
  tab.click(css("h1"))
  expect episodes(tab, columns: [:causes]) == ["Farther out"]
}

test "however the field is left, a good limit is kept and a bad one changes nothing" {
  set_time_limit(120s)
  tab = open_with(calm(400) + hold(30, Tick { up: 3, beyond: 90 }))
  exits: List<List<Str>> = [["enter"], ["escape"], ["tab"], []]
  for i, keys in exits {
    for text in ["{i}.5", "9x"] {
      type_limit(tab, :upload, text, then: keys)
      tab.click(css("h1"))
      expect tab.texts(css(".traffic.upload_queue .key")) == ["Queue fills at {i}.5 Mbit/s"]
    }
  }
}

test "a typed limit decides even for a transfer that filled its queue" {
  fast = hold(60, Tick { up: 20 })
  tab = open_with(calm(400) + hold(30, Tick { up: 20, beyond: 90 }) + calm(60) + fast)
  type_limit(tab, :upload, "50", then: ["enter"])
  expect episodes(tab, columns: [:causes]) == ["Farther out"]
  type_limit(tab, :upload, "", then: ["enter"])
  expect episodes(tab, columns: [:causes]) == ["Upload queue"]
}

test "a transfer fills its queue at whatever threshold is set" {
  fast = hold(60, Tick { up: 20 })
  tab = open_with(calm(400) + hold(30, Tick { up: 20, beyond: 30 }) + calm(60) + fast)
  tab.click("Thresholds")
  tab.type("Least rise", "10")
  expect episodes(tab, columns: [:causes]) == ["Upload queue"]
}

test "each limit's field says what holds while it's blank" {
  set_time_limit(120s)
  tab = open_with(calm(60) + hold(120, Tick { up: 20, beyond: 270 }) + calm(1200))
  tab.click("Thresholds")
  expect tab.texts(css("input[name=upload] + small"))
    == ["Left blank, it's 20.0 Mbit/s, from the plot."]
  expect tab.texts(css("input[name=download] + small"))
    == ["Left blank, it fills only where a rise comes and goes with a transfer."]
}
