import csv
import test_tabs { BrowserTab, css, open_tab, wait }
import ../bench { compare, drop_log, figures, open_with, period, type_limit }
import ../rules/fixtures { Tick, amid_calm, calm, fixed, fixed_losing, hold, stock }

with test_tabs

const loaded: List<Text> = ["upload", "download", "both_ways"]
const all_better: List<Text> = ["Better", "Better", "Better"]

fn verdicts(tab: BrowserTab) -> List<Text> { tab.texts(css(".verdict")) }

fn remarks(tab: BrowserTab) -> List<Text> { tab.texts(css(".summary[data-load=upload] p")) }

fn card(tab: BrowserTab, load: Str) -> List<Text> {
  tab.texts(css(".summary[data-load={load}] dd"))
}

// One figure of each loaded row.
fn column(tab: BrowserTab, position: Int, side: Str = "current") -> List<Text> {
  loaded.map(load => figures(tab, load, side: side)[position])
}

test "managed queues are better than deep ones, though they leave no episode" {
  set_time_limit(120s)
  tab = compare(stock(), fixed())
  expect tab.is_visible("No episodes were found.")
  expect tab.texts(css(".sides dd"))
    == ["bench.csv, 00:00:00 to 00:45:59", "after.csv, 00:00:00 to 00:45:59"]
  expect column(tab, 0, side: "baseline") == ["250 ms", "90.0 ms", "340 ms"]
  expect column(tab, 0) == ["3.0 ms", "2.0 ms", "5.0 ms"]
  expect column(tab, 1) == ["0 of 124", "0 of 124", "0 of 124"]
  expect figures(tab, "light")[1] == "0 of 2,388"
  expect verdicts(tab) == all_better

  tab.click("Keep as baseline")
  drop_log(tab, "stock.csv", stock())
  expect verdicts(tab) == ["Worse", "Worse", "Worse"]
}

test "two stretches of one file can be compared, even if one is kept the moment it's reached" {
  set_time_limit(120s)
  tab = open_with(stock() + fixed())
  tab.click("Zoom in")
  for _ in 0..5 { tab.press_in(css(".surface"), "left") }
  tab.click("Keep as baseline")
  for _ in 0..10 { tab.press_in(css(".surface"), "right") }
  wait(200ms)
  expect tab.texts(css(".sides dd"))
    == ["bench.csv, 00:00:00 to 00:45:59", "bench.csv, 00:46:00 to 01:31:59"]
  expect verdicts(tab) == all_better
}

test "the smart queues sample is better than the stock router" {
  set_time_limit(120s)
  tab = open_tab("/")
  tab.click("Keep as baseline")
  tab.click("Samples")
  tab.click("The same day, smart queues")
  expect verdicts(tab) == all_better
}

test "a test that ran much slower can't be compared" {
  set_time_limit(120s)
  tab = compare(stock(), fixed(upload: Tick { up: 16, beyond: 23 }))
  expect verdicts(tab) == all_better and remarks(tab) == []
  drop_log(tab, "slower.csv", fixed(upload: Tick { up: 15, beyond: 23 }))
  expect verdicts(tab) == ["Can't compare", "Better", "Better"]
  expect remarks(tab)
    == ["The upload speeds are too far apart: 20.0 Mbit/s in the baseline and 15.0 Mbit/s in view."]
  drop_log(tab, "slowest.csv", fixed(upload: Tick { up: 14, beyond: 23 }))
  expect verdicts(tab)[0] == "Can't compare" and figures(tab, "light")[1] == "0 of 2,512"
  expect remarks(tab) == ["Too few probes: 124 in the baseline and 0 in view. Each side needs 10."]
}

test "losses count against a test" {
  set_time_limit(120s)
  tab = compare(stock(), fixed_losing(2))
  expect verdicts(tab)[0] == "Better"
  drop_log(tab, "six.csv", fixed_losing(6))
  expect verdicts(tab)[0] == "Mixed" and figures(tab, "upload")[3] == "23.0 ms"
  expect tab.texts(css(".changes dd"))[..2] == ["250 ms → 3.0 ms", "0% → 4.8%"]
  drop_log(tab, "seven.csv", fixed_losing(7))
  expect figures(tab, "upload")[..4] == ["3.0 ms", "7 of 124", "23.0 ms", "lost"]
  drop_log(tab, "all.csv", fixed(upload: Tick { up: 19, beyond: none }))
  expect figures(tab, "upload")[..4] == ["lost", "120 of 124", "lost", "lost"]
  expect verdicts(tab)[0] == "Worse"
}

test "a card has the 95th percentile beyond the router, for each side" {
  set_time_limit(120s)
  tab = open_with(amid_calm([hold(120, Tick { up: 20, beyond: 270 })]))
  expect tab.texts(css(".changes dt")) == ["Added", "Lost", "95th beyond"]
  expect card(tab, "upload") == ["250 ms", "0%", "270 ms"]

  tab.click("Keep as baseline")
  var after = amid_calm([hold(120, Tick { up: 20, beyond: 23 })])
  drop_log(tab, "after.csv", after)
  expect card(tab, "upload")[2] == "270 ms → 23.0 ms" and verdicts(tab)[0] == "Better"

  for at in 610..=670 by 10 { after[at].beyond = none }
  drop_log(tab, "lossy.csv", after)
  expect card(tab, "upload")[2] == "270 ms → lost" and verdicts(tab)[0] == "Mixed"
}

test "a third of a test's probes that were late show on its card, though it's the Same" {
  set_time_limit(120s)
  var after = fixed()
  for at in 600..720 by 3 { after[at].beyond = 423 }
  tab = compare(fixed(), after)
  expect verdicts(tab) == ["Same", "Same", "Same"]
  expect card(tab, "upload") == ["3.0 ms → 3.0 ms", "0% → 0%", "23.0 ms → 423 ms"]
  expect card(tab, "download")[2] == "22.0 ms → 22.0 ms"
  expect card(tab, "both_ways")[2] == "25.0 ms → 25.0 ms"
}

test "a higher floor isn't added delay" {
  set_time_limit(120s)
  tab = compare(fixed(), fixed().map(it => Tick { ..it, beyond: it.beyond.map(ms => ms + 20) }))
  expect column(tab, 2, side: "baseline") == ["23.0 ms", "22.0 ms", "25.0 ms"]
  expect column(tab, 2) == ["43.0 ms", "42.0 ms", "45.0 ms"]
  expect verdicts(tab) == ["Same", "Same", "Same"]
}

test "five more milliseconds are worse, and Wi-Fi trouble is named" {
  set_time_limit(120s)
  tab = compare(fixed(), fixed(upload: Tick { up: 19, beyond: 27 }))
  expect verdicts(tab)[0] == "Same"
  drop_log(tab, "slower.csv", fixed(upload: Tick { up: 19, beyond: 28 }))
  expect verdicts(tab)[0] == "Worse"
  drop_log(tab, "wireless.csv", fixed(upload: Tick { up: 19, beyond: 83, router: 62 }))
  cells = figures(tab, "upload")
  expect [cells[0], cells[5], cells[9]] == ["63.0 ms", "62.0 ms", "Wireless"]
  expect verdicts(tab)[0] == "Worse" and remarks(tab) == ["In view: also Wireless"]
}

test "a typed limit, a threshold, a zoom and a bad file all leave the baseline alone" {
  set_time_limit(120s)
  tab = compare(stock(), fixed())
  kept = tab.texts(css(".figure.baseline"))
  expect kept.size == 50
  type_limit(tab, :upload, "25", then: [])
  expect column(tab, 1) == ["–", "0 of 248", "–"]
  expect verdicts(tab) == ["Can't compare", "Better", "Can't compare"]
  tab.type("Least rise", "100")
  tab.press("escape")
  tab.click("Zoom in")
  wait(200ms)
  tab.add_file("notes.csv", "text/csv", "time,ping\n".bytes)
  tab.drop_files(css("h1"), ["notes.csv"])
  expect tab.count(css(".refusal")) == 1
  expect tab.texts(css(".figure.baseline")) == kept
  expect tab.texts(css(".sides dd"))
    == ["bench.csv, 00:00:00 to 00:45:59", "after.csv, {period(tab)}"]
}

test "a recording that's loaded throughout has no Added to compare" {
  set_time_limit(120s)
  tab = compare(stock(), hold(1200, Tick { up: 20, beyond: 270 }))
  expect figures(tab, "upload")[..3] == ["–", "0 of 1,200", "270 ms"]
  expect verdicts(tab)[0] == "Can't compare"
  expect remarks(tab)
    == ["The floor was never seen in this recording, since no probe came back in Light."]

  tab.click("Keep as baseline")
  expect remarks(tab)[0].contains("in either recording")
  drop_log(tab, "stock.csv", stock())
  expect remarks(tab)[0].contains("in the baseline's recording")
}

fn saved_lines(tab: BrowserTab) -> List<Text> {
  tab.click("Save report as CSV")
  text = tab.downloads().last()?.text() else ""
  csv.rows(text, ',').map(row => row.join("|"))
}

test "the report can be saved, with both sides and the verdicts" {
  set_time_limit(120s)
  after = fixed(upload: Tick { up: 15, router: 62, beyond: none })
  lines = saved_lines(compare(stock(), after))
  expect lines.size == 11
  expect lines[0].starts_with("traffic|side|recording|from|to|added_ms|beyond_sent|beyond_lost|")
  expect lines[1..5] + lines[8..10] == [
    "Upload|Baseline|bench.csv|00:00:00|00:45:59|250|124|0|270|270|124|0|2|2|20|0|||",
    "Upload|In view|after.csv|00:00:00|00:45:59|lost|124|120|lost|lost|124|0|62|62|15|0|Wireless|Can't compare|The upload speeds are too far apart: 20.0 Mbit/s in the baseline and 15.0 Mbit/s in view.",
    "Download|Baseline|bench.csv|00:00:00|00:45:59|90|124|0|110|110|124|0|2|2|4|200|||",
    "Download|In view|after.csv|00:00:00|00:45:59|2|124|0|22|22|124|0|2|2|4|190||Better|",
    "Light|In view|after.csv|00:00:00|00:45:59|0|2388|0|20|20|2388|0|2|2|0|0|||",
    "Unrecorded|Baseline|bench.csv|00:00:00|00:45:59||0|0|||0|0|||||||",
  ]
}

test "one side can be saved the moment it's in view, and its name can't be run as a formula" {
  set_time_limit(120s)
  tab = open_tab("/")
  drop_log(tab, "=1+1,x.csv", calm(100))
  tab.click("Zoom in")
  lines = saved_lines(tab)
  expect lines.size == 6
  expect lines[4] == "Light|In view|'=1+1,x.csv|00:00:25|00:01:14|0|50|0|20|20|50|0|2|2|0|0|||"
}

test "the keyboard keeps a baseline and forgets it" {
  set_time_limit(120s)
  tab = open_with(calm(60))
  expect verdicts(tab) == [] and remarks(tab) == ["No probe beyond the router met this load."]
  tab.press_in("Keep as baseline", "enter")
  expect verdicts(tab).size == 3
  tab.press("tab")
  tab.press("enter")
  expect verdicts(tab) == [] and tab.count(css(".figure.baseline")) == 0
  expect tab.is_focused("Keep as baseline")
}

test "both sides fit a narrow window" {
  set_time_limit(120s)
  tab = open_tab("/")
  tab.click("Keep as baseline")
  for width in [320, 390, 700, 850, 1100] {
    tab.resize(width, 800)
    expect not tab.overflows_horizontally(css(".report .in-pane"))
    expect not tab.overflows_horizontally(css("html"))
  }
}
