import test_tabs { css, wait }
import ../bench { drop_log, open_with, outline, period, point_across }
import ../rules/fixtures { Tick, calm, hold }

with test_tabs

// A thousand seconds, in which the upload is stepped up from second 800.
fn stairs() -> List<Tick> {
  steps = [(12, 20), (16, 20), (18, 50), (20, 110)]
  calm(800) + steps.flat_map(((up, beyond)) => hold(10, Tick { up, beyond })) + calm(160)
}

test "the plot marks the knee, and colors only the probes in view" {
  tab = open_with(stairs())
  expect tab.texts(css(".knee h2"))
    == ["Upload delay starts climbing at 18.0 Mbit/s", "Download had no load"]

  // The axes go to 24 Mbit/s and 100 ms. The square roots of 0.3 and 0.9 are 0.548 and 0.949.
  expect outline(tab, ".knee .guide") == "M750,0V100"
  expect outline(tab, ".traffic.upload_queue .guide") == "M0,25.0H1000"
  expect outline(tab, ".knee.upload_queue .median")
    == "M0,100.0 500,100.0 667,100.0 750,45.2 833,5.1h0"
  expect outline(tab, ".knee.upload_queue .in-view").ends_with("M750,45.2h0M833,5.1h0")
  tab.click("Zoom in")
  expect outline(tab, ".knee.upload_queue .in-view") == "M0,100.0h0"
}

test "a knee among speeds that weren't tried is given as a range" {
  tab = open_with(calm(60) + hold(9, Tick { down: 200, beyond: 90 }))
  expect tab.is_visible("Download delay starts climbing between 0.0 Mbit/s and 200 Mbit/s")
}

fn headings(ticks: [Tick]) -> List<Text> { open_with(ticks).texts(css(".knee h2")) }

test "a direction with only a trickle or acknowledgments had no load" {
  tab = open_with(calm(600))
  expect tab.texts(css(".knee h2")) == ["Upload had no load", "Download had no load"]
  drop_log(tab, "upload.csv", hold(1200, Tick { up: 20, beyond: 270 }))
  expect tab.texts(css(".knee h2"))
    == ["Upload delay stays flat up to 20.0 Mbit/s", "Download had no load"]
  drop_log(tab, "download.csv", hold(60, Tick { up: 4, down: 200 }))
  expect tab.texts(css(".knee h2"))
    == ["Upload had no load", "Download delay stays flat up to 200 Mbit/s"]
}

test "a direction with a stray spurt, or with trouble farther out, had no load" {
  ticks = calm(20) + [Tick { up: 9 }] + hold(60, Tick { beyond: 90 })
  expect headings(ticks) == ["Upload had no load", "Download had no load"]
}

test "a direction that wasn't recorded, or that had many spurts, isn't said to have had no load" {
  ticks = List.filled_by(60, i => Tick { up: if i % 10 == 0 { 9 } else { 0 }, down: none })
  expect headings(ticks)
    == ["Upload delay stays flat up to 9.0 Mbit/s", "Too little was recorded to plot the download"]
}

test "the timeline and the plot each point into the other" {
  tab = open_with(stairs())
  point_across(tab, ".surface", 0.825)
  expect outline(tab, ".knee.upload_queue .pointed") == "M750,45.2h0"

  point_across(tab, ".knee.upload_queue .ruled", 0.8)
  expect outline(tab, ".lane.beyond .lit")
    == [830, 832, 834, 836, 838].map(x => "M{x},0.0H{x + 2}V100.0H{x}Z").join("")
  tab.pointer_down()
  tab.pointer_up()
  wait(1s)
  expect period(tab) == "00:13:05 to 00:14:34"
}

test "the keyboard points from the plot into the timeline too" {
  tab = open_with(stairs())
  for _ in 0..32 { tab.press_in(css(".knee.upload_queue .ruled"), "right") }
  expect outline(tab, ".lane.beyond .lit")
    == [830, 832, 834, 836, 838].map(x => "M{x},0.0H{x + 2}V100.0H{x}Z").join("")
  tab.press("enter")
  wait(1s)
  expect period(tab) == "00:13:05 to 00:14:34"
  tab.press("tab")
  expect outline(tab, ".lane.beyond .lit") == ""
}

test "the scale's labels are clear of the dots" {
  tab = open_with(stairs())
  tab.resize(each(390, 1400), 800)
  expect tab.texts(css(".knee.upload_queue .level"))
    == ["ms past the router (square-root scale)", "100", "25"]
  for plot in tab.bounding_boxes(css(".knee svg")) {
    expect not tab.bounding_boxes(css(".knee .level")).any(label => label.overlaps(plot))
  }
}
