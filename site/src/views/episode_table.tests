import test_tabs { BrowserTab, css, open_tab, wait }
import time
import ../bench {
  as_log, drop_log, drop_text, episodes, mixed_trouble, open_with, period, type_limit,
}
import ../rules/fixtures { Tick, amid_calm, calm, hold }

with test_tabs

test "the table lists each episode with all its causes, and a sorted row leads to the right one" {
  tab = open_with(mixed_trouble())
  expect episodes(tab) == [
    "00:06:40 | Wireless + Upload queue | Rise | 1 min 40 s | +260 ms | 0 | 0",
    "00:11:40 | Farther out | Rise | 50 s | – | 50 | 0",
  ]

  tab.click("Lasted")
  expect episodes(tab, columns: [:began]) == ["00:11:40", "00:06:40"]
  tab.click("00:11:40")
  expect tab.is_visible("Episode 2 of 2")
}

test "the episodes can be saved" {
  tab = open_with(mixed_trouble() + hold(400, Tick { beyond: 12 }))
  tab.click("Save as CSV")
  expect tab.downloads()[0].body.utf8_lossy().lines() == [
    "start,kind,seconds,height_ms,lost_beyond,lost_to_router,causes",
    "00:06:40,Rise,100,260,0,0,Wireless + Upload queue",
    "00:11:40,Rise,50,,50,0,Farther out",
    "00:16:40,Floor step,,-8,,,Route change",
  ]
}

test "a calm recording has an empty table" {
  tab = open_with(calm(60))
  expect tab.is_visible("No episodes were found.") and tab.is_disabled("Save as CSV")
  expect tab.is_disabled(note_button)
}

const note_button = "Save note for the provider"

const congestion = hold(120, Tick { beyond: 80 })
const full_upload = hold(120, Tick { up: 20, beyond: 270 })
const outage = hold(180, Tick { beyond: none })
const bad_wifi = hold(120, Tick { router: 62, beyond: 80 })

fn saved_note(tab: BrowserTab) -> Text {
  tab.click(note_button)
  tab.downloads().last()?.text() else ""
}

test "the note is about the whole recording, whatever is in view and however the table is sorted" {
  set_time_limit(120s)
  tab = open_tab("/")
  ticks = amid_calm([congestion, full_upload, outage, bad_wifi]) + hold(900, Tick { beyond: 45 })
  drop_log(tab, "evening.csv", ticks)
  note = """
    Trouble on your network, from evening.csv, 00:00:00 to 01:13:59
    00:10:00: your network added up to 60.0 ms for 2 min. Probes lost: 0.
    00:34:00: your network answered nothing for 3 min. Probes lost: 180.
    00:59:00: your route changed, by +25.0 ms.
    In all: 5 min of trouble. Probes lost: 180. Route changes: 1.

    """
  expect saved_note(tab) == note

  tab.click("Zoom in")
  wait(1s)
  tab.click("Height")
  expect period(tab) == "00:18:30 to 00:55:29" and episodes(tab, columns: [:began])[0] != "00:10:00"
  expect saved_note(tab) == note
  expect tab.downloads().map(it => it.name) == ["provider.txt", "provider.txt"]
}

test "the note counts a lone loss, and can't be saved once its episode is under the least rise" {
  set_time_limit(120s)
  var ticks = amid_calm([congestion])
  ticks[660].beyond = none
  tab = open_with(ticks)
  expect saved_note(tab).lines()[1..] == [
    "00:10:00: your network added up to 60.0 ms for 2 min. Probes lost: 1.",
    "In all: 2 min of trouble. Probes lost: 1. Route changes: 0.",
  ]

  tab.click("Thresholds")
  tab.type("Least rise", "100")
  expect tab.is_disabled(note_button)
}

test "the home's own trouble makes no note, until a typed limit puts it farther out" {
  set_time_limit(120s)
  tab = open_with(amid_calm([full_upload, bad_wifi]))
  expect tab.is_disabled(note_button) and not tab.is_disabled("Save as CSV")
  type_limit(tab, :upload, "25")
  expect saved_note(tab).lines()[1..] == [
    "00:10:00: your network added up to 250 ms for 2 min. Probes lost: 0.",
    "In all: 2 min of trouble. Probes lost: 0. Route changes: 0.",
  ]
}

test "an outage answered nothing though a time is a millisecond off, and two dropped probes" {
  set_time_limit(120s)
  tab = open_tab("/")
  drop_text(tab, "wobble.csv", as_log(amid_calm([outage])).replace("\n780,", "\n779.999,"))
  expect saved_note(tab).lines()[1]
    == "00:10:00: your network answered nothing for 3 min. Probes lost: 180."
  expect episodes(tab) == ["00:10:00 | Farther out | Rise | 3 min | – | 180 | 0"]

  drop_log(tab, "twice.csv", amid_calm([outage[..60] + calm(10) + outage[..60]]))
  expect saved_note(tab).lines()[1..] == [
    "00:10:00: your network dropped probes for 2 min 10 s. Probes lost: 120.",
    "In all: 2 min 10 s of trouble. Probes lost: 120. Route changes: 0.",
  ]
}

test "the note marks the times that are past midnight" {
  set_time_limit(120s)
  tab = open_tab("/")
  start = time.parse("2027-01-04T23:45:00Z") else panic("it's a date")
  drop_log(tab, "night.csv", amid_calm([congestion, outage]), start: start)
  expect saved_note(tab).lines()[..3] == [
    "Trouble on your network, from night.csv, 23:45:00 to 00:19:59 (day 2)",
    "23:55:00: your network added up to 60.0 ms for 2 min. Probes lost: 0.",
    "00:07:00 (day 2): your network answered nothing for 3 min. Probes lost: 180.",
  ]
}

test "the keyboard saves a note that has only route changes" {
  set_time_limit(120s)
  tab = open_with(amid_calm([hold(900, Tick { beyond: 45 })]))
  tab.press_in("Save as CSV", "tab")
  expect tab.is_focused(note_button)
  for key in ["enter", "space"] { tab.press(key) }
  expect tab.downloads().map(it => it.text().ends_with("Route changes: 2.\n")) == [true, true]
}

test "the note's button fits a narrow window" {
  set_time_limit(120s)
  tab = open_with(mixed_trouble())
  tab.resize(320, 800)
  (button, header) = (tab.bounding_box(note_button), tab.bounding_box(css(".episodes > header")))
  expect header.x <= button.x and button.x + button.width <= header.x + header.width + 0.5
  expect not tab.overflows_horizontally(css("html"))
}
