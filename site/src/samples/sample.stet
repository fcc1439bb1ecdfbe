// The made-up recordings that the page comes with.
import ../rules/recording { Recording, Span, day, hour, minute }
import ./line { Event, Happening, Link, play }

pub table Sample | title: Str {
  stock_router   | "A family's day, stock router"
  smart_queues   | "The same day, smart queues"
  bench_test     | "An hour on the test bench"
}

// At these speeds, the queues hold 640 kB and 2.25 MB.
const deep_uplink = Link { capacity: 20.0, depth: 256.0, climb: 18.0 }
const deep_downlink = Link { capacity: 200.0, depth: 90.0, climb: 8.0 }

// Smart queue management gives up a little speed to keep the queues nearly empty.
const managed_uplink = Link { capacity: 19.0, depth: 3.0, climb: 18.0 }
const managed_downlink = Link { capacity: 188.0, depth: 3.0, climb: 8.0 }

pub fn Sample.full_title(self) -> Text { "Simulated: {@title}" }

pub fn Sample.record(self) -> Recording {
  whole_day = Span { from: 0, to: day }
  match self {
    :stock_router => play(family_day(), whole_day, deep_uplink, deep_downlink)
    :smart_queues => play(family_day(), whole_day, managed_uplink, managed_downlink)
    :bench_test =>
      play(bench_hour(), Span { from: 14 * hour, to: 15 * hour }, deep_uplink, deep_downlink)
  }
}

fn family_day() -> List<Event> {
  [
    at(1, 30, 45, :transfer(:upload)),  // The photos are backed up.
    at(3, 20, 160, :detour(17.0)),      // The provider does maintenance.
    at(7, 10, 9, :interference(30.0)),  // The microwave is on.
    at(8, 30, 50, :stream(up: 3.0, down: 4.0)),
    at(10, 0, 14, :sweep(:upload)),  // The tester raises the load slowly, each way in turn.
    at(10, 40, 14, :sweep(:download)),
    at(12, 15, 24, :transfer(:upload)),  // A video is sent while lunch is heated.
    at(12, 24, 6, :interference(24.0)),
    at(13, 40, 110, :weak_signal(9.0)),    // The laptop goes out to the garden.
    at(16, 10, 28, :transfer(:download)),  // A game is updated.
    at(17, 30, 4, :outage),
    at(18, 20, 8, :transfer(:upload)),  // A speed test runs both ways at once.
    at(18, 20, 8, :transfer(:download)),
    at(19, 30, 180, :stream(up: 0.0, down: 24.0)),
    at(20, 10, 95, :congestion(58.0)),  // The whole street is watching television.
    at(21, 5, 10, :transfer(:download)),
    at(23, 0, 12, :interference(18.0)),
  ]
}

fn bench_hour() -> List<Event> {
  [
    at(14, 6, 1, :transfer(:upload)),
    at(14, 10, 1, :transfer(:download)),
    at(14, 14, 8, :sweep(:upload)),
    at(14, 25, 8, :sweep(:download)),
    at(14, 37, 3, :interference(25.0)),
    at(14, 44, 4, :transfer(:upload)),
    at(14, 46, 2, :interference(25.0)),
    at(14, 52, 3, :congestion(60.0)),
  ]
}

fn at(hours: Int, minutes: Int, lasting: Int, what: Happening) -> Event {
  from = hours * hour + minutes * minute
  Event { span: Span { from, to: from + lasting * minute }, what }
}
