import ./fixtures { Tick, amid_calm, calm, entries, fixed, hold, record }
import ./recording { Recording, second }
import ./results { usual_criteria }

fn report_of(take recording: Recording, view: Span? = none) -> Report {
  survey = Survey(recording)
  criteria = usual_criteria(survey)
  report_on(view else survey.span, survey, criteria, survey.findings(criteria).spells)
}

fn ms(count: Int) -> Delay? { Delay.took(count * 1000) }

fn sent(report: Report) -> List<(Int, Int)> {
  Load.all.map(it => (report.row(it).beyond.sent(), report.row(it).router.sent()))
}

test "a router that adds only a few milliseconds has them measured" {
  report = report_of(record(fixed()))
  expect sent(report) == [(124, 124), (124, 124), (124, 124), (2388, 2388), (0, 0)]
  expect Load.all.map(it => report.row(it).added) == [ms(3), ms(2), ms(5), ms(0), none]
  expect Load.all.map(it => report.row(it).upload) == [19_000, 4000, 19_000, 0, none]
}

test "a view has only its own probes, but the whole recording's floor and fastest transfer" {
  ticks = amid_calm([hold(60, Tick { up: 20, beyond: 23 }), hold(60, Tick { up: 10 })])
  inside = report_of(record(ticks), Span { from: 610 * second, to: 620 * second })
  expect sent(inside) == [(10, 10), (0, 0), (0, 0), (0, 0), (0, 0)]
  expect inside.row(:upload).added == ms(3)
  slower = report_of(record(ticks), Span { from: 1270 * second, to: 1280 * second })
  expect sent(slower) == [(0, 0), (0, 0), (0, 0), (10, 10), (0, 0)]
}

test "each probe's rise is above its own floor" {
  detour = hold(600, Tick { beyond: 50 })
  report = report_of(
    record(
      amid_calm([hold(30, Tick { up: 20, beyond: 23 })])
        + detour
        + hold(120, Tick { up: 20, beyond: 53 })
        + detour
    )
  )
  expect report.row(:upload).beyond.median() == ms(53) and report.row(:upload).added == ms(3)
}

test "a router probe goes by the traffic of its own time" {
  var made = entries(fixed())
  made.beyond.retain(probe => probe.at % (10 * second) == 0)
  expect sent(report_of(Recording(made))) == [(13, 124), (13, 124), (13, 124), (237, 2388), (0, 0)]
}

test "there's no Added unless a probe came back in Light" {
  (pause, added) = each<(Tick, Delay?)>(
    (Tick { beyond: none }, none),
    (Tick { down: none }, none),
    (Tick {}, ms(250)),
  )
  upload = hold(100, Tick { up: 20, beyond: 270 })
  expect report_of(record(upload + hold(400, pause))).row(:upload).added == added
}

test "trouble is named from a tenth of a row's probes" {
  (trouble, cause) = each(
    (Tick { router: 62, beyond: 80 }, Cause.wireless),
    (Tick { beyond: 80 }, Cause.farther_out),
  )
  expect report_of(record(calm(450) + hold(50, trouble))).row(:light).troubles == [cause]
  expect report_of(record(calm(451) + hold(49, trouble))).row(:light).troubles == []
}

// A plain model, from the rules' own words. Each stay lasts for a few seconds.

type Small = Int where 0 <= it <= 7

data Stay { seconds: Small, router: Small, beyond: Small, up: Small, down: Small }

fn ticks_in(stay: Stay) -> List<Tick> {
  delays: List<Int?> = [0, 0, 1, 3, 6, 30, 250, none]
  ups: List<Int?> = [0, 0, 4, 14, 15, 20, 20, none]
  hold(3 * stay.seconds, Tick {
    router: delays[stay.router].map(it => 2 + it),
    beyond: delays[stay.beyond].map(it => 20 + it),
    up: ups[stay.up],
    down: ups[stay.down].map(it => 10 * it),
  })
}

fn plain_percentile(outcomes: [Int?], percent: Int) -> Delay? {
  if outcomes.is_empty() { return none }
  enough = outcomes.filter_map(it => it).filter(limit => {
    100 * outcomes.count(it => it is some(time) and time <= limit) >= percent * outcomes.size
  })

  if enough.min() is some(least) { Delay.took(least) } else { Delay.lost }
}

test "each row has the figures of a plain scan" (stays: [Stay; 6], from: Small, length: u8) {
  ticks = stays.flat_map(ticks_in) + [Tick { up: 20 }]
  survey = Survey(record(ticks))
  criteria = usual_criteria(survey)
  spells = survey.findings(criteria).spells
  view = Span { from: from * second, to: (from + Int(length) + 1) * second }
  report = report_on(view, survey, criteria, spells)
  loads = survey.far_trips.map(it => load_of(it, criteria))
  all = List.filled_by(ticks.size, i => i)
  has_floor = all.any(i => loads[i] == :light and ticks[i].beyond is not none)
  for load in Load.all {
    row = report.row(load)
    own = all.filter(i => view.has(i * second) and loads[i] == load)
    for (delays, outcomes) in [
      (row.beyond, own.map(i => ticks[i].beyond.map(it => it * 1000))),
      (row.router, own.map(i => ticks[i].router.map(it => it * 1000))),
    ] {
      expect (delays.sent(), delays.lost) == (own.size, outcomes.count(it => it is none))
      expect delays.median() == plain_percentile(outcomes, 50)
      expect delays.percentile(95) == plain_percentile(outcomes, 95)
    }

    rises = own.map(i => survey.readings[i].rise)
    expect row.added == if has_floor { plain_percentile(rises, 50) } else { none }
    for direction in Direction.all {
      speeds = own.filter_map(i => survey.readings[i].load(direction)).map(it => some(Int(it)))
      expect row.speed(direction).map(it => Delay.took(it)) == plain_percentile(speeds, 50)
    }

    for cause in Cause.all {
      painted = own.count(i => spells.any(it => it.cause == cause and it.span.has(i * second)))
      expect row.troubles.has(cause)
        == (cause is :wireless | :farther_out and own.size > 0 and painted * 10 >= own.size)
    }
  }
}
