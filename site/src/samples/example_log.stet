// Writes a sample as a log, to show testers the format.
import ../files/probe_log { column_names }
import ../rules/recording { Probe }
import ../words
import ./sample { Sample }

// A sample has one entry a second in each of its lists, so they line up as rows.
pub fn example_log() -> Text {
  made = Sample.bench_test.record()
  var log = "{column_names.join(",")}\n"
  for i, probe in made.beyond {
    log.add("{words.time_of_day(probe.at)},{cell(made.router[i])},{cell(probe)},")
    log.add(
      "{words.thousandths(made.upload[i].speed)},{words.thousandths(made.download[i].speed)}\n"
    )
  }

  log
}

fn cell(probe: Probe) -> Text { words.thousandths(probe.round_trip else return "lost") }
