// A row whose answers all took 20 ms. `added` is in microseconds, and none stands for lost.
fn row(
  added: Int? = 3000,
  sent: Size = 100,
  lost: Int = 0,
  up: Int = 20,
  down: Int = 200,
) -> Figures {
  Figures {
    beyond: Delays.of(List.filled_by(sent, i => if i < lost { none } else { some(20_000) })),
    router: Delays.of([]),
    added: if added is some(time) { Delay.took(time) } else { Delay.lost },
    upload: up * 1000,
    download: down * 1000,
    troubles: [],
  }
}

fn upload(baseline: Figures, current: Figures) -> Verdict { judge(:upload, baseline, current) }

test "delay changes from 5 ms, and from a tenth of the larger" {
  expect [7999, 8000].map(added => upload(row(), row(added: added))) == [:same, :worse]
  expect [180_001, 180_000].map(added => upload(row(added: 200_000), row(added: added)))
    == [:same, :better]
}

test "lost is more than any delay, and no different from lost" {
  expect upload(row(added: 600_000_000), row(added: none)) == :worse
  expect upload(row(added: none), row(added: none)) == :same
}

test "loss changes from two points, if the worse side lost three" {
  expect upload(row(lost: 1), row(lost: 3)) == :worse
  expect upload(row(lost: 1), row(sent: 101, lost: 3)) == :same
  expect upload(row(), row(sent: 10, lost: 2)) == :same

  // The worse side is the one with the larger share, though the other lost more probes.
  expect upload(row(sent: 1000, lost: 30), row(sent: 10, lost: 2)) == :same
  expect upload(row(sent: 1000, lost: 30), row(sent: 10, lost: 3)) == :worse
}

test "less delay with more loss is mixed" {
  expect upload(row(added: 250_000), row(lost: 5)) == :mixed
}

test "only a loaded direction's speed has to be alike" {
  expect [16, 15].map(up => upload(row(), row(up: up, down: 0)))
    == [:same, :cant_compare(:speed(:upload))]
  expect judge(:download, row(), row(up: 0)) == :same
  expect judge(:both_ways, row(), row(down: 251)) == :cant_compare(:speed(:download))
}

test "too few probes come before a floor that wasn't seen, and that before speed" {
  unseen = Figures { ..row(up: 1), added: none }
  expect upload(row(sent: 9), unseen) == :cant_compare(:few_probes)
  expect upload(row(sent: 10), unseen) == :cant_compare(:no_floor)
}
