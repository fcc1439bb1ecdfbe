// The lemmas that join a level among a plateau's rises to the recording's own probes.
part of reading

spec fn are_rises_of(rises: [Micros], beyond: [Probe], first: Int, floor: Plateau) -> Bool {
  0 <= first and first + rises.size <= beyond.size and every j in first..first + rises.size {
    floor.span.has(beyond[j].at)
      and if beyond[j].round_trip is some(time) { rises[j - first] == max(0, time - floor.beyond) }
      and if beyond[j].round_trip is none { rises[j - first] == lost_rise }
  }
}

// `held` is what level_held found for a row of `length` rises.
proof fn level_holds(
  beyond: [Probe],
  first: Int,
  rises: [Micros],
  floor: Plateau,
  i: Int,
  length: Int,
  held: Micros,
  count: Int,
) {
  require are_rises_of(rises, beyond, first, floor) and 0 <= i < rises.size and count <= length
  require held == 0 or any from in 0..=i { is_row(rises, i, from, length, held) }
  claim every level in 1..=held { holds(beyond, first + i, floor.beyond, count, level) }

  prove every level in 1..=held { holds(beyond, first + i, floor.beyond, count, level) } by {
    prove every from in 0..=i {
      if is_row(rises, i, from, length, held) {
        holds(beyond, first + i, floor.beyond, count, level)
      }
    } by {
      row_holds(beyond, first + i, floor.beyond, count, level, first + from, first + from + length)
    }
  }
}

spec fn is_row(rises: [Micros], i: Int, from: Int, length: Int, level: Micros) -> Bool {
  0 <= from <= i < from + length <= rises.size
    and every j in from..from + length { rises[j] >= level }
}

proof fn row_holds(
  beyond: [Probe],
  i: Int,
  floor: Micros,
  count: Int,
  level: Int,
  from: Int,
  to: Int,
) {
  require 0 <= from <= i < to <= beyond.size and to - from >= count
  require every j in from..to { is_above(beyond[j], floor, level) }
  claim holds(beyond, i, floor, count, level)
}
