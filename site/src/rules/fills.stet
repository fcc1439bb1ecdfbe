// Whether a transfer filled its queue. Each is judged by itself, since a line's limit can change
// from one transfer to the next, as when its queue management is turned on.
import ./causes { Threshold, is_troubled_past_router, least_witnesses }
import ./quantiles { upper_median }
import ./reading { Reading }
import ./recording { during }
import ./transfers { Transfer, most_old_traffic }

// It did if a rise past the router takes up three fifths of it, and is absent on both sides. A bare
// half isn't enough: an evening's congestion can last half as long as the evening's film.
pub fn fills_queue(transfer: Transfer, readings: [Reading], threshold: Threshold) -> Bool {
  sides = heard_sides(transfer, readings, threshold)
  if sides.is_empty() { return false }

  // On top of trouble that was there anyway, a rise has to stand clear of that trouble's swings.
  usual =
    sides.filter_map(side => upper_median(side.filter_map(it => it.past_router()))).max() else 0
  least_rise = if usual < threshold { threshold } else { 2 * usual + threshold }

  placed = during(readings, transfer.span).filter(it => it.router_rise is not none)
  slow = count_slow(placed, least_rise)
  slow >= least_witnesses
    and slow * 5 >= placed.size * 3
    and sides.all(side => 2 * count_slow(side, least_rise) < side.size)
}

fn count_slow(readings: [Reading], least_rise: Threshold) -> Int {
  readings.count(it => is_troubled_past_router(it, least_rise))
}

// The readings on each side of a transfer that has any. A slow one is left out if it can't be
// placed, or if it met new traffic the other way, as when a speed test changes direction.
fn heard_sides(
  transfer: Transfer,
  readings: [Reading],
  threshold: Threshold,
) -> List<List<Reading>> {
  opposite = transfer.direction.opposite()
  loads = during(readings, transfer.span).map(it => Int(it.load(opposite) else 0))
  old_traffic = most_old_traffic(loads)
  sides = transfer.sides().map(side => during(readings, side).filter(it => {
    (it.rise is some(rise) and rise < threshold)
      or (it.router_rise is not none and (it.load(opposite) else 0) <= old_traffic)
  }))

  sides.filter(side => not side.is_empty())
}
