// What the home's own traffic was doing, as far as that can be told before the floor is known.
part of floor

// A queue drains for a few probes after its traffic stops. This many at its level with no such
// traffic are more than that, and show that the level is the line's own.
const telling_misses = 10

// In a slow log even a few probes are a long time, so each has to be outweighed by this many.
const met_per_miss = 10

// `lifted` has the transfers that lifted the delay.
type Activity { traffic: read Traffic, typed: Limits, lifted: Cover }

fn Activity.new(
  traffic: Traffic,
  transfers: [Transfer],
  beyond: [Probe],
  typed: Limits,
) -> Activity {
  Activity { traffic, typed, lifted: Cover(transfers.filter(it => it.lifts(beyond, least_step))) }
}

fn Activity.is_at_typed_limit(self, at: Time) -> Bool {
  Direction.all.any(direction => {
    @typed.get(direction) is some(limit)
      and @traffic.load(at, direction) is some(load)
      and is_near_limit(load, limit)
  })
}

// Whether a probe's delay may be a queue's, and so says nothing of how high the floor is.
fn Activity.may_be_queued(self, at: Time) -> Bool { @lifted.has(at) or @is_at_typed_limit(at) }

fn Activity.has_traffic(self, at: Time) -> Bool {
  @may_be_queued(at)
    or Direction.all.any(direction => (@traffic.load(at, direction) else 0) > trickle)
}

// Whether all but a few of these times met more than a trickle, and clearly more than the same
// direction carried just on one flank of `edge`.
fn Activity.met_more_than(self, times: [Time], edge: Time, flank: Flank) -> Bool {
  beside = Direction.all.map(direction => @traffic.lightest_beside(edge, direction, flank))
  var met = 0, missed = 0
  for at in times {
    loads = Direction.all.map(direction => @traffic.load(at, direction))
    if Direction.all.any(it => is_heavier(loads[Int(it)], beside[Int(it)])) {
      met += 1
    } else if loads.any(load => load is not none) {
      missed += 1
      if missed == telling_misses { return false }
    }
  }

  // A time whose traffic wasn't recorded is no miss, but most have to be known to have met it.
  2 * met > times.size and met >= met_per_miss * missed
}

fn is_heavier(one: Kbps?, other: Kbps?) -> Bool {
  (some(load), some(rest)) = (one, other) else return false
  load > trickle and not is_near_limit(rest, load)
}
