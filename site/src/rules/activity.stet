// What the home's own traffic was doing, as far as that can be told before the floor is known.
import ./recording { Direction, Kbps, Time }
import ./traffic { Flank, Limits, Traffic, is_near_limit }
import ./transfers { Cover, trickle }

// `lifted` has the transfers that lifted the delay.
pub data Activity { traffic: read Traffic, typed: Limits, lifted: Cover }

pub fn Activity.is_at_typed_limit(self, at: Time) -> Bool {
  Direction.all.any(direction => {
    @typed.get(direction) is some(limit)
      and @traffic.load(at, direction) is some(load)
      and is_near_limit(load, limit)
  })
}

// Whether a probe's delay may be a queue's, and so says nothing of how high the floor is.
pub fn Activity.may_be_queued(self, at: Time) -> Bool { @lifted.has(at) or @is_at_typed_limit(at) }

pub fn Activity.has_traffic(self, at: Time) -> Bool {
  @may_be_queued(at) or Direction.all.any(direction => (@traffic.load(at, direction) else 0) > trickle)
}

// Whether all but a few of these times met more than a trickle, and clearly more than the same
// direction carried just on one flank of `edge`.
pub fn Activity.met_more_than(self, times: [Time], edge: Time, flank: Flank) -> Bool {
  beside = Direction.all.map(direction => @traffic.lightest_beside(edge, direction, flank))
  var met = 0, missed = 0
  for at in times {
    loads = Direction.all.map(direction => @traffic.load(at, direction))
    if Direction.all.any(it => is_heavier(loads[Int(it)], beside[Int(it)])) {
      met += 1
    } else if loads.any(load => load is not none) {
      missed += 1
      if missed == 10 { return false }
    }
  }

  2 * met > times.size and met >= 10 * missed
}

fn is_heavier(one: Kbps?, other: Kbps?) -> Bool {
  (some(load), some(rest)) = (one, other) else return false
  load > trickle and not is_near_limit(rest, load)
}
