import ./fixtures { criteria_with }
import ./recording { Kbps }
import ./traffic { Limits }

const criteria = criteria_with(Limits { upload: 20_000, download: 200_000 })

const idle = Reading { at: 0, rise: 0, router_rise: 0, upload: 0, download: 0 }
const slow = Reading { ..idle, rise: 15_000 }

fn causes_for(readings: List<Reading>, router_rises: List<Micros?> = []) -> List<Cause> {
  router = router_rises.map(rise => RouterReading { at: 0, rise })
  causes_of(:rise(Rise { readings, router }), criteria)
}

fn causes_for_step(before: Micros, after: Micros, at_router: Micros?) -> List<Cause> {
  causes_of(:shift(Shift { before, after, at_router, scatter: 0, has_traffic: true }), criteria)
}

test "a queue needs three slow probes at nine tenths of its limit" {
  expect causes_for(List.filled(3, Reading { ..slow, upload: 18_000 })) == [:upload_queue]
  expect causes_for(List.filled(3, Reading { ..slow, download: 180_000 })) == [:download_queue]
  expect causes_for(List.filled(2, Reading { ..slow, upload: 18_000 })).is_empty()
  expect causes_for(List.filled(3, Reading { ..slow, upload: 17_999 })).is_empty()
  expect causes_for(List.filled(3, Reading { ..slow, rise: 14_999, upload: 18_000 })).is_empty()
}

test "the provider needs five slow probes in a row on an idle line" {
  expect causes_for(List.filled(5, slow)) == [:farther_out]
  expect causes_for(List.filled(4, slow) + [idle] + List.filled(4, slow)).is_empty()
  expect causes_for(List.filled(9, Reading { ..slow, upload: none })).is_empty()
  expect causes_for(List.filled(9, Reading { ..slow, download: none })).is_empty()
}

test "losses are the provider's only while the router answers promptly" {
  lost = Reading { ..idle, rise: none }
  expect causes_for(List.filled(5, lost)) == [:farther_out]
  expect causes_for(List.filled(5, Reading { ..lost, router_rise: 15_000 })).is_empty()
  expect causes_for(List.filled(5, Reading { ..lost, router_rise: none })).is_empty()
}

test "a rise that's as high at the router is wireless, even on a busy line" {
  local = Reading { ..idle, rise: 90_000, router_rise: 90_000, download: 200_000 }
  expect causes_for(List.filled(9, local), router_rises: [90_000, none, 90_000]) == [:wireless]
}

test "a rise gets every cause that fits" {
  both = Reading { ..idle, rise: 300_000, router_rise: 40_000, upload: 20_000, download: 200_000 }
  expect causes_for(List.filled(3, both) + List.filled(5, slow), router_rises: [
    40_000, 40_000, 40_000,
  ]) == [:wireless, :upload_queue, :download_queue, :farther_out]
}

test "a step in the floor is split between the Wi-Fi and the route" {
  expect causes_for_step(20_000, 32_000, 0) == [:route_change]
  expect causes_for_step(32_000, 20_000, 0) == [:route_change]
  expect causes_for_step(20_000, 32_000, 11_000) == [:wireless]
  expect causes_for_step(20_000, 32_000, 5000) == [:wireless, :route_change]
  expect causes_for_step(20_000, 32_000, none).is_empty()
}
