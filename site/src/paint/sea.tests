import test_tabs { BrowserTab }
import ../navigator { Fix, Sight }
import ./easel { hold_still, light, still_view }

// The light on the farthest water, along one bearing.
fn gleam(tab: BrowserTab, fix: Fix, bearing: F64) -> Int {
  [-0.2, -0.4, -0.7, -1.0].sum(altitude => light(tab, fix.pixel(Sight { bearing, altitude }))) / 4
}

// Star 4 has just risen at both fixes.
test "a low star's path on the water lies beneath it" with test_tabs {
  set_time_limit(3m)
  first = Fix { latitude: 0.0, longitude: 0.0, hours: 8.0, heading: 140.0 }
  second = Fix { ..first, latitude: 45.0, hours: 10.9 }
  bearings = [first, second].map(fix => fix.sight(-33.51, 207.7).bearing)
  tab = still_view(first)
  before = bearings.map(bearing => gleam(tab, first, bearing))
  hold_still(tab, second)
  expect gleam(tab, second, bearings[0]) < before[0] - 50
  expect gleam(tab, second, bearings[1]) > before[1] + 50
}

// At noon the sun is low in the south from the far north, and in the north from the far south.
// Any farther south, she would be looking at ice.
test "the sun's path on the water lies beneath it" with test_tabs {
  set_time_limit(3m)
  northern = Fix { latitude: 69.0, longitude: 10.0, hours: 0.0, heading: 200.0 }
  tab = still_view(northern)
  lit = gleam(tab, northern, 180.0)
  hold_still(tab, Fix { ..northern, latitude: -63.0 })
  expect gleam(tab, northern, 180.0) < lit - 15
}
