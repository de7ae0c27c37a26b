import test_tabs { BrowserTab, css, wait }
import ../navigator { Fix, Sight }
import ../sailor { embark, move_boat, shown }
import ./easel { light, voyage_at }

with test_tabs

// At night, the water and the sky are more blue than red.
fn is_wood(tab: BrowserTab, fix: Fix, bearing: F64, altitude: F64) -> Bool {
  at = fix.pixel(Sight { bearing, altitude })
  color = tab.color_at(css("canvas"), at.x, at.y)
  color.r > color.b
}

// She faces the star's rising, at 126.6, and the stern is due east.
test "watching her first star rise, she sees a square stern and a paddle, which hide no sky" {
  set_time_limit(3m)
  tab = embark()
  tab.set_reduced_motion(true)
  for order in ["the brilliant white star", "Watch it rise"] { tab.click(order) }
  wait(1s)
  expect shown(tab, "#heading") == "Bow west (270°)"
  fix = Fix { latitude: 22.0, longitude: 1.6, hours: 8.8, heading: 126.6 }

  // A prow would stand here, and the deck ends a little nearer.
  expect not is_wood(tab, fix, 90.0, -13.0) and is_wood(tab, fix, 90.0, -20.0)

  // This is the paddle's blade.
  expect is_wood(tab, fix, 109.6, -14.2) and is_wood(tab, fix, 109.6, -16.0)
  for bearing in 78..=84 { expect not is_wood(tab, fix, F64(bearing), -1.0) }
}

// Kavu is due north, behind the middle of the sail. The sail stays as it is while the help is open.
test "a sign of land stands out nearly as well through the sail as without it" {
  set_time_limit(5m)
  (distance, altitude, hours) = each((10.0, 2.5, 22.0), (10.0, 2.5, 10.0), (3.0, 9.5, 22.0))
  fix = Fix { latitude: 2.0 - distance, longitude: 27.0, hours, heading: 344.0 }
  tab = embark(voyage: voyage_at(fix))
  tab.set_reduced_motion(true)
  at = fix.pixel(Sight { bearing: 0.5, altitude })
  var contrasts = List<Int>()
  for is_hoisted in [false, true] {
    if is_hoisted { tab.click("Hoist sail") }
    wait(1500ms)
    tab.click("Help")
    move_boat(tab, voyage_at(fix))
    with_sign = light(tab, at)

    // From here the cloud is well to port of that spot, and the sky is much the same.
    move_boat(tab, voyage_at(Fix { ..fix, longitude: 27.0 + 0.45 * distance }))
    contrasts.push(with_sign - light(tab, at))
    move_boat(tab, voyage_at(fix))
    tab.click("Back to the boat")
  }

  expect contrasts[0] > 30 and 100 * contrasts[1] > 75 * contrasts[0]
}
