import test_tabs { BrowserTab, css, wait }
import ../navigator { Fix, Sight }
import ../sailor { embark, shown }

with test_tabs

// At night, the water and the sky are more blue than red.
fn is_wood(tab: BrowserTab, fix: Fix, bearing: F64, altitude: F64) -> Bool {
  at = fix.pixel(Sight { bearing, altitude })
  color = tab.color_at(css("canvas"), at.x, at.y)
  color.r > color.b
}

// She faces the star's rising, at 126.6, and the stern is due east.
test "watching her first star rise, she sees a square stern and a paddle, which hide no sky" {
  set_time_limit(3m)
  tab = embark()
  tab.set_reduced_motion(true)
  for order in ["the brilliant white star", "Watch it rise"] { tab.click(order) }
  wait(1s)
  expect shown(tab, "#heading") == "Bow west (270°)"
  fix = Fix { latitude: 22.0, longitude: 1.6, hours: 8.8, heading: 126.6 }

  // A prow would stand here, and the deck ends a little nearer.
  expect not is_wood(tab, fix, 90.0, -13.0) and is_wood(tab, fix, 90.0, -20.0)

  // This is the paddle's blade.
  expect is_wood(tab, fix, 109.6, -14.2) and is_wood(tab, fix, 109.6, -16.0)
  for bearing in 78..=84 { expect not is_wood(tab, fix, F64(bearing), -1.0) }
}
