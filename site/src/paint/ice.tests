import test_tabs { BrowserTab }
import ../navigator { Fix, Sight }
import ./easel { background, hold_still, still_view }

with test_tabs

// Counts the places across the view, at one height, that are as pale as ice. At night nothing else
// is, and these twelve are clear of the bow, the lantern and the compass's words.
fn ice_at(tab: BrowserTab, fix: Fix, altitude: F64) -> Int {
  [-45.0, -38.0, -33.0, -27.0, -21.0, -15.0, 15.0, 21.0, 27.0, 33.0, 38.0, 45.0].count(
    off => background(tab, fix.pixel(Sight { bearing: fix.heading + off, altitude })) > 350
  )
}

// Each of these hours is a midnight in that pole's winter.
test "ice spreads over the water toward the pole as she nears it, and never into the sky" {
  set_time_limit(3m)
  (pole, poleward, hours) = each((1.0, 0.0, 1446.0), (-1.0, 180.0, 498.0))
  edge = Fix { latitude: 70.0 * pole, longitude: 0.0, hours, heading: poleward }
  tab = still_view(edge)
  for (fix, far, near) in [
    (edge, 12, 12),
    (Fix { ..edge, latitude: 65.5 * pole }, 12, 0),
    (Fix { ..edge, latitude: 63.0 * pole }, 0, 0),
  ] {
    hold_still(tab, fix)
    expect (fix, [0.2, -0.4, -1.5].map(altitude => ice_at(tab, fix, altitude)))
      == (fix, [0, far, near])
  }

  // Her eyes don't follow a bow that's turned from outside, so looking back takes another tab.
  back = Fix { ..edge, heading: 180.0 - poleward }
  expect ice_at(still_view(back), back, -0.4) == 0
}
