import test_tabs { css }
import ../navigator { Fix, Sight }
import ./easel { background, hold_still, light, star_pixel, still_view }

with test_tabs

// Stars 300 to 339 are too faint for the day. One tab sees all four skies, so none can be stale.
test "the stars are painted for the boat's place and time, and the faint ones only by night" {
  set_time_limit(3m)
  first = Fix { latitude: 55.0, longitude: 100.0, hours: 6.0, heading: 70.0 }
  tab = still_view(first)
  for (fix, is_night) in [
    (first, true),
    (Fix { ..first, latitude: -45.0 }, true),
    (Fix { ..first, latitude: -45.0, longitude: 290.0 }, false),
    (Fix { ..first, latitude: -45.0, longitude: 290.0, hours: 965.0 }, true),
  ] {
    hold_still(tab, fix)
    in_view = stars.catalog.filter(star => star_pixel(fix, star.id).is_in_the_sky())
    (bright, faint) =
      (in_view.filter(star => star.id < 96), in_view.filter(star => 300 <= star.id < 340))
    expect bright.size >= 5 and faint.size >= 2
    for star in bright { expect light(tab, star_pixel(fix, star.id)) > 650 }
    for star in faint {
      at = star_pixel(fix, star.id)
      expect (light(tab, at) > background(tab, at) + 150) == is_night
    }

    // The low air is blue by night, even where the River brightens it, and red by day.
    low = fix.pixel(Sight { bearing: 90.0, altitude: 3.0 })
    air = tab.color_at(css("canvas"), low.x, low.y)
    expect if is_night { air.b > air.r + 40 } else { air.r > air.b + 40 }
  }
}

test "the sun is painted for the boat's place and time" {
  set_time_limit(3m)
  first = Fix { latitude: 50.0, longitude: 100.0, hours: 17.0, heading: 180.0 }
  tab = still_view(first)
  for fix in [
    first,
    Fix { ..first, latitude: 65.0, longitude: 140.0 },
    Fix { ..first, hours: 1452.0 },
  ] {
    hold_still(tab, fix)

    // Its radius is 24 pixels.
    at = fix.pixel(fix.sun())
    for side in [1.0, -1.0] {
      inside = background(tab, at.moved(18.0 * side, 0.0))
      expect inside > background(tab, at.moved(30.0 * side, 0.0)) + 80
    }
  }
}

// At the equator, star 0 rises at 34.62 when 15 * hours + longitude is 223.1.
test "the sea hides a star until it has risen" {
  set_time_limit(3m)
  before = Fix { latitude: 0.0, longitude: 0.0, hours: 14.8, heading: 20.0 }
  after = Fix { ..before, hours: 15.0 }
  tab = still_view(before)
  expect light(tab, star_pixel(before, 0)) < 300
  hold_still(tab, after)
  expect light(tab, star_pixel(after, 0)) > 650
}
