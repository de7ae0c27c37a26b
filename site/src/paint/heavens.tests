import test_tabs { css, wait }
import ../navigator { Fix, Pixel, Sight, on_canvas }
import ../sailor { at_sea, embark, place_of, saved_voyage }
import ./easel { background, hold_still, light, star_pixel, still_view }

with test_tabs

// Stars 300 to 339 are too faint for the day. One tab sees all four skies, so none can be stale.
test "the stars are painted for the boat's place and time, and the faint ones only by night" {
  set_time_limit(3m)
  first = Fix { latitude: 55.0, longitude: 100.0, hours: 6.0, heading: 70.0 }
  tab = still_view(first)
  for (fix, is_night) in [
    (first, true),
    (Fix { ..first, latitude: -45.0 }, true),
    (Fix { ..first, latitude: -45.0, longitude: 290.0 }, false),
    (Fix { ..first, latitude: -45.0, longitude: 290.0, hours: 965.0 }, true),
  ] {
    hold_still(tab, fix)
    in_view = stars.catalog.filter(star => star_pixel(fix, star.id).is_in_the_sky())
    (bright, faint) =
      (in_view.filter(star => star.id < 96), in_view.filter(star => 300 <= star.id < 340))
    expect bright.size >= 5 and faint.size >= 2
    for star in bright { expect light(tab, star_pixel(fix, star.id)) > 650 }
    for star in faint {
      at = star_pixel(fix, star.id)
      expect (light(tab, at) > background(tab, at) + 150) == is_night
    }

    // The low air is blue by night, even where the River brightens it, and red by day.
    low = fix.pixel(Sight { bearing: 90.0, altitude: 3.0 })
    air = tab.color_at(css("canvas"), low.x, low.y)
    expect if is_night { air.b > air.r + 40 } else { air.r > air.b + 40 }
  }
}

test "the sun is painted for the boat's place and time" {
  set_time_limit(3m)
  first = Fix { latitude: 50.0, longitude: 100.0, hours: 17.0, heading: 180.0 }
  tab = still_view(first)
  for fix in [
    first,
    Fix { ..first, latitude: 65.0, longitude: 140.0 },
    Fix { ..first, hours: 1452.0 },
  ] {
    hold_still(tab, fix)

    // Its radius is 24 pixels.
    at = fix.pixel(fix.sun())
    for side in [1.0, -1.0] {
      inside = background(tab, at.moved(18.0 * side, 0.0))
      expect inside > background(tab, at.moved(30.0 * side, 0.0)) + 80
    }
  }
}

// At the equator, star 0 rises at 34.62 when 15 * hours + longitude is 223.1.
test "the sea hides a star until it has risen" {
  set_time_limit(3m)
  before = Fix { latitude: 0.0, longitude: 0.0, hours: 14.8, heading: 20.0 }
  after = Fix { ..before, hours: 15.0 }
  tab = still_view(before)
  expect light(tab, star_pixel(before, 0)) < 300
  hold_still(tab, after)
  expect light(tab, star_pixel(after, 0)) > 650
}

// Star 0 is over latitude 55.38, and is due north when 15 * hours + longitude is 313.1.
test "a star is painted higher for each degree that the boat is farther north" {
  set_time_limit(3m)
  (latitude, longitude, hours) = each((0.0, 133.1, 12.0), (15.0, 223.1, 30.0))
  tab = embark(voyage: at_sea(latitude, longitude, hours, 0.0))
  at = on_canvas(0.0, 90.0 - 55.38 + latitude)
  expect light(tab, at) > 650 and light(tab, at.moved(15.0, 15.0)) < 450
}

test "the painted stars keep up with the boat as it sails" {
  set_time_limit(3m)
  tab = embark(voyage: at_sea(-40.0, 20.0, 9.0, 20.0))
  tab.click("Hoist sail")
  tab.click("Hurry")
  wait(3s)
  tab.click("Lower sail")
  voyage = saved_voyage(tab)
  expect voyage.place.latitude > -33.0

  // The sail and the horizon hide some of the others.
  points = stars.catalog[..96].filter_map(star => place_of(tab, star.id, voyage: voyage))
  in_the_open = points.filter(at => 10.0 < at.x < 480.0 and 10.0 < at.y < 500.0)
  expect in_the_open.size >= 4
  for at in in_the_open { expect light(tab, Pixel { x: at.x, y: at.y }) > 600 }
}
