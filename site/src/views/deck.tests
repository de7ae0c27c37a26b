// These read the canvas itself.
import test_tabs { wait }
import ../navigator { Pixel, on_canvas }
import ../paint/easel { light }
import ../rules/camera { Gaze }
import ../rules/constellations { Constellation, Line }
import ../rules/notebook { Note, Notebook }
import ../rules/stars
import ../sailor { at_sea, embark, place_of, saved_voyage, with_bearings }

with test_tabs

// Star 0 is over latitude 55.38, and is due north when 15 * hours + longitude is 313.1.
test "a star is painted higher for each degree that the boat is farther north" {
  set_time_limit(3m)
  (latitude, longitude, hours) = each((0.0, 133.1, 12.0), (15.0, 223.1, 30.0))
  tab = embark(voyage: at_sea(latitude, longitude, hours, 0.0))
  at = on_canvas(0.0, 90.0 - 55.38 + latitude)
  expect light(tab, at) > 650 and light(tab, at.moved(15.0, 15.0)) < 450
}

test "the painted stars keep up with the boat as it sails" {
  set_time_limit(3m)
  tab = embark(voyage: at_sea(-40.0, 20.0, 9.0, 20.0))
  tab.click("Hoist sail")
  tab.click("Hurry")
  wait(3s)
  tab.click("Lower sail")
  voyage = saved_voyage(tab)
  expect voyage.place.latitude > -33.0

  // The sail and the horizon hide some of the others.
  points = stars.catalog[..96].filter_map(star => place_of(tab, star.id, voyage: voyage))
  in_the_open = points.filter(at => 10.0 < at.x < 480.0 and 10.0 < at.y < 500.0)
  expect in_the_open.size >= 4
  for at in in_the_open { expect light(tab, Pixel { x: at.x, y: at.y }) > 600 }
}

test "a constellation's line and a noted rising are painted" {
  set_time_limit(3m)
  var known = Notebook {}
  is_known = each(false, true)
  if is_known {
    known.constellations.add(Constellation { name: "Oar", lines: [Line { from: 17, to: 4 }] })
    known.add_note(Note { star: 4, passage: :rising, degrees: 126.5, whereabouts: :at(:oruma) })
  }

  // At the equator, star 4 rises 33.51 degrees south of east.
  tab = embark(book: with_bearings(known: known), voyage: at_sea(0.0, 0.0, 12.0, 123.51))
  tab.click("Hoist sail")
  tab.click("Lower sail")
  voyage = saved_voyage(tab)
  expect (light(tab, on_canvas(0.0, -1.1)) > 650) == is_known
  (a, b) = (voyage.sky().direction_of(stars.star(17)), voyage.sky().direction_of(stars.star(4)))
  middle = Camera(Gaze { bearing: 123.51 }, 900.0, 800.0).project((a + b).normalize_or_zero())
    else panic("it's in view")
  at = Pixel { x: middle.x, y: middle.y }
  expect [-1.0, 0.0, 1.0].any(down => light(tab, at.moved(0.0, down)) > 280) == is_known
}

test "a cloud is painted on the bearing of land that's beyond the horizon" {
  set_time_limit(3m)

  // Oruma is 10 degrees due north, which is 30 degrees to port and 250 pixels left of the middle.
  tab = embark(voyage: at_sea(12.0, 0.0, 12.0, 30.0))
  ahead = on_canvas(0.0, 2.5)
  expect light(tab, ahead.moved(-247.0, 0.0)) > light(tab, ahead.moved(-120.0, 0.0)) + 50
}

test "terns are painted on their way to the land, and only within their range of it" {
  set_time_limit(3m)

  // Oruma is due west. While the scenery holds still, one tern is 21.5 degrees to the right of it.
  longitude = each(7.0, 14.0)
  tab = embark(voyage: at_sea(22.0, longitude, 12.0, 291.5))
  tab.set_reduced_motion(true)
  wait(1s)
  tern = on_canvas(0.0, 6.18)
  expect [-1.0, 0.0].any(down => light(tab, tern.moved(0.0, down)) > 450) == (longitude == 7.0)
}

test "home is painted dark against the sunset" {
  set_time_limit(3m)
  tab = embark()
  ahead = on_canvas(0.0, 5.0)
  expect light(tab, ahead.moved(-50.0, 0.0)) < 100 and light(tab, ahead.moved(-230.0, 0.0)) > 200
}

test "an island is painted on its own bearing" {
  set_time_limit(3m)

  // It's noon. Oruma is 2 degrees due north, which is 30 degrees to port.
  tab = embark(voyage: at_sea(20.0, 0.0, 1.0, 30.0))
  ahead = on_canvas(0.0, 1.0)
  expect light(tab, ahead.moved(-247.0, 0.0)) < 150 and light(tab, ahead.moved(247.0, 0.0)) > 350
}
