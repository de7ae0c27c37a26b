import test_tabs { wait }
import ../navigator { on_canvas }
import ../sailor { at_sea, embark }
import ./easel { light }

with test_tabs

test "a cloud is painted on the bearing of land that's beyond the horizon" {
  set_time_limit(3m)

  // Oruma is 10 degrees due north, which is 30 degrees to port and 250 pixels left of the middle.
  tab = embark(voyage: at_sea(12.0, 0.0, 12.0, 30.0))
  ahead = on_canvas(0.0, 2.5)
  expect light(tab, ahead.moved(-247.0, 0.0)) > light(tab, ahead.moved(-120.0, 0.0)) + 50
}

test "terns are painted on their way to the land, and only within their range of it" {
  set_time_limit(3m)

  // Oruma is due west. While the scenery holds still, one tern is 21.5 degrees to the right of it.
  longitude = each(7.0, 14.0)
  tab = embark(voyage: at_sea(22.0, longitude, 12.0, 291.5))
  tab.set_reduced_motion(true)
  wait(1s)
  tern = on_canvas(0.0, 6.18)
  expect [-1.0, 0.0].any(down => light(tab, tern.moved(0.0, down)) > 450) == (longitude == 7.0)
}

test "home is painted dark against the sunset" {
  set_time_limit(3m)
  tab = embark()
  ahead = on_canvas(0.0, 5.0)
  expect light(tab, ahead.moved(-50.0, 0.0)) < 100 and light(tab, ahead.moved(-230.0, 0.0)) > 200
}

test "an island is painted on its own bearing" {
  set_time_limit(3m)

  // It's noon. Oruma is 2 degrees due north, which is 30 degrees to port.
  tab = embark(voyage: at_sea(20.0, 0.0, 1.0, 30.0))
  ahead = on_canvas(0.0, 1.0)
  expect light(tab, ahead.moved(-247.0, 0.0)) < 150 and light(tab, ahead.moved(247.0, 0.0)) > 350
}
