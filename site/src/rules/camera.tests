import ./voyage { Voyage }

test "facing east, south is to the right and higher is up" {
  camera = Camera(Gaze { bearing: 90.0, pitch: 60.0 }, 1200.0, 800.0)
  above = camera.project(toward(90.0, 90.0)) else panic("it's in view")
  south = camera.project(toward(180.0, 0.0)) else panic("it's abeam")

  // The scale is 1100, and something 30 degrees away is tan(15) of that from the middle.
  expect above.distance_to(Point { x: 600.0, y: 105.26 }) < 0.01
  expect south.distance_to(Point { x: 1700.0, y: 400.0 }) < 0.01
  expect camera.on_screen(toward(180.0, 0.0)) is none
  expect camera.project(toward(270.0, 0.0)) is none
}

test "the sea's edge is drawn where stars rise" (pitch: u8, bearing: u16) {
  camera = Camera(Gaze { bearing: 0.0 }.turned(0.0, F64(pitch)), 900.0, 700.0)
  if camera.project(toward(F64(bearing), 0.0)) is some(point) {
    expect point.distance_to(camera.horizon().center).is_near(camera.horizon().radius, 1e-6)
  }
}

test "a tap on a star picks it, unless the sea or the daylight hides it" (id: StarId, hours: u8) {
  now = Voyage(hours: F64(hours)).sky()
  direction = now.direction_of(stars.star(id))
  gaze = Gaze { bearing: sky.bearing_of(direction) }.turned(0.0, sky.altitude_of(direction))
  camera = Camera(gaze, 900.0, 700.0)
  if camera.on_screen(direction) is some(at) {
    expect (camera.pick(now, at, 12.0) == id) == now.shows(stars.star(id))
  }
}

test "what she's finding is well within the screen, at any zoom" (
  bearing: u16,
  height: u8,
  zoom: u8,
) {
  direction = toward(F64(bearing), F64(height % 91))
  gaze = Gaze { bearing: 0.0 }.turned(0.0, 0.0, magnify: F64(zoom) / 64.0).finding(direction)
  for (width, tall) in [(360.0, 640.0), (740.0, 360.0), (986.0, 650.0), (3440.0, 1300.0)] {
    expect Camera(gaze, width, tall).on_screen(direction, margin: -40.0) is not none
  }
}

test "the keyboard points where she looks, which can be any part of the sky" (
  bearing: u16,
  tenths: u16,
  zoom: u8,
) {
  altitude = F64(tenths % 901) / 10.0
  gaze = Gaze { bearing: F64(bearing), pitch: altitude }.turned(0.0, 0.0, magnify: F64(zoom) / 64.0)
  camera = Camera(gaze, 900.0, 800.0)
  star = camera.project(toward(F64(bearing), altitude)) else panic("she's looking at it")

  // She can't look lower than 1 degree, which at full zoom is 24.5 pixels above the sea.
  expect camera.aim().distance_to(star) < (if altitude < 1.0 { 25.0 } else { 1e-6 })
}
