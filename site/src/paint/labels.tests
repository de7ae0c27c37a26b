import ../rules/camera { Gaze }

type Sights = List<(i8, i8)> where it.size <= 6

// The name is 200 pixels wide and 18 tall, on a screen of 900 by 800.
test "a name is whole on the screen, by its stars, just when one of them is in view" (
  sights: Sights,
  pitch: u8,
) {
  camera = Camera(Gaze { bearing: 0.0 }.turned(0.0, F64(pitch % 90)), 900.0, 800.0)
  figure = sights.map(((bearing, altitude)) => sky.toward(F64(bearing), F64(altitude % 90)))
  in_view = figure.filter(star => star.z >= 0.0).filter_map(star => camera.on_screen(star))
  found = place(camera, figure, 200.0)
  expect (found is none) == in_view.is_empty()
  if found is some(at) {
    expect 100.0 <= at.x <= 800.0 and 18.0 <= at.y <= 800.0
    expect in_view.any(star => star.x < at.x + 101.0) and in_view.any(star => star.x > at.x - 101.0)
    expect in_view.any(star => (star.y - at.y).abs() < 21.0)
  }
}

test "a name that's wider than the screen is centered on it" {
  camera = Camera(Gaze { bearing: 0.0 }, 150.0, 800.0)
  expect place(camera, [sky.toward(5.0, 10.0)], 200.0)?.x == 75.0
}
