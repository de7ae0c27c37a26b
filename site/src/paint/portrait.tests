import ../rules/constellations { Line }

// Star 17 is north and east of star 4. Seen from below with north at the top, east is on the left.
test "a portrait isn't a mirror image of the sky" {
  points = lay_out(Constellation { name: "Oar", lines: [Line { from: 17, to: 4 }] })
  expect points.get(17) is some(point) and point.x < 0.0 and point.y.is_near(-1.0, 1e-9)
}
