import browser
import ./brush { Brush, rgb }

pub fn paint_water(brush: Brush) {
  horizon = brush.camera.horizon()
  (x, y) = (horizon.center.x, horizon.center.y)
  water = brush.pen.create_radial_gradient(
    x,
    y,
    horizon.radius,
    x,
    y,
    horizon.radius + 0.32 * brush.camera.scale,
  )
  water.add_color_stop(0.0, brush.by_light(rgb(14.0, 38.0, 62.0), rgb(104.0, 76.0, 112.0)).css())
  water.add_color_stop(0.25, brush.by_light(rgb(7.0, 24.0, 44.0), rgb(48.0, 52.0, 94.0)).css())
  water.add_color_stop(1.0, brush.by_light(rgb(3.0, 11.0, 24.0), rgb(16.0, 30.0, 60.0)).css())
  brush.circle(horizon.center, horizon.radius)
  brush.pen.rect(0, 0, brush.camera.width, brush.camera.height)
  brush.pen.fill_style = water
  brush.pen.fill(:evenodd)
}
