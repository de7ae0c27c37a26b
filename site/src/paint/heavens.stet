// Paints the air, the sun and the stars. The sea is painted afterward, and hides whatever has set.
import browser
import ../rules/camera { Point }
import ../rules/sky
import ../rules/stars { Star, Tint }
import ./brush { Brush, Color, ramp, rgb }

pub const sunlight = rgb(255.0, 128.0, 72.0)

pub table color_of(tint: Tint) -> Color {
  :blue   => rgb(140.0, 185.0, 255.0)
  :white  => rgb(236.0, 241.0, 255.0)
  :gold   => rgb(255.0, 222.0, 130.0)
  :amber  => rgb(255.0, 172.0, 88.0)
  :red    => rgb(255.0, 112.0, 104.0)
  :green  => rgb(128.0, 245.0, 190.0)
  :violet => rgb(205.0, 150.0, 255.0)
}

const white = rgb(255.0, 255.0, 255.0)
const star_cores = Tint.all.map(tint => color_of(tint).mix(white, 0.5).css())

pub fn paint_air(brush: Brush) {
  horizon = brush.camera.horizon()
  (x, y) = (horizon.center.x, horizon.center.y)
  air = brush.pen.create_radial_gradient(
    x,
    y,
    horizon.radius - 0.62 * brush.camera.scale,
    x,
    y,
    horizon.radius,
  )
  air.add_color_stop(0.0, brush.by_light(rgb(4.0, 7.0, 22.0), rgb(38.0, 42.0, 98.0)).css())
  air.add_color_stop(0.55, brush.by_light(rgb(8.0, 17.0, 44.0), rgb(88.0, 66.0, 128.0)).css())
  air.add_color_stop(0.87, brush.by_light(rgb(15.0, 36.0, 68.0), rgb(160.0, 92.0, 126.0)).css())
  air.add_color_stop(1.0, brush.by_light(rgb(30.0, 64.0, 92.0), rgb(208.0, 126.0, 116.0)).css())
  brush.pen.fill_style = air
  brush.pen.fill_rect(0, 0, brush.camera.width, brush.camera.height)
}

pub fn paint_sun(brush: Brush) {
  at = brush.camera.project(brush.sky.sun()) else return
  strength = ramp(sky.altitude_of(brush.sky.sun()), -26.0, -4.0)
  if strength == 0.0 { return }
  scale = brush.camera.scale
  brush.glow(at, 0.6 * scale, sunlight, strength * (1.0 - 0.75 * brush.sky.daylight()))
  brush.glow(at, 0.1 * scale, sunlight, 0.7)
  brush.disc(at, 0.026 * scale, "rgb(255 70 20 / 0.9)")
}

pub fn paint_stars(brush: Brush) {
  faintest = brush.sky.faintest_magnitude()
  for star in stars.catalog {
    if star.magnitude > faintest { break }
    direction = brush.sky.direction_of(star)
    if direction.z < -0.02 { continue }
    at = brush.camera.on_screen(direction, margin: 20.0) else continue

    // Stars twinkle most through the thick air near the horizon.
    flicker = (brush.seconds * (2.0 + F64(star.id % 5)) + F64(star.id)).sin() * (1.0 - direction.z)
    radius = radius_of(star) * (1.0 + 0.12 * flicker)
    brush.pen.global_alpha = if star.is_bright() {
      1.0
    } else {
      min(F64(faintest - star.magnitude) / 130.0, 1.0)
    }

    if star.is_bright() { paint_halo(brush, star, at, radius) }
    brush.disc(at, radius, star_cores[Int(star.tint)])
  }

  brush.pen.global_alpha = 1
}

fn radius_of(star: Star) -> F64 {
  if star.is_bright() {
    2.7 - F64(star.magnitude) / 280.0
  } else {
    2.1 - F64(star.magnitude) / 320.0
  }
}

fn paint_halo(brush: Brush, star: Star, at: Point, radius: F64) {
  color = color_of(star.tint)
  ray = 1.7 * radius * radius
  brush.glow(at, 6.5 * radius, color, 0.5)
  brush.pen.fill_style = color.css(alpha: 0.3)
  brush.pen.fill_rect(at.x - ray, at.y - 0.5, 2.0 * ray, 1)
  brush.pen.fill_rect(at.x - 0.5, at.y - ray, 1, 2.0 * ray)
}
