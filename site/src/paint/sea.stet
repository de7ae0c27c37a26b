// Paints the water, and the light on it.
import browser
import random
import vectors { Vec2, vec2, vec3 }
import ../rules/sky { toward }
import ../rules/stars
import ./brush { Brush, Color, ramp, rgb }
import ./heavens

// How high the sailor's eyes are above the water, in meters.
pub const eye_height = 2.0

pub fn paint_water(brush: Brush) {
  horizon = brush.camera.horizon()
  (x, y) = (horizon.center.x, horizon.center.y)
  water = brush.pen.create_radial_gradient(
    x,
    y,
    horizon.radius,
    x,
    y,
    horizon.radius + 0.32 * brush.camera.scale,
  )
  water.add_color_stop(0.0, brush.by_light(rgb(14.0, 38.0, 62.0), rgb(104.0, 76.0, 112.0)).css())
  water.add_color_stop(0.25, brush.by_light(rgb(7.0, 24.0, 44.0), rgb(48.0, 52.0, 94.0)).css())
  water.add_color_stop(1.0, brush.by_light(rgb(3.0, 11.0, 24.0), rgb(16.0, 30.0, 60.0)).css())
  brush.circle(horizon.center, horizon.radius)
  brush.pen.rect(0, 0, brush.camera.width, brush.camera.height)
  brush.pen.fill_style = water
  brush.pen.fill(:evenodd)
}

// Ripples cover a square of water that repeats without end. `drift` is how many meters the boat has
// moved through them.
pub fn paint_ripples(brush: Brush, drift: Vec2<F64>) {
  var rng = random.new(3)
  color = brush.by_light(rgb(84.0, 150.0, 190.0), rgb(226.0, 150.0, 160.0)).css()
  for side in [30.0, 80.0, 260.0] {
    for i in 0..520 {
      east = (side * rng.float() - drift.x).floor_mod(side) - side / 2.0
      north = (side * rng.float() - drift.y).floor_mod(side) - side / 2.0
      swell = 0.5 + 0.5 * (0.9 * brush.seconds + F64(i)).sin()
      paint_ripple(
        brush,
        vec2(east, north),
        swell * (1.0 - ramp(east.hypot(north), 0.3 * side, 0.5 * side)),
        color,
      )
    }
  }

  brush.pen.global_alpha = 1
}

fn paint_ripple(brush: Brush, at: Vec2<F64>, strength: F64, color: Str) {
  middle = vec3(at.x, at.y, 0.1 * strength - eye_height)
  if strength < 0.05 or brush.camera.on_screen(middle.normalize_or_zero(), margin: 60.0) is none {
    return
  }

  along = vec3(at.y, -at.x, 0.0).normalize_or_zero() * (0.35 + 0.025 * at.length())
  crest = vec3(0.0, 0.0, 0.03 + 0.002 * at.length())
  brush.pen.global_alpha = 0.3 * strength
  corners = [
    middle - along,
    middle - along * 0.2 + crest,
    middle + along * 0.2 + crest,
    middle + along,
  ]
  brush.shape(corners.map(corner => corner.normalize_or_zero()), color)
}

// The sun and each bright star lay a path on the water while they're low.
pub fn paint_reflections(brush: Brush) {
  sun = brush.sky.sun()
  paint_path(
    brush,
    sky.bearing_of(sun),
    5.0,
    heavens.sunlight,
    ramp(sun.z, -0.3, 0.0) - ramp(sun.z, 0.1, 0.8),
  )
  for star in stars.catalog {
    if not star.is_bright() { break }
    direction = brush.sky.direction_of(star)
    strength = ramp(direction.z, -0.02, 0.0) - ramp(direction.z, 0.03, 0.25)
    paint_path(brush, sky.bearing_of(direction), 0.5, heavens.color_of(star.tint), strength)
  }
}

fn paint_path(brush: Brush, bearing: F64, width: F64, color: Color, strength: F64) {
  if strength <= 0.0 or brush.camera.on_screen(toward(bearing, 0.0), margin: 150.0) is none {
    return
  }

  css = color.css()
  for i in 1..22 {
    share = F64(i) / 22.0
    depth = -13.0 * share * share
    middle = bearing + width * share * (1.3 * brush.seconds + F64(i * i)).sin()
    half = width * (0.25 + share) * (0.6 + 0.4 * (1.7 * brush.seconds + F64(i * 5)).sin())
    brush.pen.global_alpha = 0.5 * strength * (1.0 - share)
    brush.line([toward(middle - half, depth), toward(middle + half, depth)], css, 1.0 + share)
  }

  brush.pen.global_alpha = 1
}
